// Which of a tariff's lists may be empty.
import json
import ./fare { Trip }
import ./samples { city_tariff, edited_tariff, outcome, reading, trip_of }
import ./tariff { Tariff }

const night_hours =
  `[{"from": "22:00", "until": "06:00"}, {"days": ["sun"]}, {"dates": ["2027-12-25"]}]`

// 1 km in two minutes at noon on a Thursday.
fn noon_trip() -> Trip { trip_of([reading(0, 0), reading(120, 1)]) }

test "a rate's list that has been emptied is refused" {
  expect outcome(noon_trip(), edited_tariff(`["2027-12-25"]`, "[]"))
    == `the rate "night" has an empty list of dates`
  expect outcome(noon_trip(), edited_tariff(`["sun"]`, "[]"))
    == `the rate "night" has an empty list of days`
  expect outcome(noon_trip(), edited_tariff(night_hours, "[]"))
    == `the rate "night" has an empty list of hours`
  expect outcome(noon_trip(), edited_tariff(`["country"]`, "[]"))
    == `the rate "country" has an empty list of zones`
}

test "so is one that's built in code, in a rate that's never reached" {
  var prices = city_tariff()
  prices.rates.push(tariff.Rate { ..prices.rates[2], name: "spare", zones: [] })
  expect outcome(noon_trip(), prices) == `the rate "spare" has an empty list of zones`
}

// Some programs write an empty list as null.
test "a null isn't taken for a list that's left out" {
  list = each(`["2027-12-25"]`, `["sun"]`, night_hours, `["country"]`)
  expect edited_tariff(list, "null") fails json.Error { .. }
}

test "a list that's left out stays so when the tariff is written and read back" {
  expect outcome(noon_trip(), json.decode_strict<Tariff>(json.encode(city_tariff()))) == "3.80"
}

test "the other lists may be empty" {
  bare = Tariff { ..city_tariff(), tolls: [], zone_charges: [], extras: [], fixed_fares: [] }
  expect outcome(noon_trip(), bare) == "3.80"
  expect outcome(noon_trip(), edited_tariff(`["Airport pickup", "Airport drop-off"]`, "[]"))
    == "3.80"
}
