// Which of a tariff's lists may be empty.
import json
import ./fare { Trip }
import ./samples { city_tariff, reading, tariff_json }
import ./tariff { Tariff }

const night_hours =
  `[{"from": "22:00", "until": "06:00"}, {"days": ["sun"]}, {"dates": ["2027-12-25"]}]`

fn edited(text: Str, replacement: Str) -> Tariff {
  json.decode_strict<Tariff>(tariff_json.replace(text, replacement))
}

// The total for 1 km in two minutes at noon on a Thursday, or the reason for the refusal.
fn outcome(prices: Tariff) -> Text {
  trip = Trip {
    distance_unit: :km,
    readings: [reading(0, 0), reading(120, 1)],
    start_zone: "suburbs",
    crossings: [],
  }

  receipt = fare.replay(prices, trip) catch e { return "{e}" }
  "{receipt.total}"
}

test "a rate's list that has been emptied is refused" {
  expect outcome(edited(`["2027-12-25"]`, "[]")) == `the rate "night" has an empty list of dates`
  expect outcome(edited(`["sun"]`, "[]")) == `the rate "night" has an empty list of days`
  expect outcome(edited(night_hours, "[]")) == `the rate "night" has an empty list of hours`
  expect outcome(edited(`["country"]`, "[]")) == `the rate "country" has an empty list of zones`
}

test "so is one that's built in code, in a rate that's never reached" {
  var prices = city_tariff()
  prices.rates.push(tariff.Rate { ..prices.rates[2], name: "spare", zones: [] })
  expect outcome(prices) == `the rate "spare" has an empty list of zones`
}

// Some programs write an empty list as null.
test "a null isn't taken for a list that's left out" {
  list = each(`["2027-12-25"]`, `["sun"]`, night_hours, `["country"]`)
  expect edited(list, "null") fails json.Error { .. }
}

test "a list that's left out stays so when the tariff is written and read back" {
  expect outcome(json.decode_strict<Tariff>(json.encode(city_tariff()))) == "3.80"
}

test "the other lists may be empty" {
  bare = Tariff { ..city_tariff(), tolls: [], zone_charges: [], extras: [], fixed_fares: [] }
  expect outcome(bare) == "3.80"
  expect outcome(edited(`["Airport pickup", "Airport drop-off"]`, "[]")) == "3.80"
}
