import ./fare { Trip }
import ./samples { city_tariff, edited_tariff, outcome, reading, trip_of }

// Reads and checks the sample tariff, with one piece of its text changed.
fn validate_with(text: Str, replacement: Str) {
  edited = edited_tariff(text, replacement)
  edited.validate()
  _ = edited.local_time()
}

test "the sample tariff is valid" {
  city_tariff().validate()
  expect city_tariff().rates[2].step == StepSize { price: 0.40, distance: 0.25, seconds: 60 }
}

test "names that don't agree are refused" {
  expect validate_with(`["country"]`, `["county"]`) fails Problem.unknown_zone("county")
  expect validate_with(`"night"`, `"day"`) fails Problem.repeated_name("day")
  expect validate_with(`"from": "center"`, `"from": "x"`) fails Problem.unknown_zone("x")
  expect validate_with(`"to": "suburbs"`, `"to": "x"`) fails Problem.unknown_zone("x")
  expect validate_with(`"zone": "center"`, `"zone": "x"`) fails Problem.unknown_zone("x")
  expect validate_with(`"to": "airport"`, `"to": "x"`) fails Problem.unknown_zone("x")
  expect validate_with(`["Airport pickup"`, `["x"`) fails Problem.unknown_charge("x")
  expect validate_with("Bag", "Tunnel") fails Problem.repeated_name("Tunnel")
  expect validate_with("Europe/London", "Londinium") fails Problem.unknown_time_zone("Londinium")
}

test "a number is refused, and not rounded, if it doesn't fit" {
  expect validate_with("3.00", "3.005") fails json.Error { path: "rates[2].opening_fare", .. }
  expect validate_with("3.00", "-3") fails json.Error { path: "rates[2].opening_fare", .. }
  expect validate_with("0.25", "0") fails json.Error { path: "rates[2].step.distance", .. }
  expect validate_with(": 60", ": 0") fails json.Error { path: "rates[2].step.seconds", .. }
}

const night_hours =
  `[{"from": "22:00", "until": "06:00"}, {"days": ["sun"]}, {"dates": ["2027-12-25"]}]`

// 1 km in two minutes at noon on a Thursday.
fn noon_trip() -> Trip { trip_of([reading(0, 0), reading(120, 1)]) }

test "a rate's list that has been emptied is refused" {
  expect outcome(noon_trip(), edited_tariff(`["2027-12-25"]`, "[]"))
    == `the rate "night" has an empty list of dates`
  expect outcome(noon_trip(), edited_tariff(`["sun"]`, "[]"))
    == `the rate "night" has an empty list of days`
  expect outcome(noon_trip(), edited_tariff(night_hours, "[]"))
    == `the rate "night" has an empty list of hours`
  expect outcome(noon_trip(), edited_tariff(`["country"]`, "[]"))
    == `the rate "country" has an empty list of zones`
}

test "so is one that's built in code, in a rate that's never reached" {
  var prices = city_tariff()
  prices.rates.push(Rate { ..prices.rates[2], name: "spare", zones: [] })
  expect outcome(noon_trip(), prices) == `the rate "spare" has an empty list of zones`
}

// Some programs write an empty list as null.
test "a null isn't taken for a list that's left out" {
  list = each(`["2027-12-25"]`, `["sun"]`, night_hours, `["country"]`)
  expect edited_tariff(list, "null") fails json.Error { .. }
}

test "a list that's left out stays so when the tariff is written and read back" {
  expect outcome(noon_trip(), json.decode_strict<Tariff>(json.encode(city_tariff()))) == "3.80"
}

test "the other lists may be empty" {
  bare = Tariff { ..city_tariff(), tolls: [], zone_charges: [], extras: [], fixed_fares: [] }
  expect outcome(noon_trip(), bare) == "3.80"
  expect outcome(noon_trip(), edited_tariff(`["Airport pickup", "Airport drop-off"]`, "[]"))
    == "3.80"
}

test "a trip can't have two fixed fares" {
  var city = city_tariff()
  city.fixed_fares.push(FixedFare { name: "Return", from: "airport", to: "center", price: 30 })
  expect city.validate() fails Problem.two_fixed_fares("airport", "center")

  city.fixed_fares[0].both_ways = false
  city.validate()
  expect city.fixed_fare("center", "airport")?.name == "Airport fare"
  expect city.fixed_fare("airport", "center")?.name == "Return"
}

test "a misspelled zone is found in the last toll, zone charge or fixed fare" {
  city = city_tariff()
  tolls = city.tolls + [Toll { name: "Bridge", to: "x", price: 1 }]
  expect Tariff { ..city, tolls }.validate() fails Problem.unknown_zone("x")

  zone_charges = city.zone_charges + [ZoneCharge { name: "Park", zone: "x", price: 1 }]
  expect Tariff { ..city, zone_charges }.validate() fails Problem.unknown_zone("x")

  fixed_fares = city.fixed_fares + [FixedFare { name: "Tour", from: "x", to: "center", price: 1 }]
  expect Tariff { ..city, fixed_fares }.validate() fails Problem.unknown_zone("x")
}

test "a rate that only rates with hours hide is accepted" {
  var city = city_tariff()
  city.rates.insert(2, Rate { ..city.rates[1], name: "night again" })
  city.validate()
}

test "a tariff with no zones isn't blamed for hiding its rates" {
  Tariff {
    currency: "GBP",
    distance_unit: :km,
    time_zone: "Europe/London",
    zones: [],
    rates: [city_tariff().rates[2]],
  }.validate()
}

test "of several faults, the one that's checked first is the reason" {
  // Each fault is added to those before it, and outranks them.
  var city = city_tariff()
  city.tolls[0].from = "suburbs"
  expect city.validate() fails Problem.toll_within_zone("Tunnel")
  city.rates.reverse()
  expect city.validate() fails Problem.hidden_rate("night")
  city.fixed_fares[0].includes.push("Parking")
  expect city.validate() fails Problem.unknown_charge("Parking")
  city.tolls.push(Toll { name: "Bridge", to: "island", price: 1 })
  expect city.validate() fails Problem.unknown_zone("island")
  city.zone_charges[0].zone = "centre"
  expect city.validate() fails Problem.unknown_zone("centre")
  city.extras[0].name = "Bridge"
  expect city.validate() fails Problem.repeated_name("Bridge")
  city.rates[2].zones = []
  expect city.validate() fails Problem.empty_list("country", :zones)
  city.zones.push("airport")
  expect city.validate() fails Problem.repeated_name("airport")
}
