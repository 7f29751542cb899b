import ./samples { after, city_tariff, crossing, reading, trip_of }

// 2 km at the day rate, which is 5.40 on the meter.
fn short_trip(start_zone: Str, crossings: [Crossing] = []) -> Trip {
  trip_of([reading(0, 10), reading(200, 12)], crossings, from: start_zone)
}

test "the total is the meter and the charges" {
  var trip = short_trip("center", [crossing(100, "suburbs")])
  trip.extras["Bag"] = 2
  receipt = replay(city_tariff(), trip)
  expect receipt.meter.fare == 5.40
  expect receipt.lines.map(line => line.amount) == [2.50, 1.50, 1.00]
  expect receipt.total == 10.40
}

test "a trip of one reading costs the opening fare" {
  trip = trip_of([reading(0, 10)])
  expect replay(city_tariff(), trip).total == 3
}

test "the opening fare and the allowance are those of the first rate" {
  // 1 km at the country rate is 5 steps of 0.50, and 1 km at the day rate is 4 of 0.40.
  expect replay(city_tariff(), short_trip("country", [crossing(100, "suburbs")])).total == 8.10
  expect replay(city_tariff(), short_trip("suburbs", [crossing(100, "country")])).total == 6.30
}

test "miles aren't priced as kilometers" {
  trip = Trip { ..short_trip("suburbs"), distance_unit: :mi }
  expect replay(city_tariff(), trip) fails WrongUnit { trip: :mi, tariff: :km }
}

// The farthest that a car can go is 50,401 km, which is 50 billion steps of a millimeter.
test "a trip is priced without listing its steps" {
  var fine = city_tariff()
  for edit rate in fine.rates { rate.step.distance = 0.000001 }
  trip = Trip { ..short_trip("suburbs"), readings: [reading(0, 0), reading(168 * 3600, 50_401)] }
  expect replay(fine, trip).total == 20_160_200_003
}

test "a fare that's too large to count is refused" {
  var trip = short_trip("suburbs")
  trip.extras["Bag"] = Int.max_value()
  expect replay(city_tariff(), trip) fails units.TooLarge {}

  var dear = city_tariff()
  dear.rates[2].step.price = 90_000_000_000_000_000
  expect replay(dear, short_trip("suburbs")) fails units.TooLarge {}
}

test "a fixed fare replaces the meter and the charges that it includes, but no others" {
  trip = short_trip("center", [crossing(50, "suburbs"), crossing(150, "airport")])
  receipt = replay(city_tariff(), trip)
  expect receipt.meter.fare == 5.40
  expect receipt.lines.map(line => (line.charge.name, line.amount))
    == [("Tunnel", 2.50), ("Congestion charge", 1.50), ("Airport drop-off", 0)]
  expect receipt.total == 36
}

test "a fixed fare depends only on where the trip begins and ends" {
  expect replay(city_tariff(), short_trip("airport", [crossing(50, "center")])).total == 33.50

  through = short_trip("center", [crossing(50, "airport"), crossing(150, "suburbs")])
  expect replay(city_tariff(), through).fixed_fare is none
}

test "a crossing may be at the first reading or the last, but not a microsecond outside them" {
  at_pickup = replay(city_tariff(), short_trip("center", [crossing(0, "country")]))
  expect at_pickup.meter.opening_rate == "country" and at_pickup.route.start_zone == "center"
  expect replay(city_tariff(), short_trip("center", [crossing(200, "airport")])).fixed_fare
    is not none

  outside = Crossing { at: each(after(0) - 1us, after(200) + 1us), into: "country" }
  expect replay(city_tariff(), short_trip("center", [outside])) fails route.Problem.outside_trip(0)
}

test "a fixed fare doesn't excuse a moment that no rate covers" {
  var city = city_tariff()
  city.rates[2].zones = ["center"]
  expect replay(city, short_trip("center", [crossing(100, "airport")])) fails schedule.NoRate {
    at: after(100),
    zone: "airport",
  }
}
