import ./fare
import ./samples { city_tariff, crossing, evening_trip, priced, reading, trip_of }
import ./units { Money }

// Its meter is 7.80, and its total 12.80.
fn sample() -> Receipt { priced(evening_trip()) }

test "the margin is a percentage of the meter alone, rounded down" {
  expect amount(sample(), 5) == 0.39
  expect amount(sample(), 2.5) == 0.19
  expect amount(sample(), 0.12) == 0 and amount(sample(), 0.13) == 0.01
  expect amount(sample(), 0) == 0 and amount(sample(), 100) == 7.80
}

test "a charge may be off by the margin either way, and no more" {
  expect allows(sample(), 13.19, 5) and allows(sample(), 12.41, 5)
  expect not allows(sample(), 13.20, 5) and not allows(sample(), 12.40, 5)
}

test "a fixed fare has no margin" {
  trip = trip_of([reading(0, 0), reading(600, 10)], [crossing(540, "airport")], from: "center")
  receipt = priced(trip)
  expect receipt.total == 33.50 and amount(receipt, 100) == 0
  expect allows(receipt, 33.50, 100) and not allows(receipt, 33.51, 100)
}

test "the largest fare has a margin too" {
  largest = Money.units(Int.max_value())
  var dear = city_tariff()
  dear.rates[2].opening_fare = largest
  receipt = fare.replay(dear, trip_of([reading(0, 0)]))
  expect amount(receipt, 100) == largest
  expect allows(receipt, 0, 100) and not allows(receipt, 0, 99.99)
}
