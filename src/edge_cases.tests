// Examples of the rules in NOTES.md whose answers may look wrong, but are what the owner wants.
import ./fare { Trip }
import ./samples { city_tariff, moment, priced, reading, ten_pm, trip_of }
import ./trace { Reading }
import ./units { Length }

// 10 km at a steady 36 km/h, read every second from an odometer that moves by this many meters.
fn steady_trip(meters: Int) -> Trip {
  trip_of(List.filled_by(1001, at => reading(at, Length.units(at * 10 / meters * meters * 1000))))
}

test "an odometer that's slow to move looks like a car that stops and starts" {
  expect priced(steady_trip(10)).total == 18.20
  expect priced(steady_trip(100)).total == 24.20
}

// The allowance of 0.5 km is two day steps, and two night steps are only 0.4 km.
test "what's left of the allowance is carried into another rate as steps" {
  var prices = city_tariff()
  prices.charge_steps = :when_begun
  expect fare.replay(prices, trip_of([reading(0, 0), reading(45, 0.45)])).total == 3
  expect fare.replay(prices, trip_of([reading(ten_pm - 1, 0), reading(ten_pm + 44, 0.45)])).total
    == 3.40
}

test "a reading in a leap second clashes with one a second later" {
  leap = trip_of([
    Reading { at: moment("2016-12-31T23:59:60Z"), odometer: 0 },
    Reading { at: moment("2017-01-01T00:00:00Z"), odometer: 0.01 },
  ])

  expect priced(leap) fails trace.Problem.odometer_jumps(1)
}
