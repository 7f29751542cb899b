// Trips at and beyond the limits on speed and duration.
import ./fare { Trip }
import ./record { Problem, Reading }
import ./samples {
  after, city_tariff, crossing, moment, outcome, priced, reading, stop_and_go, trip_of,
}
import ./tariff { Tariff }
import ./units { Length }

const week = 168 * 3600
const too_long = "the trip is too long: its last reading is over 168 hours after its first"

fn too_fast(index: Int) -> Text {
  "the car goes too fast: readings[{index}] is too far beyond an earlier reading"
}

test "a wild reading is refused" {
  wild = each(Length(500), Length(1_000_000_000_000), Length.units(Int.max_value()))
  expect outcome(trip_of([reading(0, 0), reading(1, wild)])) == too_fast(1)
}

test "a minute may add 6 km or 4 miles, and not a millionth more" {
  expect outcome(trip_of([reading(0, 0), reading(60, 6)])) == "11.80"
  expect outcome(trip_of([reading(0, 0), reading(60, 6.000001)])) == too_fast(1)

  in_miles = Tariff { ..city_tariff(), distance_unit: :mi }
  expect outcome(trip_of([reading(0, 0), reading(60, 4)], unit: :mi), in_miles) == "8.60"
  expect outcome(trip_of([reading(0, 0), reading(60, 4.000001)], unit: :mi), in_miles)
    == too_fast(1)
}

test "a burst gets the spare kilometer only once, and nothing for the wait before it" {
  burst: List<Reading> = [reading(0, 0), reading(600, 0), reading(601, 0.5), reading(602, 1)]
  expect outcome(trip_of(burst + [reading(1200, 1)])) == "11.40"
  expect outcome(trip_of(burst + [reading(603, 1.5), reading(1200, 1.5)])) == too_fast(4)
}

test "the reading that's named may be in a steady stretch, and repeats count toward its place" {
  steady = List.filled_by(6, second => reading(second, Length.units(second * 500_000)))
  expect outcome(trip_of(steady)) == too_fast(3)
  expect outcome(trip_of([reading(0, 0)] + steady)) == too_fast(4)
}

test "a trip may last 168 hours, and not a microsecond more" {
  expect outcome(trip_of([reading(0, 0), reading(week, 0)])) == "4898.20"

  late = Reading { at: after(week) + each(1us, 1s), odometer: 0 }
  expect outcome(trip_of([reading(0, 0), late])) == too_long
  expect outcome(trip_of([reading(0, 0), reading(week / 2, 0), late])) == too_long
}

test "a week in which the clocks go back is an hour too long" {
  first = Reading { at: moment("2027-10-28T12:00:00+01:00"), odometer: 0 }
  last = Reading { at: moment("2027-11-04T12:00:00Z"), odometer: 0 }
  expect outcome(trip_of([first, last])) == too_long
}

test "a reading from a clock that was reset is refused" {
  expect outcome(trip_of([Reading { at: Moment.epoch(), odometer: 0 }, reading(0, 1)])) == too_long
}

test "a reading in the year 9999 is refused" {
  last = Reading { at: moment("9999-01-01T00:00:00Z"), odometer: 1 }
  expect outcome(trip_of([reading(0, 0), last])) == too_long
}

fn to_the_airport(last: Reading) -> Trip {
  trip_of([reading(0, 0), last], [crossing(1, "airport")], from: "center")
}

test "a fixed fare doesn't excuse a trip that's too fast or too long" {
  expect outcome(to_the_airport(reading(60, 6))) == "33.50"
  expect outcome(to_the_airport(reading(1, 500))) == too_fast(1)
  expect outcome(to_the_airport(reading(week + 1, 6))) == too_long
}

test "a tick excuses no odometer that runs backward or too fast" {
  var backward = stop_and_go()
  backward[2].odometer = 0.95
  expect priced(trip_of(backward, tick: 0.1)) fails Problem.odometer_goes_back(2)

  dash = [reading(0, 0), reading(60, 6.000001), reading(600, 6.000001)]
  expect priced(trip_of(dash, tick: 1)) fails Problem.too_fast(1)

  // The steadiest drive for these would be slow enough.
  late_dash = [reading(0, 0), reading(600, 0), reading(660, 6.000001)]
  expect priced(trip_of(late_dash, tick: 1)) fails Problem.too_fast(2)
}
