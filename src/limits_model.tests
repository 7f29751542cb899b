// Compares what's refused as too fast or too long with a check of every pair of readings. The model
// is written from README.md, and calls none of the library's code.
import ./fare { Trip }
import ./record { Problem, Reading }
import ./samples { after, city_tariff, drive_on, trip_of }
import ./tariff { Tariff }
import ./units { DistanceUnit, Length }

pub fn first_too_fast(readings: [Reading], unit: DistanceUnit) -> Int? {
  for index, reading in readings {
    for earlier in readings[..index] {
      gain = reading.odometer - earlier.odometer
      if gain > 1 + at_top_speed(reading.at - earlier.at, unit) { return index }
    }
  }

  none
}

// A millionth of a kilometer takes 12 microseconds, and a millionth of a mile takes 20.
pub fn at_top_speed(duration: Duration, unit: DistanceUnit) -> Length {
  Length.units(duration.micros() / if unit is :km { 12 } else { 20 })
}

table Wait | duration: Duration {
  instant  | 7us
  second   | 1s
  minute   | 1m
  half     | 84h
}

type Nudge = Int where -1 <= it <= 1
type Halves = Int where -2 <= it <= 2

// A drive goes some half units more or less than the top speed would take it. Its time and its
// distance are then nudged by a millionth, so that trips often fall just to one side of a limit.
data Drive { wait: Wait, halves: Halves, micros: Nudge, millionths: Nudge, is_repeated: Bool }
type Drives = List<Drive> where it.size <= 8

fn trip_with(drives: Drives, unit: DistanceUnit) -> Trip {
  var trip = trip_of([Reading { at: after(0), odometer: 1234.567 }], unit: unit)
  for drive in drives {
    extra = Length.units(drive.halves * 500_000 + drive.millionths)
    length = max(at_top_speed(drive.wait.duration, unit) + extra, 0)
    drive_on(edit trip, drive.wait.duration + drive.micros * 1us, length)
    if drive.is_repeated { drive_on(edit trip, 0s, 0) }
  }

  trip
}

test "a trip is refused just when it's beyond a limit" (drives: Drives, unit: DistanceUnit) {
  trip = trip_with(drives, unit)
  var faults = List<Problem>()
  if first_too_fast(trip.readings, unit) is some(index) { faults.push(:too_fast(index)) }
  if trip.readings.any(reading => reading.at > after(168 * 3600)) { faults.push(:too_long) }

  prices = Tariff { ..city_tariff(), distance_unit: unit }
  _ = fare.replay(prices, trip) catch Problem(fault) {
    expect faults.has(fault)
    return
  }

  expect faults == []
}
