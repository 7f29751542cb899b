// The limits on a trip's speed and length, beyond which its record can't be true.
part proofs/limits

import ./record { Problem, Reading }
import ./trace { has_extra_reading, is_on_the_way }
import ./units { Distance, DistanceUnit }

pub const longest_trip_hours = 168

// Between any two readings, the odometer may gain `spare_distance`, so that the tick of a coarse
// one isn't refused, plus `most_per_minute` for the time between them.
const spare_distance: Distance = 1

table most_per_minute(unit: DistanceUnit) -> Distance {
  :km => 5
  :mi => 3
}

// Refuses a trip that's too long or too fast to be true. It takes all the readings, and not a
// trace, since the first that's too fast needn't be a corner.
pub fn check(readings: [Reading], unit: DistanceUnit) {
  proved require readings.size > 0

  claim succeeds == is_within_limits(readings, unit)
  claim if fails Problem.too_long { is_too_long(readings) }
  claim if fails Problem.too_fast(index) {
    0 <= index < readings.size
      and is_too_fast(readings, index, unit)
      and every earlier in 0..index { not is_too_fast(readings, earlier, unit) }
  }

  duration = readings[readings.size - 1].at - readings[0].at
  if duration > longest_trip_hours * 1h { fail Problem.too_long }

  // A reading is too far beyond another if its lead is greater by more than the spare distance, so
  // each only has to be compared with the least lead before it.
  spare = i128(spare_distance.units) * 1m.micros()
  var least_lead = lead(readings[0], unit)
  for index, reading in readings {
    invariant every earlier in 0..index { least_lead <= lead(readings[earlier], unit) }
    invariant any earlier in 0..max(index, 1) { least_lead == lead(readings[earlier], unit) }

    this_lead = lead(reading, unit)
    if this_lead - least_lead > spare { fail Problem.too_fast(index) }
    least_lead = min(least_lead, this_lead)
  }
}

// How far the odometer is ahead of that of a car that has always gone at the top speed. To keep it
// exact, it's in millionths of the unit, times the microseconds in a minute.
fn lead(reading: Reading, unit: DistanceUnit) -> i128 {
  i128(reading.odometer.units) * 1m.micros()
    - i128(most_per_minute(unit).units) * reading.at.micros()
}

// Whether the trip is neither too long nor too fast for a taxi. The limits are written out here,
// so that the claims don't share the code's constants.
pub spec fn is_within_limits(readings: [Reading], unit: DistanceUnit) -> Bool {
  not is_too_long(readings)
    and every index in 0..readings.size { not is_too_fast(readings, index, unit) }
}

spec fn is_too_fast(readings: [Reading], index: Int, unit: DistanceUnit) -> Bool {
  any earlier in 0..index { not can_reach(readings[earlier], readings[index], unit) }
}

spec fn is_too_long(readings: [Reading]) -> Bool {
  readings.size > 0
    and readings[readings.size - 1].at.micros() - readings[0].at.micros() > 168h.micros()
}

// Whether the odometer gains at most 1 km plus 5 km a minute, or 1 mile plus 3 miles a minute.
spec fn can_reach(from: Reading, to: Reading, unit: DistanceUnit) -> Bool {
  beyond_spare = to.odometer.units - from.odometer.units - 1_000_000
  elapsed = to.at.micros() - from.at.micros()
  match unit {
    :km => beyond_spare * 1m.micros() <= 5_000_000 * elapsed
    :mi => beyond_spare * 1m.micros() <= 3_000_000 * elapsed
  }
}
