// Exactly where the car was, which may be between two millionths of the unit.
import ./fraction { Fraction }
import ./record { Reading }
import ./units { Distance }

// `odometer` is rounded down, and the car was really `beyond` of a millionth further on.
pub data Place { at: Moment, odometer: Distance, beyond: Fraction }

pub fn Place.new(reading: Reading, beyond: Fraction = fraction.zero) -> Place {
  Place { at: reading.at, odometer: reading.odometer, beyond }
}

pub fn Place.reading(self) -> Reading { Reading { at: @at, odometer: @odometer } }

// The exact distance from a reading to here, in the parts that `beyond` is counted in.
pub spec fn Place.parts_from(self, start: Reading) -> Int {
  (@odometer.units - start.odometer.units) * @beyond.per_whole + @beyond.parts
}

pub spec fn Place.is_behind(self, other: Place) -> Bool {
  fraction.span(other.beyond, @odometer.units - other.odometer.units, @beyond) < 0
}

// Whether it's no further than the largest odometer.
pub spec fn Place.is_in_range(self) -> Bool {
  @beyond.is_zero() or @odometer.units < Int.max_value()
}
