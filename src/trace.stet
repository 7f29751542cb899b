// The car's movement, rebuilt from its odometer readings. Between two readings, the car is taken to
// move at a constant speed.
part proofs/trace

import ./fraction { Fraction }
import ./place { Place }
import ./record { Problem, Reading, is_possible, leads_to }
import ./segment { Segment }
import ./units { Distance }

// A trace keeps only its corners: the first reading, the last, and those at which the speed
// changes. So a reading that adds nothing is gone before any fare is worked out. If the drive
// is cut short, its last corner is rounded down, and it really ends `beyond` of a millionth
// further.
pub type Trace { pub readonly corners: List<Reading>, pub readonly beyond: Fraction }
  claim @corners.size > 0 and can_end(@corners, @beyond)
  claim every i in 1..@corners.size { leads_to(@corners[i - 1], @corners[i]) }

internal fn Trace.new(readings: [Reading]) -> Trace {
  claim succeeds == is_possible(readings)
  claim if succeeds {
    result.corners == corners_of(readings) and result.beyond == fraction.zero
  }

  claim if succeeds {
    result.start() == readings[0] and result.end() == readings[readings.size - 1]
  }

  first = readings.first() else fail Problem.no_readings
  var corners: List<Reading> = [first]
  for index in 1..readings.size {
    last = readings[index - 1]
    reading = readings[index]
    if reading == last { continue }
    if reading.at < last.at { fail Problem.time_goes_back(index) }
    if reading.odometer < last.odometer { fail Problem.odometer_goes_back(index) }
    if reading.at == last.at { fail Problem.odometer_jumps(index) }

    if corners.size >= 2 and has_one_speed(corners[corners.size - 2], last, reading) {
      corners[corners.size - 1] = reading
    } else {
      corners.push(reading)
    }
  }

  Trace { corners, beyond: fraction.zero }
}

// A drive that was worked out, and not recorded.
internal fn Trace.from_corners(take corners: List<Reading>, beyond: Fraction) -> Trace {
  proved require corners.size > 0 and can_end(corners, beyond)
  proved require every i in 1..corners.size { leads_to(corners[i - 1], corners[i]) }

  Trace { corners, beyond }
}

pub fn Trace.start(self) -> Reading { @corners[0] }

pub fn Trace.end(self) -> Reading { @corners[@corners.size - 1] }

// The segment that leads to the corner at `index`.
internal fn Trace.segment_to(self, index: Int) -> Segment {
  require 0 < index < @corners.size

  // The claims about legs call this too, so they would agree with a wrong segment.
  claim result.from == @corners[index - 1] and result.to.reading() == @corners[index]
  claim result.to.beyond == if @corners[index] == @end() { @beyond } else { fraction.zero }

  beyond = if index == @corners.size - 1 { @beyond } else { fraction.zero }
  Segment { from: @corners[index - 1], to: Place(@corners[index], beyond) }
}

// Where the car was at a moment of the trip, rounded down to a millionth of the unit.
internal fn Trace.reading_at(self, at: Moment) -> Reading {
  require @start().at <= at <= @end().at

  index = @corners.partition_point(corner => corner.at < at)
  if index == 0 { return @start() }
  @segment_to(index).reading_at(at)
}

// The first moment at which the odometer showed this much, to the microsecond.
internal fn Trace.first_reaches(self, odometer: Distance) -> Moment {
  require odometer <= @end().odometer

  index = @corners.partition_point(corner => corner.odometer < odometer)
  if index == 0 { return @start().at }
  @segment_to(index).first_reaches(odometer)
}

fn has_one_speed(a: Reading, b: Reading, c: Reading) -> Bool {
  claim result == is_straight(a, b, c)

  i128(b.odometer.units - a.odometer.units) * (c.at - b.at).micros()
    == i128(c.odometer.units - b.odometer.units) * (b.at - a.at).micros()
}

// Whether the speed from a to b is the speed from b to c.
pub spec fn is_straight(a: Reading, b: Reading, c: Reading) -> Bool {
  (b.odometer.units - a.odometer.units) * (c.at.micros() - b.at.micros())
    == (c.odometer.units - b.odometer.units) * (b.at.micros() - a.at.micros())
}

// Whether a drive can end this far beyond its last corner, which can't be past the largest
// odometer.
pub spec fn can_end(corners: [Reading], beyond: Fraction) -> Bool {
  beyond.has_int_terms()
    and (beyond.is_zero()
      or (corners.size > 1 and corners[corners.size - 1].odometer.units < Int.max_value()))
}

internal spec fn Trace.exact_end(self) -> Place { Place(@end(), @beyond) }

// Whether the car was at just this place, at its moment.
internal spec fn Trace.passes(self, place: Place) -> Bool {
  any i in 1..@corners.size {
    @corners[i - 1].at < place.at and @segment_to(i).passes(place)
  }
}

pub spec fn corners_of(readings: [Reading]) -> [Reading] {
  last = readings.last() else return []
  extended(corners_of(readings[..readings.size - 1]), last)
}

pub spec fn extended(corners: [Reading], next: Reading) -> [Reading] {
  size = corners.size
  if size >= 1 and corners[size - 1] == next { return corners }
  if size >= 2 and is_straight(corners[size - 2], corners[size - 1], next) {
    return corners[..size - 1] + [next]
  }

  corners + [next]
}
