// The car's movement, rebuilt from its odometer readings. Between two readings, the car is taken to
// move at a constant speed.
part proofs/places, proofs/trace

import ./fraction { Fraction }
import ./record { Problem, Reading, is_possible, leads_to }
import ./units { Distance, Length }

// A trace keeps only its corners: the first reading, the last, and those at which the speed
// changes. So a reading that adds nothing is gone before any fare is worked out. If the drive
// is cut short, its last corner is rounded down, and it really ends `beyond` of a millionth
// further.
pub type Trace { pub readonly corners: List<Reading>, pub readonly beyond: Fraction }
  claim @corners.size > 0 and can_end(@corners, @beyond)
  claim every i in 1..@corners.size { leads_to(@corners[i - 1], @corners[i]) }

internal fn Trace.new(readings: [Reading]) -> Trace {
  claim succeeds == is_possible(readings)
  claim if succeeds {
    result.corners == corners_of(readings) and result.beyond == fraction.zero
  }

  claim if succeeds {
    result.start() == readings[0] and result.end() == readings[readings.size - 1]
  }

  first = readings.first() else fail Problem.no_readings
  var corners: List<Reading> = [first]
  for index in 1..readings.size {
    last = readings[index - 1]
    reading = readings[index]
    if reading == last { continue }
    if reading.at < last.at { fail Problem.time_goes_back(index) }
    if reading.odometer < last.odometer { fail Problem.odometer_goes_back(index) }
    if reading.at == last.at { fail Problem.odometer_jumps(index) }

    if corners.size >= 2 and has_one_speed(corners[corners.size - 2], last, reading) {
      corners[corners.size - 1] = reading
    } else {
      corners.push(reading)
    }
  }

  Trace { corners, beyond: fraction.zero }
}

// A drive that was worked out, and not recorded.
internal fn Trace.from_corners(take corners: List<Reading>, beyond: Fraction) -> Trace {
  proved require corners.size > 0 and can_end(corners, beyond)
  proved require every i in 1..corners.size { leads_to(corners[i - 1], corners[i]) }

  Trace { corners, beyond }
}

pub fn Trace.start(self) -> Reading { @corners[0] }

pub fn Trace.end(self) -> Reading { @corners[@corners.size - 1] }

// The steady stretch that leads to the corner at `index`.
internal fn Trace.stretch_to(self, index: Int) -> Stretch {
  require 0 < index < @corners.size

  // The claims about legs call this too, so they would agree with a wrong stretch.
  claim result.from == @corners[index - 1] and result.to == @corners[index]
  claim result.beyond == if result.to == @end() { @beyond } else { fraction.zero }

  proof corners_are_in_order(self)
  beyond = if index == @corners.size - 1 { @beyond } else { fraction.zero }
  Stretch { from: @corners[index - 1], to: @corners[index], beyond }
}

// Where the car was at a moment of the trip, rounded down to a millionth of the unit.
internal fn Trace.reading_at(self, at: Moment) -> Reading {
  require @start().at <= at <= @end().at

  index = @corners.partition_point(corner => corner.at < at)
  if index == 0 { return @start() }
  @stretch_to(index).reading_at(at)
}

// The first moment at which the odometer showed this much, to the microsecond.
internal fn Trace.first_reaches(self, odometer: Distance) -> Moment {
  require odometer <= @end().odometer

  index = @corners.partition_point(corner => corner.odometer < odometer)
  if index == 0 { return @start().at }
  stretch = @stretch_to(index)
  Fraction { parts, per_whole } = stretch.beyond
  covered = per_whole * (odometer - stretch.from.odometer).units
  length = per_whole * stretch.length().units + parts
  micros = i128(stretch.duration().micros()).mul_div(covered, length, :ceiling)
    else panic("a part of a stretch is no longer than all of it")
  stretch.from.at + Int(micros) * 1us
}

// A part of the trip, which takes some time. Its readings are rounded down to a millionth of the
// unit, and it really ends `beyond` of a millionth further on.
pub data Stretch { from: Reading, to: Reading, beyond: Fraction = fraction.zero }
  where from.at < to.at and from.odometer <= to.odometer

pub fn Stretch.duration(self) -> Duration { @to.at - @from.at }

pub fn Stretch.length(self) -> Distance { @to.odometer - @from.odometer }

// A steady stretch's exact length in millionths, times `factor`, and then rounded down.
internal fn Stretch.length_times(self, factor: Int) -> i128 {
  require @beyond.has_int_terms(), factor >= 0

  claim result == @length_in_parts() * factor / @beyond.per_whole

  i128(@length().units) * factor + @beyond.share_of(factor)
}

// Where the car was at this moment of a steady stretch, rounded down to a millionth of the unit.
internal fn Stretch.reading_at(self, at: Moment) -> Reading {
  require @beyond.has_int_terms(), @from.at <= at <= @to.at

  claim result.at == at and result.odometer <= @to.odometer
  claim result.odometer.units - @from.odometer.units
    == @length_in_parts() * (at - @from.at).micros() / (@beyond.per_whole * @duration().micros())

  covered = @length_times((at - @from.at).micros()) / @duration().micros()
  Reading { at, odometer: @from.odometer + Length.units(Int(covered)) }
}

// A steady stretch as far as this moment.
internal fn Stretch.until(self, at: Moment) -> Stretch {
  require @beyond.has_int_terms(), @from.at < at <= @to.at

  claim result.from == @from and result.to.at == at and @passes(result.to, result.beyond)
  claim result.beyond.per_whole <= @beyond.per_whole * @duration().micros()

  // The whole millionths are taken out first, so that nothing overflows.
  to = @reading_at(at)
  elapsed = (at - @from.at).micros()
  duration = @duration().micros()
  covered = (to.odometer - @from.odometer).units
  rest = i128(@length().units) * elapsed - i128(covered) * duration
  beyond =
    fraction.new(rest * @beyond.per_whole + @beyond.parts * elapsed, @beyond.per_whole * duration)
  proof rest_is_beyond(self, to, beyond)
  Stretch { from: @from, to, beyond }
}

fn has_one_speed(a: Reading, b: Reading, c: Reading) -> Bool {
  claim result == is_straight(a, b, c)

  i128(b.odometer.units - a.odometer.units) * (c.at - b.at).micros()
    == i128(c.odometer.units - b.odometer.units) * (b.at - a.at).micros()
}

// Whether the speed from a to b is the speed from b to c.
pub spec fn is_straight(a: Reading, b: Reading, c: Reading) -> Bool {
  (b.odometer.units - a.odometer.units) * (c.at.micros() - b.at.micros())
    == (c.odometer.units - b.odometer.units) * (b.at.micros() - a.at.micros())
}

// Whether a drive can end this far beyond its last corner, which can't be past the largest
// odometer.
pub spec fn can_end(corners: [Reading], beyond: Fraction) -> Bool {
  beyond.has_int_terms()
    and (beyond.is_zero()
      or (corners.size > 1 and corners[corners.size - 1].odometer.units < Int.max_value()))
}

// Whether the car was exactly `beyond` of a millionth past this reading, at its moment.
pub spec fn Trace.passes(self, place: Reading, beyond: Fraction) -> Bool {
  any i in 1..@corners.size {
    @corners[i - 1].at < place.at and @stretch_to(i).passes(place, beyond)
  }
}

// The same, if it drove this stretch at a constant speed.
pub spec fn Stretch.passes(self, place: Reading, beyond: Fraction) -> Bool {
  opaque

  claim if result { @from.at <= place.at <= @to.at }

  covered = (place.odometer.units - @from.odometer.units) * beyond.per_whole + beyond.parts
  @from.at <= place.at <= @to.at
    and covered * @beyond.per_whole * (@to.at.micros() - @from.at.micros())
      == @length_in_parts() * (place.at.micros() - @from.at.micros()) * beyond.per_whole
}

// A steady stretch's exact length, in the parts of a millionth that `beyond` is counted in.
pub spec fn Stretch.length_in_parts(self) -> Int {
  (@to.odometer.units - @from.odometer.units) * @beyond.per_whole + @beyond.parts
}

pub spec fn corners_of(readings: [Reading]) -> [Reading] {
  last = readings.last() else return []
  extended(corners_of(readings[..readings.size - 1]), last)
}

pub spec fn extended(corners: [Reading], next: Reading) -> [Reading] {
  size = corners.size
  if size >= 1 and corners[size - 1] == next { return corners }
  if size >= 2 and is_straight(corners[size - 2], corners[size - 1], next) {
    return corners[..size - 1] + [next]
  }

  corners + [next]
}
