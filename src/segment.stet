// The arithmetic of a piece of a drive that has one speed.
part proofs/segment

import ./fraction { Fraction }
import ./place { Place }
import ./record { Reading }
import ./units { Distance, Length }

// The car goes at a constant speed from one corner of a drive to the next. Only a drive's last
// corner can be between two millionths, so `from` is exact as it is.
pub data Segment { from: Reading, to: Place }
  where from.at < to.at and from.odometer <= to.odometer and to.beyond.has_int_terms()

pub fn Segment.duration(self) -> Duration { @to.at - @from.at }

// The exact length in millionths, times `factor`, and then rounded down.
pub fn Segment.length_times(self, factor: Int) -> i128 {
  require factor >= 0

  claim result == @length_in_parts() * factor / @to.beyond.per_whole

  i128(@whole_millionths()) * factor + @to.beyond.share_of(factor)
}

// Where the car was at this moment, rounded down to a millionth of the unit.
pub fn Segment.reading_at(self, at: Moment) -> Reading {
  require @from.at <= at <= @to.at

  claim result.at == at and result.odometer <= @to.odometer
  claim result.odometer.units - @from.odometer.units
    == @length_in_parts() * (at - @from.at).micros() / (@to.beyond.per_whole * @duration().micros())

  covered = @length_times((at - @from.at).micros()) / @duration().micros()
  Reading { at, odometer: @from.odometer + Length.units(Int(covered)) }
}

// Exactly where the car was at this moment.
pub fn Segment.place_at(self, at: Moment) -> Place {
  require @from.at < at <= @to.at

  claim result.at == at and @passes(result)
  claim result.beyond.per_whole <= @to.beyond.per_whole * @duration().micros()

  // The whole millionths are taken out first, so that nothing overflows.
  reading = @reading_at(at)
  elapsed = (at - @from.at).micros()
  duration = @duration().micros()
  covered = (reading.odometer - @from.odometer).units
  rest = i128(@whole_millionths()) * elapsed - i128(covered) * duration
  Fraction { parts, per_whole } = @to.beyond
  exact = Place(reading, fraction.new(rest * per_whole + parts * elapsed, per_whole * duration))
  proof rest_is_beyond(self, exact)
  exact
}

// The first microsecond at which the odometer showed this much.
pub fn Segment.first_reaches(self, odometer: Distance) -> Moment {
  Fraction { parts, per_whole } = @to.beyond
  covered = per_whole * (odometer - @from.odometer).units
  length = per_whole * @whole_millionths() + parts
  micros = i128(@duration().micros()).mul_div(covered, length, :ceiling)
    else panic("a part of a segment is no longer than all of it")
  @from.at + Int(micros) * 1us
}

fn Segment.whole_millionths(self) -> Int { (@to.odometer - @from.odometer).units }

// Whether the car was at just this place, at its moment.
pub spec fn Segment.passes(self, place: Place) -> Bool {
  opaque

  claim if result { @from.at <= place.at <= @to.at }

  @from.at <= place.at <= @to.at
    and place.parts_from(@from) * @to.beyond.per_whole * (@to.at.micros() - @from.at.micros())
      == @length_in_parts() * (place.at.micros() - @from.at.micros()) * place.beyond.per_whole
}

pub spec fn Segment.length_in_parts(self) -> Int { @to.parts_from(@from) }
