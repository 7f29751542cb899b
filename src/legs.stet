// Cuts a trip into legs, each of which has one rate and is charged either by time or by distance.
part proofs/legs

import ./fraction { Fraction }
import ./place { Place }
import ./record { Reading }
import ./schedule { NoRate, Schedule }
import ./segment { Segment }
import ./tariff { Rate, StepSize }
import ./trace { Trace }
import ./units { Distance }

pub type Basis = time | distance

// All that a leg covers, at whatever speeds. Its readings are rounded down to a millionth of the
// unit, and it really ends `beyond` of a millionth further on. Callers build these and take them
// apart, so the fields can't change.
pub data Stretch { from: Reading, to: Reading, beyond: Fraction = fraction.zero }
  where from.at < to.at and from.odometer <= to.odometer

pub fn Stretch.duration(self) -> Duration { @to.at - @from.at }

pub fn Stretch.length(self) -> Distance { @to.odometer - @from.odometer }

internal fn Stretch.end(self) -> Place { Place(@to, @beyond) }

// A leg includes the moment at which its stretch begins, and not the one at which it ends.
pub data Leg { stretch: Stretch, rate_name: Text, step: StepSize, basis: Basis }

// What the leg is charged for, in microseconds or in whole millionths of the unit of distance.
pub fn Leg.amount(self) -> Int {
  match @basis {
    :time => @stretch.duration().micros()
    :distance => @stretch.length().units
  }
}

// How much of that amount makes one step.
pub fn Leg.step_size(self) -> Int {
  match @basis {
    :time => @step.seconds.units
    :distance => @step.distance.units
  }
}

// The car is crawling if it doesn't cover a step's distance in a step's time.
pub fn basis_for(segment: Segment, step: StepSize) -> Basis {
  claim (result is :time) == is_crawling(segment, step)

  // Each speed is multiplied by both durations. Rounding the car's down can't change whether it's
  // below a whole number.
  car_speed = segment.length_times(step.seconds.units)
  changeover_speed = i128(segment.duration().micros()) * step.distance.units
  if car_speed < changeover_speed { :time } else { :distance }
}

pub fn split(path: Trace, rates: Schedule) -> List<Leg> {
  // Legs are joined by the names of their rates.
  proved require rates.has_distinct_names()

  claim if succeeds { runs_between(result, path.start(), path.end()) }
  claim if succeeds { are_right(result, path, rates) }
  claim if rates.covers(path.start().at, path.end().at) { succeeds }
  claim if fails NoRate(gap) {
    path.start().at <= gap.at <= path.end().at and rates.rate_at(gap.at) is none
  }

  proof trace.corners_are_in_order(path)
  var legs = List<Leg>(), from = Place(path.start())
  var period = rates.period(from.at, path.end().at)
  for index in 1..path.corners.size {
    invariant from.reading() == path.corners[index - 1]
    invariant index == path.corners.size or from.beyond.is_zero()
    invariant runs_between(legs, path.start(), from.reading())

    segment = path.segment_to(index)
    while from.at < segment.to.at {
      invariant runs_between(legs, path.start(), from.reading()) and segment.passes(from)

      // `period` may be left over from an earlier piece, but it's right for as long as it lasts.
      invariant rates.keeps(period.rate, from.at, period.until) and are_right(legs, path, rates)

      if from.at >= period.until { period = rates.period(from.at, path.end().at) }

      to = segment.place_at(min(period.until, segment.to.at))
      proof segment.never_goes_back(from, to)
      proof segment.passes_within(to)
      stretch = Stretch { from: from.reading(), to: to.reading(), beyond: to.beyond }
      basis = basis_for(segment, period.rate.step)
      spec before = legs
      spec piece = Leg { stretch, rate_name: period.rate.name, step: period.rate.step, basis }
      proof piece_is_right(piece, path, index, rates, period.rate)

      add(edit legs, stretch, period.rate, basis)
      proof adding_keeps_them_right(before, piece, legs, path, rates)
      from = to
    }

    proof segment.passes_within(from)
  }

  legs
}

// Adds the next stretch, as part of the last leg if it's charged in the same way.
fn add(edit legs: List<Leg>, stretch: Stretch, rate: Rate, basis: Basis) {
  if edit legs.last() is some(last) and last.basis == basis and last.rate_name == rate.name {
    last.stretch = Stretch { ..stretch, from: last.stretch.from }
  } else {
    legs.push(Leg { stretch, rate_name: rate.name, step: rate.step, basis })
  }
}

// Whether the legs lead from `start` to `end`, with no gap and no overlap.
pub spec fn runs_between(legs: [Leg], start: Reading, end: Reading) -> Bool {
  if legs.size == 0 { return start == end }
  legs[0].stretch.from == start
    and legs[legs.size - 1].stretch.to == end
    and every i in 1..legs.size { legs[i - 1].stretch.to == legs[i].stretch.from }
}

// Whether the leg can begin at just this place, without going backward or past the largest
// odometer.
internal spec fn Leg.can_follow(self, start: Place) -> Bool {
  end = @stretch.end()
  start.reading() == @stretch.from and not end.is_behind(start) and end.is_in_range()
}

pub spec fn Leg.most_steps(self) -> Int { @stretch.duration().micros() + @stretch.length().units }

pub spec fn Leg.charges(self, moment: Moment) -> Bool {
  @stretch.from.at <= moment < @stretch.to.at
}

pub spec fn are_right(legs: [Leg], path: Trace, rates: Schedule) -> Bool {
  opaque
  every leg in legs { leg.has_rate_in_force(rates) and leg.follows(path) }
}

internal spec fn Leg.has_rate_in_force(self, rates: Schedule) -> Bool {
  every moment: Moment {
    if @charges(moment) {
      rates.rate_at(moment) is some(rate) and rate.name == @rate_name and rate.step == @step
    }
  }
}

// Whether the leg ends exactly where the car was, and is charged by time just if the car was
// crawling, at each of the speeds that it had during the leg.
pub spec fn Leg.follows(self, path: Trace) -> Bool {
  path.passes(@stretch.end()) and every i in 1..path.corners.size {
    if path.corners[i - 1].at < @stretch.to.at and @stretch.from.at < path.corners[i].at {
      (@basis is :time) == is_crawling(path.segment_to(i), @step)
    }
  }
}

spec fn is_crawling(segment: Segment, step: StepSize) -> Bool {
  segment.length_in_parts() * step.seconds.units
    < step.distance.units * (segment.to.at.micros() - segment.from.at.micros())
      * segment.to.beyond.per_whole
}

// A moment of the trip is in exactly one leg, and any other moment is in none.
pub proof fn each_moment_is_charged_once(
  legs: [Leg],
  start: Reading,
  end: Reading,
  moment: Moment,
) {
  require runs_between(legs, start, end)
  decreases legs.size

  claim start.at <= end.at
  claim legs.count(leg => leg.charges(moment)) == if start.at <= moment < end.at { 1 } else { 0 }

  if legs.last() is some(last) {
    each_moment_is_charged_once(legs[..legs.size - 1], start, last.stretch.from, moment)
  }
}
