// Cuts a trip into legs, each of which has one rate and is charged either by time or by distance.
import ./schedule { Schedule }
import ./tariff { Rate, StepSize }
import ./trace { Reading, Stretch, Trace }

pub type Basis = time | distance

// A leg includes the moment at which its stretch begins, and not the one at which it ends.
pub data Leg { stretch: Stretch, rate_name: Text, step: StepSize, basis: Basis }

// What the leg is charged for, in microseconds or in millionths of the unit of distance.
pub fn Leg.amount(self) -> Int {
  match @basis {
    :time => @stretch.duration().micros()
    :distance => @stretch.length().units
  }
}

// How much of that amount makes one step.
pub fn Leg.step_size(self) -> Int {
  match @basis {
    :time => @step.seconds.units
    :distance => @step.distance.units
  }
}

// The car is crawling if it doesn't cover a step's distance in a step's time.
pub fn basis_for(steady: Stretch, step: StepSize) -> Basis {
  claim (result is :time)
    == (steady.length().units * step.seconds.units
      < step.distance.units * steady.duration().micros())

  steps_by_distance = i128(steady.length().units) * step.seconds.units
  steps_by_time = i128(steady.duration().micros()) * step.distance.units
  if steps_by_distance < steps_by_time { :time } else { :distance }
}

pub fn split(path: Trace, rates: Schedule) -> List<Leg> {
  claim if succeeds { runs_between(result, path.start(), path.end()) }

  var legs = List<Leg>(), from = path.start()
  var period = rates.period(from.at, path.end().at)
  for index in 1..path.corners.size {
    invariant from == path.corners[index - 1] and runs_between(legs, path.start(), from)

    steady = Stretch { from: path.corners[index - 1], to: path.corners[index] }
    while from.at < steady.to.at {
      invariant runs_between(legs, path.start(), from)
      invariant if from.at >= steady.to.at { from == steady.to }

      if from.at >= period.until { period = rates.period(from.at, path.end().at) }

      // The basis comes from the whole steady stretch, since `to` may have been rounded.
      to = steady.reading_at(min(period.until, steady.to.at))
      add(edit legs, Stretch { from, to }, period.rate, basis_for(steady, period.rate.step))
      from = to
    }
  }

  legs
}

// Adds the next stretch, as part of the last leg if it's charged in the same way.
fn add(edit legs: List<Leg>, stretch: Stretch, rate: Rate, basis: Basis) {
  if edit legs.last() is some(last) and last.basis == basis and last.rate_name == rate.name {
    last.stretch = Stretch { from: last.stretch.from, to: stretch.to }
  } else {
    legs.push(Leg { stretch, rate_name: rate.name, step: rate.step, basis })
  }
}

// Whether the legs lead from `start` to `end`, with no gap and no overlap.
pub spec fn runs_between(legs: [Leg], start: Reading, end: Reading) -> Bool {
  if legs.size == 0 { return start == end }
  legs[0].stretch.from == start
    and legs[legs.size - 1].stretch.to == end
    and every i in 1..legs.size { legs[i - 1].stretch.to == legs[i].stretch.from }
}

pub spec fn Leg.charges(self, moment: Moment) -> Bool {
  @stretch.from.at <= moment < @stretch.to.at
}

// A moment of the trip is in exactly one leg, and any other moment is in none.
pub proof fn each_moment_is_charged_once(
  legs: [Leg],
  start: Reading,
  end: Reading,
  moment: Moment,
) {
  require runs_between(legs, start, end)
  decreases legs.size

  claim start.at <= end.at
  claim legs.count(leg => leg.charges(moment)) == if start.at <= moment < end.at { 1 } else { 0 }

  if legs.last() is some(last) {
    each_moment_is_charged_once(legs[..legs.size - 1], start, last.stretch.from, moment)
  }
}
