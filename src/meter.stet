// The meter, which turns legs into steps. It keeps a count for each leg and works out the single
// steps on request, since a tariff with tiny steps can give a trip billions of them.
part proofs/meter

import ./countdown { Charging, Countdown, Progress, Steps }
import ./fraction { Fraction }
import ./legs { Basis, Leg, Stretch }
import ./place { Place }
import ./record { Reading }
import ./tariff { Rate }
import ./trace { Trace }
import ./units { Length, Money, Price }

pub type Meter {
  pub readonly opening_rate: Text,
  pub readonly opening_fare: Price,
  pub readonly legs: List<MeteredLeg>,
  pub readonly fare: Price,
  internal readonly place: Place,  // exactly how far it has run
  countdown: Countdown,
  allowance: ProofOnly<Progress>,  // as the progress that the meter begins with
}
  claim @fare.units
    == @opening_fare.units
      + @legs.sum(metered => metered.step_count() * metered.leg.step.price.units)

  // However much is carried into a leg, it brings forward at most one step. The passenger gets all
  // the time or distance of each of the others.
  claim every i, metered in @legs {
    worth = worth_of(metered.leg, beyond_after(@legs[..i]))
    (metered.step_count() - 1) * worth.per_step < worth.parts
  }

  // After each leg, the steps so far are just those that all the time and distance so far add up
  // to, less the allowance. So whatever is carried from one leg to the next is exact.
  claim every done in 0..=@legs.size {
    steps_in(@legs[..done])
      == progress_after(@allowance, @legs[..done]).steps_due(@countdown.charging)
  }

  claim @countdown.stands_at(progress_after(@allowance, @legs), steps_in(@legs))

  // The fare after each leg is the one before it plus that leg's steps, and the last is the
  // meter's.
  claim every i, metered in @legs {
    metered.fare_after.units
      == fare_shown(@opening_fare, @legs[..i]).units
        + metered.step_count() * metered.leg.step.price.units
  }

  claim @fare == fare_shown(@opening_fare, @legs)
  claim @place.beyond == beyond_after(@legs)

pub data MeteredLeg { leg: Leg, steps: Steps?, fare_after: Price }

// One rise of the meter, to `fare`. Steps are numbered from 1.
pub data Step { number: Int, reading: Reading, rate_name: Str, basis: Basis, fare: Money }

internal fn Meter.new(opening: Rate, charging: Charging, pickup: Reading) -> Meter {
  claim result.opening_fare == opening.opening_fare and result.legs.is_empty()
  claim result.opens_at(opening, charging) and result.place == Place(pickup)

  Meter {
    opening_rate: opening.name,
    opening_fare: opening.opening_fare,
    legs: [],
    fare: opening.opening_fare,
    place: Place(pickup),
    countdown: Countdown.new(charging, opening.allowance.units, opening.step.distance.units),
    allowance: proof_only(
      Progress { parts: -opening.allowance.units, per_step: opening.step.distance.units }
    ),
  }
}

// Runs the meter through the next leg. It takes the meter, so that a failure can't leave one whose
// countdown is ahead of its legs.
internal fn Meter.advance(take self, leg: Leg) -> Meter {
  proved require leg.can_follow(@place)

  // A step takes at least a microsecond or a millionth, which limits what the leg can cost.
  spec most = old @fare.units + leg.most_steps() * leg.step.price.units

  claim if most <= Int.max_value() { succeeds }
  claim if succeeds { old @fare.units <= result.fare.units <= most }
  claim if succeeds {
    result.opening_fare == old @opening_fare
      and result.opening_rate == old @opening_rate
      and result.allowance == old @allowance
      and result.countdown.charging == old @countdown.charging
  }

  claim if succeeds {
    result.legs.map(each => each.leg) == (old @legs).map(each => each.leg) + [leg]
  }

  claim if succeeds { result.place == leg.stretch.end() }

  spec before = @countdown
  spec progress = progress_after(@allowance, @legs)
  spec charged = steps_in(@legs)
  spec worth = worth_of(leg, beyond_after(@legs))

  end = leg.stretch.end()
  (from, to) = match leg.basis {
    :time => (fraction.zero, fraction.zero)
    :distance => (@place.beyond, end.beyond)
  }

  steps = @countdown.spend_between(from, leg.amount(), to, leg.step_size())
  count = steps?.count else 0
  proof @countdown.keeps_pace(before, progress, charged, worth.parts, worth.per_step, count)
  proof @countdown.has_charged_what_is_due(
    progress.plus(worth.parts, worth.per_step),
    charged + count,
  )

  prove count <= leg.most_steps()
  proof @countdown.gives_each_step_in_full(before, worth.parts, worth.per_step, count)
  @fare = units.add(@fare, units.times(leg.step.price, count))
  @legs.push(MeteredLeg { leg, steps, fare_after: @fare })
  @place = end
  self
}

pub fn MeteredLeg.step_count(self) -> Int { @steps?.count else 0 }

// Visits every step in order. `path` has to be the trace that the legs were cut from.
internal fn Meter.each_step<E>(self, path: Trace, visit: fn(Step) fails E) {
  // Each step has the next number, and raises the fare by one step of the leg that it falls in.
  claim before list_step(step, _) {
    step.number == list_step.calls.size + 1
      and step.fare.units == fare_at(@opening_fare, @legs, step.number)
      and any i in 0..@legs.size {
        leg = @legs[i].leg
        steps_in(@legs[..i]) < step.number <= steps_in(@legs[..i + 1])
          and step.fare.units
            == fare_at(@opening_fare, @legs, step.number - 1) + leg.step.price.units
          and step.rate_name == leg.rate_name
          and step.basis == leg.basis
      }
  }

  // None is left out, and the last one shows the meter's fare.
  claim if succeeds { list_step.calls.size == steps_in(@legs) }
  claim before list_step(step, _) { step.number < steps_in(@legs) or step.fare == @fare }

  proof fare_at_ends(@opening_fare, @legs)
  var number = 0, fare: Money = @opening_fare
  for position, metered in @legs {
    invariant number == list_step.calls.size and number == steps_in(@legs[..position])
    invariant fare.units == fare_at(@opening_fare, @legs, number)

    leg = metered.leg
    steps = metered.steps else continue
    for index in 0..steps.count {
      invariant number == list_step.calls.size and number == steps_in(@legs[..position]) + index
      invariant fare.units == fare_at(@opening_fare, @legs, number)

      proof fare_at_rises(@opening_fare, @legs, position, number + 1)
      number += 1
      fare += leg.step.price
      reading = reading_after(path, leg, steps.first_after + index * leg.step_size())
      list_step(Step { number, reading, rate_name: leg.rate_name, basis: leg.basis, fare }, visit)
    }
  }
}

// A claim can't name the calls of a closure, so every call of `visit` has to go through here.
fn list_step<E>(step: Step, visit: fn(Step) fails E) { visit(step) }

// When and where the leg had run up this much of its time or distance.
fn reading_after(path: Trace, leg: Leg, amount: Int) -> Reading {
  from = leg.stretch.from
  match leg.basis {
    :time => path.reading_at(from.at + amount * 1us)
    // The step fell in the part of a millionth with which the leg ends.
    :distance if amount > leg.amount() => leg.stretch.to
    :distance => {
      odometer = from.odometer + Length.units(amount)
      Reading { at: path.first_reaches(odometer), odometer }
    }
  }
}

pub spec fn Meter.opens_at(self, rate: Rate, charging: Charging) -> Bool {
  @opening_rate == rate.name
    and @opening_fare == rate.opening_fare
    and @allowance == Progress { parts: -rate.allowance.units, per_step: rate.step.distance.units }
    and @countdown.charging == charging
}

spec fn steps_in(legs: [MeteredLeg]) -> Int { legs.sum(metered => metered.steps?.count else 0) }

spec fn progress_after(start: Progress, legs: [MeteredLeg]) -> Progress {
  last = legs.last() else return start
  earlier = legs[..legs.size - 1]
  worth = worth_of(last.leg, beyond_after(earlier))
  progress_after(start, earlier).plus(worth.parts, worth.per_step)
}

// Either the leg's time or its exact distance, as a fraction of its own rate's step. It begins
// `start` of a millionth beyond its first reading.
spec fn worth_of(leg: Leg, start: Fraction) -> Progress {
  Stretch { from, to, beyond } = leg.stretch
  match leg.basis {
    :time => Progress { parts: to.at.micros() - from.at.micros(), per_step: leg.step.seconds.units }
    :distance => Progress {
      parts: fraction.span(start, to.odometer.units - from.odometer.units, beyond),
      per_step: leg.step.distance.units * start.per_whole * beyond.per_whole,
    }
  }
}

spec fn beyond_after(legs: [MeteredLeg]) -> Fraction {
  legs.last()?.leg.stretch.beyond else fraction.zero
}

spec fn fare_shown(opening_fare: Price, legs: [MeteredLeg]) -> Price {
  legs.last()?.fare_after else opening_fare
}

// The fare once this many of the legs' steps have been charged.
spec fn fare_at(opening_fare: Price, legs: [MeteredLeg], steps: Int) -> Int {
  claim if steps == 0 { result == opening_fare.units }

  last = legs.last() else return opening_fare.units
  earlier = legs[..legs.size - 1]
  in_last = max(steps - steps_in(earlier), 0)
  fare_at(opening_fare, earlier, steps - in_last) + in_last * last.leg.step.price.units
}
