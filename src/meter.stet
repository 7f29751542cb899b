// The meter, which turns legs into steps. It keeps a count for each leg and works out the single
// steps on request, so a wild odometer reading can't fill the memory.
import ./countdown { Charging, Countdown, Steps }
import ./legs { Basis, Leg }
import ./tariff { Rate }
import ./trace { Reading, Trace }
import ./units { Length, Money, Price }

pub type Meter {
  pub readonly opening_rate: Text,
  pub readonly opening_fare: Price,
  pub readonly legs: List<MeteredLeg>,
  pub readonly fare: Price,
  countdown: Countdown,
}
  claim @fare.units
    == @opening_fare.units
      + @legs.sum(metered => metered.step_count() * metered.leg.step.price.units)

  // However much is carried into a leg, it brings forward at most one step. The passenger gets all
  // the time or distance of each of the others.
  claim every metered in @legs {
    leg = metered.leg
    others = metered.step_count() - 1

    match leg.basis {
      :time => others * leg.step.seconds.units < leg.stretch.duration().micros()
      :distance => others * leg.step.distance.units < leg.stretch.length().units
    }
  }

pub data MeteredLeg { leg: Leg, steps: Steps?, fare_after: Price }

// One rise of the meter, to `fare`. Steps are numbered from 1.
pub data Step { number: Int, reading: Reading, rate_name: Str, basis: Basis, fare: Money }

pub fn Meter.new(opening: Rate, charging: Charging) -> Meter {
  claim result.opening_fare == opening.opening_fare and result.legs.is_empty()

  Meter {
    opening_rate: opening.name,
    opening_fare: opening.opening_fare,
    legs: [],
    fare: opening.opening_fare,
    countdown: Countdown.new(charging, opening.allowance.units, opening.step.distance.units),
  }
}

// Runs the meter through the next leg. If that fails, the meter is of no further use.
pub fn Meter.advance(edit self, leg: Leg) {
  claim @fare >= old @fare and @opening_fare == old @opening_fare
  claim (@fare - old @fare).units == 0 or (@fare - old @fare).units % leg.step.price.units == 0
  claim if succeeds {
    @legs.map(each => each.leg) == (old @legs).map(each => each.leg) + [leg]
  }

  steps = @countdown.spend(leg.amount(), leg.step_size())
  @fare = units.add(@fare, units.times(leg.step.price, steps?.count else 0))
  @legs.push(MeteredLeg { leg, steps, fare_after: @fare })
}

pub fn MeteredLeg.step_count(self) -> Int { @steps?.count else 0 }

// Visits every step in order. `path` has to be the trace that the legs were cut from.
pub fn Meter.each_step<E>(self, path: Trace, visit: fn(Step) fails E) {
  var number = 0, fare: Money = @opening_fare
  for metered in @legs {
    leg = metered.leg
    steps = metered.steps else continue
    for index in 0..steps.count {
      number += 1
      fare += leg.step.price
      reading = reading_after(path, leg, steps.first_after + index * leg.step_size())
      visit(Step { number, reading, rate_name: leg.rate_name, basis: leg.basis, fare })
    }
  }
}

// When and where the leg had run up this much of its time or distance.
fn reading_after(path: Trace, leg: Leg, amount: Int) -> Reading {
  from = leg.stretch.from
  match leg.basis {
    :time => path.reading_at(from.at + amount * 1us)
    :distance => {
      odometer = from.odometer + Length.units(amount)
      Reading { at: path.first_reaches(odometer), odometer }
    }
  }
}

pub spec fn Meter.opens_at(self, rate: Rate) -> Bool {
  @opening_rate == rate.name and @opening_fare == rate.opening_fare
}
