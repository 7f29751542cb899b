// Proves that a fare within `most_total` can be counted.
part of fare

spec fn most_for(all_legs: [Leg]) -> Int {
  all_legs.sum(leg => leg.most_steps() * leg.step.price.units)
}

proof fn legs_cost_at_most(all_legs: [Leg], path: Trace, rates: Schedule, opening: Rate) {
  require legs.runs_between(all_legs, path.start(), path.end()),
    legs.are_right(all_legs, path, rates)
  require rates.rate_at(path.start().at) == opening

  claim opening.opening_fare.units + most_for(all_legs)
    <= most_metered(rates.rates, path.start(), path.end())

  spec dearest = rates.rates.sum(rate => rate.step.price.units)
  prove every leg in all_legs { leg.step.price.units <= dearest } by {
    prove rates.rate_at(leg.stretch.from.at) is some(rate)
      and rates.rates.has(rate)
      and rate.step == leg.step
  }

  fits_in_span(all_legs, path.start(), path.end(), dearest)
}

proof fn fits_in_span(all_legs: [Leg], start: Reading, end: Reading, dearest: Int) {
  require legs.runs_between(all_legs, start, end)
  require every leg in all_legs { leg.step.price.units <= dearest }
  decreases all_legs.size

  claim most_for(all_legs) <= dearest * span(start, end)

  if all_legs.last() is some(last) {
    fits_in_span(all_legs[..all_legs.size - 1], start, last.stretch.from, dearest)
  }
}

proof fn lines_cost_at_most(lines: [Line], owed: [Charge]) {
  require lines.size == owed.size
  require every i, line in lines { line.amount.units <= owed[i].count * owed[i].price.units }

  claim lines.sum(line => line.amount.units)
    <= owed.sum(charge => charge.count * charge.price.units)
}
