// Proves that the steps that are listed agree with the counts that the meter keeps.
part of meter

proof fn fare_at_ends(opening_fare: Price, legs: [MeteredLeg]) {
  decreases legs.size

  claim fare_at(opening_fare, legs, steps_in(legs))
    == opening_fare.units + legs.sum(metered => metered.step_count() * metered.leg.step.price.units)

  if legs.size > 0 { fare_at_ends(opening_fare, legs[..legs.size - 1]) }
}

proof fn fare_at_rises(opening_fare: Price, legs: [MeteredLeg], position: Int, number: Int) {
  require 0 <= position < legs.size
  require steps_in(legs[..position]) < number <= steps_in(legs[..position + 1])
  decreases legs.size

  claim fare_at(opening_fare, legs, number)
    == fare_at(opening_fare, legs, number - 1) + legs[position].leg.step.price.units

  if position < legs.size - 1 {
    fare_at_rises(opening_fare, legs[..legs.size - 1], position, number)
  }
}
