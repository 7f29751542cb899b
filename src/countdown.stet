// Counts down to the meter's next step. What's left is kept as an exact fraction of a step, so it
// carries over between time and distance, and from one rate to another, with no rounding.
part proofs/countdown

import big { Integer }
import json { Json }

// A tariff that says "or part thereof" charges for a step as soon as it's begun.
pub type Charging = when_completed | when_begun

pub Charging is Json

// The next step is charged after `left / per_step` of a step. These are big integers because
// `per_step` becomes a multiple of every step size that the trip meets.
pub type Countdown { pub readonly charging: Charging, left: Integer, per_step: Integer }
  claim @per_step.value() > 0

  // A step that's due has always been charged.
  claim not is_due(@charging, @left.value())

// The steps that an amount of time or distance brought. The first came `first_after` into that
// amount, and each of the others one step's size later.
pub data Steps { count: Int, first_after: Int } where count >= 1 and first_after >= 1

// An exact number of steps, `parts / per_step`. It's negative while there's some allowance left.
pub spec data Progress { parts: Int, per_step: Int } where per_step > 0

pub spec fn Progress.plus(self, amount: Int, step_size: Int) -> Progress {
  require step_size > 0

  Progress { parts: @parts * step_size + amount * @per_step, per_step: @per_step * step_size }
}

// How many steps have been completed, or begun.
pub spec fn Progress.steps_due(self, charging: Charging) -> Int {
  match charging {
    :when_completed => max(@parts.floor_div(@per_step), 0)
    :when_begun => max(@parts.ceil_div(@per_step), 0)
  }
}

// Begins with an allowance of `allowance / step_size` steps, which are never charged.
pub fn Countdown.new(charging: Charging, allowance: Int, step_size: Int) -> Countdown {
  require allowance >= 0, step_size > 0

  claim result.charging == charging and result.per_step.value() == step_size
  claim result.left.value() == allowance + if charging is :when_completed { step_size } else { 0 }

  left = match charging {
    :when_completed => Integer.from_int(allowance).add_int(step_size)
    :when_begun => Integer.from_int(allowance)
  }

  Countdown { charging, left, per_step: Integer.from_int(step_size) }
}

// Spends an amount of time or distance, of which `step_size` makes one step.
pub fn Countdown.spend(edit self, amount: Int, step_size: Int) -> Steps? {
  require amount >= 0, step_size > 0

  spec count = result?.count else 0

  // As fractions of a step, what's left is what was left, less what's spent, plus what's charged.
  claim @left.value() * old @per_step.value() * step_size
    == @per_step.value()
      * (old @left.value() * step_size + (count * step_size - amount) * old @per_step.value())

  // No step is charged early: without the last one, a step would be due.
  claim if count > 0 { is_due(@charging, @left.value() - @per_step.value()) }
  claim if result is some(steps) { steps.first_after + (steps.count - 1) * step_size <= amount }
  claim @charging == old @charging

  per_unit = @subdivide(step_size)
  first_due = @units_until_due(per_unit)
  steps = steps_within(amount, step_size, first_due)
  charged = steps?.count else 0
  proof charges_what_is_due(self, per_unit.value(), amount, step_size, first_due, charged)

  @left = @left.sub(per_unit.mul_int(amount)).add(@per_step.mul_int(charged))
  steps
}

// Makes `per_step` a multiple of `step_size`, and returns how many times it goes in.
fn Countdown.subdivide(edit self, step_size: Int) -> Integer {
  require step_size > 0

  claim result.value() > 0 and result.value() * step_size == @per_step.value()
  claim @left.value() * old @per_step.value() == old @left.value() * @per_step.value()
  claim @charging == old @charging

  division = @per_step.div_rem_floor(Integer.from_int(step_size)) else never
  if division.remainder.is_zero() { return division.quotient }

  @left = @left.mul_int(step_size)
  replace(edit @per_step, @per_step.mul_int(step_size))
}

// The least whole amount that makes a step due, or none if that's more than any Int.
fn Countdown.units_until_due(self, per_unit: Integer) -> Int? {
  require per_unit.sign() > 0

  claim @is_first_due(per_unit.value(), result)

  division = @left.div_rem_floor(per_unit) else never
  ends_exactly = @charging is :when_completed and division.remainder.is_zero()
  division.quotient.add_int(if ends_exactly { 0 } else { 1 }).to_int()
}

fn steps_within(amount: Int, step_size: Int, first_due: Int?) -> Steps? {
  require step_size > 0

  claim is_step_count(amount, step_size, first_due, result?.count else 0)
  claim if result is some(steps) { first_due == steps.first_after }

  first_after = try first_due
  if first_after > amount { return none }
  Steps { count: (amount - first_after) / step_size + 1, first_after }
}

spec fn is_due(charging: Charging, left: Int) -> Bool {
  match charging {
    :when_completed => left <= 0
    :when_begun => left < 0
  }
}
