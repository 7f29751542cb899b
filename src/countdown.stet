// Counts down to the meter's next step. What's left is kept as an exact fraction of a step, so it
// carries over between time and distance, and from one rate to another, with no rounding.
part proofs/countdown

import big { Integer }
import json { Json }
import ./fraction { Fraction, Mixed }

// A tariff that says "or part thereof" charges for a step as soon as it's begun.
pub type Charging = when_completed | when_begun

pub Charging is Json

// The next step is charged after `left / per_step` of a step. These are big integers because
// `per_step` becomes a multiple of every step size that the trip meets.
pub type Countdown { pub readonly charging: Charging, left: Mixed, per_step: Integer }
  claim @per_step.value() > 0

  // A step that's due has always been charged.
  claim not is_due(@charging, @left.numerator())

// The steps that an amount of time or distance brought. The first came `first_after` into that
// amount, and each of the others one step's size later.
pub data Steps { count: Int, first_after: Int } where count >= 1 and first_after >= 1

// An exact number of steps, `parts / per_step`. It's negative while there's some allowance left.
pub spec data Progress { parts: Int, per_step: Int } where per_step > 0

pub spec fn Progress.plus(self, amount: Int, step_size: Int) -> Progress {
  require step_size > 0

  Progress { parts: @parts * step_size + amount * @per_step, per_step: @per_step * step_size }
}

pub spec fn Progress.equals(self, other: Progress) -> Bool {
  @parts * other.per_step == other.parts * @per_step
}

// How many steps have been completed, or begun.
pub spec fn Progress.steps_due(self, charging: Charging) -> Int {
  match charging {
    :when_completed => max(@parts.floor_div(@per_step), 0)
    :when_begun => max(@parts.ceil_div(@per_step), 0)
  }
}

// Begins with an allowance of `allowance / step_size` steps, which are never charged.
pub fn Countdown.new(charging: Charging, allowance: Int, step_size: Int) -> Countdown {
  require allowance >= 0, step_size > 0

  claim result.charging == charging
  claim result.stands_at(Progress { parts: -allowance, per_step: step_size }, 0)

  left = match charging {
    :when_completed => Integer.from_int(allowance).add_int(step_size)
    :when_begun => Integer.from_int(allowance)
  }

  Countdown { charging, left: Mixed.new(left), per_step: Integer.from_int(step_size) }
}

// Spends the span from `from` to `amount + to`, where the fractions are of one unit. The steps
// are counted in whole units from 0, so the last may be at `amount + 1`.
pub fn Countdown.spend_between(
  edit self,
  from: Fraction,
  amount: Int,
  to: Fraction,
  step_size: Int,
) -> Steps? {
  require amount >= 0, step_size > 0, amount < Int.max_value() or to.is_zero()

  spec count = result?.count else 0
  spec size = step_size * from.per_whole * to.per_whole

  claim @follows(old self, fraction.span(from, amount, to), size, count)
  claim count <= amount + 1

  spec start = self
  per_unit = @subdivide(step_size)

  // The whole units are spent from 0, though the span only begins at `from`. Adding that part to
  // what's left cancels it out. Most legs begin and end at a reading, and skip both fractions.
  spec before = @left
  if not from.is_zero() { @left.add_share(per_unit, from) }
  proof adds_steps(
    start.remaining(),
    before,
    @left,
    per_unit.value(),
    step_size,
    from.parts,
    from.per_whole,
  )
  spec rewound = self
  steps = @spend_units(amount, step_size, per_unit)
  spec nearly = self
  brings_step = not to.is_zero() and @spend_part(to, step_size, per_unit)
  proof spends_the_span(
    start,
    rewound,
    nearly,
    self,
    from,
    amount,
    to,
    step_size,
    steps?.count else 0,
    if brings_step { 1 } else { 0 },
  )
  if not brings_step { return steps }

  Steps { count: (steps?.count else 0) + 1, first_after: steps?.first_after else (amount + 1) }
}

// Spends whole units of time or distance, of which `step_size` make one step. Each takes `per_unit`
// from what's left.
fn Countdown.spend_units(edit self, amount: Int, step_size: Int, per_unit: Integer) -> Steps? {
  require amount >= 0, step_size > 0
  proved require per_unit.value() * step_size == @per_step.value()

  claim @follows(old self, amount, step_size, result?.count else 0)
  claim if result is some(steps) { steps.first_after + (steps.count - 1) * step_size <= amount }

  first_due = @units_until_due(per_unit)
  steps = steps_within(amount, step_size, first_due)
  charged = steps?.count else 0
  proof charges_what_is_due(self, per_unit.value(), amount, step_size, first_due, charged)

  net_units = Int(i128(charged) * step_size - amount)
  @left.add(per_unit.mul_int(net_units))
  steps
}

// Spends a part of one unit, and returns whether that brought a step.
fn Countdown.spend_part(edit self, part: Fraction, step_size: Int, per_unit: Integer) -> Bool {
  require step_size > 0
  proved require per_unit.value() * step_size == @per_step.value()

  claim @follows(old self, part.parts, step_size * part.per_whole, if result { 1 } else { 0 })

  spec start = @remaining()
  spec before = @left
  @left.add_share(per_unit.neg(), part)
  proof adds_steps(start, before, @left, per_unit.value(), step_size, -part.parts, part.per_whole)
  spec spent = in_steps(@left, @per_step.value())
  proof is_one_step_at_most(@charging, start, spent, part.parts, step_size * part.per_whole)
  brings_step = slack(@charging, @left).sign() < 0
  prove brings_step == is_due(@charging, @left.numerator())
  if brings_step { @left.add(@per_step) }
  brings_step
}

// Makes `per_step` a multiple of `step_size`, and returns how many times it goes in.
fn Countdown.subdivide(edit self, step_size: Int) -> Integer {
  require step_size > 0

  claim result.value() > 0 and result.value() * step_size == @per_step.value()
  claim @remaining().equals((old self).remaining())
  claim @charging == old @charging

  fraction.subdivide(edit @per_step, Integer.from_int(step_size), () => @left.multiply(step_size))
}

// The least whole amount that makes a step due, or none if that's more than any Int.
fn Countdown.units_until_due(self, per_unit: Integer) -> Int? {
  require per_unit.sign() > 0

  claim @is_first_due(per_unit.value(), result)

  division = slack(@charging, @left).div_rem_floor(per_unit) else never
  free_units = try division.quotient.to_int()
  free_units.checked_add(1)
}

// The largest whole number that can be taken from `left` without making a step due, so it's
// negative if one is due already. At exactly 0, a step is completed, but the next isn't begun.
fn slack(charging: Charging, left: Mixed) -> Integer {
  claim every taken: Int {
    is_due(charging, left.numerator() - taken * left.denominator()) == (taken > result.value())
  }

  if charging is :when_completed and left.is_whole() { left.floor.sub_int(1) } else { left.floor }
}

fn steps_within(amount: Int, step_size: Int, first_due: Int?) -> Steps? {
  require step_size > 0

  claim is_step_count(amount, step_size, first_due, result?.count else 0)
  claim if result is some(steps) { first_due == steps.first_after }

  first_after = try first_due
  if first_after > amount { return none }
  Steps { count: (amount - first_after) / step_size + 1, first_after }
}

spec fn is_due(charging: Charging, left: Int) -> Bool {
  match charging {
    :when_completed => left <= 0
    :when_begun => left < 0
  }
}
