// Proves that a countdown spends whole units and their parts exactly, and so has always charged
// just the steps that are due.
part of countdown

spec fn Countdown.is_first_due(self, per_unit: Int, units: Int?) -> Bool {
  if units is some(n) {
    n >= 1 and @is_due_after(n * per_unit) and not @is_due_after((n - 1) * per_unit)
  } else {
    not @is_due_after(Int.max_value() * per_unit)
  }
}

spec fn Countdown.is_due_after(self, spent: Int) -> Bool {
  is_due(@charging, @left.numerator() - spent * @left.denominator())
}

spec fn is_step_count(amount: Int, step_size: Int, first_due: Int?, count: Int) -> Bool {
  if first_due is some(first) and first <= amount {
    count >= 1 and first + (count - 1) * step_size <= amount < first + count * step_size
  } else {
    count == 0
  }
}

proof fn charges_what_is_due(
  before: Countdown,
  per_unit: Int,
  amount: Int,
  step_size: Int,
  first_due: Int?,
  count: Int,
) {
  require per_unit > 0, before.per_step.value() == per_unit * step_size, amount <= Int.max_value()
  require before.is_first_due(per_unit, first_due)
  require is_step_count(amount, step_size, first_due, count)

  spec spent = per_unit * amount - before.per_step.value() * count

  claim not before.is_due_after(spent)
  claim if count > 0 { before.is_due_after(spent + before.per_step.value()) }
}

// Whether the countdown is as it should be after this much progress, with this many steps charged.
pub spec fn Countdown.stands_at(self, progress: Progress, charged: Int) -> Bool {
  next = if @charging is :when_completed { charged + 1 } else { charged }
  @remaining().equals(Progress { ..progress, parts: next * progress.per_step - progress.parts })
    and charged >= 0
    and (charged == 0 or @is_within_a_step())
}

// What's left until the next step, in steps.
spec fn Countdown.remaining(self) -> Progress { in_steps(@left, @per_step.value()) }

spec fn in_steps(left: Mixed, per_step: Int) -> Progress {
  require per_step > 0

  Progress { parts: left.numerator(), per_step: per_step * left.denominator() }
}

// Whether a step would be due if the last one hadn't been charged.
spec fn Countdown.is_within_a_step(self) -> Bool {
  is_due(@charging, @remaining().parts - @remaining().per_step)
}

pub proof fn Countdown.has_charged_what_is_due(self, progress: Progress, charged: Int) {
  require @stands_at(progress, charged)

  claim charged == progress.steps_due(@charging)

  spec next = if @charging is :when_completed { charged + 1 } else { charged }
  compares_alike(@remaining(), Progress {
    ..progress,
    parts: next * progress.per_step - progress.parts,
  })
}

// Whether what's left is what was left, less what's spent, plus what's charged, and no step has
// been charged early.
pub spec fn Countdown.follows(
  self,
  before: Countdown,
  amount: Int,
  step_size: Int,
  count: Int,
) -> Bool {
  step_size > 0
    and @charging == before.charging
    and @remaining().equals(before.remaining().plus(count * step_size - amount, step_size))
    and (count == 0 or @is_within_a_step())
}

pub proof fn Countdown.keeps_pace(
  self,
  before: Countdown,
  progress: Progress,
  charged: Int,
  amount: Int,
  step_size: Int,
  count: Int,
) {
  require amount >= 0, step_size > 0, count >= 0
  require before.stands_at(progress, charged), @follows(before, amount, step_size, count)

  claim @stands_at(progress.plus(amount, step_size), charged + count)

  spec next = if @charging is :when_completed { charged + 1 } else { charged }
  spec left = Progress { ..progress, parts: next * progress.per_step - progress.parts }
  sum_carries_over(@remaining(), before.remaining(), left, count * step_size - amount, step_size)
  if charged > 0 and count == 0 { stays_within_a_step(before, self, amount, step_size) }
}

proof fn compares_alike(a: Progress, b: Progress) {
  require a.equals(b)

  claim a.parts.sign() == b.parts.sign()
  claim (a.parts - a.per_step).sign() == (b.parts - b.per_step).sign()
}

// If `b` is `a`, then what's `b` and a little more is `a` and as much more.
proof fn sum_carries_over(sum: Progress, b: Progress, a: Progress, amount: Int, size: Int) {
  require size > 0, b.equals(a), sum.equals(b.plus(amount, size))

  claim sum.equals(a.plus(amount, size))
}

// Adding `amount / per_whole` units to what's left adds as many steps as they make.
proof fn adds_steps(
  start: Progress,
  before: Mixed,
  after: Mixed,
  per_unit: Int,
  step_size: Int,
  amount: Int,
  per_whole: Int,
) {
  require per_unit > 0, step_size > 0, per_whole > 0
  require in_steps(before, per_unit * step_size).equals(start)
  require after.numerator() * before.denominator() * per_whole
    == after.denominator()
      * (before.numerator() * per_whole + per_unit * amount * before.denominator())

  claim in_steps(after, per_unit * step_size).equals(start.plus(amount, step_size * per_whole))

  sum_carries_over(
    in_steps(after, per_unit * step_size),
    in_steps(before, per_unit * step_size),
    start,
    amount,
    step_size * per_whole,
  )
}

proof fn is_one_step_at_most(
  charging: Charging,
  start: Progress,
  spent: Progress,
  amount: Int,
  size: Int,
) {
  require 0 <= amount < size,
    not is_due(charging, start.parts),
    spent.equals(start.plus(-amount, size))

  spec charged = Progress { ..spent, parts: spent.parts + spent.per_step }

  claim charged.parts > 0 and charged.equals(start.plus(size - amount, size))
}

proof fn stays_within_a_step(before: Countdown, after: Countdown, amount: Int, size: Int) {
  require amount >= 0, after.follows(before, amount, size, 0), before.is_within_a_step()

  claim after.is_within_a_step()

  compares_alike(after.remaining(), before.remaining().plus(-amount, size))
}

proof fn spends_the_span(
  start: Countdown,
  rewound: Countdown,
  nearly: Countdown,
  end: Countdown,
  from: Fraction,
  amount: Int,
  to: Fraction,
  step_size: Int,
  count: Int,
  last_count: Int,
) {
  require step_size > 0, count >= 0, last_count >= 0
  require rewound.follows(start, -from.parts, step_size * from.per_whole, 0)
  require nearly.follows(rewound, amount, step_size, count)
  require (to.is_zero() and end == nearly and last_count == 0)
    or end.follows(nearly, to.parts, step_size * to.per_whole, last_count)

  spec size = step_size * from.per_whole * to.per_whole
  spec span = fraction.span(from, amount, to)

  claim end.follows(start, span, size, count + last_count)

  spec first = start.remaining().plus(from.parts, step_size * from.per_whole)
  spec second = first.plus(count * step_size - amount, step_size)
  spec last = last_count * (step_size * to.per_whole) - to.parts
  sum_carries_over(end.remaining(), nearly.remaining(), second, last, step_size * to.per_whole)
  spec third = second.plus(last, step_size * to.per_whole)
  spec whole = start.remaining().plus((count + last_count) * size - span, size)
  prove third.parts == whole.parts * (step_size * step_size)
  prove third.per_step == whole.per_step * (step_size * step_size)
  if count > 0 and last_count == 0 {
    stays_within_a_step(nearly, end, to.parts, step_size * to.per_whole)
  }
}

// Each step but the first takes a whole step's worth of what's spent.
pub proof fn Countdown.gives_each_step_in_full(
  self,
  before: Countdown,
  amount: Int,
  size: Int,
  count: Int,
) {
  require amount >= 0, count >= 0, @follows(before, amount, size, count)

  claim (count - 1) * size < amount

  compares_alike(@remaining(), before.remaining().plus(count * size - amount, size))
}
