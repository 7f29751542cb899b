// The algebra behind the claims of `Countdown.spend`.
part of countdown

spec fn Countdown.is_first_due(self, per_unit: Int, units: Int?) -> Bool {
  if units is some(n) {
    n >= 1 and @is_due_after(n * per_unit) and not @is_due_after((n - 1) * per_unit)
  } else {
    not @is_due_after(Int.max_value() * per_unit)
  }
}

spec fn Countdown.is_due_after(self, spent: Int) -> Bool {
  is_due(@charging, @left.numerator() - spent * @left.denominator())
}

spec fn is_step_count(amount: Int, step_size: Int, first_due: Int?, count: Int) -> Bool {
  if first_due is some(first) and first <= amount {
    count >= 1 and first + (count - 1) * step_size <= amount < first + count * step_size
  } else {
    count == 0
  }
}

proof fn charges_what_is_due(
  before: Countdown,
  per_unit: Int,
  amount: Int,
  step_size: Int,
  first_due: Int?,
  count: Int,
) {
  require per_unit > 0, before.per_step.value() == per_unit * step_size, amount <= Int.max_value()
  require before.is_first_due(per_unit, first_due)
  require is_step_count(amount, step_size, first_due, count)

  spec spent = per_unit * amount - before.per_step.value() * count

  claim not before.is_due_after(spent)
  claim if count > 0 { before.is_due_after(spent + before.per_step.value()) }
}

// Whether the countdown is as it should be after this much progress, with this many steps charged.
pub spec fn Countdown.stands_at(self, progress: Progress, charged: Int) -> Bool {
  next = if @charging is :when_completed { charged + 1 } else { charged }
  @remaining().equals(Progress { ..progress, parts: next * progress.per_step - progress.parts })
    and charged >= 0
    and (charged == 0 or @is_within_a_step())
}

// What's left until the next step, in steps.
spec fn Countdown.remaining(self) -> Progress {
  Progress { parts: @left.numerator(), per_step: @per_step.value() * @left.denominator() }
}

// Whether a step would be due if the last one hadn't been charged.
spec fn Countdown.is_within_a_step(self) -> Bool {
  is_due(@charging, @remaining().parts - @remaining().per_step)
}

pub proof fn Countdown.has_charged_what_is_due(self, progress: Progress, charged: Int) {
  require @stands_at(progress, charged)

  claim charged == progress.steps_due(@charging)
}

// Whether what's left is what was left, less what's spent, plus what's charged, and no step has
// been charged early.
pub spec fn Countdown.follows(
  self,
  before: Countdown,
  amount: Int,
  step_size: Int,
  count: Int,
) -> Bool {
  step_size > 0
    and @charging == before.charging
    and @remaining().equals(before.remaining().plus(count * step_size - amount, step_size))
    and (count == 0 or @is_within_a_step())
}

pub proof fn Countdown.keeps_pace(
  self,
  before: Countdown,
  progress: Progress,
  charged: Int,
  amount: Int,
  step_size: Int,
  count: Int,
) {
  require amount >= 0, step_size > 0, count >= 0
  require before.stands_at(progress, charged), @follows(before, amount, step_size, count)

  claim @stands_at(progress.plus(amount, step_size), charged + count)
}
