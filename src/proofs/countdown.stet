// The algebra behind the claims of `Countdown.spend`.
part of countdown

spec fn Countdown.is_first_due(self, per_unit: Int, units: Int?) -> Bool {
  if units is some(n) {
    n >= 1
      and is_due(@charging, @left.value() - n * per_unit)
      and not is_due(@charging, @left.value() - (n - 1) * per_unit)
  } else {
    not is_due(@charging, @left.value() - Int.max_value() * per_unit)
  }
}

spec fn is_step_count(amount: Int, step_size: Int, first_due: Int?, count: Int) -> Bool {
  if first_due is some(first) and first <= amount {
    count >= 1 and first + (count - 1) * step_size <= amount < first + count * step_size
  } else {
    count == 0
  }
}

proof fn charges_what_is_due(
  before: Countdown,
  per_unit: Int,
  amount: Int,
  step_size: Int,
  first_due: Int?,
  count: Int,
) {
  require per_unit > 0, before.per_step.value() == per_unit * step_size, amount <= Int.max_value()
  require before.is_first_due(per_unit, first_due)
  require is_step_count(amount, step_size, first_due, count)

  spec left = before.left.value() - per_unit * amount + before.per_step.value() * count

  claim not is_due(before.charging, left)
  claim if count > 0 { is_due(before.charging, left - before.per_step.value()) }
}

// Whether the countdown is as it should be after this much progress, with this many steps charged.
pub spec fn Countdown.stands_at(self, progress: Progress, charged: Int) -> Bool {
  next = if @charging is :when_completed { charged + 1 } else { charged }
  @left.value() * progress.per_step
      == @per_step.value() * (next * progress.per_step - progress.parts)
    and charged >= 0
    and (charged == 0 or is_due(@charging, @left.value() - @per_step.value()))
}

pub proof fn Countdown.has_charged_what_is_due(self, progress: Progress, charged: Int) {
  require @stands_at(progress, charged)

  claim charged == progress.steps_due(@charging)
}

// What `spend` claims of the countdown that it leaves.
pub spec fn Countdown.follows(
  self,
  before: Countdown,
  amount: Int,
  step_size: Int,
  count: Int,
) -> Bool {
  @charging == before.charging
    and @left.value() * before.per_step.value() * step_size
      == @per_step.value()
        * (before.left.value() * step_size + (count * step_size - amount) * before.per_step.value())
    and (count == 0 or is_due(@charging, @left.value() - @per_step.value()))
}

pub proof fn Countdown.keeps_pace(
  self,
  before: Countdown,
  progress: Progress,
  charged: Int,
  amount: Int,
  step_size: Int,
  count: Int,
) {
  require amount >= 0, step_size > 0, count >= 0
  require before.stands_at(progress, charged), @follows(before, amount, step_size, count)

  claim @stands_at(progress.plus(amount, step_size), charged + count)
}
