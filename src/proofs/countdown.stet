// The algebra behind the claims of `Countdown.spend`.
part of countdown

spec fn Countdown.is_first_due(self, per_unit: Int, units: Int?) -> Bool {
  if units is some(n) {
    n >= 1
      and is_due(@charging, @left.value() - n * per_unit)
      and not is_due(@charging, @left.value() - (n - 1) * per_unit)
  } else {
    not is_due(@charging, @left.value() - Int.max_value() * per_unit)
  }
}

spec fn is_step_count(amount: Int, step_size: Int, first_due: Int?, count: Int) -> Bool {
  if first_due is some(first) and first <= amount {
    count >= 1 and first + (count - 1) * step_size <= amount < first + count * step_size
  } else {
    count == 0
  }
}

proof fn charges_what_is_due(
  before: Countdown,
  per_unit: Int,
  amount: Int,
  step_size: Int,
  first_due: Int?,
  count: Int,
) {
  require per_unit > 0, before.per_step.value() == per_unit * step_size, amount <= Int.max_value()
  require before.is_first_due(per_unit, first_due)
  require is_step_count(amount, step_size, first_due, count)

  spec left = before.left.value() - per_unit * amount + before.per_step.value() * count

  claim not is_due(before.charging, left)
  claim if count > 0 { is_due(before.charging, left - before.per_step.value()) }
}
