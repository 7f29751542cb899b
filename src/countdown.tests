fn Countdown.spend(edit self, amount: Int, step_size: Int) -> Steps? {
  @spend_between(fraction.zero, amount, fraction.zero, step_size)
}

test "the allowance comes first, and then a step is charged as it's completed" {
  var countdown = Countdown.new(:when_completed, 250, 100)
  expect countdown.spend(349, 100) is none
  expect countdown.spend(1, 100) == Steps { count: 1, first_after: 1 }
  expect countdown.spend(299, 100) == Steps { count: 2, first_after: 100 }
}

test "a step that's charged when begun is charged just past the allowance" {
  var countdown = Countdown.new(:when_begun, 250, 100)
  expect countdown.spend(250, 100) is none
  expect countdown.spend(100, 100) == Steps { count: 1, first_after: 1 }
  expect countdown.spend(0, 100) is none
  expect countdown.spend(101, 100) == Steps { count: 2, first_after: 1 }
}

test "a third, a half and a sixth make exactly one step" {
  var countdown = Countdown.new(:when_completed, 0, 3)
  expect countdown.spend(1, 3) is none
  expect countdown.spend(1, 2) is none
  expect countdown.spend(1, 6) == Steps { count: 1, first_after: 1 }
}

test "the largest numbers don't overflow" {
  most = Int.max_value()
  var countdown = Countdown.new(:when_completed, most, 1)
  expect countdown.spend(most, 1) is none
  expect countdown.spend(most, most) == Steps { count: 1, first_after: most }
  expect countdown.spend(most, 1) == Steps { count: most, first_after: 1 }
}

test "a part of a unit can bring a step, and isn't spent twice" {
  third = fraction.new(1, 3)
  half = fraction.new(1, 2)

  // Of steps of 2 units, this is 5/3. That leaves 1/3 of a step, which is 4/3 of 4 units.
  var countdown = Countdown.new(:when_completed, 0, 2)
  expect countdown.spend_between(fraction.zero, 3, third, 2) == Steps { count: 1, first_after: 2 }
  expect countdown.spend_between(third, 1, half, 4) is none
  expect countdown.spend_between(half, 0, fraction.new(2, 3), 4)
    == Steps { count: 1, first_after: 1 }
}
