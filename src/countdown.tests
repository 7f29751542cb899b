test "the allowance comes first, and then a step is charged as it's completed" {
  var countdown = Countdown.new(:when_completed, 250, 100)
  expect countdown.spend(349, 100) is none
  expect countdown.spend(1, 100) == Steps { count: 1, first_after: 1 }
  expect countdown.spend(299, 100) == Steps { count: 2, first_after: 100 }
}

test "a step that's charged when begun is charged just past the allowance" {
  var countdown = Countdown.new(:when_begun, 250, 100)
  expect countdown.spend(250, 100) is none
  expect countdown.spend(100, 100) == Steps { count: 1, first_after: 1 }
  expect countdown.spend(0, 100) is none
  expect countdown.spend(101, 100) == Steps { count: 2, first_after: 1 }
}

test "a third, a half and a sixth make exactly one step" {
  var countdown = Countdown.new(:when_completed, 0, 3)
  expect countdown.spend(1, 3) is none
  expect countdown.spend(1, 2) is none
  expect countdown.spend(1, 6) == Steps { count: 1, first_after: 1 }
}

test "the largest numbers don't overflow" {
  most = Int.max_value()
  var countdown = Countdown.new(:when_completed, most, 1)
  expect countdown.spend(most, 1) is none
  expect countdown.spend(most, most) == Steps { count: 1, first_after: most }
  expect countdown.spend(most, 1) == Steps { count: most, first_after: 1 }
}
