fn number(n: Int) -> Integer { Integer.from_int(n) }

test "what's left over is less than one, and there's only one zero" {
  expect left_over(7, 3) == Fraction { parts: 1, per_whole: 3 }
  expect left_over(6, 3) == zero
}

test "shares add up exactly, on either side of zero" {
  var sum = Mixed.new(number(0))
  sum.add_share(number(-2), left_over(2, 3))
  expect sum.floor == number(-2) and not sum.is_whole()

  sum.multiply(2)
  sum.add_share(number(1), left_over(1, 2))
  sum.add(number(5))
  expect sum.floor == number(2) and not sum.is_whole()

  sum.add_share(number(1), left_over(1, 6))
  expect sum.floor == number(3) and sum.is_whole()
}
