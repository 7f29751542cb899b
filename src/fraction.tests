fn number(n: Int) -> Integer { Integer.from_int(n) }

test "a fraction has one lowest form, and so has zero" {
  expect new(4, 6).in_lowest_terms() == new(2, 3)
  expect new(0, 3) == zero
}

test "shares add up exactly, on either side of zero" {
  var sum = Mixed.new(number(0))
  sum.add_share(number(-2), new(2, 3))
  expect sum.floor == number(-2) and not sum.is_whole()

  sum.multiply(2)
  sum.add_share(number(1), new(1, 2))
  sum.add(number(5))
  expect sum.floor == number(2) and not sum.is_whole()

  sum.add_share(number(1), new(1, 6))
  expect sum.floor == number(3) and sum.is_whole()
}
