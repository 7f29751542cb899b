// Proves that dividing a fraction by its greatest common divisor leaves it in its lowest terms.
part of fraction

// A common divisor of a and b that's `a * x + b * y`, and how many times it goes into each.
spec data Euclid { divisor: Int, x: Int, y: Int, in_a: Int, in_b: Int }

spec fn euclid(a: Int, b: Int) -> Euclid {
  require a > 0, b >= 0
  decreases b

  claim result.divisor > 0 and result.divisor == a * result.x + b * result.y
  claim a == result.in_a * result.divisor and b == result.in_b * result.divisor

  if b == 0 { return Euclid { divisor: a, x: 1, y: 0, in_a: 1, in_b: 0 } }
  next = euclid(b, a % b)
  Euclid {
    divisor: next.divisor,
    x: next.y,
    y: next.x - a / b * next.y,
    in_a: a / b * next.in_a + next.in_b,
    in_b: next.in_a,
  }
}

proof fn reducing_is_enough(given: Fraction, common: Int, reduced: Fraction) {
  require common > 0,
    given.parts == reduced.parts * common,
    given.per_whole == reduced.per_whole * common

  spec found = euclid(given.per_whole, given.parts)

  require common % found.divisor == 0

  claim reduced.is_in_lowest_terms()

  spec sum = reduced.per_whole * found.x + reduced.parts * found.y
  prove common >= found.divisor
  prove sum == 1
}

pub proof fn cancels(a: Int, b: Int, factor: Int) {
  require factor > 0

  claim (a * factor == b * factor) == (a == b) and (a * factor < b * factor) == (a < b)
}
