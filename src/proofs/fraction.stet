// Proves that dividing a fraction by its greatest common divisor leaves it in its lowest terms.
part of fraction

// A common divisor of a and b that's `a * x + b * y`, and how many times it goes into each.
spec data Euclid { divisor: Int, x: Int, y: Int, in_a: Int, in_b: Int }

spec fn euclid(a: Int, b: Int) -> Euclid {
  require a > 0, b >= 0
  decreases b

  claim result.divisor > 0 and result.divisor == a * result.x + b * result.y
  claim a == result.in_a * result.divisor and b == result.in_b * result.divisor

  if b == 0 { return Euclid { divisor: a, x: 1, y: 0, in_a: 1, in_b: 0 } }
  next = euclid(b, a % b)
  Euclid {
    divisor: next.divisor,
    x: next.y,
    y: next.x - a / b * next.y,
    in_a: a / b * next.in_a + next.in_b,
    in_b: next.in_a,
  }
}

proof fn reducing_is_enough(given: Fraction, common: Int, reduced: Fraction) {
  require common > 0,
    given.parts == reduced.parts * common,
    given.per_whole == reduced.per_whole * common

  spec found = euclid(given.per_whole, given.parts)

  require common % found.divisor == 0

  claim reduced.is_in_lowest_terms()

  spec sum = reduced.per_whole * found.x + reduced.parts * found.y
  prove common >= found.divisor
  prove found.divisor == common * sum
  prove sum == 1
  prove every other: Fraction {
    if other.equals(reduced) { reduced.per_whole <= other.per_whole }
  } by {
    prove other.per_whole == reduced.per_whole * (other.per_whole * found.x + other.parts * found.y)
  }
}

proof fn euclid_divides(a: Int, b: Int) {
  require a > 0, b >= 0

  spec found = euclid(a, b)

  claim found.divisor <= a and a % found.divisor == 0 and b % found.divisor == 0

  division_is_unique(a, found.divisor, found.in_a, 0)
  division_is_unique(b, found.divisor, found.in_b, 0)
}

pub proof fn has_one_lowest_form(a: Fraction, b: Fraction) {
  require a.equals(b), a.is_in_lowest_terms(), b.is_in_lowest_terms()

  claim a == b

  prove a.per_whole == b.per_whole
}

pub proof fn cancels(a: Int, b: Int, factor: Int) {
  require factor > 0

  claim (a * factor == b * factor) == (a == b) and (a * factor < b * factor) == (a < b)
}

pub proof fn span_is_positive(from: Fraction, whole: Int, to: Fraction) {
  claim if whole > 0 or (whole == 0 and from.is_zero()) { span(from, whole, to) >= 0 }

  prove from.parts * to.per_whole <= from.per_whole * to.per_whole
}
