// Exact numbers that needn't be whole.
part proofs/fraction

import big { Integer }

// From 0 up to, but not including, 1.
pub data Fraction { parts: i128, per_whole: i128 } where 0 <= parts < per_whole

pub const zero = Fraction { parts: 0, per_whole: 1 }

// Every zero is the same, so that two legs that end at the same reading are equal.
pub fn new(parts: i128, per_whole: i128) -> Fraction {
  require 0 <= parts < per_whole

  if parts == 0 { zero } else { Fraction { parts, per_whole } }
}

pub fn Fraction.is_zero(self) -> Bool { @parts == 0 }

// Whether `parts` and `per_whole` each fit in an Int.
pub fn Fraction.has_int_terms(self) -> Bool { @per_whole <= Int.max_value() }

// Its earlier name, which programs that use the library may still call.
pub fn Fraction.is_small(self) -> Bool { @has_int_terms() }

// This fraction of an amount, rounded down.
pub fn Fraction.share_of(self, amount: Int) -> i128 {
  require @has_int_terms()

  claim result * @per_whole <= @parts * amount < (result + 1) * @per_whole

  // This is called for each reading, nearly always on zero, and dividing an i128 is slow.
  if @is_zero() { 0 } else { (@parts * amount).floor_div(@per_whole) }
}

pub fn Fraction.in_lowest_terms(self) -> Fraction {
  require @has_int_terms()

  claim result.equals(self) and result.has_int_terms() and result.is_in_lowest_terms()
  claim if @is_zero() { result == zero }

  common = Int(@parts).gcd(Int(@per_whole))
  reduced = Fraction { parts: @parts / common, per_whole: @per_whole / common }
  proof reducing_is_enough(self, common, reduced)
  reduced
}

// A whole number and a fraction, both of any size. `per_whole` becomes a multiple of that of every
// fraction that's added. The two are kept apart so that adding a whole number stays quick.
pub type Mixed { pub readonly floor: Integer, parts: Integer, per_whole: Integer }
  claim 0 <= @parts.value() < @per_whole.value()

pub fn Mixed.new(take floor: Integer) -> Mixed {
  Mixed { floor, parts: Integer.from_int(0), per_whole: Integer.from_int(1) }
}

pub fn Mixed.is_whole(self) -> Bool { @parts.is_zero() }

pub fn Mixed.add(edit self, amount: Integer) {
  claim @numerator() == old @numerator() + amount.value() * @denominator()
  claim @denominator() == old @denominator()

  @floor = @floor.add(amount)
}

pub fn Mixed.multiply(edit self, factor: Int) {
  claim @numerator() == old @numerator() * factor and @denominator() == old @denominator()

  @floor = @floor.mul_int(factor)
  @replace_parts(@parts.mul_int(factor))
}

pub fn Mixed.add_share(edit self, amount: Integer, share: Fraction) {
  claim @numerator() * old @denominator() * share.per_whole
    == @denominator()
      * (old @numerator() * share.per_whole + amount.value() * share.parts * old @denominator())

  count = Integer.from_i128(share.per_whole)
  per_part = subdivide(edit @per_whole, count, () => { @parts = @parts.mul(count) })
  @replace_parts(@parts.add(per_part.mul(amount.mul(Integer.from_i128(share.parts)))))
}

// Any whole ones among the new parts are carried to `floor`.
fn Mixed.replace_parts(edit self, parts: Integer) {
  claim @numerator() == old @floor.value() * @denominator() + parts.value()
  claim @denominator() == old @denominator()

  division = parts.div_rem_floor(@per_whole) else never
  @floor = @floor.add(division.quotient)
  @parts = division.remainder
}

// Makes a denominator a multiple of `count`, and returns how many times `count` goes in. If it has
// to be multiplied by `count`, then `scale_numerator` is called to do the same.
pub fn subdivide(edit denominator: Integer, count: Integer, scale_numerator: fn()) -> Integer {
  require count.sign() > 0

  division = denominator.div_rem_floor(count) else never
  if division.remainder.is_zero() { return division.quotient }

  scale_numerator()
  replace(edit denominator, denominator.mul(count))
}

pub spec fn Fraction.equals(self, other: Fraction) -> Bool {
  @parts * other.per_whole == other.parts * @per_whole
}

pub spec fn Fraction.is_in_lowest_terms(self) -> Bool {
  opaque
  every other: Fraction {
    if other.equals(self) { @per_whole <= other.per_whole }
  }
}

pub spec fn Mixed.numerator(self) -> Int { @floor.value() * @per_whole.value() + @parts.value() }

pub spec fn Mixed.denominator(self) -> Int { @per_whole.value() }

// The distance from `from` to `whole + to`, times the `per_whole` of both.
pub spec fn span(from: Fraction, whole: Int, to: Fraction) -> Int {
  (whole * to.per_whole + to.parts) * from.per_whole - from.parts * to.per_whole
}
