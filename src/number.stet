// Exact numbers with no dimension.
//
// Each operation works in machine integers when it can, and otherwise in big ones. So it overflows
// only when its result does, and never because of a step on the way.
import big { Integer }
import ./errors { Error }
import ./powers { Powers, factor, factor_big }

pub const max_exponent = 127

// The number core * powers. The core has no factor of 2, 3 or 5, so each value has just one form,
// and == compares values.
pub type Number { pub readonly core: i128, pub readonly powers: Powers }
  where powers.are_within(max_exponent), core != i128.min_value()

pub const zero = Number { core: 0, powers: Powers {} }
pub const one = Number { core: 1, powers: Powers {} }

pub fn Number.is_zero(self) -> Bool { @core == 0 }

// Returns n * powers.
pub fn Number.of(n: i128, powers: Powers) -> Number fails Error {
  require powers.are_within(1 << 57)

  if n == 0 { return zero }
  word = Int.of(n) else return Number.of_big(Integer.from_i128(n), powers)
  (core, found) = factor(u64(i128(word).abs()))
  in_range(if n < 0 { -i128(core) } else { i128(core) }, found.times(powers))
}

pub fn Number.of_big(n: Integer, powers: Powers) -> Number fails Error {
  require powers.are_within(1 << 57)

  if n.is_zero() { return zero }
  (core, found) = factor_big(n)
  in_range(core.to_i128() else fail :overflow, found.times(powers))
}

// Returns top / bottom * powers.
pub fn Number.of_fraction(top: Integer, bottom: Integer, powers: Powers) -> Number fails Error {
  require not bottom.is_zero(), powers.are_within(1 << 56)

  (core, found) = factor_big(bottom)
  division = top.div_rem_truncated(core) else fail :division_by_zero
  if not division.remainder.is_zero() { fail :inexact }
  Number.of_big(division.quotient, powers.over(found))
}

fn in_range(core: i128, powers: Powers) -> Number fails Error {
  if core == i128.min_value() or not powers.are_within(max_exponent) { fail :overflow }
  Number { core, powers }
}

pub fn Number.mul(self, other: Number) -> Number fails Error {
  if @is_zero() or other.is_zero() { return zero }
  in_range(@core.checked_mul(other.core) else fail :overflow, @powers.times(other.powers))
}

pub fn Number.div(self, other: Number) -> Number fails Error {
  if other.is_zero() { fail :division_by_zero }
  if @is_zero() { return zero }
  if @core % other.core != 0 { fail :inexact }
  in_range(@core / other.core, @powers.over(other.powers))
}

pub fn Number.neg(self) -> Number { Number { core: -@core, powers: @powers } }

pub fn Number.add(self, other: Number) -> Number fails Error {
  if @is_zero() { return other }
  if other.is_zero() { return self }
  ratio = @powers.over(other.powers)
  common = @powers.over(ratio.numerator())
  if aligned(@core, other.core, ratio) is some((a, b)) and a.checked_add(b) is some(sum) {
    return Number.of(sum, common)
  }

  (big_a, big_b) = aligned_big(@core, other.core, ratio)
  Number.of_big(big_a.add(big_b), common)
}

// Returns -1, 0 or 1, as this number is less than, equal to or greater than the other.
pub fn Number.compare(self, other: Number) -> Int {
  ratio = @powers.over(other.powers)
  if aligned(@core, other.core, ratio) is some((a, b)) { return Int(a > b) - Int(a < b) }
  (big_a, big_b) = aligned_big(@core, other.core, ratio)
  big_a.compare(big_b)
}

// Returns self / divisor as a whole number of units. With no rounding, nothing may be left over.
// The unit is applied in the same step, so that the answer is rounded only once.
pub fn Number.count(self, divisor: Number, unit: Powers, rounding: Round?) -> i128 fails Error {
  require unit.are_within(max_exponent)

  if divisor.is_zero() { fail :division_by_zero }
  ratio = @powers.over(divisor.powers).over(unit)
  (a, b) = aligned(@core, divisor.core, ratio) else {
    (big_a, big_b) = aligned_big(@core, divisor.core, ratio)
    return whole_quotient_big(big_a, big_b, rounding)
  }

  if b == 1 { return a }
  if rounding is none and a % b != 0 { fail :not_whole }
  a.div_round(b, rounding else :down) else fail :overflow
}

fn whole_quotient_big(a: Integer, b: Integer, rounding: Round?) -> i128 fails Error {
  quotient = a.div_rounded(b, rounding else :down) else fail :division_by_zero
  if rounding is none and quotient.mul(b) != a { fail :not_whole }
  quotient.to_i128() else fail :overflow
}

// Returns two integers that are in the same proportion as a * ratio and b, or none if that needs
// big integers.
fn aligned(a: i128, b: i128, ratio: Powers) -> (i128, i128)? {
  require ratio.are_within(3 * max_exponent)

  (try ratio.numerator().scale(a), try ratio.denominator().scale(b))
}

fn aligned_big(a: i128, b: i128, ratio: Powers) -> (Integer, Integer) {
  require ratio.are_within(3 * max_exponent)

  (ratio.numerator().scale_big(a), ratio.denominator().scale_big(b))
}
