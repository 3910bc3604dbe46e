// Exact numbers with no dimension.
//
// Each operation works in machine integers when it can, and otherwise in big ones. So it overflows
// only when its result does, and never because of a step on the way.
import big { Integer }
import ./errors { Error }
import ./powers { Powers, factor, factor_big }

pub const max_exponent = 127

// The number core * powers. The core has no factor of 2, 3 or 5, so each value has just one form,
// and == compares values.
pub type Number { pub readonly core: i128, pub readonly powers: Powers }
  where powers.are_within(max_exponent)

pub const zero = Number { core: 0, powers: Powers {} }

pub fn Number.is_zero(self) -> Bool { @core == 0 }

// Returns n * powers.
pub fn Number.of(n: i128, powers: Powers) -> Number fails Error {
  if n == 0 { return zero }
  word = Int.of(n) else return Number.of_big(Integer.from_i128(n), powers)
  (core, found) = factor(u64(i128(word).abs()))
  in_range(if n < 0 { -i128(core) } else { i128(core) }, found.times(powers))
}

pub fn Number.of_big(n: Integer, powers: Powers) -> Number fails Error {
  if n.is_zero() { return zero }
  (core, found) = factor_big(n)
  in_range(core.to_i128() else fail :overflow, found.times(powers))
}

fn in_range(core: i128, powers: Powers) -> Number fails Error {
  if not powers.are_within(max_exponent) { fail :overflow }
  Number { core, powers }
}

pub fn Number.mul(self, other: Number) -> Number fails Error {
  if @is_zero() or other.is_zero() { return zero }
  in_range(@core.checked_mul(other.core) else fail :overflow, @powers.times(other.powers))
}

pub fn Number.div(self, other: Number) -> Number fails Error {
  if other.is_zero() { fail :division_by_zero }
  if @is_zero() { return zero }
  if @core % other.core != 0 { fail :inexact }
  in_range(@core / other.core, @powers.over(other.powers))
}

pub fn Number.neg(self) -> Number { Number { core: -@core, powers: @powers } }

pub fn Number.add(self, other: Number) -> Number fails Error {
  if @is_zero() { return other }
  if other.is_zero() { return self }
  common = @powers.over(@powers.over(other.powers).numerator())
  if aligned(self, other) is some((a, b)) and a.checked_add(b) is some(sum) {
    return Number.of(sum, common)
  }

  (big_a, big_b) = aligned_big(self, other)
  Number.of_big(big_a.add(big_b), common)
}

// Returns -1, 0 or 1, as this number is less than, equal to or greater than the other.
pub fn Number.compare(self, other: Number) -> Int {
  if aligned(self, other) is some((a, b)) { return Int(a > b) - Int(a < b) }
  (big_a, big_b) = aligned_big(self, other)
  big_a.compare(big_b)
}

// Divides, and returns a whole number. With no rounding, the division has to leave nothing over.
pub fn Number.whole_quotient(self, divisor: Number, rounding: Round?) -> i128 fails Error {
  if divisor.is_zero() { fail :division_by_zero }
  (a, b) = aligned(self, divisor) else return @whole_quotient_big(divisor, rounding)
  if b == 1 { return a }
  if rounding is none and a % b != 0 { fail :not_whole }
  a.div_round(b, rounding else :down) else fail :overflow
}

fn Number.whole_quotient_big(self, divisor: Number, rounding: Round?) -> i128 fails Error {
  (a, b) = aligned_big(self, divisor)
  quotient = a.div_rounded(b, rounding else :down) else fail :division_by_zero
  if rounding is none and quotient.mul(b) != a { fail :not_whole }
  quotient.to_i128() else fail :overflow
}

// Divides both numbers by the powers that they have in common, which leaves two integers in the
// same proportion. It returns none if that needs big integers.
fn aligned(a: Number, b: Number) -> (i128, i128)? {
  ratio = a.powers.over(b.powers)
  (try ratio.numerator().scale(a.core), try ratio.denominator().scale(b.core))
}

fn aligned_big(a: Number, b: Number) -> (Integer, Integer) {
  ratio = a.powers.over(b.powers)
  (ratio.numerator().scale_big(a.core), ratio.denominator().scale_big(b.core))
}
