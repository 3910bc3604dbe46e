// Exact numbers with no dimension.
//
// Each operation works in machine integers when it can, and otherwise in big ones. So it overflows
// only when its result does, and never because of a step on the way.
import big { Integer }
import ./errors { Error }
import ./powers { Powers, factor, factor_big }

pub const max_exponent = 127

// The number core * powers. The core has no factor of 2, 3 or 5, so each value has just one form,
// and == compares values.
pub type Number { pub readonly core: i128, pub readonly powers: Powers }
  where powers.are_within(max_exponent)

pub const zero = Number { core: 0, powers: Powers {} }

pub fn Number.is_zero(self) -> Bool { @core == 0 }

// Returns n * powers.
pub fn Number.of(n: i128, powers: Powers) -> Number fails Error {
  if n == 0 { return zero }
  word = Int.of(n) else return Number.of_big(Integer.from_i128(n), powers)
  (core, found) = factor(u64(i128(word).abs()))
  in_range(if n < 0 { -i128(core) } else { i128(core) }, found.times(powers))
}

pub fn Number.of_big(n: Integer, powers: Powers) -> Number fails Error {
  if n.is_zero() { return zero }
  (core, found) = factor_big(n)
  in_range(core.to_i128() else fail :overflow, found.times(powers))
}

fn in_range(core: i128, powers: Powers) -> Number fails Error {
  if not powers.are_within(max_exponent) { fail :overflow }
  Number { core, powers }
}

pub fn Number.mul(self, other: Number) -> Number fails Error {
  if @is_zero() or other.is_zero() { return zero }
  in_range(@core.checked_mul(other.core) else fail :overflow, @powers.times(other.powers))
}

pub fn Number.div(self, other: Number) -> Number fails Error {
  if other.is_zero() { fail :division_by_zero }
  if @is_zero() { return zero }
  if @core % other.core != 0 { fail :inexact }
  in_range(@core / other.core, @powers.over(other.powers))
}
