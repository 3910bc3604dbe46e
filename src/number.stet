// Exact numbers with no dimension.
//
// Each operation works in machine integers when it can, and otherwise in big ones. So it overflows
// only when its result does, and never because of a step on the way.

part proofs/number

import big { Integer }
import ./errors { Error }
import ./factored { Factored, has_no_small_factor, is_inexact }
import ./fractions { Fraction, fraction, is_count }
import ./powers { Powers, factor, factor_big }
import ./scale { Scale }

pub const max_exponent = 127

// The number core * powers. The core has no factor of 2, 3 or 5, so each value has just one form,
// and == compares values.
pub type Number { pub readonly core: i128, pub readonly powers: Powers }
  where powers.are_within(max_exponent), core != i128.min_value()
  claim if @core == 0 { @powers == Powers {} } else { has_no_small_factor(@core) }

pub const zero = Number { core: 0, powers: Powers {} }

pub spec fn Number.factored(self) -> Factored { @powers.with_core(@core) }

pub spec fn Number.exact(self) -> Fraction { @factored().exact() }

// No Number has this value.
pub spec fn is_out_of_range(value: Fraction) -> Bool {
  opaque
  every n: Number { n.exact() != value }
}

pub fn Number.is_zero(self) -> Bool { @core == 0 }

// Returns n * powers.
pub fn Number.of(n: i128, powers: Powers) -> Number fails Error {
  require powers.are_within(1 << 57)

  spec exact = powers.with_core(n).exact()

  claim if succeeds { result.exact() == exact } else { fails :overflow and is_out_of_range(exact) }
  claim if Int.of(n) is not none and powers.are_within(max_exponent - 64) { succeeds }

  proof zero_is_zero(powers.with_core(n))
  if n == 0 { return zero }
  word = Int.of(n) else return Number.of_big(Integer.from_i128(n), powers)
  (core, found) = factor(u64(i128(word).abs()))
  proof factors_taken_out(n, if n < 0 { -core } else { core }, found, powers)
  in_range(if n < 0 { -i128(core) } else { i128(core) }, found.times(powers))
}

pub fn Number.of_big(n: Integer, powers: Powers) -> Number fails Error {
  require powers.are_within(1 << 57)

  spec exact = powers.with_core(n.value()).exact()

  claim if succeeds { result.exact() == exact } else { fails :overflow and is_out_of_range(exact) }

  proof zero_is_zero(powers.with_core(n.value()))
  if n.is_zero() { return zero }
  (core, found) = factor_big(n)
  proof factors_taken_out(n.value(), core.value(), found, powers)
  proof no_other_form(found.times(powers).with_core(core.value()))
  in_range(core.to_i128() else fail :overflow, found.times(powers))
}

// Returns so many of a unit. That's inexact if the unit divides by seven, and the count has no
// seven to cancel it.
pub fn Number.of_units(count: i128, unit: Scale) -> Number fails Error {
  require unit.powers.are_within(1 << 56)

  spec exact = unit.amount(count)

  claim if is_inexact(exact) {
    fails :inexact
  } else if succeeds {
    result.exact() == exact
  } else {
    fails :overflow and is_out_of_range(exact)
  }

  claim if unit.is_just_powers()
      and Int.of(count) is not none
      and unit.powers.are_within(max_exponent - 64) {
    succeeds
  }

  proof scale.exact_amount(unit, count)
  if unit.is_just_powers() { return Number.of(count, unit.powers) }
  n = count.checked_mul(unit.top) else return Number.of_big_units(Integer.from_i128(count), unit)
  if n % unit.bottom != 0 { fail :inexact }
  Number.of(n / unit.bottom, unit.powers)
}

pub fn Number.of_big_units(count: Integer, unit: Scale) -> Number fails Error {
  require unit.powers.are_within(1 << 56)

  spec exact = unit.amount(count.value())

  claim if is_inexact(exact) {
    fails :inexact
  } else if succeeds {
    result.exact() == exact
  } else {
    fails :overflow and is_out_of_range(exact)
  }

  proof scale.amount_as_product(unit, count.value())
  if unit.is_just_powers() { return Number.of_big(count, unit.powers) }
  Number.of_fraction(count.mul_int(unit.top), Integer.from_int(unit.bottom), unit.powers)
}

// Returns top / bottom * powers.
pub fn Number.of_fraction(top: Integer, bottom: Integer, powers: Powers) -> Number fails Error {
  require not bottom.is_zero(), powers.are_within(1 << 56)
  proved require bottom.value() > 0

  spec exact = fraction(top.value(), bottom.value()).times(powers.with_core(1).exact())

  claim if is_inexact(exact) {
    fails :inexact
  } else if succeeds {
    result.exact() == exact
  } else {
    fails :overflow and is_out_of_range(exact)
  }

  (core, found) = factor_big(bottom)
  proof factored.fraction_times_powers(
    top.value(),
    found.with_core(core.value()),
    powers.with_core(1),
  )
  proof factored.exact_quotient(powers.with_core(top.value()), found.with_core(core.value()))
  division = top.div_rem_truncated(core) else never
  prove division.quotient.value() == top.value() / core.value()
    and division.remainder.value() == top.value() % core.value()
  if not division.remainder.is_zero() { fail :inexact }
  Number.of_big(division.quotient, powers.over(found))
}

fn in_range(core: i128, powers: Powers) -> Number fails Error {
  proved require has_no_small_factor(core)

  spec exact = powers.with_core(core).exact()

  claim if succeeds { result.exact() == exact } else { fails :overflow and is_out_of_range(exact) }

  proof no_other_form(powers.with_core(core))
  if not powers.are_within(max_exponent) { fail :overflow }
  Number { core, powers }
}

pub fn Number.mul(self, other: Number) -> Number fails Error {
  spec exact = @exact().times(other.exact())

  claim if succeeds { result.exact() == exact } else { fails :overflow and is_out_of_range(exact) }

  spec product = @factored().times(other.factored())
  proof factored.exact_product(@factored(), other.factored())
  proof zero_is_zero(product)
  if @is_zero() or other.is_zero() { return zero }
  proof factored.small_factors_of_product(@core, other.core)
  proof no_other_form(product)
  in_range(@core.checked_mul(other.core) else fail :overflow, @powers.times(other.powers))
}

pub fn Number.div(self, other: Number) -> Number fails Error {
  spec exact = @exact().over(other.exact())

  claim if other.is_zero() {
    fails :division_by_zero
  } else if is_inexact(exact) {
    fails :inexact
  } else if succeeds {
    result.exact() == exact
  } else {
    fails :overflow and is_out_of_range(exact)
  }

  if other.is_zero() { fail :division_by_zero }
  proof factored.exact_quotient(@factored(), other.factored())
  proof zero_is_zero(@powers.over(other.powers).with_core(0))
  if @is_zero() { return zero }
  if @core % other.core != 0 { fail :inexact }
  in_range(@core / other.core, @powers.over(other.powers))
}

pub fn Number.neg(self) -> Number {
  claim result.exact() == @exact().negated()

  proof factored.exact_negation(@factored())
  Number { core: -@core, powers: @powers }
}

pub fn Number.add(self, other: Number) -> Number fails Error {
  spec exact = @exact().plus(other.exact())

  claim if succeeds { result.exact() == exact } else { fails :overflow and is_out_of_range(exact) }

  proof zero_adds_nothing(self, other)
  if @is_zero() { return other }
  if other.is_zero() { return self }
  ratio = @powers.over(other.powers)
  common = @powers.over(ratio.numerator())
  proof factored.aligned_cores(@factored(), other.factored())
  prove exact == common.with_core(@core * ratio.top() + other.core * ratio.bottom()).exact()
  if ratio.align(@core, other.core) is some((a, b)) and a.checked_add(b) is some(sum) {
    return Number.of(sum, common)
  }

  (big_a, big_b) = ratio.align_big(@core, other.core)
  Number.of_big(big_a.add(big_b), common)
}

// Returns -1, 0 or 1, as this number is less than, equal to or greater than the other.
pub fn Number.compare(self, other: Number) -> Int {
  claim result == @exact().compare(other.exact())

  proof factored.aligned_cores(@factored(), other.factored())
  ratio = @powers.over(other.powers)
  if ratio.align(@core, other.core) is some((a, b)) { return Int(a > b) - Int(a < b) }
  (big_a, big_b) = ratio.align_big(@core, other.core)
  big_a.compare(big_b)
}

// Returns self / divisor, rounded to a whole number of units. The unit is applied in the same step,
// so that the answer is rounded only once.
pub fn Number.div_round(self, divisor: Number, unit: Scale, rounding: Round) -> Number fails Error {
  require unit.powers.are_within(max_exponent)

  spec steps = @exact().over(divisor.exact()).over(unit.exact())
  spec exact = unit.amount(steps.rounded(rounding))

  claim if divisor.is_zero() {
    fails :division_by_zero
  } else if is_inexact(exact) {
    fails :inexact
  } else if succeeds {
    result.exact() == exact
  } else {
    fails :overflow and is_out_of_range(exact)
  }

  if divisor.is_zero() { fail :division_by_zero }
  (top, bottom) = if divisor.core < 0 { (-@core, -divisor.core) } else { (@core, divisor.core) }
  ratio = unit.inverse().times(@powers.over(divisor.powers))
  proof factored.quotient_in_unit(@factored(), divisor.factored(), unit.powers.with_core(1))
  proof scale.over_unit(
    @exact().over(divisor.exact()),
    unit,
    top * ratio.powers.top(),
    bottom * ratio.powers.bottom(),
  )

  // So the count comes from one division of integers, and is rounded only once.
  prove steps == fraction(top * ratio.above(), bottom * ratio.below())
  if ratio.align(top, bottom) is some((a, b)) {
    count = a.div_round(b, rounding) else never
    proof fractions.is_the_rounding(count, a, b, rounding)
    return Number.of_units(count, unit)
  }

  (big_a, big_b) = ratio.align_big(top, bottom)
  big_count = big_a.div_rounded(big_b, rounding) else never
  proof fractions.is_the_rounding(big_count.value(), big_a.value(), big_b.value(), rounding)
  Number.of_big_units(big_count, unit)
}

// Returns how many of a unit this is. With no rounding, nothing may be left over.
pub fn Number.count(self, unit: Scale, rounding: Round?) -> i128 fails Error {
  require unit.powers.are_within(max_exponent)

  spec exact = @exact().over(unit.exact())

  claim if rounding is none and not exact.is_whole() {
    fails :not_whole
  } else if succeeds {
    exact.rounds_to(result, rounding) and every n: i128 {
      if exact.rounds_to(n, rounding) { n == result }
    }
  } else {
    fails :overflow and every n: i128 { not exact.rounds_to(n, rounding) }
  }

  ratio = unit.inverse().times(@powers)
  spec above = @core * ratio.above()
  spec below = ratio.below()
  proof factored.over_powers(@factored(), unit.powers.with_core(1))
  proof scale.over_unit(@exact(), unit, @core * ratio.powers.top(), ratio.powers.bottom())
  prove exact == fraction(above, below)
  proof fractions.rounding_rule(above, below, rounding)
  if ratio.align(@core, 1) is some((a, b)) { return whole_quotient(a, b, rounding) }
  (big_a, big_b) = ratio.align_big(@core, 1)
  whole_quotient_big(big_a, big_b, rounding)
}

fn whole_quotient(a: i128, b: i128, rounding: Round?) -> i128 fails Error {
  require b > 0

  claim if succeeds { is_count(result, a, b, rounding) }
  claim if succeeds {
    every n: i128 {
      if is_count(n, a, b, rounding) { n == result }
    }
  }

  claim if rounding is none and a % b != 0 { fails :not_whole } else { succeeds }

  if b == 1 { return a }
  if rounding is none and a % b != 0 { fail :not_whole }
  a.div_round(b, rounding else :down) else never
}

fn whole_quotient_big(a: Integer, b: Integer, rounding: Round?) -> i128 fails Error {
  proved require b.value() > 0

  claim if succeeds { is_count(result, a.value(), b.value(), rounding) }
  claim if succeeds {
    every n: i128 {
      if is_count(n, a.value(), b.value(), rounding) { n == result }
    }
  }

  claim succeeds or fails :not_whole or fails :overflow
  claim (fails :not_whole) == (rounding is none and a.value() % b.value() != 0)
  claim if fails :overflow {
    every n: i128 { not is_count(n, a.value(), b.value(), rounding) }
  }

  quotient = a.div_rounded(b, rounding else :down) else never
  if rounding is none and quotient.mul(b).compare(a) != 0 { fail :not_whole }

  // A rounding leaves no choice, so if this answer doesn't fit, no other would do.
  proof fractions.one_count(quotient.value(), a.value(), b.value(), rounding)
  quotient.to_i128() else fail :overflow
}
