// Works out the value that `parse` gives for a text.
//
// A setting has its own way, in true_values.stet. `parse` doesn't go by that, since it's all in big
// integers and many times slower, and it refuses a value that's both inexact and out of range as an
// overflow, where `parse` says that it's inexact.

part proofs/reading

import ./errors { Error }
import ./factored { is_inexact }
import ./fractions { Fraction, fraction }
import ./grammar { are_digits, meaning, significant, times_ten_to }
import ./number { Number, is_out_of_range }
import ./numerals { cut_numeral, cut_sign, is_exponent }
import ./powers { Powers }
import ./scale { Scale }
import ./terms { Terms, long_integer, max_digits, max_shift, power_of_ten }
import ./units { Unit, scale_of }

// This many digits always fit in an Int.
const word_digits = 18

const powers_of_ten: List<Int> = List.filled_by(word_digits + 1, n => 10.pow(n))

// What a number would go on with if it had a second point or separators, as "1,5" and "1 000" do.
const number_part = ascii_set("0123456789.,_+-")

pub fn read(text: Str) -> (Number, Unit) fails Error {
  claim match meaning(text) {
    :bad_number => fails :bad_number
    :unknown_unit(symbol) => fails :unknown_unit(named) and named == symbol
    :division_by_zero => fails :division_by_zero
    :quantity(value, unit, is_too_long) => if is_too_long {
      fails :overflow
    } else if is_inexact(value) {
      fails :inexact
    } else if succeeds {
      result.0.exact() == value and result.1 == unit
    } else {
      fails :overflow and is_out_of_range(value)
    }
  }

  (is_negative, unsigned) = cut_sign(text.trim())
  (numeral, rest) = cut_numeral(unsigned) else fail :bad_number
  unit = unit_named(rest.trim_start())
  spec written = (grammar.split_numeral(unsigned) else never).0
  prove numeral.matches(written)
  prove meaning(text) == grammar.in_unit(is_negative, written, unit)
  proof numeral_in_unit(written, unit)
  magnitude = match numeral {
    :decimal(whole, fraction, exponent) => decimal_value(whole, fraction, exponent, scale_of(unit))
    :fraction(top, bottom) => fraction_value(top, bottom, scale_of(unit))
  }

  prove written.value() is some(count) and magnitude.exact() == count.times(units.worth(unit))
  (if is_negative { magnitude.neg() } else { magnitude }, unit)
}

pub fn unit_named(symbol: Str) -> Unit fails Error {
  Unit.from_symbol(symbol) else {
    if symbol.skip(0, number_part) > 0 { fail :bad_number }
    fail :unknown_unit(symbol)
  }
}

// Returns whole.fraction * 10^exponent of a unit. Most of what `parse` does is here, so it's
// inline.
pub inline fn decimal_value(whole: Str, fraction: Str, exponent: Int?, unit: Scale) -> Number
    fails Error {
  require unit.powers.are_within(number.max_exponent)
  proved require are_digits(whole), are_digits(fraction)

  spec written = whole.bytes + fraction.bytes
  spec exact = decimal_worth(written, (exponent else 0) - fraction.size, unit)

  claim if is_inexact(exact) {
    fails :inexact
  } else if exponent is none and value_of_digits(written, 10) != 0 {
    fails :overflow
  } else if succeeds {
    result.exact() == exact
  } else {
    fails :overflow and is_out_of_range(exact)
  }

  if whole.size + fraction.size <= word_digits
      and exponent is some(shift)
      and -max_shift <= shift <= max_shift {
    n = i128(word_of(whole)) * powers_of_ten[fraction.size] + word_of(fraction)
    proof grammar.digits_join(whole, fraction)
    prove n == value_of_digits(written, 10)
    proof scaled_decimal(n, 0, shift - fraction.size, unit)
    return Number.of_units(n, unit.times(Powers.of_ten(shift - fraction.size)))
  }

  digits = whole + fraction
  proof long_decimal(digits, (exponent else 0) - fraction.size, unit)

  // A value that's inexact is reported as that, even if it's beyond the limits below.
  if unit.leaves_a_seventh(digits) { fail :inexact }
  (significand, zeros) = long_integer(digits)
  if significand.is_zero() { return number.zero }
  shift = i128(exponent else fail :overflow) + zeros - fraction.size
  Number.of_big_units(significand, unit.times(power_of_ten(shift)))
}

fn word_of(digits: Str) -> Int {
  proved require are_digits(digits), digits.size <= word_digits

  claim result == value_of_digits(digits, 10)

  if digits.is_empty() { return 0 }
  digits.parse_digits(10) else never
}

fn fraction_value(top: Str, bottom: Str, unit: Scale) -> Number fails Error {
  require unit.powers.are_within(number.max_exponent)

  proved require are_digits(top), are_digits(bottom)

  spec numeral = grammar.Numeral.fraction(top, bottom)

  claim if numeral.value() is some(count) {
    exact = count.times(unit.exact())
    if numeral.is_too_long() {
      fails :overflow
    } else if is_inexact(exact) {
      fails :inexact
    } else if succeeds {
      result.exact() == exact
    } else {
      fails :overflow and is_out_of_range(exact)
    }
  } else {
    fails :division_by_zero
  }

  proof grammar.significant_value(top)
  proof grammar.significant_value(bottom)
  proof zero_in_unit(value_of_digits(bottom, 10), unit)
  written = Terms.of(top, bottom, unit) else return number.zero
  powers = Powers.of_ten(written.tens).times(unit.powers)
  prove numeral.value() is some(count)
      and count.times(unit.exact()) == fraction(written.top.value(), written.bottom.value())
        .times(powers.with_core(1).exact()) by {
    scale.fraction_in_unit(value_of_digits(top, 10), value_of_digits(bottom, 10), unit)
    terms.scaled_fraction(
      written.top.value(),
      grammar.final_zeros(top),
      written.bottom.value(),
      grammar.final_zeros(bottom),
      unit.powers.with_core(1),
    )
  }

  Number.of_fraction(written.top, written.bottom, powers)
}

// What some digits times a power of ten are worth in a unit.
pub spec fn decimal_worth(digits: [u8], shift: Int, unit: Scale) -> Fraction {
  times_ten_to(value_of_digits(digits, 10), shift).exact().times(unit.exact())
}
