// How the parts that the reader works with make up a value.
part of reading

// What n * 10^shift of a unit come to.
spec fn tens_in_unit(n: Int, shift: Int, unit: Scale) -> Fraction {
  times_ten_to(n, shift).times(unit.powers.with_core(unit.top)).divided_by(unit.bottom)
}

proof fn scaled_decimal(n: Int, zeros: Int, shift: Int, unit: Scale) {
  require zeros >= 0

  spec exact = times_ten_to(n * 10.power(zeros), shift).exact().times(unit.exact())

  claim exact == tens_in_unit(n, shift + zeros, unit)
  claim is_inexact(exact) == (n % unit.bottom != 0)

  (decimal, worth) = (times_ten_to(n, shift + zeros), unit.powers.with_core(unit.top))
  factored.smooth_tens(zeros)
  factored.move_into_core(decimal, times_ten_to(n * 10.power(zeros), shift))
  factored.divided_product(decimal, 1, worth, unit.bottom)
  factored.exact_division(decimal.times(worth), unit.bottom)
}

pub proof fn long_decimal(digits: [u8], shift: Int, unit: Scale) {
  require are_digits(digits), unit.powers.are_within(number.max_exponent)

  spec exact = decimal_worth(digits, shift, unit)
  spec n = value_of_digits(significant(digits), 10)
  spec tens = shift + grammar.final_zeros(digits)

  claim exact == tens_in_unit(n, tens, unit)
  claim is_inexact(exact) == (value_of_digits(digits, 10) % unit.bottom != 0)
  claim (n == 0) == (value_of_digits(digits, 10) == 0)
  claim if n == 0 {
    exact == number.zero.exact() and significant(digits).size == 0
  } else {
    is_out_of_range(exact)
      or (significant(digits).size <= max_digits and -max_shift <= tens <= max_shift)
  }

  grammar.significant_value(digits)
  scaled_decimal(n, grammar.final_zeros(digits), shift, unit)
  scaled_decimal(value_of_digits(digits, 10), 0, shift, unit)
  form = times_ten_to(n, tens).times(unit.powers.with_core(unit.top))
  factored.exact_division(form, unit.bottom)
  number.zero_is_zero(form)
  if n % unit.bottom != 0 {
    number.inexact_is_not_held(exact)
  } else if n != 0 {
    terms.limits_refuse_nothing(n * unit.top / unit.bottom, tens, unit.powers)
    power_grows_with_exponent(10, max_digits, significant(digits).size - 1)
  }
}

// A value in a unit can be held, or not, whatever its sign.
pub proof fn signed_in_unit(count: Fraction, worth: Fraction) {
  spec x = count.times(worth)

  claim if is_out_of_range(x) { is_out_of_range(x.negated()) }
  claim is_inexact(x) == is_inexact(x.negated())

  number.sign_is_free(count.top * worth.top, count.bottom * worth.bottom)
}

proof fn zero_in_unit(bottom: Int, unit: Scale) {
  claim if bottom > 0 {
    fraction(0, bottom).times(unit.exact()) == number.zero.exact()
  }

  claim not is_inexact(number.zero.exact())
}

// An exponent that's beyond an Int leaves a zero as it is, and puts all else out of range.
proof fn numeral_in_unit(numeral: grammar.Numeral, unit: Unit) {
  require if numeral is :decimal(whole, fraction, _) {
    are_digits(whole + fraction) and whole.size + fraction.size <= 1 << 57
  }

  claim if numeral.value() is some(count) {
    x = count.times(units.worth(unit))
    is_inexact(x) == is_inexact(x.negated())
      and if is_out_of_range(x) { is_out_of_range(x.negated()) }
  }

  claim if numeral is :decimal(whole, fraction, exponent) {
    x = decimal_worth(whole + fraction, exponent - fraction.size, scale_of(unit))
    is_inexact(x) == is_inexact(decimal_worth(whole + fraction, -fraction.size, scale_of(unit)))
      and if is_exponent(none, exponent) {
        if value_of_digits(whole + fraction, 10) == 0 {
          x == decimal_worth(whole + fraction, -fraction.size, scale_of(unit))
        } else {
          is_out_of_range(x)
        }
      }
  }

  if numeral.value() is some(count) { signed_in_unit(count, units.worth(unit)) }
  if numeral is :decimal(whole, fraction, exponent) {
    long_decimal(whole + fraction, exponent - fraction.size, scale_of(unit))
    long_decimal(whole + fraction, -fraction.size, scale_of(unit))
  }
}
