// How the parts that the reader works with make up a value.
part of reading

proof fn scaled_decimal(n: Int, zeros: Int, shift: Int, unit: Powers) {
  require zeros >= 0

  spec exact = times_ten_to(n * 10.power(zeros), shift).exact().times(unit.with_core(1).exact())

  claim exact == times_ten_to(n, shift + zeros).times(unit.with_core(1)).exact()
  claim not is_inexact(exact)

  factored.smooth_tens(zeros)
  factored.move_into_core(times_ten_to(n, shift + zeros), times_ten_to(n * 10.power(zeros), shift))
  factored.exact_product(times_ten_to(n, shift + zeros), unit.with_core(1))
}

// The limits on digits and on powers of ten refuse no decimal that's in range.
proof fn limits_refuse_nothing(n: Int, shift: Int, unit: Powers) {
  require n > 0, n % 10 != 0, unit.are_within(number.max_exponent)

  spec form = times_ten_to(n, shift).times(unit.with_core(1))
  spec is_within = n < 10.power(max_digits) and -max_shift <= shift <= max_shift

  claim is_within or is_out_of_range(form.exact())

  prove every held: Number {
    if held.exact() == form.exact() { is_within }
  } by {
    (a, b, c) = (
      held.powers.twos - form.twos,
      held.powers.threes - form.threes,
      held.powers.fives - form.fives,
    )
    factored.sign_is_in_core(form)
    factored.sign_is_in_core(held.factored())
    factored.aligned_cores(form, held.factored())
    factored.small_factors(n, -a, -b, -c)
    factored.small_factors(held.core, a, b, c)

    // The digits have no factor of ten, so either the twos or the fives are just the shift's.
    prove a >= 0 and b >= 0 and c >= 0 and (a == 0 or c == 0)
    factored.smooth_at_most(held.core, a, b, c, 508, max_digits - 508 - 39)
  }

  unfold is_out_of_range(form.exact())
}

proof fn long_decimal(digits: [u8], shift: Int, unit: Powers) {
  require are_digits(digits), unit.are_within(number.max_exponent)

  spec exact = decimal_worth(digits, shift, unit)
  spec n = value_of_digits(significant(digits), 10)
  spec tens = shift + grammar.final_zeros(digits)

  claim exact == times_ten_to(n, tens).times(unit.with_core(1)).exact() and not is_inexact(exact)
  claim (n == 0) == (value_of_digits(digits, 10) == 0)
  claim if n == 0 {
    exact == number.zero.exact() and significant(digits).size == 0
  } else {
    is_out_of_range(exact)
      or (significant(digits).size <= max_digits and -max_shift <= tens <= max_shift)
  }

  grammar.significant_value(digits)
  scaled_decimal(n, grammar.final_zeros(digits), shift, unit)
  number.zero_is_zero(times_ten_to(n, tens).times(unit.with_core(1)))
  if n != 0 {
    limits_refuse_nothing(n, tens, unit)
    power_grows_with_exponent(10, max_digits, significant(digits).size - 1)
  }
}

proof fn scaled_fraction(top: Int, top_zeros: Int, bottom: Int, bottom_zeros: Int, unit: Powers) {
  require top_zeros >= 0, bottom > 0, bottom_zeros >= 0

  spec tens = times_ten_to(1, top_zeros - bottom_zeros)
  spec worth = unit.with_core(1)

  claim fraction(top * 10.power(top_zeros), bottom * 10.power(bottom_zeros)).times(worth.exact())
    == fraction(top, bottom).times(tens.times(worth).exact())

  (above, below) = (10.power(top_zeros), 10.power(bottom_zeros))
  factored.smooth_tens(top_zeros)
  factored.smooth_tens(bottom_zeros)
  factored.over_denominator(tens, bottom_zeros, 0, bottom_zeros)
  factored.exact_product(tens, worth)
  fractions.product_rule(above, below, worth.top(), worth.bottom())
  fractions.product_rule(top, bottom, above * worth.top(), below * worth.bottom())
  fractions.product_rule(top * above, bottom * below, worth.top(), worth.bottom())
}

// A value in a unit can be held, or not, whatever its sign.
proof fn signed_in_unit(count: Fraction, worth: Fraction) {
  spec x = count.times(worth)

  claim if is_out_of_range(x) { is_out_of_range(x.negated()) }
  claim is_inexact(x) == is_inexact(x.negated())

  number.sign_is_free(count.top * worth.top, count.bottom * worth.bottom)
}

proof fn zero_in_unit(bottom: Int, unit: Powers) {
  require bottom > 0

  claim fraction(0, bottom).times(unit.with_core(1).exact()) == number.zero.exact()
  claim not is_inexact(number.zero.exact())

  worth = unit.with_core(1)
  fractions.product_rule(0, bottom, worth.top(), worth.bottom())
  factored.sign_is_in_core(number.zero.factored())
}

// An exponent that's beyond an Int leaves a zero as it is, and puts all else out of range.
proof fn numeral_in_unit(numeral: grammar.Numeral, unit: Unit) {
  require if numeral is :decimal(whole, fraction, _) {
    are_digits(whole + fraction) and whole.size + fraction.size <= 1 << 57
  }

  claim if numeral.value() is some(count) {
    x = count.times(units.worth(unit))
    is_inexact(x) == is_inexact(x.negated())
      and if is_out_of_range(x) { is_out_of_range(x.negated()) }
  }

  claim if numeral is :decimal(whole, fraction, exponent) {
    x = decimal_worth(whole + fraction, exponent - fraction.size, scale_of(unit))
    not is_inexact(x)
      and if is_exponent(none, exponent) {
        if value_of_digits(whole + fraction, 10) == 0 {
          x == decimal_worth(whole + fraction, -fraction.size, scale_of(unit))
        } else {
          is_out_of_range(x)
        }
      }
  }

  if numeral.value() is some(count) { signed_in_unit(count, units.worth(unit)) }
  if numeral is :decimal(whole, fraction, exponent) {
    long_decimal(whole + fraction, exponent - fraction.size, scale_of(unit))
  }
}
