// How the parts that the reader works with make up a value.
part of reading

// What n * 10^shift of a unit come to.
spec fn tens_in_unit(n: Int, shift: Int, unit: Scale) -> Fraction {
  times_ten_to(n, shift).times(unit.powers.with_core(unit.top)).divided_by(unit.bottom)
}

proof fn scaled_decimal(n: Int, zeros: Int, shift: Int, unit: Scale) {
  require zeros >= 0

  spec exact = times_ten_to(n * 10.power(zeros), shift).exact().times(unit.exact())

  claim exact == tens_in_unit(n, shift + zeros, unit)
  claim is_inexact(exact) == (n % unit.bottom != 0)

  (decimal, worth) = (times_ten_to(n, shift + zeros), unit.powers.with_core(unit.top))
  factored.smooth_tens(zeros)
  factored.move_into_core(decimal, times_ten_to(n * 10.power(zeros), shift))
  factored.divided_product(decimal, 1, worth, unit.bottom)
  factored.exact_division(decimal.times(worth), unit.bottom)
}

// The limits on digits and on powers of ten refuse no decimal that's in range.
proof fn limits_refuse_nothing(n: Int, shift: Int, unit: Powers) {
  require n > 0, n % 10 != 0, unit.are_within(number.max_exponent)

  spec form = times_ten_to(n, shift).times(unit.with_core(1))

  // This leaves a digit to spare, for an amount per week.
  spec is_within = n < 10.power(max_digits - 1) and -max_shift <= shift <= max_shift

  claim is_within or is_out_of_range(form.exact())

  prove every held: Number {
    if held.exact() == form.exact() { is_within }
  } by {
    (a, b, c) = (
      held.powers.twos - form.twos,
      held.powers.threes - form.threes,
      held.powers.fives - form.fives,
    )
    factored.sign_is_in_core(form)
    factored.sign_is_in_core(held.factored())
    factored.aligned_cores(form, held.factored())
    factored.small_factors(n, -a, -b, -c)
    factored.small_factors(held.core, a, b, c)

    // The digits have no factor of ten, so either the twos or the fives are just the shift's.
    prove a >= 0 and b >= 0 and c >= 0 and (a == 0 or c == 0)
    factored.smooth_at_most(held.core, a, b, c, 508, max_digits - 1 - 508 - 39)
  }

  unfold is_out_of_range(form.exact())
}

proof fn long_decimal(digits: [u8], shift: Int, unit: Scale) {
  require are_digits(digits), unit.powers.are_within(number.max_exponent)

  spec exact = decimal_worth(digits, shift, unit)
  spec n = value_of_digits(significant(digits), 10)
  spec tens = shift + grammar.final_zeros(digits)

  claim exact == tens_in_unit(n, tens, unit)
  claim is_inexact(exact) == (value_of_digits(digits, 10) % unit.bottom != 0)
  claim (n == 0) == (value_of_digits(digits, 10) == 0)
  claim if n == 0 {
    exact == number.zero.exact() and significant(digits).size == 0
  } else {
    is_out_of_range(exact)
      or (significant(digits).size <= max_digits and -max_shift <= tens <= max_shift)
  }

  grammar.significant_value(digits)
  scaled_decimal(n, grammar.final_zeros(digits), shift, unit)
  scaled_decimal(value_of_digits(digits, 10), 0, shift, unit)
  form = times_ten_to(n, tens).times(unit.powers.with_core(unit.top))
  factored.exact_division(form, unit.bottom)
  number.zero_is_zero(form)
  if n % unit.bottom != 0 {
    number.inexact_is_not_held(exact)
  } else if n != 0 {
    limits_refuse_nothing(n * unit.top / unit.bottom, tens, unit.powers)
    power_grows_with_exponent(10, max_digits, significant(digits).size - 1)
  }
}

proof fn scaled_fraction(
  top: Int,
  top_zeros: Int,
  bottom: Int,
  bottom_zeros: Int,
  worth: Factored,
) {
  require top_zeros >= 0, bottom > 0, bottom_zeros >= 0

  spec tens = times_ten_to(1, top_zeros - bottom_zeros)

  claim fraction(top * 10.power(top_zeros), bottom * 10.power(bottom_zeros)).times(worth.exact())
    == fraction(top, bottom).times(tens.times(worth).exact())

  (above, below) = (10.power(top_zeros), 10.power(bottom_zeros))
  factored.smooth_tens(top_zeros)
  factored.smooth_tens(bottom_zeros)
  factored.over_denominator(tens, bottom_zeros, 0, bottom_zeros)
  factored.exact_product(tens, worth)
  fractions.product_rule(above, below, worth.top(), worth.bottom())
  fractions.product_rule(top, bottom, above * worth.top(), below * worth.bottom())
  fractions.product_rule(top * above, bottom * below, worth.top(), worth.bottom())
}

// A value in a unit can be held, or not, whatever its sign.
proof fn signed_in_unit(count: Fraction, worth: Fraction) {
  spec x = count.times(worth)

  claim if is_out_of_range(x) { is_out_of_range(x.negated()) }
  claim is_inexact(x) == is_inexact(x.negated())

  number.sign_is_free(count.top * worth.top, count.bottom * worth.bottom)
}

proof fn zero_in_unit(bottom: Int, unit: Scale) {
  require bottom > 0

  claim fraction(0, bottom).times(unit.exact()) == number.zero.exact()
  claim not is_inexact(number.zero.exact())

  factored.sign_is_in_core(number.zero.factored())
}

// An exponent that's beyond an Int leaves a zero as it is, and puts all else out of range.
proof fn numeral_in_unit(numeral: grammar.Numeral, unit: Unit) {
  require if numeral is :decimal(whole, fraction, _) {
    are_digits(whole + fraction) and whole.size + fraction.size <= 1 << 57
  }

  claim if numeral.value() is some(count) {
    x = count.times(units.worth(unit))
    is_inexact(x) == is_inexact(x.negated())
      and if is_out_of_range(x) { is_out_of_range(x.negated()) }
  }

  claim if numeral is :decimal(whole, fraction, exponent) {
    x = decimal_worth(whole + fraction, exponent - fraction.size, scale_of(unit))
    is_inexact(x) == is_inexact(decimal_worth(whole + fraction, -fraction.size, scale_of(unit)))
      and if is_exponent(none, exponent) {
        if value_of_digits(whole + fraction, 10) == 0 {
          x == decimal_worth(whole + fraction, -fraction.size, scale_of(unit))
        } else {
          is_out_of_range(x)
        }
      }
  }

  if numeral.value() is some(count) { signed_in_unit(count, units.worth(unit)) }
  if numeral is :decimal(whole, fraction, exponent) {
    long_decimal(whole + fraction, exponent - fraction.size, scale_of(unit))
    long_decimal(whole + fraction, -fraction.size, scale_of(unit))
  }
}

// The power of ten that a numeral's digits are multiplied by.
spec fn shift_of(numeral: grammar.Numeral) -> Int {
  if numeral is :decimal(_, fraction, exponent) { exponent - fraction.size } else { 0 }
}

// How `true_value` gets the numeral's value from its terms, and why its limits refuse nothing else.
spec fn comes_to(
  numeral: grammar.Numeral,
  top: [u8],
  bottom: [u8],
  count: [u8],
  unit: Scale,
) -> Bool {
  n = value_of_digits(significant(top), 10)
  d = value_of_digits(significant(bottom), 10) * value_of_digits(significant(count), 10)
  shift = shift_of(numeral)
    + grammar.final_zeros(top)
    - grammar.final_zeros(bottom)
    - grammar.final_zeros(count)
  is_short =
    max(significant(top).size, max(significant(bottom).size, significant(count).size)) <= max_digits
  exact = numeral.per(count, unit.exact()) else return d == 0
  d > 0
    and exact == fraction(n * unit.top, d * unit.bottom)
      .times(times_ten_to(1, shift).times(unit.powers.with_core(1)).exact())
    and (n != 0 or exact == number.zero.exact())
    and (is_out_of_range(exact)
      or numeral.is_too_long_per(count)
      or (is_short and (n == 0 or -max_shift <= shift <= max_shift)))
}

spec fn has_terms(numeral: grammar.Numeral, top: [u8], bottom: [u8]) -> Bool {
  match numeral {
    :decimal(whole, fraction, _) => top == whole + fraction and bottom == "1"
    :fraction(above, below) => top == above and bottom == below
  }
}

proof fn numeral_per_count(
  numeral: grammar.Numeral,
  top: [u8],
  bottom: [u8],
  count: [u8],
  unit: Scale,
) {
  require has_terms(numeral, top, bottom), are_digits(top), are_digits(bottom), are_digits(count)
  require unit.powers.are_within(number.max_exponent)

  claim comes_to(numeral, top, bottom, count, unit)

  n = value_of_digits(significant(top), 10) * unit.top
  (b, c) = (value_of_digits(significant(bottom), 10), value_of_digits(significant(count), 10))
  d = b * c * unit.bottom
  (above, below) =
    (grammar.final_zeros(top), grammar.final_zeros(bottom) + grammar.final_zeros(count))
  worth = unit.powers.with_core(1)
  scale = times_ten_to(1, shift_of(numeral) + above - below).times(worth)
  grammar.significant_value(top)
  grammar.significant_value(bottom)
  grammar.significant_value(count)
  if b == 0 or c == 0 { return }

  exact = numeral.per(count, unit.exact()) else never
  prove exact == fraction(n, d).times(scale.exact()) by {
    as_one_fraction(numeral, top, bottom, count, unit)
    power_of_sum(10, grammar.final_zeros(bottom), grammar.final_zeros(count))
    scaled_fraction(n, above, d, below, times_ten_to(1, shift_of(numeral)).times(worth))
  }

  if n == 0 {
    fractions.product_rule(0, d, scale.top(), scale.bottom())
    prove exact == number.zero.exact() by {
      factored.sign_is_in_core(number.zero.factored())
      fractions.cross_multiply(0, d * scale.bottom(), 0, 1)
    }
  } else if max(significant(top).size, max(significant(bottom).size, significant(count).size))
      <= max_digits {
    // All three terms are short, so they can't make up for a large power of ten.
    short_term(significant(top))
    short_term(significant(bottom))
    short_term(significant(count))  // The third term, which multiplies the second.
    power_of_sum(10, max_digits, max_digits)
    room_for_seven(value_of_digits(significant(top), 10), unit.top, max_digits)
    room_for_seven(b * c, unit.bottom, 2 * max_digits)
    far_shift(n, d, shift_of(numeral) + above - below, unit.powers)
  } else if not numeral.is_too_long_per(count) {
    // That leaves a decimal with no count.
    prove count == "1" and bottom == "1"
    long_decimal(top, shift_of(numeral), unit)
    once_is_as_it_is(numeral)
  }
}

proof fn short_term(digits: [u8]) {
  require are_digits(digits), digits.size <= max_digits

  claim value_of_digits(digits, 10) <= 10.power(max_digits)

  grammar.digits_bounds(digits)
  power_grows_with_exponent(10, digits.size, max_digits)
}

proof fn room_for_seven(n: Int, term: Int, digits: Int) {
  require 0 < n <= 10.power(digits), term is 1 | 7, digits >= 0

  claim 0 < n * term <= 10.power(digits + 1)
}

// A count of 1 leaves a numeral's value as it is.
pub proof fn once_is_as_it_is(numeral: grammar.Numeral) {
  claim value_of_digits("1", 10) == 1
  claim if numeral.value() is some(x) { x.times(fraction(1, 1)) == x }

  match numeral {
    :decimal(whole, places, exponent) => {
      x = times_ten_to(value_of_digits(whole + places, 10), exponent - places.size)
      fractions.product_rule(x.top(), x.bottom(), 1, 1)
    }
    :fraction(top, bottom) => if value_of_digits(bottom, 10) > 0 {
      fractions.product_rule(value_of_digits(top, 10), value_of_digits(bottom, 10), 1, 1)
    }
  }
}

proof fn as_one_fraction(
  numeral: grammar.Numeral,
  top: [u8],
  bottom: [u8],
  count: [u8],
  unit: Scale,
) {
  require has_terms(numeral, top, bottom)
  require value_of_digits(bottom, 10) > 0, value_of_digits(count, 10) > 0

  spec n = value_of_digits(top, 10)
  spec b = value_of_digits(bottom, 10)
  spec c = value_of_digits(count, 10)
  spec tens = times_ten_to(1, shift_of(numeral))
  spec worth = unit.powers.with_core(1)

  claim numeral.per(count, unit.exact())
    == fraction(n * unit.top, b * c * unit.bottom).times(tens.times(worth).exact())

  (p, q) = (tens.top(), tens.bottom())
  prove numeral.value() == fraction(n * p, b * q) by {
    prove value_of_digits("1", 10) == 1
    unfold times_ten_to(n, shift_of(numeral)).exact()
  }

  prove tens.exact() == fraction(p, q)
  factored.exact_product(tens, worth)
  fractions.product_rule(p, q, worth.top(), worth.bottom())
  fractions.product_rule(n * unit.top, b * c * unit.bottom, p * worth.top(), q * worth.bottom())
  fractions.product_rule(n * p, b * q, 1, c)
  scale.fraction_in_unit(n * p, b * q * c, unit)
  fractions.product_rule(n * p * unit.top, b * q * c * unit.bottom, worth.top(), worth.bottom())
}

// Terms that are within the limit on digits can't make up for a power of ten beyond `max_shift`.
proof fn far_shift(n: Int, d: Int, shift: Int, unit: Powers) {
  require 0 < n <= 10.power(max_digits + 1), 0 < d <= 10.power(2 * max_digits + 1)
  require unit.are_within(number.max_exponent)

  spec scale = times_ten_to(1, shift).times(unit.with_core(1))
  spec exact = fraction(n, d).times(scale.exact())

  claim -max_shift <= shift <= max_shift or is_out_of_range(exact)

  prove every held: Number {
    if held.exact() == exact { -max_shift <= shift <= max_shift }
  } by {
    form = held.factored()
    (a, b, c) = (scale.twos - form.twos, scale.threes - form.threes, scale.fives - form.fives)
    factored.clear_denominator(n, d, scale, form)
    factored.aligned_cores(Factored { ..scale, core: n }, Factored { ..form, core: form.core * d })

    // The power of ten is all on one side of this, and the other side is too small to match it.
    prove n * factored.smooth(a, b, c) == d * (form.core * factored.smooth(-a, -b, -c))
    if shift > max_shift {
      factored.smooth_at_most(form.core, -a, -b, -c, 0, 254)
      too_far_apart(n, a, b, c, d, form.core * factored.smooth(-a, -b, -c))
    } else if shift < -max_shift {
      factored.smooth_at_most(1, a, b, c, 0, 254)
      power_grows_with_exponent(10, max_digits + 1, 2 * max_digits + 1)
      too_far_apart(d * form.core, -a, -b, -c, n, factored.smooth(a, b, c))
    }
  }
}

proof fn too_far_apart(n: Int, twos: Int, threes: Int, fives: Int, term: Int, rest: Int) {
  require n > 0, min(twos, fives) >= 3 * max_digits
  require 0 < term <= 10.power(2 * max_digits + 1), 0 < rest < 10.power(39 + 254)

  claim n * factored.smooth(twos, threes, fives) > term * rest

  tens = 3 * max_digits
  factored.smooth_product(tens, 0, tens, twos - tens, max(threes, 0), fives - tens)
  factored.smooth_tens(tens)
  power_grows_with_exponent(10, 39 + 254, max_digits - 1)
  power_of_sum(10, 2 * max_digits + 1, max_digits - 1)
}

pub proof fn signed_per_count(numeral: grammar.Numeral, count: [u8], worth: Fraction) {
  claim if numeral.per(count, worth) is some(x) and is_out_of_range(x) {
    is_out_of_range(x.negated())
  }

  periods = value_of_digits(count, 10)
  if periods > 0 and numeral.value() is some(value) {
    signed_in_unit(value.times(fraction(1, periods)), worth)
  }
}
