// How a numeral and a period's count make up a value.
part of true_values

// The power of ten that a numeral's digits are multiplied by.
spec fn shift_of(numeral: grammar.Numeral) -> Int {
  if numeral is :decimal(_, fraction, exponent) { exponent - fraction.size } else { 0 }
}

// How `true_value` gets the numeral's value from its terms, and why its limits refuse nothing else.
spec fn comes_to(
  numeral: grammar.Numeral,
  top: [u8],
  bottom: [u8],
  count: [u8],
  unit: Scale,
) -> Bool {
  n = value_of_digits(significant(top), 10)
  d = value_of_digits(significant(bottom), 10) * value_of_digits(significant(count), 10)
  shift = shift_of(numeral)
    + grammar.final_zeros(top)
    - grammar.final_zeros(bottom)
    - grammar.final_zeros(count)
  is_short =
    max(significant(top).size, max(significant(bottom).size, significant(count).size)) <= max_digits
  exact = numeral.per(count, unit.exact()) else return d == 0
  d > 0
    and exact == fraction(n * unit.top, d * unit.bottom)
      .times(times_ten_to(1, shift).times(unit.powers.with_core(1)).exact())
    and (n != 0 or exact == number.zero.exact())
    and (is_out_of_range(exact)
      or numeral.is_too_long_per(count)
      or (is_short and (n == 0 or -max_shift <= shift <= max_shift)))
}

spec fn has_terms(numeral: grammar.Numeral, top: [u8], bottom: [u8]) -> Bool {
  match numeral {
    :decimal(whole, fraction, _) => top == whole + fraction and bottom == "1"
    :fraction(above, below) => top == above and bottom == below
  }
}

proof fn numeral_per_count(
  numeral: grammar.Numeral,
  top: [u8],
  bottom: [u8],
  count: [u8],
  unit: Scale,
) {
  require has_terms(numeral, top, bottom), are_digits(top), are_digits(bottom), are_digits(count)
  require unit.powers.are_within(number.max_exponent)

  claim comes_to(numeral, top, bottom, count, unit)

  n = value_of_digits(significant(top), 10) * unit.top
  (b, c) = (value_of_digits(significant(bottom), 10), value_of_digits(significant(count), 10))
  d = b * c * unit.bottom
  (above, below) =
    (grammar.final_zeros(top), grammar.final_zeros(bottom) + grammar.final_zeros(count))
  worth = unit.powers.with_core(1)
  scale = times_ten_to(1, shift_of(numeral) + above - below).times(worth)
  grammar.significant_value(top)
  grammar.significant_value(bottom)
  grammar.significant_value(count)
  if b == 0 or c == 0 { return }

  exact = numeral.per(count, unit.exact()) else never
  prove exact == fraction(n, d).times(scale.exact()) by {
    as_one_fraction(numeral, top, bottom, count, unit)
    power_of_sum(10, grammar.final_zeros(bottom), grammar.final_zeros(count))
    terms.scaled_fraction(n, above, d, below, times_ten_to(1, shift_of(numeral)).times(worth))
  }

  if n == 0 {
    fractions.product_rule(0, d, scale.top(), scale.bottom())
    prove exact == number.zero.exact() by {
      factored.sign_is_in_core(number.zero.factored())
      fractions.cross_multiply(0, d * scale.bottom(), 0, 1)
    }
  } else if max(significant(top).size, max(significant(bottom).size, significant(count).size))
      <= max_digits {
    // All three terms are short, so they can't make up for a large power of ten.
    short_term(significant(top))
    short_term(significant(bottom))
    short_term(significant(count))  // The third term, which multiplies the second.
    power_of_sum(10, max_digits, max_digits)
    room_for_seven(value_of_digits(significant(top), 10), unit.top, max_digits)
    room_for_seven(b * c, unit.bottom, 2 * max_digits)
    terms.far_shift(n, d, shift_of(numeral) + above - below, unit.powers)
  } else if not numeral.is_too_long_per(count) {
    // That leaves a decimal with no count.
    prove count == "1" and bottom == "1"
    reading.long_decimal(top, shift_of(numeral), unit)
    once_is_as_it_is(numeral)
  }
}

proof fn short_term(digits: [u8]) {
  require are_digits(digits), digits.size <= max_digits

  claim value_of_digits(digits, 10) <= 10.power(max_digits)

  grammar.digits_bounds(digits)
  power_grows_with_exponent(10, digits.size, max_digits)
}

proof fn room_for_seven(n: Int, term: Int, digits: Int) {
  require 0 < n <= 10.power(digits), term is 1 | 7, digits >= 0

  claim 0 < n * term <= 10.power(digits + 1)
}

// A count of 1 leaves a numeral's value as it is.
pub proof fn once_is_as_it_is(numeral: grammar.Numeral) {
  claim value_of_digits("1", 10) == 1
  claim if numeral.value() is some(x) { x.times(fraction(1, 1)) == x }

  match numeral {
    :decimal(whole, places, exponent) => {
      x = times_ten_to(value_of_digits(whole + places, 10), exponent - places.size)
      fractions.product_rule(x.top(), x.bottom(), 1, 1)
    }
    :fraction(top, bottom) => if value_of_digits(bottom, 10) > 0 {
      fractions.product_rule(value_of_digits(top, 10), value_of_digits(bottom, 10), 1, 1)
    }
  }
}

proof fn as_one_fraction(
  numeral: grammar.Numeral,
  top: [u8],
  bottom: [u8],
  count: [u8],
  unit: Scale,
) {
  require has_terms(numeral, top, bottom)
  require value_of_digits(bottom, 10) > 0, value_of_digits(count, 10) > 0

  spec n = value_of_digits(top, 10)
  spec b = value_of_digits(bottom, 10)
  spec c = value_of_digits(count, 10)
  spec tens = times_ten_to(1, shift_of(numeral))
  spec worth = unit.powers.with_core(1)

  claim numeral.per(count, unit.exact())
    == fraction(n * unit.top, b * c * unit.bottom).times(tens.times(worth).exact())

  (p, q) = (tens.top(), tens.bottom())
  prove numeral.value() == fraction(n * p, b * q) by {
    prove value_of_digits("1", 10) == 1
    unfold times_ten_to(n, shift_of(numeral)).exact()
  }

  prove tens.exact() == fraction(p, q)
  factored.exact_product(tens, worth)
  fractions.product_rule(p, q, worth.top(), worth.bottom())
  fractions.product_rule(n * unit.top, b * c * unit.bottom, p * worth.top(), q * worth.bottom())
  fractions.product_rule(n * p, b * q, 1, c)
  scale.fraction_in_unit(n * p, b * q * c, unit)
  fractions.product_rule(n * p * unit.top, b * q * c * unit.bottom, worth.top(), worth.bottom())
}

pub proof fn signed_per_count(numeral: grammar.Numeral, count: [u8], worth: Fraction) {
  claim if numeral.per(count, worth) is some(x) and is_out_of_range(x) {
    is_out_of_range(x.negated())
  }

  periods = value_of_digits(count, 10)
  if periods > 0 and numeral.value() is some(value) {
    reading.signed_in_unit(value.times(fraction(1, periods)), worth)
  }
}
