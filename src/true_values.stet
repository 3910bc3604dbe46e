// Works out the value that's written in a setting's text, for `Forms.read`.
//
// A setting compares and rounds the true value, even one such as 22/7 that `parse` refuses. So this
// gives a Quotient, where reading.stet gives a Number.

part proofs/true_values

import ./errors { Error }
import ./factored
import ./fractions { Fraction, fraction }
import ./grammar { are_digits, significant, times_ten_to }
import ./number { is_out_of_range }
import ./numerals { Numeral }
import ./quotient { Quotient }
import ./reading
import ./scale { Scale }
import ./terms { Terms, long_integer, max_digits, max_shift, power_of_ten }

// Returns numeral / count * unit, even if a Number can't hold that exactly.
pub fn true_value(numeral: Numeral, count: Str, unit: Scale) -> Quotient fails Error {
  require unit.powers.are_within(number.max_exponent)
  proved require numeral.has_digits(), are_digits(count)

  claim every written: grammar.Numeral {
    if numeral.matches(written) {
      if written.per(count, unit.exact()) is some(exact) {
        if succeeds {
          result.exact() == exact and result.is_in_range()
        } else {
          fails :overflow and (is_out_of_range(exact) or written.is_too_long_per(count))
        }
      } else {
        fails :division_by_zero
      }
    }
  }

  claim succeeds or fails :overflow or fails :division_by_zero

  (top, bottom, exponent, places) = match numeral {
    :decimal(whole, fraction, exponent) => (whole + fraction, "1", exponent, fraction.size)
    :fraction(top, bottom) => (Text(top), bottom, some(0), 0)
  }

  proof grammar.significant_value(top)
  proof grammar.significant_value(bottom)  // Each term is read without its zeros.
  proof grammar.significant_value(count)
  prove every written: grammar.Numeral {
    if numeral.matches(written) { comes_to(written, top, bottom, count, unit) }
  } by {
    numeral_per_count(written, top, bottom, count, unit)
  }

  // A division by zero is reported even if a term is too long, so the count is tested before any
  // term is read. `Terms.of` sees to a zero in the numeral.
  if is_zero(count) { fail :division_by_zero }
  terms_or_zero = Terms.of(top, bottom, unit)

  // A count that's too long is refused even if the amount is zero.
  (periods, count_zeros) = long_integer(count)
  amount = terms_or_zero else return Quotient.of(number.zero)
  shift = i128(exponent else fail :overflow) - places + amount.tens - count_zeros
  Quotient.of_fraction(
    amount.top,
    amount.bottom.mul(periods),
    power_of_ten(shift).times(unit.powers),
  )
}

fn is_zero(digits: Str) -> Bool { digits.trim_chars("0").is_empty() }
