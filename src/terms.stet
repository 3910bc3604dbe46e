// Turns written digits into big integers, within limits that keep the time linear.

part proofs/terms

import big { Integer, Nat }
import ./errors { Error }
import ./factored { Factored }
import ./fractions { fraction }
import ./grammar { are_digits, significant, times_ten_to }
import ./number { Number, is_out_of_range }
import ./powers { Powers }
import ./scale { Scale }

// No value needs even 400 significant digits in any unit, so a longer decimal is out of range.
// Refusing it early keeps the time linear in the text's size.
pub const max_digits = 1000

// With so few digits, a larger power of ten can't be brought back into range.
pub const max_shift = 10_000

// The number top / bottom * 10^tens. The zeros at the end of a written term go into `tens`, so that
// any number of them can be read.
pub data Terms { top: Integer, bottom: Integer, tens: Int }

// Returns the terms of a fraction of a unit, or none if it's zero. They include the unit's seven,
// which leaves the caller to apply its powers.
pub fn Terms.of(top: Str, bottom: Str, unit: Scale) -> Terms? fails Error {
  proved require are_digits(top), are_digits(bottom)

  spec above = value_of_digits(significant(top), 10)
  spec below = value_of_digits(significant(bottom), 10)

  claim if below == 0 {
    fails :division_by_zero
  } else if max(significant(top).size, significant(bottom).size) > max_digits {
    fails :overflow
  } else {
    succeeds and (result is none) == (above == 0)
  }

  claim if succeeds and result is some(terms) {
    terms.top.value() == above * unit.top
      and terms.bottom.value() == below * unit.bottom
      and terms.tens == grammar.final_zeros(top) - grammar.final_zeros(bottom)
  }

  // The bottom comes first, since a division by zero is reported even if the top is too long.
  (denominator, bottom_zeros) = long_integer(bottom)
  if denominator.is_zero() { fail :division_by_zero }
  (numerator, top_zeros) = long_integer(top)
  if numerator.is_zero() { return none }
  (dividend, divisor) = unit.apply_seven(numerator, denominator)
  Terms { top: dividend, bottom: divisor, tens: top_zeros - bottom_zeros }
}

// Returns the number that the digits spell without their trailing zeros, and how many those were.
pub fn long_integer(digits: Str) -> (Integer, Size) fails Error {
  proved require are_digits(digits)

  claim if significant(digits).size > max_digits {
    fails :overflow
  } else {
    succeeds
      and result.0.value() == value_of_digits(significant(digits), 10)
      and result.1 == grammar.final_zeros(digits)
  }

  end = (digits.bytes.find_last_where(byte => byte != '0') else -1) + 1
  prove end == digits.bytes.skip_back("0")
  if end == 0 { return (Integer.from_int(0), digits.size) }
  n = Nat.parse_decimal(digits[..end].trim_start_chars("0"), max_digits) else fail :overflow
  (n.to_integer(), digits.size - end)
}

pub fn power_of_ten(shift: i128) -> Powers fails Error {
  if not (-max_shift <= shift <= max_shift) { fail :overflow }
  Powers.of_ten(Int(shift))
}
