// Turns written digits into big integers, within limits that keep the time linear.

part proofs/terms

import big { Integer, Nat }
import ./errors { Error }
import ./factored { Factored }
import ./fractions { fraction }
import ./grammar { are_digits, significant, times_ten_to }
import ./number { Number, is_out_of_range }
import ./powers { Powers }

// No value needs even 400 significant digits in any unit, so a longer decimal is out of range.
// Refusing it early keeps the time linear in the text's size.
pub const max_digits = 1000

// With so few digits, a larger power of ten can't be brought back into range.
pub const max_shift = 10_000

// Returns the number that the digits spell without their trailing zeros, and how many those were.
pub fn long_integer(digits: Str) -> (Integer, Size) fails Error {
  proved require are_digits(digits)

  claim if significant(digits).size > max_digits {
    fails :overflow
  } else {
    succeeds
      and result.0.value() == value_of_digits(significant(digits), 10)
      and result.1 == grammar.final_zeros(digits)
  }

  end = (digits.bytes.find_last_where(byte => byte != '0') else -1) + 1
  prove end == digits.bytes.skip_back("0")
  if end == 0 { return (Integer.from_int(0), digits.size) }
  n = Nat.parse_decimal(digits[..end].trim_start_chars("0"), max_digits) else fail :overflow
  (n.to_integer(), digits.size - end)
}

pub fn power_of_ten(shift: i128) -> Powers fails Error {
  if not (-max_shift <= shift <= max_shift) { fail :overflow }
  Powers.of_ten(Int(shift))
}
