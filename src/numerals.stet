// Cuts the number off the front of a text, without working out its value.
import ./grammar { are_digits }

const digit = ascii_set("0123456789")

// The digits of a number as it was written. The exponent is none if it's beyond an Int.
pub type Numeral =
  | decimal(whole: Str, fraction: Str, exponent: Int?)
  | fraction(top: Str, bottom: Str)

// Returns the unsigned number that a text starts with, and what follows it.
pub fn cut_numeral(text: Str) -> (Numeral, Str)? {
  spec expected = grammar.split_numeral(text)

  claim (result is none) == (expected is none)
  claim if result is some((numeral, rest)) and expected is some((written, after)) {
    numeral.matches(written) and rest == after
  }

  (whole, after_whole) = cut_digits(text)

  // A slash with no digits after it belongs to the unit, as in "100/s".
  if after_whole.strip_prefix("/") is some(below) and not whole.is_empty() {
    (bottom, rest) = cut_digits(below)
    if not bottom.is_empty() { return (:fraction(whole, bottom), rest) }
  }

  (fraction, after_fraction) = cut_digits(after_whole.strip_prefix(".") else after_whole)
  if whole.is_empty() and fraction.is_empty() { return none }
  (exponent, rest) = cut_exponent(after_fraction)
  (:decimal(whole, fraction, exponent), rest)
}

// An E with no digits after it belongs to the unit, as in "2EiB".
fn cut_exponent(text: Str) -> (Int?, Str) {
  claim is_exponent(result.0, grammar.split_exponent(text).0)
  claim result.1 == grammar.split_exponent(text).1

  signed = text.strip_prefix("e") else text.strip_prefix("E") else return (0, text)
  (is_negative, unsigned) = cut_sign(signed)
  (digits, rest) = cut_digits(unsigned)
  if digits.is_empty() { return (0, text) }
  (digits.parse_digits(10).map(n => if is_negative { -n } else { n }), rest)
}

// Returns whether the text starts with a minus sign, and what follows any sign.
pub fn cut_sign(text: Str) -> (Bool, Str) {
  claim result.0 == text.starts_with("-") and result.1 == grammar.without_sign(text)

  if text.strip_prefix("-") is some(rest) { return (true, rest) }
  (false, text.trim_prefix("+"))
}

pub fn cut_digits(text: Str) -> (Str, Str) {
  claim result.0 == grammar.split_digits(text).0 and result.1 == grammar.split_digits(text).1
  claim are_digits(result.0)

  end = text.skip(0, digit)
  (text[..end], text[end..])
}

pub spec fn Numeral.has_digits(self) -> Bool {
  match self {
    :decimal(whole, fraction, _) => are_digits(whole) and are_digits(fraction)
    :fraction(top, bottom) => are_digits(top) and are_digits(bottom)
  }
}

pub spec fn Numeral.matches(self, written: grammar.Numeral) -> Bool {
  match self {
    :decimal(whole, fraction, exponent) => written is :decimal(before, after, shift)
      and whole == before
      and fraction == after
      and are_digits(whole)
      and are_digits(fraction)
      and is_exponent(exponent, shift)
    :fraction(top, bottom) => written is :fraction(above, below)
      and top == above
      and bottom == below
      and are_digits(top)
      and are_digits(bottom)
  }
}

pub spec fn is_exponent(held: Int?, written: Int) -> Bool {
  if held is some(n) { n == written } else { not (-Int.max_value() <= written <= Int.max_value()) }
}
