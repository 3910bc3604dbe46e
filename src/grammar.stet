// What a text means, however long it is. The claims on reading and on printing both use this, and
// nothing here is built.

part proofs/grammar

import ./factored { Factored }
import ./fractions { Fraction, fraction }
import ./units { Unit }

pub spec type Meaning =
  | bad_number
  | unknown_unit([u8])
  | division_by_zero
  // `is_too_long` is true of a fraction with more than 1000 significant digits in a term.
  | quantity(value: Fraction, unit: Unit, is_too_long: Bool)

pub spec type Numeral =
  | decimal(whole: [u8], fraction: [u8], exponent: Int)
  | fraction(top: [u8], bottom: [u8])

pub const digit = ascii_set("0123456789")
pub const space = ascii_set(" \t\n\r\u{c}")

pub spec fn meaning(text: [u8]) -> Meaning {
  opaque

  trimmed = text.trim()
  (numeral, rest) = split_numeral(without_sign(trimmed)) else return :bad_number
  symbol = rest.trim_start_chars(space)
  unit = unit_named(symbol) else {
    goes_on = symbol.size > 0 and symbol[0] is '0'..='9' | '.' | ',' | '_' | '+' | '-'
    return if goes_on { :bad_number } else { :unknown_unit(symbol) }
  }

  in_unit(trimmed.starts_with("-"), numeral, unit)
}

pub spec fn in_unit(is_negative: Bool, numeral: Numeral, unit: Unit) -> Meaning {
  count = numeral.value() else return :division_by_zero
  size = count.times(units.worth(unit))
  :quantity(if is_negative { size.negated() } else { size }, unit, numeral.is_too_long())
}

pub spec fn unit_named(symbol: [u8]) -> Unit? {
  if symbol.size <= Size.max_items() and is_utf8(symbol) { Unit.from_symbol(symbol) } else { none }
}

// The number that a text starts with, and what follows it.
pub spec fn split_numeral(text: [u8]) -> (Numeral, [u8])? {
  opaque

  (whole, rest) = split_digits(text)
  if whole.size > 0 and rest.size > 1 and rest[0] == '/' and digit.has(rest[1]) {
    (bottom, after) = split_digits(rest[1..])
    return (:fraction(whole, bottom), after)
  }

  (places, after_places) = if rest.starts_with(".") {
    split_digits(rest[1..])
  } else {
    (rest[..0], rest)
  }

  if whole.size + places.size == 0 { return none }
  (exponent, after) = split_exponent(after_places)
  (:decimal(whole, places, exponent), after)
}

pub spec fn split_exponent(text: [u8]) -> (Int, [u8]) {
  if text.size == 0 or text[0] is not ('e' | 'E') { return (0, text) }
  (digits, rest) = split_digits(without_sign(text[1..]))
  if digits.size == 0 { return (0, text) }
  size = value_of_digits(digits, 10)
  (if text[1] == '-' { -size } else { size }, rest)
}

pub spec fn without_sign(text: [u8]) -> [u8] {
  if text.size > 0 and text[0] is '+' | '-' { text[1..] } else { text }
}

pub spec fn split_digits(text: [u8]) -> ([u8], [u8]) {
  (text[..text.skip(0, digit)], text[text.skip(0, digit)..])
}

pub spec fn are_digits(text: [u8]) -> Bool {
  every byte in text { '0' <= byte <= '9' }
}

// This is none if it divides by zero.
pub spec fn Numeral.value(self) -> Fraction? {
  match self {
    :decimal(whole, places, exponent) =>
      times_ten_to(value_of_digits(whole + places, 10), exponent - places.size).exact()
    :fraction(top, bottom) => if value_of_digits(bottom, 10) == 0 {
      none
    } else {
      fraction(value_of_digits(top, 10), value_of_digits(bottom, 10))
    }
  }
}

pub spec fn times_ten_to(n: Int, exponent: Int) -> Factored {
  Factored { core: n, twos: exponent, fives: exponent }
}

pub spec fn Numeral.is_too_long(self) -> Bool {
  self is :fraction(top, bottom) and max(significant(top).size, significant(bottom).size) > 1000
}

pub spec fn significant(digits: [u8]) -> [u8] { digits.trim_chars("0") }

// What so many of a unit come to over a period's count. This is none if it divides by zero.
pub spec fn Numeral.per(self, count: [u8], worth: Fraction) -> Fraction? {
  periods = value_of_digits(count, 10)
  if periods == 0 { return none }
  (try @value()).times(fraction(1, periods)).times(worth)
}

// With a count that isn't just 1, a decimal is a term of a fraction, and so is the count.
pub spec fn Numeral.is_too_long_per(self, count: [u8]) -> Bool {
  @is_too_long()
    or significant(count).size > 1000
    or (count != "1"
      and self is :decimal(whole, places, _)
      and significant(whole + places).size > 1000)
}
