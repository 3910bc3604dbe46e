// Durations that are written in several parts, such as "1h30m".

part proofs/durations

import ./errors { Error }
import ./factored { Factored, is_inexact }
import ./fractions { Fraction, fraction }
import ./grammar { are_digits, times_ten_to }
import ./number { Number, is_out_of_range }
import ./numerals { cut_digits }
import ./reading { decimal_value }
import ./units { TimeUnit, scale_of, time_named }

// The digits before and after the point, and their unit.
pub type DurationPart { whole: Str, fraction: Str, unit: TimeUnit }
  claim are_digits(@whole) and are_digits(@fraction)

// What the parts add up to, in seconds.
pub spec fn total_of(parts: [DurationPart]) -> Fraction {
  last = parts.last() else return fraction(0, 1)
  count =
    times_ten_to(value_of_digits(last.whole.bytes + last.fraction.bytes, 10), -last.fraction.size)
  total_of(parts[..parts.size - 1]).plus(count.exact().times(units.worth(:duration(last.unit))))
}

const ends_a_unit = ascii_set("0123456789. \t\n\r\u{c}")

// Returns none unless the text is all parts, each in a smaller unit than the one before.
pub fn split(text: Str) -> List<DurationPart>? {
  claim terminates

  var parts = List<DurationPart>(), rest = text
  while not rest.is_empty() {
    decreases rest.size

    (part, after) = try cut_part(rest)
    if parts.last() is some(before) and nanoseconds_in(part.unit) >= nanoseconds_in(before.unit) {
      return none
    }

    parts.push(part)
    rest = after.trim_start()
  }

  parts
}

fn cut_part(text: Str) -> (DurationPart, Str)? {
  claim if result is some((_, after)) { after.size < text.size }

  (whole, after_whole) = cut_digits(text)
  (fraction, after_fraction) = cut_digits(after_whole.strip_prefix(".") else after_whole)
  if whole.is_empty() and fraction.is_empty() { return none }
  rest = after_fraction.trim_start()
  end = rest.find_in(ends_a_unit) else rest.size
  (DurationPart { whole, fraction, unit: try time_named(rest[..end]) }, rest[end..])
}

// The parts are added as decimal digits. As Numbers, one could be out of range where the sum isn't,
// and as big integers, long ones would take more than linear time. The total is a decimal count of
// nanoseconds, so it's never inexact.
pub fn sum(parts: [DurationPart]) -> Number fails Error {
  spec exact = total_of(parts)

  claim if succeeds { result.exact() == exact } else { fails :overflow and is_out_of_range(exact) }
  claim if fails { is_out_of_range(exact.negated()) }

  places = parts.map(part => part.fraction.size).max() else 0
  var total = "0"
  proof factored.sign_is_in_core(in_nanoseconds(0, places))
  for at, part in parts {
    // The total is the sum of the parts so far, in nanoseconds with `places` decimal places.
    invariant are_digits(total)
    invariant total_of(parts[..at]) == in_nanoseconds(value_of_digits(total, 10), places).exact()

    digits = part.whole + part.fraction + "0".repeat(places - part.fraction.size)
    proof one_more_part(parts[..at + 1], value_of_digits(total, 10), digits, places)
    total = add_multiple(total, digits, nanoseconds_in(part.unit))
  }

  proof total_as_decimal(total, places)
  decimal_value(total, "", -places, scale_of(:duration(:nanosecond)))
}

const day = 86_400_000_000_000
const week = 7 * day

type Nanoseconds = Int where 1 <= it <= week

// TimeUnit has these lengths too, as exponents. Here each is one integer with a known limit, which
// `add_multiple` needs for its columns. The lemma `nanoseconds_are_right` proves that the two
// agree.
table nanoseconds_in(unit: TimeUnit) -> Nanoseconds {
  :nanosecond  => 1
  :microsecond => 1000
  :millisecond => 1_000_000
  :second      => 1_000_000_000
  :minute      => 60_000_000_000
  :hour        => 3_600_000_000_000
  :day         => day
  :week        => week
}

// Returns the digits of a + b * factor.
fn add_multiple(a: Str, b: Str, factor: Nanoseconds) -> Text {
  proved require are_digits(a), are_digits(b)

  claim are_digits(result)
  claim value_of_digits(result, 10) == value_of_digits(a, 10) + value_of_digits(b, 10) * factor

  var digits = List<u8>(), carry = 0
  for place in 0..max(a.size, b.size) {
    invariant 0 <= carry <= week and digits.size == place and are_digits(digits)
    invariant value_of_digits(a, 10) + value_of_digits(b, 10) * factor
      == (ahead(a, place) + ahead(b, place) * factor + carry) * 10.power(place)
        + value_of_digits(digits.reversed(), 10)

    proof next_place(a, place)
    proof next_place(b, place)
    column = digit_at(a, place) + digit_at(b, place) * factor + carry
    proof digit_in_front(digits, '0' + u8(column % 10))
    digits.push('0' + u8(column % 10))
    carry = column / 10
  }

  digits.reverse()
  proof utf8_ascii(digits)
  proof grammar.digits_join(decimal(carry), digits)
  "{carry}{digits.into_text() else never}"
}

// Places count from the right, and a number has zeros to the left of its first digit.
fn digit_at(digits: Str, place: Size) -> Int {
  if place < digits.size { Int(digits[digits.size - 1 - place]) - '0' } else { 0 }
}
