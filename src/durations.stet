// Durations that are written in several parts, such as "1h30m".
import ./errors { Error }
import ./quotient { Quotient }
import ./reading { cut_digits, true_value }
import ./units { TimeUnit, scale_of, time_named }

// The digits before and after the point, and their unit.
pub data Part { whole: Str, fraction: Str, unit: TimeUnit }

const ends_a_unit = ascii_set("0123456789. \t\n\r\u{c}")

// Returns none unless the text is all parts, each in a smaller unit than the one before.
pub fn split(text: Str) -> List<Part>? {
  var parts = List<Part>(), rest = text
  while not rest.is_empty() {
    (part, after) = try cut_part(rest)
    if parts.last() is some(before) and nanoseconds_in(part.unit) >= nanoseconds_in(before.unit) {
      return none
    }

    parts.push(part)
    rest = after.trim_start()
  }

  parts
}

fn cut_part(text: Str) -> (Part, Str)? {
  (whole, after_whole) = cut_digits(text)
  (fraction, after_fraction) = cut_digits(after_whole.strip_prefix(".") else after_whole)
  if whole.is_empty() and fraction.is_empty() { return none }
  rest = after_fraction.trim_start()
  end = rest.find_in(ends_a_unit) else rest.size
  (Part { whole, fraction, unit: try time_named(rest[..end]) }, rest[end..])
}

// The parts are added as decimal digits. As Numbers, one could be out of range where the sum isn't,
// and as big integers, long ones would take more than linear time.
pub fn sum(parts: [Part]) -> Quotient fails Error {
  places = parts.map(part => part.fraction.size).max() else 0
  var total = "0"
  for part in parts {
    digits = part.whole + part.fraction + "0".repeat(places - part.fraction.size)
    total = add_multiple(total, digits, nanoseconds_in(part.unit))
  }

  true_value(:decimal(total, "", -places), "1", scale_of(:duration(:nanosecond)))
}

const day = 86_400_000_000_000

type Nanoseconds = Int where 1 <= it <= day

table nanoseconds_in(unit: TimeUnit) -> Nanoseconds {
  :nanosecond  => 1
  :microsecond => 1000
  :millisecond => 1_000_000
  :second      => 1_000_000_000
  :minute      => 60_000_000_000
  :hour        => 3_600_000_000_000
  :day         => day
}

// Returns the digits of a + b * factor.
fn add_multiple(a: Str, b: Str, factor: Nanoseconds) -> Text {
  var digits = List<u8>(), carry = 0
  for place in 0..max(a.size, b.size) {
    column = digit_at(a, place) + digit_at(b, place) * factor + carry
    digits.push('0' + u8(column % 10))
    carry = column / 10
  }

  digits.reverse()
  "{carry}{digits.into_text() else never}"
}

// Places count from the right, and a number has zeros to the left of its first digit.
fn digit_at(digits: Str, place: Size) -> Int {
  if place < digits.size { Int(digits[digits.size - 1 - place]) - '0' } else { 0 }
}
