// The forms of text that a setting reads: the ordinary ones of its dimension, and some more.
import ./durations
import ./errors { Error }
import ./quotient { Quotient }
import ./reading { cut_digits, cut_numeral, cut_sign, true_value }
import ./units { Dimension, SizeUnit, TimeUnit, Unit, scale_of, time_named }

// Whether a size's k, m, g and t are powers of 1000 or of 1024.
pub type Base = decimal | binary

pub data Forms { dimension: Dimension, bare_unit: Unit?, base: Base? }

// What follows a number. The count is the 5 of "100 MB/5min", which divides the number.
data Suffix { unit: Unit, count: Str = "1" }

// Returns the value as it was written, in bytes and seconds.
pub fn Forms.read(self, text: Str) -> Quotient fails Error {
  (is_negative, unsigned) = cut_sign(text.trim())
  (numeral, rest) = cut_numeral(unsigned) else fail :bad_number
  symbol = rest.trim_start()
  magnitude = if @suffix(symbol, numeral is :fraction(_, _)) is some(suffix) {
    true_value(numeral, suffix.count, scale_of(suffix.unit))
  } else if @dimension == :duration and durations.split(unsigned) is some(parts) {
    durations.sum(parts)
  } else {
    fail :mismatch(reading.unit_named(symbol).dimension(), @dimension)
  }

  if is_negative { magnitude.neg() } else { magnitude }
}

// Returns what a symbol stands for, if it's one of this dimension's.
fn Forms.suffix(self, symbol: Str, follows_fraction: Bool) -> Suffix? {
  if Unit.from_symbol(symbol) is some(unit) and unit.dimension() == @dimension {
    return Suffix { unit }
  }

  if symbol.is_empty() { return Suffix { unit: try @bare_unit } }

  // In "100/5s" the count has been cut off with the number, and 100/5 a second is the same value.
  if @dimension == :frequency and follows_fraction and time_named(symbol) is some(time) {
    return Suffix { unit: :frequency(time) }
  }

  match @dimension {
    :number => none
    :size => Suffix { unit: :size(try short_size(symbol, @base)) }
    :duration => Suffix { unit: :duration(try time_named(symbol)) }
    :rate | :frequency => {
      (amount, period) = symbol.cut('/')
      (count, time) = try split_period(try period)
      match (@dimension, try Unit.from_symbol(amount)) {
        (:rate, :size(size)) => Suffix { unit: :rate(size, time), count }
        (:frequency, :one) => Suffix { unit: :frequency(time), count }
        else => none
      }
    }
  }
}

// Returns the count and the unit of a period such as "15 min" or "hour".
fn split_period(period: Str) -> (Str, TimeUnit)? {
  (count, rest) = cut_digits(period)
  if count.is_empty() { return ("1", try time_named(rest)) }
  (count, try time_named(rest.trim_start()))
}

fn short_size(symbol: Str, base: Base?) -> SizeUnit? {
  if symbol.ends_with("i") and Unit.from_symbol("{symbol}B") is some(:size(size)) { return size }
  letter_size(symbol, try base)
}

table letter_size(letter: Str, base: Base) -> SizeUnit? {
  "k" or "K" | :decimal => :kilobyte
  "m" or "M" | :decimal => :megabyte
  "g" or "G" | :decimal => :gigabyte
  "t" or "T" | :decimal => :terabyte
  "k" or "K" | :binary  => :kibibyte
  "m" or "M" | :binary  => :mebibyte
  "g" or "G" | :binary  => :gibibyte
  "t" or "T" | :binary  => :tebibyte
  _          | _        => none
}
