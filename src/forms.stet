// The forms of text that a setting reads: the ordinary ones of its dimension, and some more.
import ./errors { Error }
import ./quotient { Quotient }
import ./reading { cut_numeral, cut_sign, true_value }
import ./units { Dimension, SizeUnit, TimeUnit, Unit, scale_of }

// Whether a size's k, m, g and t are powers of 1000 or of 1024.
pub type Base = decimal | binary

pub data Forms { dimension: Dimension, bare_unit: Unit?, base: Base? }

// Returns the value as it was written, in bytes and seconds.
pub fn Forms.read(self, text: Str) -> Quotient fails Error {
  (is_negative, unsigned) = cut_sign(text.trim())
  (numeral, rest) = cut_numeral(unsigned) else fail :bad_number
  symbol = rest.trim_start()
  unit = @unit_named(symbol) else fail :mismatch(reading.unit_named(symbol).dimension(), @dimension)
  magnitude = true_value(numeral, scale_of(unit))
  if is_negative { magnitude.neg() } else { magnitude }
}

// Returns the unit that a symbol stands for, if it's one of this dimension's.
fn Forms.unit_named(self, symbol: Str) -> Unit? {
  if Unit.from_symbol(symbol) is some(unit) and unit.dimension() == @dimension { return unit }
  if symbol.is_empty() { return @bare_unit }
  match @dimension {
    :number => none
    :size => :size(try short_size(symbol, @base))
    :duration => :duration(try time_named(symbol))
    :rate | :frequency => {
      (amount, period) = symbol.cut('/')
      time = try time_named(try period)
      match (@dimension, try Unit.from_symbol(amount)) {
        (:rate, :size(size)) => :rate(size, time)
        (:frequency, :one) => :frequency(time)
        else => none
      }
    }
  }
}

fn short_size(symbol: Str, base: Base?) -> SizeUnit? {
  if symbol.ends_with("i") and Unit.from_symbol("{symbol}B") is some(:size(size)) { return size }
  letter_size(symbol, try base)
}

table letter_size(letter: Str, base: Base) -> SizeUnit? {
  "k" or "K" | :decimal => :kilobyte
  "m" or "M" | :decimal => :megabyte
  "g" or "G" | :decimal => :gigabyte
  "t" or "T" | :decimal => :terabyte
  "k" or "K" | :binary  => :kibibyte
  "m" or "M" | :binary  => :mebibyte
  "g" or "G" | :binary  => :gibibyte
  "t" or "T" | :binary  => :tebibyte
  _          | _        => none
}

// A unit of time has its symbols, and its name in the singular or the plural.
fn time_named(word: Str) -> TimeUnit? {
  if Unit.from_symbol(word) is some(:duration(time)) { return time }
  TimeUnit.from_name(word.trim_suffix("s"))
}
