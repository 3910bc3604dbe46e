// The forms of text that a setting reads: the ordinary ones of its dimension, and some more.
import ./durations
import ./errors { Error }
import ./fractions { Fraction }
import ./grammar { are_digits }
import ./number { is_out_of_range }
import ./numerals { cut_digits, cut_numeral, cut_sign }
import ./quotient { Quotient }
import ./reading
import ./true_values { true_value }
import ./units { Dimension, SizeUnit, TimeUnit, Unit, scale_of, time_named }

// Whether a size's k, m, g and t are powers of 1000 or of 1024.
pub type Base = decimal | binary

pub data Forms { dimension: Dimension, bare_unit: Unit?, base: Base? }

// What follows a number. The count is the 5 of "100 MB/5min", which divides the number.
data Suffix { unit: Unit, count: Str = "1" }

// Returns the value as it was written, in bytes and seconds.
pub fn Forms.read(self, text: Str) -> Quotient fails Error {
  claim if @value_of(text) is some((exact, is_too_long)) {
    if succeeds {
      result.exact() == exact and result.is_in_range()
    } else {
      fails :overflow and (is_out_of_range(exact) or is_too_long)
    }
  } else {
    fails :bad_number or fails :unknown_unit(_) or fails :mismatch(_, _) or fails :division_by_zero
  }

  (is_negative, unsigned) = cut_sign(text.trim())
  (numeral, rest) = cut_numeral(unsigned) else fail :bad_number
  symbol = rest.trim_start()
  spec written = (grammar.split_numeral(unsigned) else never).0
  prove numeral.matches(written)
  found = if numeral is :fraction(_, _) { @suffix_after_fraction(symbol) } else { @suffix(symbol) }
  magnitude = if found is some(suffix) {
    proof true_values.signed_per_count(written, suffix.count, units.worth(suffix.unit))
    true_value(numeral, suffix.count, scale_of(suffix.unit))
  } else if @dimension == :duration and durations.split(unsigned) is some(parts) {
    Quotient.of(durations.sum(parts))
  } else {
    fail :mismatch(reading.unit_named(symbol).dimension(), @dimension)
  }

  if is_negative { magnitude.neg() } else { magnitude }
}

// Returns what a symbol stands for, if it's one of this dimension's.
fn Forms.suffix(self, symbol: Str) -> Suffix? {
  claim if result is some(suffix) { are_digits(suffix.count) }
  claim terminates

  if Unit.from_symbol(symbol) is some(unit) and unit.dimension() == @dimension {
    return Suffix { unit }
  }

  if symbol.is_empty() { return Suffix { unit: try @bare_unit } }
  match @dimension {
    :number => none
    :size => Suffix { unit: :size(try short_size(symbol, @base)) }
    :duration => Suffix { unit: :duration(try time_named(symbol)) }
    :rate => rate_suffix(symbol)
    :frequency => frequency_suffix(symbol)
  }
}

// A frequency has one more form here. In "100/5s" the slash and the count have been cut off with
// the number, and 100/5 a second is the same value.
fn Forms.suffix_after_fraction(self, symbol: Str) -> Suffix? {
  @suffix(symbol) else {
    if @dimension != :frequency { return none }
    Suffix { unit: :frequency(try time_named(symbol)) }
  }
}

fn rate_suffix(symbol: Str) -> Suffix? {
  (amount, period) = symbol.cut('/')
  (count, time) = try split_period(try period)
  :size(size) = try Unit.from_symbol(amount) else return none
  Suffix { unit: :rate(size, time), count }
}

fn frequency_suffix(symbol: Str) -> Suffix? {
  (count, time) = try split_period(try symbol.strip_prefix("/"))
  Suffix { unit: :frequency(time), count }
}

// Returns the count and the unit of a period such as "15 min" or "hour".
fn split_period(period: Str) -> (Str, TimeUnit)? {
  (count, rest) = cut_digits(period)
  if count.is_empty() { return ("1", try time_named(rest)) }
  (count, try time_named(rest.trim_start()))
}

fn short_size(symbol: Str, base: Base?) -> SizeUnit? {
  if symbol.size == 2 and symbol.ends_with("i") {
    return if Unit.from_symbol("{symbol}B") is some(:size(size)) { size } else { none }
  }

  letter_size(symbol, try base)
}

table letter_size(letter: Str, base: Base) -> SizeUnit? {
  "k" or "K" | :decimal => :kilobyte
  "m" or "M" | :decimal => :megabyte
  "g" or "G" | :decimal => :gigabyte
  "t" or "T" | :decimal => :terabyte
  "k" or "K" | :binary  => :kibibyte
  "m" or "M" | :binary  => :mebibyte
  "g" or "G" | :binary  => :gibibyte
  "t" or "T" | :binary  => :tebibyte
  _          | _        => none
}

// The value that a text stands for, if it's in one of these forms, and whether it's a fraction with
// too many digits. This takes the suffixes and `durations.split` as given.
pub spec fn Forms.value_of(self, text: [u8]) -> (Fraction, Bool)? {
  opaque

  unsigned = grammar.without_sign(text.trim())
  (numeral, rest) = try grammar.split_numeral(unsigned)
  symbol = rest.trim_start_chars(grammar.space)
  if not is_text(symbol) { return none }
  found = if numeral is :fraction(_, _) { @suffix_after_fraction(symbol) } else { @suffix(symbol) }
  (size, is_too_long) = if found is some(suffix) {
    (try numeral.per(suffix.count, units.worth(suffix.unit)), numeral.is_too_long_per(suffix.count))
  } else if @dimension == :duration and is_text(unsigned) {
    (durations.total_of(try durations.split(unsigned)), false)
  } else {
    return none
  }

  (if text.trim().starts_with("-") { size.negated() } else { size }, is_too_long)
}

spec fn is_text(bytes: [u8]) -> Bool { bytes.size <= Size.max_items() and is_utf8(bytes) }

// What ordinary parsing reads in the dimension has the same value here.
pub proof fn extends_the_grammar(forms: Forms, text: [u8]) {
  claim if grammar.meaning(text) is :quantity(value, unit, is_too_long)
      and unit.dimension() == forms.dimension {
    forms.value_of(text) == (value, is_too_long)
  }

  if grammar.split_numeral(grammar.without_sign(text.trim())) is some((numeral, _)) {
    true_values.once_is_as_it_is(numeral)
  }
}
