// Dimensions, the units that measure them, and how units are spelled.
import ./fractions { Fraction, fraction }
import ./powers { Powers }
import ./scale { Scale }

// A rate is bytes in a time, and a frequency is events in a time.
pub type Dimension = number | size | duration | rate | frequency

// The dimension of a product, or none if it isn't one of the five.
pub table product(a: Dimension, b: Dimension) -> Dimension? {
  :number    | _          => b
  _          | :number    => a
  :rate      | :duration  => :size
  :duration  | :rate      => :size
  :frequency | :duration  => :number
  :duration  | :frequency => :number
  :size      | :frequency => :rate
  :frequency | :size      => :rate
  _          | _          => none
}

// The dimension of a quotient, or none if it isn't one of the five.
pub fn quotient(a: Dimension, b: Dimension) -> Dimension? {
  match (a, b) {
    (_, :number) => a
    (:size, :rate) | (:number, :frequency) => :duration
    (:size, :duration) => :rate
    (:number, :duration) | (:rate, :size) => :frequency
    (:rate, :frequency) => :size
    else => if a == b { :number } else { none }
  }
}

// The exponents give the unit's size in bytes.
pub table SizeUnit | symbol: Str | twos: i8 | fives: i8 {
  byte             | "B"         | 0        | 0
  kilobyte         | "kB"        | 3        | 3
  megabyte         | "MB"        | 6        | 6
  gigabyte         | "GB"        | 9        | 9
  terabyte         | "TB"        | 12       | 12
  petabyte         | "PB"        | 15       | 15
  exabyte          | "EB"        | 18       | 18
  zettabyte        | "ZB"        | 21       | 21
  yottabyte        | "YB"        | 24       | 24
  kibibyte         | "KiB"       | 10       | 0
  mebibyte         | "MiB"       | 20       | 0
  gibibyte         | "GiB"       | 30       | 0
  tebibyte         | "TiB"       | 40       | 0
  pebibyte         | "PiB"       | 50       | 0
  exbibyte         | "EiB"       | 60       | 0
  zebibyte         | "ZiB"       | 70       | 0
  yobibyte         | "YiB"       | 80       | 0
  bit              | "bit"       | -3       | 0
  kilobit          | "kbit"      | 0        | 3
  megabit          | "Mbit"      | 3        | 6
  gigabit          | "Gbit"      | 6        | 9
  terabit          | "Tbit"      | 9        | 12
  petabit          | "Pbit"      | 12       | 15
  exabit           | "Ebit"      | 15       | 18
  zettabit         | "Zbit"      | 18       | 21
  yottabit         | "Ybit"      | 21       | 24
  kibibit          | "Kibit"     | 7        | 0
  mebibit          | "Mibit"     | 17       | 0
  gibibit          | "Gibit"     | 27       | 0
  tebibit          | "Tibit"     | 37       | 0
  pebibit          | "Pibit"     | 47       | 0
  exbibit          | "Eibit"     | 57       | 0
  zebibit          | "Zibit"     | 67       | 0
  yobibit          | "Yibit"     | 77       | 0
}

// The unit's length in seconds is its core times the powers that the exponents give. A new unit
// also needs a row in `nanoseconds_in`, in durations.stet.
pub table TimeUnit | symbol: Str | core: u8 | twos: i8 | threes: i8 | fives: i8 {
  nanosecond       | "ns"        | 1        | -9       | 0          | -9
  microsecond      | "us"        | 1        | -6       | 0          | -6
  millisecond      | "ms"        | 1        | -3       | 0          | -3
  second           | "s"         | 1        | 0        | 0          | 0
  minute           | "min"       | 1        | 2        | 1          | 1
  hour             | "h"         | 1        | 4        | 2          | 2
  day              | "d"         | 1        | 7        | 3          | 2
  week             | "w"         | 7        | 7        | 3          | 2
}

// `one` is the unit of a plain number, and has no symbol.
pub type Unit =
  | one
  | size(SizeUnit)
  | duration(TimeUnit)
  | rate(SizeUnit, TimeUnit)
  | frequency(TimeUnit)

pub Unit is Shown {
  fn text(self) -> Text {
    match self {
      :one => ""
      :size(size) => size.symbol
      :duration(time) => time.symbol
      :rate(size, time) => "{size.symbol}/{time.symbol}"
      :frequency(time) => "/{time.symbol}"
    }
  }
}

pub fn Unit.dimension(self) -> Dimension {
  match self {
    :one => :number
    :size(_) => :size
    :duration(_) => :duration
    :rate(_, _) => :rate
    :frequency(_) => :frequency
  }
}

pub spec fn Unit.is_per_week(self) -> Bool { self is :rate(_, :week) | :frequency(:week) }

pub table Dimension.base_unit(self) -> Unit {
  :number    => :one
  :size      => :size(:byte)
  :duration  => :duration(:nanosecond)
  :rate      => :rate(:byte, :second)
  :frequency => :frequency(:second)
}

// What a unit is worth in bytes and seconds. Quantities are held in those, and not in nanoseconds,
// so that a size divided by a rate needs no correction.
pub fn scale_of(unit: Unit) -> Scale {
  claim result.powers.are_within(100)
  claim result.divides_by_seven() == unit.is_per_week()

  match unit {
    :one => Scale {}
    :size(size) => Scale { powers: in_bytes(size) }
    :duration(time) => in_seconds(time)
    :rate(size, time) => in_seconds(time).inverse().times(in_bytes(size))
    :frequency(time) => in_seconds(time).inverse()
  }
}

pub spec fn worth(unit: Unit) -> Fraction { scale_of(unit).exact() }

fn in_bytes(size: SizeUnit) -> Powers { Powers { twos: size.twos, fives: size.fives } }

fn in_seconds(time: TimeUnit) -> Scale {
  Scale {
    top: time.core,
    powers: Powers { twos: time.twos, threes: time.threes, fives: time.fives },
  }
}

// Returns the unit that a symbol such as "MiB" or "kbit/s" stands for. Case matters.
pub fn Unit.from_symbol(symbol: Str) -> Unit? { try spellings.units.get(symbol) }

// In a setting, a unit of time has its symbols, and its name in the singular or the plural.
pub fn time_named(word: Str) -> TimeUnit? {
  if Unit.from_symbol(word) is some(:duration(time)) { return time }
  TimeUnit.from_name(word.trim_suffix("s"))
}

// The build tests this `where` as it works out the constant, and proofs can then rely on it.
type Spellings { units: Map<Text, Unit> } where has_every_unit(units)

const spellings = Spellings { units: all_spellings() }

fn has_every_unit(units: Map<Text, Unit>) -> Bool {
  claim if result {
    every unit: Unit { has_unit(units, unit) }
  }

  for size in SizeUnit.all {
    if not has_unit(units, :size(size)) or not has_rates(units, size) { return false }
  }

  for time in TimeUnit.all {
    if not has_unit(units, :duration(time)) or not has_unit(units, :frequency(time)) {
      return false
    }
  }

  prove every size: SizeUnit { has_unit(units, :size(size)) and has_rates(units, size) }

  prove every time: TimeUnit {
    has_unit(units, :duration(time)) and has_unit(units, :frequency(time))
  }

  has_unit(units, :one)
}

fn has_rates(units: Map<Text, Unit>, size: SizeUnit) -> Bool {
  claim if result {
    every time: TimeUnit { has_unit(units, :rate(size, time)) }
  }

  TimeUnit.all.all(time => has_unit(units, :rate(size, time)))
}

fn has_unit(units: Map<Text, Unit>, unit: Unit) -> Bool { units.get(unit.text()) == unit }

// "Mb" is left out on purpose. People write it for both megabits and megabytes, and a wrong guess
// would be off by a factor of eight.
fn all_spellings() -> Map<Text, Unit> {
  sizes = SizeUnit.all.map(size => (size.symbol, size)) + [("KB", :kilobyte), ("Kbit", :kilobit)]
  times = TimeUnit.all.map(time => (time.symbol, time))
    + [("\u{b5}s", :microsecond), ("\u{3bc}s", :microsecond), ("m", :minute)]

  var units = Map<Text, Unit>()
  units[""] = :one
  for (symbol, size) in sizes {
    units[symbol] = :size(size)
    if symbol.strip_suffix("bit") is some(prefix) { units["{prefix}bps"] = :rate(size, :second) }
    for (per, time) in times { units["{symbol}/{per}"] = :rate(size, time) }
  }

  for (symbol, time) in times {
    units[symbol] = :duration(time)
    units["/{symbol}"] = :frequency(time)
  }

  units
}

// Every claim about a unit goes by its worth, so this holds wherever a week is used.
pub proof fn week_is_seven_days(size: SizeUnit) {
  spec seven = fraction(7, 1)

  claim worth(:duration(:week)) == seven.times(worth(:duration(:day)))
  claim worth(:frequency(:day)) == seven.times(worth(:frequency(:week)))
  claim worth(:rate(size, :day)) == seven.times(worth(:rate(size, :week)))

  scale.times_seven(scale_of(:duration(:day)), scale_of(:duration(:week)))
  scale.times_seven(scale_of(:frequency(:week)), scale_of(:frequency(:day)))
  scale.times_seven(scale_of(:rate(size, :week)), scale_of(:rate(size, :day)))
}

pub proof fn symbol_reads_back(unit: Unit) { claim Unit.from_symbol(unit.text()) == unit }

pub spec fn is_word(text: [u8]) -> Bool {
  text.size > 0 and text[0].is_letter() and text[text.size - 1].is_letter()
}

pub proof fn symbols_are_words(size: SizeUnit, time: TimeUnit) {
  claim is_word(size.symbol)
  claim is_word(time.symbol)
}
