import json { Json }
import ./src/model
import ./src/powers { Powers }
import ./src/samples { Near, Sample, outcome, preferred_units, ratio }

const weeks: Unit = :duration(:week)

fn bytes(n: i128) -> Quantity { Quantity.of(n, :size(:byte)) }

fn seconds(n: i128) -> Quantity { Quantity.of(n, :duration(:second)) }

fn sample(dimension: Dimension, value: Sample) -> Quantity {
  Quantity { dimension, value: value.number() }
}

fn error_of<T>(call: fn() -> T fails Error) -> Error? {
  _ = call() catch e { return e }
  none
}

test "text becomes an exact count" {
  expect parse("1.5 GiB").to_bytes() == 1_610_612_736
  expect parse("0.25 ms").to_nanoseconds() == 250_000
  expect parse("100 Mbit/s").to_bytes_per_second() == 12_500_000
  expect parse("6000/min").count_in(:frequency(:second)) == 100
  expect parse("0.1 KiB").to_bytes() fails :not_whole
  expect parse("1024").to_bytes() fails :mismatch(:number, :size)
}

test "a duration may be written in weeks of seven days" {
  expect parse(each("2w", "2 w")) == parse("14 d")
  expect parse("2w").to_nanoseconds() == 1_209_600_000_000_000
  expect parse("1.5 w") == parse("252 h") and parse("1/2 w") == parse("84 h")
  expect parse("-1w") == parse("-7 d") and parse("1/7 w") == parse("1 d")
}

test "only w is a week, and months and years stay unknown" {
  (number, symbol) =
    each(("2", "W"), ("2", "wk"), ("2 ", "weeks"), ("1", "w2d"), ("1", "mo"), ("1", "y"))
  expect parse(number + symbol) fails :unknown_unit(named) and named == symbol
}

test "values that floating point would get wrong are exact" {
  expect parse("0.1 s").add(parse("0.2 s")) == parse("0.3 s")
  expect parse("9007199254740993 B").to_bytes() == 9_007_199_254_740_993
  expect parse("4.35 kB").to_bytes() == 4350
}

test "a count of a unit is worth what its symbol says" (count: i128, unit: Unit) {
  expect outcome(() => Quantity.of(count, unit).value)
    == model.whole(count).mul(model.worth(unit.text())).outcome()
}

test "binary and decimal prefixes mix exactly" {
  (gibibyte, gigabyte) = (Quantity.of(1, :size(:gibibyte)), Quantity.of(1, :size(:gigabyte)))
  expect gibibyte.add(gigabyte) == bytes(2_073_741_824)
  expect gigabyte.sub(gibibyte) == bytes(-73_741_824)
  expect gigabyte.sub(gibibyte).is_negative() and gigabyte.sub(gigabyte).is_zero()
  expect gibibyte.compare(gigabyte) == 1
}

test "zero isn't negative, however it was reached" {
  zero = each(parse("0 B"), parse("-0 B"), bytes(0).neg(), bytes(-1).add(bytes(1)))
  expect zero.is_zero() and not zero.is_negative()
  expect parse("-1e-127").is_negative() and not parse("-1e-127").is_zero()
  expect not parse("1e-127").is_negative() and not parse("1e-127").is_zero()
}

test "a size, a rate and a duration each follow from the other two" {
  size = Quantity.of(45, :size(:gigabyte))
  rate = Quantity.of(100, :rate(:megabit, :second))
  duration = Quantity.of(1, :duration(:hour))
  expect size.div(rate) == duration
  expect size.div(duration) == rate
  expect rate.mul(duration) == size
}

test "a frequency multiplies and divides with the other dimensions" {
  expect parse("4 KiB").mul(parse("250/s")).text() == "1 KiB/ms"
  expect parse("1").div(parse("250 ms")).text() == "4/s"
  expect parse("100 MB/s").div(parse("4 kB")).text() == "25/ms"
  expect parse("1 GB/s").div(parse("250/s")).text() == "4 MB"
}

test "a week may be a period, and is seven days in arithmetic" {
  expect parse("70 GB/w") == parse("10 GB/d") and parse("168/w") == parse("1/h")
  expect parse("70 GB/w").mul(parse("2w")) == parse("140 GB")
  expect parse("1w").add(parse("12 h")) == parse("180 h")
  expect parse("1w").add(parse("1 GB")) fails :mismatch(:duration, :size)
}

test "mismatched dimensions are reported, even for zeros" {
  n = each(0, 1)
  expect bytes(n) != seconds(n)
  expect bytes(n).add(seconds(n)) fails :mismatch(:size, :duration)
  expect bytes(n).sub(seconds(n)) fails :mismatch(:size, :duration)
  expect bytes(n).compare(seconds(n)) fails :mismatch(:size, :duration)
  expect bytes(n).mul(bytes(n)) fails :mismatch(:size, :size)
  expect seconds(n).div(bytes(n)) fails :mismatch(:duration, :size)
}

test "a mismatch names the quantity's dimension, and then the other one" {
  (first, second) = (each(Dimension.all), each(Dimension.all))
  (a, b) = (Quantity.of(1, first.base_unit()), Quantity.of(1, second.base_unit()))
  expected = Error.mismatch(first, second)
  if first != second {
    expect error_of(() => a.add(b)) == expected
    expect error_of(() => a.sub(b)) == expected
    expect error_of(() => a.compare(b)) == expected
    expect error_of(() => a.count_in(second.base_unit())) == expected
    expect error_of(() => a.text_in(second.base_unit())) == expected
  }

  if units.product(first, second) is none { expect error_of(() => a.mul(b)) == expected }
  if units.quotient(first, second) is none {
    expect error_of(() => a.div(b)) == expected
    expect error_of(() => a.div_round(b, :floor)) == expected
  }
}

test "arithmetic agrees with the model" (first: Sample, second: Sample) {
  (a, b) = (sample(:number, first), sample(:number, second))
  (x, y) = (ratio(a.value), ratio(b.value))
  expect outcome(() => a.add(b).value) == x.add(y).outcome()
  expect outcome(() => a.sub(b).value) == x.sub(y).outcome()
  expect outcome(() => a.mul(b).value) == x.mul(y).outcome()
  if not b.is_zero() { expect outcome(() => a.div(b).value) == x.div(y).outcome() }
  expect a.compare(b) == x.compare(y)
}

test "a value that isn't whole is refused unless a rounding is chosen" {
  size = Quantity.of(12, :size(:bit))
  expect size.to_bytes() fails :not_whole
  expect size.to_bytes(:floor) == 1 and size.to_bytes(:ceiling) == 2
  expect size.neg().to_bytes(:floor) == -2 and size.neg().to_bytes(:down) == -1
  expect Quantity.of(1, :rate(:kibibyte, :minute)).to_bytes_per_second() fails :not_whole
  expect Quantity.of(1, :rate(:kibibyte, :minute)).to_bytes_per_second(:half_even) == 17
}

test "a conversion checks the dimension" {
  expect seconds(1).to_bytes() fails :mismatch(:duration, :size)
  expect bytes(1).to_nanoseconds() fails :mismatch(:size, :duration)
  expect Quantity.of(1, :frequency(:second)).to_bytes_per_second() fails :mismatch(
    :frequency, :rate,
  )
}

test "a count goes to the ends of an Int, and no further" {
  expect bytes(Int.max_value()).to_bytes() == Int.max_value()
  expect Quantity.of(-8, :size(:exbibyte)).to_bytes() == Int.min_value()
  expect Quantity.of(8, :size(:exbibyte)).to_bytes() fails :overflow

  just_over = bytes(Int.max_value()).add(Quantity.of(1, :size(:bit)))
  expect just_over.to_bytes(:floor) == Int.max_value()
  expect just_over.to_bytes(:ceiling) fails :overflow
}

test "a count of nanoseconds, or of bytes per second, goes to the ends of an Int" {
  (end, beyond) =
    each((Int.max_value(), i128(Int.max_value()) + 1), (Int.min_value(), i128(Int.min_value()) - 1))
  expect Quantity.of(end, :duration(:nanosecond)).to_nanoseconds() == end
  expect Quantity.of(beyond, :duration(:nanosecond)).to_nanoseconds() fails :overflow
  expect Quantity.of(end, :rate(:byte, :second)).to_bytes_per_second() == end
  expect Quantity.of(beyond, :rate(:byte, :second)).to_bytes_per_second() fails :overflow
  expect parse("30 d").to_nanoseconds() == 2_592_000_000_000_000
}

test "counts agree with the model" (value: Sample, unit: Unit, rounding: Round?) {
  given = sample(unit.dimension(), value)
  exact = ratio(given.value).div(model.worth(unit.text()))
  if rounding is none and not exact.is_whole() {
    expect given.count_in(unit) fails :not_whole
  } else if exact.rounded(rounding else :down).top.to_int() is some(count) {
    expect given.count_in(unit, rounding) == count
  } else {
    expect given.count_in(unit, rounding) fails :overflow
  }
}

test "a quantity is made, counted and written in weeks" {
  expect Quantity.of(3, weeks) == parse("21 d")
  expect parse("21 d").count_in(weeks) == 3 and parse("21 d").text_in(weeks) == "3 w"
  expect parse("10.5 d").text_in(weeks) == "1.5 w"
  expect parse("10.5 d").count_in(weeks) fails :not_whole
  expect parse("10.5 d").count_in(weeks, :floor) == 1
  expect parse("10.5 d").count_in(weeks, :ceiling) == 2
  expect parse("1 d").text_in(weeks) == "1/7 w" and parse("-8 h").text_in(weeks) == "-1/21 w"
}

test "a rate or a frequency is made, counted and written per week" {
  expect Quantity.of(70, :rate(:gigabyte, :week)) == parse("10 GB/d")
  expect parse("1.5 GB/d").text_in(:rate(:gigabyte, :week)) == "10.5 GB/w"
  expect parse("1/h").count_in(:frequency(:week)) == 168
}

test "a count of weeks is rounded as it's asked, when it's negative or a tie" {
  expect parse("-10 d").count_in(weeks, :floor) == -2
  expect parse("-10 d").count_in(weeks, :down) == -1
  expect parse("3.5 d").count_in(weeks, :half_even) == 0
  expect parse("10.5 d").count_in(weeks, :half_even) == 2
}

test "only the value has to be in range, and not its count of weeks or per week" {
  (largest, seven_times) = ("{i128.max_value()}", "1190988284223284622121811126011188740089")
  expect parse("{largest}/d").text_in(:frequency(:week)) == "{seven_times}/w"
  expect parse("{seven_times}/w") == parse("{largest}/d")
  expect parse("{largest}/7 w") == parse("{largest} d")
  expect parse("{largest} w") fails :overflow
}

test "a quotient that can't be held exactly can be rounded" {
  size = Quantity.of(1, :size(:gibibyte))
  rate = Quantity.of(7, :rate(:megabyte, :second))
  expect size.div(rate) fails :inexact
  expect size.div_round(rate, :floor).to_nanoseconds() == 153_391_689_142
  expect size.div_round(rate, :ceiling).to_nanoseconds() == 153_391_689_143
  expect size.div_round(rate, :ceiling, :duration(:minute)) == seconds(180)
  expect size.div_round(rate, :ceiling, :size(:byte)) fails :mismatch(:duration, :size)
  expect rate.div_round(seconds(1), :ceiling) fails :mismatch(:rate, :duration)
  expect size.div_round(seconds(0), :ceiling) fails :division_by_zero
}

test "a quotient is rounded to weeks" {
  expect parse("1050 GB").div_round(parse("100 GB/d"), :ceiling, weeks) == parse("14 d")
}

test "an amount per week is inexact unless seven divides it, as one over seven days is" {
  weekly: Unit = :rate(:gigabyte, :week)
  expect parse("100 GB").div(parse("7 d")) fails :inexact
  expect parse(each("100 GB/w", "1/w", "1/3 B/w", "1e200 B/w")) fails :inexact
  expect Quantity.of(100, weekly) fails :inexact
  expect parse("100 GB").div_round(parse("1 w"), :floor, weekly) fails :inexact
  expect parse("141 GB").div_round(parse("2 w"), :floor, weekly) == parse("70 GB/w")
}

test "a rounded quotient that can be held isn't refused for how many units it is" {
  (size, rate) = (parse("2 YB"), parse("1 B/d"))
  expect size.div_round(rate, :floor) == parse("2e24 d")
  expect parse("1e40").div_round(parse("1"), :floor) == parse("1e40")

  // These can't be held. The first has 40 digits and no factor of 2, 3 or 5.
  expect parse("1e41").div_round(parse("17"), :floor) fails :overflow
  expect parse("1e127").div_round(parse("0.1"), :floor) fails :overflow
}

fn rounded_up(dividend: Str, divisor: Str) -> Text {
  parse(dividend).div_round(parse(divisor), :ceiling).text()
}

// With no unit, a quotient is rounded to the base unit of its dimension.
test rounded_up {
  "100", "7"     => "15"
  "100 B", "7"   => "15 B"
  "100 ns", "7"  => "15 ns"
  "1 B", "3 s"   => "1 B/s"
  "100 B", "7 s" => "15 B/s"
  "100", "7 s"   => "15/s"
}

test "rounded quotients agree with the model" (
  first: Sample,
  second: Sample,
  time: TimeUnit,
  rounding: Round,
) {
  (size, rate) = (sample(:size, first), sample(:rate, second))
  if rate.is_zero() { return }
  step = model.worth(time.symbol)
  expected =
    ratio(size.value).div(ratio(rate.value)).div(step).rounded(rounding).mul(step).outcome()
  expect outcome(() => size.div_round(rate, rounding, :duration(time)).value) == expected
}

test "a Duration converts both ways" (duration: Duration) {
  expect Quantity.from_duration(duration).to_duration() == duration
}

test "a Duration is neither cut short nor clamped" {
  expect Quantity.from_duration(1.5s) == Quantity.of(1500, :duration(:millisecond))
  expect Quantity.of(1500, :duration(:nanosecond)).to_duration() fails :not_whole
  expect Quantity.of(1500, :duration(:nanosecond)).to_duration(:ceiling) == 2us
  expect Quantity.of((1 << 60) + 1, :duration(:microsecond)).to_duration() fails :overflow
}

test "a Duration goes to 2^60 microseconds in each direction" {
  sign = each(-1, 1)
  expect Quantity.of(sign * (1 << 60), :duration(:microsecond)).to_duration().micros()
    == sign * (1 << 60)
  expect Quantity.of(sign * ((1 << 60) + 1), :duration(:microsecond)).to_duration() fails :overflow
}

fn reprint(text: Str) -> Text { parse(text).text() }

test reprint {
  "1536 MiB"   => "1.5 GiB"
  "0.25 ms"    => "250 us"
  "1048576 B"  => "1 MiB"
  "1000000 B"  => "1 MB"
  "1000 KiB"   => "1024 kB"
  "1.5 kB"     => "1500 B"
  "0.125 B"    => "1 bit"
  "-0.05 ns"   => "-0.05 ns"
  "5400 s"     => "1.5 h"
  "14 d"       => "2 w"
  "28 d"       => "4 w"
  "252 h"      => "252 h"
  "73.5 d"     => "1764 h"
  "700 d"      => "700 d"
  "1001 d"     => "143 w"
  "14/81 d"    => "2/81 w"
  "0 w"        => "0 s"
  "168/w"      => "1/h"
  "5 min"      => "300 s"
  "1/3 h"      => "1200 s"
  "2/6 s"      => "1/3 s"
  "1/3600 B/s" => "1 B/h"
  "8 Gbps"     => "1 GB/s"
  "100 Mbit/s" => "45 GB/h"
  "6000/min"   => "100/s"
  "1/81/s"     => "1/81/s"
  "1.50"       => "1.5"
  "-0 GiB"     => "0 B"
  "0 ns"       => "0 s"
  "0 kbit/d"   => "0 B/s"
  "0/h"        => "0/s"
}

// Generated values seldom tie.
test "of two texts that are equally short, the preferred one is printed" {
  (winner, loser) = each(
    ("1.25 B", "10 bit"),
    ("1500 B", "1.5 kB"),
    ("100864 B", "98.5 KiB"),
    ("512 KiB", "0.5 MiB"),
    ("360 s", "6 min"),
    ("7 d", "1 w"),
    ("10 GB/d", "70 GB/w"),
    ("100 MB/h", "2.4 GB/d"),
    ("0.1/s", "6/min"),
    ("2/min", "120/h"),
    ("0.1/h", "2.4/d"),
    ("1500/s", "1.5/ms"),
    ("100/ms", "0.1/us"),
    ("100/us", "0.1/ns"),
  )
  expect winner.size == loser.size
  expect reprint(loser) == winner
}

test "the caller can choose the unit" {
  expect parse("45 GB/h").text_in(:rate(:megabit, :second)) == "100 Mbit/s"
  expect parse("20 min").text_in(:duration(:hour)) == "1/3 h"
  expect parse("1 B").text_in(:size(:kibibyte)) == "0.0009765625 KiB"
  expect parse("1 B").text_in(:duration(:hour)) fails :mismatch(:size, :duration)
}

test "an amount per week is written as a fraction if it has to be" {
  expect parse("1/3 B/d").text_in(:rate(:byte, :week)) == "7/3 B/w"
}

test "printing and parsing gives the same value" (value: Sample, unit: Unit) {
  given = sample(unit.dimension(), value)
  expect parse(given.text()) == given
  expect parse(given.text_in(unit)) == given
}

test "the most extreme values print and parse back" {
  powers = Powers { twos: each(-127, 127), threes: each(-127, 0, 127), fives: each(-127, 127) }
  value = Number.of(each(1, -i128.max_value()), powers)
  unit: Unit = each(
    :one,
    :size(:bit),
    :duration(:day),
    :duration(:week),
    :rate(:yobibyte, :nanosecond),
    :rate(:yottabyte, :day),
    :rate(:bit, :week),
  )
  given = Quantity { dimension: unit.dimension(), value }
  expect parse(given.text()) == given
  expect parse(given.text_in(unit)) == given
}

// Writes the value in every unit, and returns the shortest text.
fn shortest_text(given: Quantity) -> Text? {
  var decimals = List<Text>(), fractions = List<Text>()
  value = ratio(given.value)
  for unit in preferred_units(given.dimension) {
    symbol = unit.text()
    suffix = if symbol.is_empty() or symbol.starts_with("/") { symbol } else { " {symbol}" }
    count = value.div(model.worth(symbol))
    if count.decimal() is some(decimal) {
      decimals.push("{decimal}{suffix}")
    } else {
      fractions.push("{count.top}/{count.bottom}{suffix}")
    }
  }

  texts = if decimals.is_empty() { fractions } else { decimals }
  least = try texts.map(text => text.size).min()
  try texts.first_where(text => text.size == least)
}

test "the text is the shortest, and the first of those that tie" (
  dimension: Dimension,
  value: Sample,
) {
  set_time_limit(120s)
  given = sample(dimension, value)
  expect shortest_text(given) == given.text()
}

test "an everyday amount is printed as its shortest text" (count: u16, unit: Unit) {
  set_time_limit(120s)

  // An amount per week can be held only if seven divides it.
  is_weekly = unit is :rate(_, :week) | :frequency(:week)
  given = Quantity.of(if is_weekly { i128(count) * 7 } else { count }, unit)
  expect shortest_text(given) == given.text()
}

// Few generated values have a seven for the week to cancel.
test "an amount of weeks is printed as its shortest text" (
  count: i32,
  twos: Near,
  threes: Near,
  fives: Near,
) {
  given = Quantity {
    dimension: :duration,
    value: Number.of(i128(count) * 7, Powers { twos, threes, fives }),
  }

  expect shortest_text(given) == given.text()
}

data Config is Json { cache: Quantity, timeout: Quantity }

test "a quantity is text in JSON" {
  config = json.decode<Config>(`{"cache":"1536 MiB","timeout":"0.25 ms"}`)
  expect json.encode(config) == `{"cache":"1.5 GiB","timeout":"250 us"}`
  expect json.decode<Config>(`{"cache":"1 Gb","timeout":"1 s"}`) fails _
}

data Backups is Json { keep: Quantity, quota: Quantity }

test "a field in JSON may be in weeks" {
  backups = json.decode<Backups>(`{"keep":"2w","quota":"70 GB/w"}`)
  expect backups == Backups { keep: parse("14 d"), quota: parse("10 GB/d") }
  expect json.encode(backups) == `{"keep":"2 w","quota":"10 GB/d"}`
}

test "a point is always the decimal point, and a comma never is" {
  expect parse("1.500 MB").text() == "1.5 MB"
  expect parse("1,5 MB") fails :bad_number
}
