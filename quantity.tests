import ./src/model
import ./src/samples { Sample, outcome, ratio }

fn bytes(n: i128) -> Quantity { Quantity.of(n, :size(:byte)) }

fn seconds(n: i128) -> Quantity { Quantity.of(n, :duration(:second)) }

fn sample(dimension: Dimension, value: Sample) -> Quantity {
  Quantity { dimension, value: value.number() }
}

test "text becomes an exact count" {
  expect parse("1.5 GiB").to_bytes() == 1_610_612_736
  expect parse("0.25 ms").to_nanoseconds() == 250_000
  expect parse("100 Mbit/s").to_bytes_per_second() == 12_500_000
  expect parse("6000/min").count_in(:frequency(:second)) == 100
  expect parse("0.1 KiB").to_bytes() fails :not_whole
  expect parse("1024").to_bytes() fails :mismatch(:number, :size)
}

test "values that floating point would get wrong" {
  expect parse("0.1 s").add(parse("0.2 s")) == parse("0.3 s")
  expect parse("9007199254740993 B").to_bytes() == 9_007_199_254_740_993
  expect parse("4.35 kB").to_bytes() == 4350
}

test "a count of a unit is worth what its symbol says" (count: i128, unit: Unit) {
  expect outcome(() => Quantity.of(count, unit).value)
    == model.whole(count).mul(model.worth(unit.text())).outcome()
}

test "binary and decimal prefixes mix exactly" {
  (gibibyte, gigabyte) = (Quantity.of(1, :size(:gibibyte)), Quantity.of(1, :size(:gigabyte)))
  expect gibibyte.add(gigabyte) == bytes(2_073_741_824)
  expect gigabyte.sub(gibibyte) == bytes(-73_741_824)
  expect gigabyte.sub(gibibyte).is_negative() and gigabyte.sub(gigabyte).is_zero()
  expect gibibyte.compare(gigabyte) == 1
}

test "a size, a rate and a duration each follow from the other two" {
  size = Quantity.of(45, :size(:gigabyte))
  rate = Quantity.of(100, :rate(:megabit, :second))
  duration = Quantity.of(1, :duration(:hour))
  expect size.div(rate) == duration
  expect size.div(duration) == rate
  expect rate.mul(duration) == size
}

test "mismatched dimensions are reported, even for zeros" {
  n = each(0, 1)
  expect bytes(n) != seconds(n)
  expect bytes(n).add(seconds(n)) fails :mismatch(:size, :duration)
  expect bytes(n).sub(seconds(n)) fails :mismatch(:size, :duration)
  expect bytes(n).compare(seconds(n)) fails :mismatch(:size, :duration)
  expect bytes(n).mul(bytes(n)) fails :mismatch(:size, :size)
  expect seconds(n).div(bytes(n)) fails :mismatch(:duration, :size)
}

test "arithmetic agrees with the model" (first: Sample, second: Sample) {
  (a, b) = (sample(:number, first), sample(:number, second))
  (x, y) = (ratio(a.value), ratio(b.value))
  expect outcome(() => a.add(b).value) == x.add(y).outcome()
  expect outcome(() => a.sub(b).value) == x.sub(y).outcome()
  expect outcome(() => a.mul(b).value) == x.mul(y).outcome()
  if not b.is_zero() { expect outcome(() => a.div(b).value) == x.div(y).outcome() }
  expect a.compare(b) == x.compare(y)
}

test "a value that isn't whole is refused unless a rounding is chosen" {
  size = Quantity.of(12, :size(:bit))
  expect size.to_bytes() fails :not_whole
  expect size.to_bytes(:floor) == 1 and size.to_bytes(:ceiling) == 2
  expect size.neg().to_bytes(:floor) == -2 and size.neg().to_bytes(:down) == -1
  expect Quantity.of(1, :rate(:kibibyte, :minute)).to_bytes_per_second() fails :not_whole
  expect Quantity.of(1, :rate(:kibibyte, :minute)).to_bytes_per_second(:half_even) == 17
}

test "a conversion checks the dimension" {
  expect seconds(1).to_bytes() fails :mismatch(:duration, :size)
  expect bytes(1).to_nanoseconds() fails :mismatch(:size, :duration)
  expect Quantity.of(1, :frequency(:second)).to_bytes_per_second() fails :mismatch(
    :frequency, :rate,
  )
}

test "a count goes to the ends of an Int, and no further" {
  expect bytes(Int.max_value()).to_bytes() == Int.max_value()
  expect Quantity.of(-8, :size(:exbibyte)).to_bytes() == Int.min_value()
  expect Quantity.of(8, :size(:exbibyte)).to_bytes() fails :overflow

  just_over = bytes(Int.max_value()).add(Quantity.of(1, :size(:bit)))
  expect just_over.to_bytes(:floor) == Int.max_value()
  expect just_over.to_bytes(:ceiling) fails :overflow
}

test "counts agree with the model" (value: Sample, unit: Unit, rounding: Round?) {
  given = sample(unit.dimension(), value)
  exact = ratio(given.value).div(model.worth(unit.text()))
  if rounding is none and not exact.is_whole() {
    expect given.count_in(unit) fails :not_whole
  } else if exact.rounded(rounding else :down).to_int() is some(count) {
    expect given.count_in(unit, rounding) == count
  } else {
    expect given.count_in(unit, rounding) fails :overflow
  }
}

test "a quotient that can't be held exactly can be rounded" {
  size = Quantity.of(1, :size(:gibibyte))
  rate = Quantity.of(7, :rate(:megabyte, :second))
  expect size.div(rate) fails :inexact
  expect size.div_round(rate, :floor).to_nanoseconds() == 153_391_689_142
  expect size.div_round(rate, :ceiling).to_nanoseconds() == 153_391_689_143
  expect size.div_round(rate, :ceiling, :duration(:minute)) == seconds(180)
  expect size.div_round(rate, :ceiling, :size(:byte)) fails :mismatch(:duration, :size)
  expect rate.div_round(seconds(1), :ceiling) fails :mismatch(:rate, :duration)
  expect size.div_round(seconds(0), :ceiling) fails :division_by_zero
}

test "rounded quotients agree with the model" (
  first: Sample,
  second: Sample,
  time: TimeUnit,
  rounding: Round,
) {
  (size, rate) = (sample(:size, first), sample(:rate, second))
  if rate.is_zero() { return }
  step = model.worth(time.symbol)
  expected = match ratio(size.value).div(ratio(rate.value)).div(step).count(rounding) {
    :value(count) => count.mul(step).outcome()
    refused => refused
  }

  expect outcome(() => size.div_round(rate, rounding, :duration(time)).value) == expected
}

test "a Duration converts both ways" (duration: Duration) {
  expect Quantity.from_duration(duration).to_duration() == duration
}

test "a Duration is neither cut short nor clamped" {
  expect Quantity.from_duration(1.5s) == Quantity.of(1500, :duration(:millisecond))
  expect Quantity.of(1500, :duration(:nanosecond)).to_duration() fails :not_whole
  expect Quantity.of(1500, :duration(:nanosecond)).to_duration(:ceiling) == 2us
  expect Quantity.of((1 << 60) + 1, :duration(:microsecond)).to_duration() fails :overflow
}
