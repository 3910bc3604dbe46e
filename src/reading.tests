import ./model
import ./samples { Measure, outcome, ratio, worth_of }

fn value(text: Str) -> Number { read(text).0 }

fn one() -> Number { Number.of(1, Powers {}) }

test "a number can be written in several ways" {
  text = each(
    "1500 ms",
    "1500ms",
    " 1500\t ms\n",
    "+1.5 s",
    "01.50s",
    "1500. ms",
    ".025 min",
    "15e2 ms",
    "1.5E+9ns",
    "15e-1s",
    "3/2 s",
    "21/14s",
    "1/2400 h",
  )
  expect ratio(value(text)) == model.whole(3).div(model.whole(2))
}

test "an E or a slash can start the unit" {
  expect read("2EB").1 == :size(:exabyte) and read("2E1EiB").1 == :size(:exbibyte)
  expect read(each("1/s", "1 /s", "1.0/s", "3/3/s")) == (one(), :frequency(:second))
}

test "a malformed number is refused" {
  text = each(
    "",
    " ",
    "s",
    ". s",
    "- 1 s",
    "--1 s",
    "1.2.3 s",
    "1,5 s",
    "1 000 B",
    "1_000 B",
    "/3 s",
    "1/2.5 s",
    "1-2 s",
    "inf",
    "NaN s",
    "e5",
    "١ s",
  )
  expect read(text) fails :bad_number
}

test "an unknown unit is named" {
  expect read("5 Mb") fails :unknown_unit("Mb")
  expect read("1h30m") fails :unknown_unit("h30m")
  expect read("1e s") fails :unknown_unit("e s")
  expect read("0x10 B") fails :unknown_unit("x10 B")
  expect read("1.5/3 s") fails :unknown_unit("/3 s")
  expect read("1e999 parsecs") fails :unknown_unit("parsecs")
}

test "a fraction has to be one that can be held" {
  expect read("1/7 s") fails :inexact
  expect read(each("1/0 s", "0/000 s")) fails :division_by_zero
}

test "a fraction that's both inexact and out of range is reported as inexact" {
  zeros = "0".repeat(each(200, 20_000))
  expect read(each("1{zeros}/7", "1/7{zeros}")) fails :inexact
  expect read(each("7{zeros}/7", "7/7{zeros}")) fails :overflow
}

test "zero is zero at any scale" {
  text = each("0", "-0 B", "0.000 s", "0/7 s", "0e999999 s", "0e-99999999999999999999999 s")
  expect value(text) == number.zero
}

test "a value out of range is refused" {
  text = each(
    "1e128",
    "1e-128",
    "1e120 GB",
    "1e10001",
    "1e9223372036854775807",
    "1e99999999999999999999",
    "1e-99999999999999999999",
    "170141183460469231731687303715884105729000001",
  )
  expect read(text) fails :overflow
}

test "only the value has to be in range, however it's written" {
  zeros = "0".repeat(20_000)
  text = each(
    "{zeros}1",
    "1.{zeros}",
    "1{zeros}e-20000",
    "0.{zeros}1e20001",
    "7{zeros}/7{zeros}",
    "1e{zeros}",
  )
  expect value(text) == one()
  expect value("1e130 ns") == value("1e121 s")
}

test "a fraction's terms may have up to 1000 significant digits" {
  (long, too_long) = ("7".repeat(1000), "7".repeat(1001))
  expect value("{long}/{long}") == one()
  expect read("{too_long}/{too_long}") fails :overflow
}

type Digit = u8 where it <= 9
type Digits = List<Digit> where it.size <= 45

fn spelled(digits: Digits) -> Text { digits.map(d => "{d}").join("") }

fn worth(digits: Digits) -> model.Ratio {
  var total = model.whole(0)
  for d in digits { total = total.mul(model.whole(10)).add(model.whole(d)) }
  total
}

test "decimals agree with the model" (
  sign: Bool,
  whole: Digits,
  fraction: Digits,
  exponent: i8,
  unit: Unit,
) {
  if whole.is_empty() and fraction.is_empty() { return }
  text = "{if sign { "-" } else { "" }}{spelled(whole)}.{spelled(fraction)}e{exponent} {unit}"
  expected = worth(whole)
    .add(worth(fraction).mul(model.power(10, -fraction.size)))
    .mul(model.power(10, exponent))
    .mul(model.whole(if sign { -1 } else { 1 }))
    .mul(model.worth(unit.text()))

  expect outcome(() => value(text)) == expected.outcome()
}

test "fractions agree with the model" (top: u64, bottom: u8, common: u32, unit: Unit) {
  if bottom == 0 or common == 0 { return }
  text = "{i128(top) * common}/{i128(bottom) * common} {unit}"
  expected = model.whole(top).div(model.whole(bottom)).mul(model.worth(unit.text()))
  expect outcome(() => value(text)) == expected.outcome()
}

test "digits are read alike on both sides of the quick path's limit" {
  size = each(17..=20)
  expect ratio(value("9".repeat(size))) == model.power(10, size).sub(model.whole(1))
}

test "a decimal is read exactly in any scale" (digits: Digits, exponent: i8, measure: Measure) {
  unit = measure.scale()
  for multiple in [1, 7] {
    count = worth(digits).mul(model.whole(multiple))
    expect outcome(() => decimal_value("{count.top}", "", exponent, unit))
      == count.mul(model.power(10, exponent)).mul(worth_of(unit)).outcome()
  }
}

test "a fraction is read exactly in any scale" (top: u64, bottom: u8, measure: Measure) {
  if bottom == 0 { return }
  unit = measure.scale()
  for (above, below) in [(1, 1), (7, 1), (1, 7)] {
    (n, d) = (i128(top) * above, i128(bottom) * below)
    expected = model.whole(n).div(model.whole(d)).mul(worth_of(unit))
    expect outcome(() => fraction_value("{n}", "{d}", unit)) == expected.outcome()
  }
}

test "a decimal that's both inexact and out of range is reported as inexact" {
  // The last exponent is beyond an Int.
  (sevens, exponent) = ("7".repeat(1001), each("200", "-20000", "99999999999999999999"))
  expect read("1e{exponent}/w") fails :inexact
  expect read("7e{exponent}/w") fails :overflow
  expect read("{sevens}.1/w") fails :inexact
  expect read("{sevens}.7/w") fails :overflow
}
