import ./model
import ./samples { Far, Measure, Sample, outcome, ratio, worth_of }

fn whole(n: i128) -> Number { Number.of(n, Powers {}) }

test "a number is made exactly, or overflows" (n: i128, twos: Far, threes: Far, fives: Far) {
  expect outcome(() => Number.of(n, Powers { twos, threes, fives }))
    == model.product(n, twos, threes, fives).outcome()
}

test "the ends of the integer types are held exactly" {
  n = each(i128.min_value(), i128.max_value(), i128(Int.min_value()), i128(Int.max_value()) + 1)
  expect ratio(whole(n)) == model.whole(n)
}

test "products and quotients agree with the model" (first: Sample, second: Sample) {
  (a, b) = (first.number(), second.number())
  expect outcome(() => a.mul(b)) == ratio(a).mul(ratio(b)).outcome()
  if not b.is_zero() {
    expect outcome(() => a.div(b)) == ratio(a).div(ratio(b)).outcome()
  }
}

test "division undoes multiplication" (first: Sample, second: Sample) {
  (a, b) = (first.number(), second.number())
  product = a.mul(b) catch _ { return }
  if not b.is_zero() { expect product.div(b) == a }
}

test "a quotient that can't be held is refused" {
  expect whole(1).div(whole(7)) fails :inexact
  expect whole(each(0, 1)).div(zero) fails :division_by_zero
}

test "each exponent goes up to its limit, and no further" {
  (prime, limit) =
    each((2, Powers { twos: 127 }), (3, Powers { threes: 127 }), (5, Powers { fives: 127 }))

  largest = Number.of(1, limit)
  expect largest.mul(whole(prime)) fails :overflow
  expect whole(1).div(largest).div(whole(prime)) fails :overflow
  expect whole(i128.max_value()).mul(whole(7)) fails :overflow
}

test "sums, differences and order agree with the model" (first: Sample, second: Sample) {
  (a, b) = (first.number(), second.number())
  expect outcome(() => a.add(b)) == ratio(a).add(ratio(b)).outcome()
  expect outcome(() => a.add(b.neg())) == ratio(a).sub(ratio(b)).outcome()
  expect a.compare(b) == ratio(a).compare(ratio(b))
  expect a.compare(a) == 0 and a.add(a.neg()) == zero
}

test "a sum that fits isn't refused because its terms are wide" {
  largest = whole(i128.max_value())
  expect largest.add(largest) == Number.of(i128.max_value(), Powers { twos: 1 })

  // 2^127 - 1
  expect Number.of(1, Powers { twos: 127 }).add(whole(-1)) == largest
}

test "counts agree with the model" (value: Sample, rounding: Round?) {
  a = value.number()
  expect outcome(() => whole(a.count(Scale {}, rounding))) == ratio(a).count(rounding)
}

test "rounded quotients agree with the model" (first: Sample, second: Sample, rounding: Round) {
  (a, b) = (first.number(), second.number())
  if b.is_zero() {
    expect a.div_round(b, Scale {}, rounding) fails :division_by_zero
  } else {
    expect outcome(() => a.div_round(b, Scale {}, rounding))
      == ratio(a).div(ratio(b)).rounded(rounding).outcome()
  }
}

// Generated numbers seldom divide evenly or land on a tie. The wide core forces big integers.
test "small quotients are rounded alike in both widths" {
  core = whole(each(1, 0x7fff_ffff_ffff_ffff_ffff_ffff_ffff_ffff))
  rounding: Round? = each(none, :up, :down, :ceiling, :floor, :half_up, :half_down, :half_even)
  for top in -10..=10 {
    for bottom in [-4, -1, 1, 2, 3] {
      (a, b) = (whole(top).mul(core) catch :overflow { continue }, whole(bottom).mul(core))
      expected = model.whole(top).div(model.whole(bottom)).count(rounding)
      expect outcome(() => whole(a.div(b).count(Scale {}, rounding))) == expected
      if rounding is some(mode) {
        expect outcome(() => a.div_round(b, Scale {}, mode)) == expected
      }
    }
  }
}

// 3^40 is beyond an Int, which forces them.
test "ties are counted alike in big integers" {
  rounding: Round? = each(none, :up, :down, :ceiling, :floor, :half_up, :half_down, :half_even)
  a = Number.of(each(-7, -1, 1, 7), Powers { twos: each(-1, 0), threes: 40 })
  expect outcome(() => whole(a.count(Scale {}, rounding))) == ratio(a).count(rounding)
}

test "so many of a unit agree with the model" (count: i128, measure: Measure) {
  unit = measure.scale()
  for n in [count, count - count % 7] {
    expect outcome(() => Number.of_units(n, unit)) == model.whole(n).mul(worth_of(unit)).outcome()
  }
}

test "counts and rounded quotients in a unit agree with the model" (
  first: Sample,
  second: Sample,
  measure: Measure,
  rounding: Round?,
) {
  (a, b, unit) = (first.number(), second.number(), measure.scale())
  step = worth_of(unit)
  expect outcome(() => whole(a.count(unit, rounding))) == ratio(a).div(step).count(rounding)
  if rounding is some(mode) and not b.is_zero() {
    expect outcome(() => a.div_round(b, unit, mode))
      == ratio(a).div(ratio(b)).div(step).rounded(mode).mul(step).outcome()
  }
}

test "a unit's seven doesn't make a step on the way overflow" {
  (times_seven, over_seven) = (Scale { top: 7 }, Scale { bottom: 7 })
  largest = whole(i128.max_value())
  expect ratio(Number.of_units(1 << 126, times_seven)) == model.product(7, 126, 0, 0)
  expect Number.of_units(i128.max_value(), times_seven) fails :overflow
  expect largest.div_round(whole(1), over_seven, :floor) == largest
  expect largest.count(over_seven.times(Powers { twos: 127 }), :ceiling) == 7
}
