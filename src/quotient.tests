import ./model { Ratio, int }
import ./samples { Sample, outcome, ratio }

test "a Number is the same as a quotient, and comes back from one" (value: Sample) {
  quotient = Quotient.of(value.number())
  expect Ratio(quotient.top, quotient.bottom) == ratio(value.number())
  expect quotient.number() == value.number()
}

test "a fraction keeps its true value" (top: Int, bottom: u32, twos: i8, fives: i8) {
  if bottom == 0 { return }
  powers = Powers { twos: twos / 2, threes: 1, fives: fives / 2 }
  expected = model.product(top, powers.twos, 1, powers.fives).div(model.whole(bottom))
  quotient = Quotient.of_fraction(int(top), int(bottom), powers)
  expect Ratio(quotient.top, quotient.bottom) == expected
  expect outcome(() => quotient.number()) == expected.outcome()
}

test "a value that can't be held has a Number's limits on its exponents" {
  (top, bottom, sign) = (int(each(-1, 1)), int(each(1, 7)), each(-1, 1))
  expect Quotient.of_fraction(top, bottom, Powers.of_ten(sign * 127)) succeeds
  expect Quotient.of_fraction(top, bottom, Powers.of_ten(sign * 128)) fails :overflow
  expect Quotient.of_fraction(top.mul_int(3), bottom, Powers { threes: 127 }) fails :overflow
  expect Quotient.of_fraction(top, bottom.mul_int(5), Powers { fives: -127 }) fails :overflow
}

test "a value that can't be held has a Number's limit on its core" {
  sign = each(-1, 1)
  limit = int(7).shl(127)
  expect Quotient.of_fraction(limit.add_int(-3).mul_int(sign), int(7), Powers {}) succeeds
  expect Quotient.of_fraction(limit.add_int(3).mul_int(sign), int(7), Powers {}) fails :overflow
}

test "a value that can't be held may not be nearer to zero than every Number" {
  sign = each(-1, 1)
  finest = Powers { twos: -127, threes: -127, fives: -127 }
  expect Quotient.of_fraction(int(sign * 13), int(11), finest) succeeds
  expect Quotient.of_fraction(int(sign * 11), int(13), finest) fails :overflow
  expect Quotient.of_fraction(int(sign), int(7).pow(200), Powers {}) succeeds
  expect Quotient.of_fraction(int(sign), int(7).pow(300), Powers {}) fails :overflow
}
