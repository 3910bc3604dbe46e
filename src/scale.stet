// What a unit is worth. Powers of two, three and five cover every unit but those with a week in
// them, which also multiply or divide by seven. The rules for that seven are kept here.

part proofs/scale

import big { Integer }
import ./factored { is_inexact }
import ./fractions { Fraction, fraction }
import ./grammar { are_digits }
import ./powers { Powers, max_big_exponent, max_bound }

pub type SevenOrOne = Int where it == 1 or it == 7

// The number top / bottom * powers.
pub data Scale { top: SevenOrOne = 1, bottom: SevenOrOne = 1, powers: Powers = Powers {} }
  where top == 1 or bottom == 1

// What so many of the unit come to.
pub spec fn Scale.amount(self, count: Int) -> Fraction {
  @powers.with_core(count * @top).divided_by(@bottom)
}

pub spec fn Scale.exact(self) -> Fraction { @amount(1) }

// As a fraction in lowest terms, the number is above() / below().
pub spec fn Scale.above(self) -> Int { @top * @powers.top() }

pub spec fn Scale.below(self) -> Int { @bottom * @powers.bottom() }

pub fn Scale.is_just_powers(self) -> Bool { @top == 1 and @bottom == 1 }

pub fn Scale.multiplies_by_seven(self) -> Bool { @top == 7 }

pub fn Scale.divides_by_seven(self) -> Bool { @bottom == 7 }

pub fn Scale.times(self, powers: Powers) -> Scale {
  require @powers.are_within(max_bound), powers.are_within(max_bound)

  Scale { ..self, powers: powers.times(@powers) }
}

pub fn Scale.inverse(self) -> Scale {
  require @powers.are_within(max_bound)

  Scale { top: @bottom, bottom: @top, powers: Powers {}.over(@powers) }
}

// Does as `Powers.align` does, and applies the seven too.
pub inline fn Scale.align(self, a: i128, b: i128) -> (i128, i128)? {
  require @powers.are_within(max_big_exponent)

  claim if result is some((x, y)) { x == a * @above() and y == b * @below() }

  if @is_just_powers() { return @powers.align(a, b) }
  @powers.align(try a.checked_mul(@top), try b.checked_mul(@bottom))
}

pub fn Scale.align_big(self, a: i128, b: i128) -> (Integer, Integer) {
  require @powers.are_within(max_big_exponent)

  claim result.0.value() == a * @above() and result.1.value() == b * @below()

  (x, y) = @powers.align_big(a, b)
  @apply_seven(x, y)
}

// Multiplies the fraction a / b by the seven, if there is one, and not by the powers.
pub fn Scale.apply_seven(self, take a: Integer, take b: Integer) -> (Integer, Integer) {
  claim result.0.value() == a.value() * @top and result.1.value() == b.value() * @bottom

  if @multiplies_by_seven() { return (a.mul_int(7), b) }
  if @divides_by_seven() { return (a, b.mul_int(7)) }
  (a, b)
}

// Whether so many of the unit leave a seventh over, which no Number can hold. It goes by the
// digits, since they may be too many to make an integer of.
pub fn Scale.leaves_a_seventh(self, digits: Str) -> Bool {
  proved require are_digits(digits)

  claim result == (value_of_digits(digits, 10) % @bottom != 0)

  @divides_by_seven() and not is_multiple_of_seven(digits)
}

fn is_multiple_of_seven(digits: Str) -> Bool {
  proved require are_digits(digits)

  claim result == (value_of_digits(digits, 10) % 7 == 0)

  var remainder = 0
  for at, byte in digits.bytes {
    invariant remainder == value_of_digits(digits.bytes[..at], 10) % 7

    remainder = (remainder * 10 + Int(byte - '0')) % 7
  }

  remainder == 0
}

// The number core * scale, which is how a value is counted in a unit so that it can be printed.
pub data Multiple { core: i128, scale: Scale }

// Cancels a seven that's in both the core and the scale's bottom.
pub inline fn Multiple.reduced(self) -> Multiple {
  if not @scale.divides_by_seven() or @core % 7 != 0 { return self }
  Multiple { core: @core / 7, scale: Scale { ..@scale, bottom: 1 } }
}

pub fn Multiple.times(self, powers: Powers) -> Multiple {
  require @scale.powers.are_within(max_bound), powers.are_within(max_bound)

  Multiple { ..self, scale: @scale.times(powers) }
}

pub fn Multiple.numerator(self) -> Multiple {
  Multiple { ..self, scale: Scale { top: @scale.top, powers: @scale.powers.numerator() } }
}

pub fn Multiple.denominator(self) -> Multiple {
  require @scale.powers.are_within(max_bound)

  Multiple { core: 1, scale: Scale { top: @scale.bottom, powers: @scale.powers.denominator() } }
}

pub fn Multiple.is_whole(self) -> Bool { @scale.bottom == 1 and @scale.powers.are_whole() }

// Multiplies it out without allocating. If this returns none, use `to_big`.
pub fn Multiple.to_int(self) -> Int? {
  require @is_whole()

  claim if result is some(n) { n == @core * @scale.above() }

  (try Int.of(try @scale.powers.multiply(@core))).checked_mul(@scale.top)
}

pub fn Multiple.to_big(self) -> Integer {
  require @is_whole(), @scale.powers.are_within(max_big_exponent)

  claim result.value() == @core * @scale.above()

  @scale.powers.multiply_big(@core).mul_int(@scale.top)
}
