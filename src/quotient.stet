// Values as they were written, which a Number may not be able to hold, as it can't hold 22/7.
import big { Integer }
import ./errors { Error }
import ./number { Number, max_exponent }
import ./powers { Powers, factor_big }

// The number top / bottom, which needn't be in lowest terms.
pub type Quotient { pub readonly top: Integer, pub readonly bottom: Integer }

pub fn Quotient.of(n: Number) -> Quotient {
  Quotient {
    top: n.powers.numerator().scale_big(n.core),
    bottom: n.powers.denominator().scale_big(1),
  }
}

// Returns top / bottom * powers, or fails with `:overflow` if that's beyond the package's range.
pub fn Quotient.of_fraction(top: Integer, bottom: Integer, powers: Powers) -> Quotient fails Error {
  require powers.are_within(1 << 56)

  held = Number.of_fraction(top, bottom, powers) catch :inexact {
    return inexact_quotient(top, bottom, powers)
  }

  Quotient.of(held)
}

// The range is a Number's, with a fraction for the core. Such a core can be as small as it likes,
// so the value is also compared with the least that a Number holds.
fn inexact_quotient(top: Integer, bottom: Integer, powers: Powers) -> Quotient fails Error {
  require powers.are_within(1 << 56)

  (top_core, above) = factor_big(top)
  (bottom_core, below) = factor_big(bottom)
  scale = powers.times(above).over(below)
  if not scale.are_within(max_exponent) or top_core.abs().compare(bottom_core.shl(127)) >= 0 {
    fail :overflow
  }

  value = Quotient {
    top: top_core.mul(scale.numerator().scale_big(1)),
    bottom: bottom_core.mul(scale.denominator().scale_big(1)),
  }

  finest = Powers { twos: max_exponent, threes: max_exponent, fives: max_exponent }
  if value.top.abs().mul(finest.scale_big(1)).compare(value.bottom) < 0 { fail :overflow }
  value
}

// Fails with `:inexact` if a Number can't hold the value.
pub fn Quotient.number(self) -> Number fails Error { Number.of_fraction(@top, @bottom, Powers {}) }

pub fn Quotient.neg(self) -> Quotient { Quotient { top: @top.neg(), bottom: @bottom } }

// Returns -1, 0 or 1, as this value is less than, equal to or greater than the number.
pub fn Quotient.compare(self, n: Number) -> Int {
  other = Quotient.of(n)
  @top.mul(other.bottom).compare(other.top.mul(@bottom))
}

pub fn Quotient.is_multiple_of(self, step: Number) -> Bool {
  require step.core > 0

  steps = @over(step)
  (steps.top.div_rem_truncated(steps.bottom) else never).remainder.is_zero()
}

// Rounds to a whole number of steps. That count needn't be in range, so long as the result is.
pub fn Quotient.round_to(self, step: Number, rounding: Round) -> Number fails Error {
  require step.core > 0

  steps = @over(step)
  count = steps.top.div_rounded(steps.bottom, rounding) else never
  Number.of_big(count.mul(Integer.from_i128(step.core)), step.powers)
}

fn Quotient.over(self, step: Number) -> Quotient {
  require step.core > 0

  divisor = Quotient.of(step)
  Quotient { top: @top.mul(divisor.bottom), bottom: @bottom.mul(divisor.top) }
}
