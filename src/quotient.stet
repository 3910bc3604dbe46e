// Values as they were written, which a Number may not be able to hold, as it can't hold 22/7.
import big { Integer }
import ./errors { Error }
import ./factored { is_inexact }
import ./fractions { Fraction, fraction }
import ./number { Number, is_out_of_range, max_exponent }
import ./powers { Powers, factor_big }

// The number top / bottom, which needn't be in lowest terms.
pub type Quotient { pub readonly top: Integer, pub readonly bottom: Integer }
  claim @bottom.value() > 0

pub spec fn Quotient.exact(self) -> Fraction { fraction(@top.value(), @bottom.value()) }

// The value is in range, or else it's one that no Number could hold, however wide its range.
pub spec fn Quotient.is_in_range(self) -> Bool {
  is_inexact(@exact()) or not is_out_of_range(@exact())
}

pub fn Quotient.of(n: Number) -> Quotient {
  claim result.top.value() == n.factored().top() and result.bottom.value() == n.factored().bottom()
  claim result.exact() == n.exact() and result.is_in_range()

  proof number.as_fraction(n)
  Quotient {
    top: n.powers.numerator().multiply_big(n.core),
    bottom: n.powers.denominator().multiply_big(1),
  }
}

// Returns top / bottom * powers, or fails with `:overflow` if that's beyond the package's range.
pub fn Quotient.of_fraction(top: Integer, bottom: Integer, powers: Powers) -> Quotient fails Error {
  require powers.are_within(1 << 56)
  proved require top.value() != 0, bottom.value() > 0

  spec exact = fraction(top.value(), bottom.value()).times(powers.with_core(1).exact())

  claim if succeeds {
    result.exact() == exact and result.is_in_range()
  } else {
    fails :overflow and is_out_of_range(exact)
  }

  held = Number.of_fraction(top, bottom, powers) catch :inexact {
    return inexact_quotient(top, bottom, powers)
  }

  Quotient.of(held)
}

// The range is a Number's, with a fraction for the core. Such a core can be as small as it likes,
// so the value is also compared with the least that a Number holds.
fn inexact_quotient(top: Integer, bottom: Integer, powers: Powers) -> Quotient fails Error {
  require powers.are_within(1 << 56)
  proved require top.value() != 0, bottom.value() > 0

  spec exact = fraction(top.value(), bottom.value()).times(powers.with_core(1).exact())

  claim if succeeds { result.exact() == exact } else { fails :overflow }

  (top_core, above) = factor_big(top)
  (bottom_core, below) = factor_big(bottom)
  all_powers = powers.times(above).over(below)
  if not all_powers.are_within(max_exponent) or top_core.abs().compare(bottom_core.shl(127)) >= 0 {
    fail :overflow
  }

  proof factored.factors_moved(
    above.with_core(top_core.value()),
    below.with_core(bottom_core.value()),
    powers.with_core(1),
  )
  value = Quotient {
    top: top_core.mul(all_powers.numerator().multiply_big(1)),
    bottom: bottom_core.mul(all_powers.denominator().multiply_big(1)),
  }

  finest = Powers { twos: max_exponent, threes: max_exponent, fives: max_exponent }
  if value.top.abs().mul(finest.multiply_big(1)).compare(value.bottom) < 0 { fail :overflow }
  value
}

// Fails with `:inexact` if a Number can't hold the value.
pub fn Quotient.number(self) -> Number fails Error {
  claim if is_inexact(@exact()) {
    fails :inexact
  } else if succeeds {
    result.exact() == @exact()
  } else {
    fails :overflow and is_out_of_range(@exact())
  }

  proof fractions.product_rule(@top.value(), @bottom.value(), 1, 1)
  Number.of_fraction(@top, @bottom, Powers {})
}

pub fn Quotient.neg(self) -> Quotient {
  claim result.exact() == @exact().negated()
  claim if @is_in_range() { result.is_in_range() }

  proof number.sign_is_free(-@top.value(), @bottom.value())
  proof fractions.negation_rule(-@top.value(), @bottom.value())
  Quotient { top: @top.neg(), bottom: @bottom }
}

// Returns -1, 0 or 1, as this value is less than, equal to or greater than the number.
pub fn Quotient.compare(self, n: Number) -> Int {
  claim result == @exact().compare(n.exact())

  other = Quotient.of(n)
  proof fractions.comparison_rule(
    @top.value(),
    @bottom.value(),
    other.top.value(),
    other.bottom.value(),
  )
  @top.mul(other.bottom).compare(other.top.mul(@bottom))
}

pub fn Quotient.is_multiple_of(self, step: Number) -> Bool {
  require step.core > 0

  claim result == @exact().is_multiple_of(step.exact())

  steps = @over(step)
  proof fractions.rounding_rule(steps.top.value(), steps.bottom.value(), none)
  (steps.top.div_rem_truncated(steps.bottom) else never).remainder.is_zero()
}

// Rounds to a whole number of steps. That count needn't be in range, so long as the result is.
pub fn Quotient.round_to(self, step: Number, rounding: Round) -> Number fails Error {
  require step.core > 0

  spec exact = @exact().rounded_to(step.exact(), rounding)

  claim if succeeds { result.exact() == exact } else { fails :overflow and is_out_of_range(exact) }

  steps = @over(step)
  count = steps.top.div_rounded(steps.bottom, rounding) else never
  proof fractions.is_the_rounding(count.value(), steps.top.value(), steps.bottom.value(), rounding)
  proof factored.whole_multiple(count.value(), step.factored())

  Number.of_big(count.mul(Integer.from_i128(step.core)), step.powers)
}

fn Quotient.over(self, step: Number) -> Quotient {
  require step.core > 0

  claim result.exact() == @exact().over(step.exact())

  divisor = Quotient.of(step)
  proof fractions.steps_rule(
    @top.value(),
    @bottom.value(),
    divisor.top.value(),
    divisor.bottom.value(),
  )
  Quotient { top: @top.mul(divisor.bottom), bottom: @bottom.mul(divisor.top) }
}
