// Exact fractions, which the claims use to say what a value is. Nothing here is built.

part proofs/fractions

import big

// Each one comes from `fraction`, so it's in lowest terms, and == compares values.
pub spec type Fraction { pub readonly top: Int, pub readonly bottom: Int } where bottom > 0

pub spec fn fraction(top: Int, bottom: Int) -> Fraction {
  opaque

  require bottom > 0

  claim result.top * bottom == top * result.bottom

  least = least_bottom(top, bottom, 1)
  Fraction { top: top * least / bottom, bottom: least }
}

// The first denominator, counting up from `from`, over which top / bottom can be written.
spec fn least_bottom(top: Int, bottom: Int, from: Int) -> Int {
  require 1 <= from <= bottom
  decreases bottom - from

  claim from <= result <= bottom and top * result % bottom == 0
  claim every less in from..result { top * less % bottom != 0 }

  if from == bottom or top * from % bottom == 0 {
    from
  } else {
    least_bottom(top, bottom, from + 1)
  }
}

pub spec fn Fraction.times(self, other: Fraction) -> Fraction {
  opaque
  fraction(@top * other.top, @bottom * other.bottom)
}

pub spec fn Fraction.plus(self, other: Fraction) -> Fraction {
  opaque
  fraction(@top * other.bottom + other.top * @bottom, @bottom * other.bottom)
}

pub spec fn Fraction.negated(self) -> Fraction {
  opaque
  fraction(-@top, @bottom)
}

pub spec fn Fraction.minus(self, other: Fraction) -> Fraction { @plus(other.negated()) }

// Returns -1, 0 or 1, as this fraction is less than, equal to or greater than the other.
pub spec fn Fraction.compare(self, other: Fraction) -> Int {
  opaque
  sign(@top * other.bottom - other.top * @bottom)
}

pub spec fn sign(n: Int) -> Int {
  if n < 0 { -1 } else if n > 0 { 1 } else { 0 }
}

pub spec fn Fraction.over(self, other: Fraction) -> Fraction {
  opaque

  require other.top != 0

  if other.top > 0 {
    fraction(@top * other.bottom, @bottom * other.top)
  } else {
    fraction(-@top * other.bottom, @bottom * -other.top)
  }
}

pub spec fn Fraction.is_whole(self) -> Bool { @top % @bottom == 0 }

pub spec fn Fraction.rounds_to(self, n: Int, rounding: Round?) -> Bool {
  is_count(n, @top, @bottom, rounding)
}

pub spec fn Fraction.rounded(self, rounding: Round) -> Int {
  opaque

  claim @rounds_to(result, rounding)

  below = @top.floor_div(@bottom)
  if @rounds_to(below, rounding) { below } else { below + 1 }
}

pub spec fn Fraction.is_multiple_of(self, step: Fraction) -> Bool {
  require step.top > 0

  @over(step).is_whole()
}

// The whole number of steps that the rounding asks for.
pub spec fn Fraction.rounded_to(self, step: Fraction, rounding: Round) -> Fraction {
  opaque

  require step.top > 0

  fraction(@over(step).rounded(rounding), 1).times(step)
}

// Whether n is the right answer for top / bottom: the exact one, or else the one that the rounding
// asks for.
pub spec fn is_count(n: Int, top: Int, bottom: Int, rounding: Round?) -> Bool {
  if rounding is some(mode) {
    big.is_rounded_quotient(n, top, bottom, mode)
  } else {
    n * bottom == top
  }
}
