// Generated numbers, and their values in the model.
import ./errors { Error }
import ./model { Outcome, Ratio }
import ./number { Number }
import ./powers { Powers }
import ./scale { Scale }
import ./units { Dimension, SizeUnit, TimeUnit, Unit }

pub type Near = Int where -12 <= it <= 12
pub type Far = Int where -127 <= it <= 127

// The kinds take the quick path, the edge of it, and the big integers.
pub type Sample =
  | everyday(i16, Near, Near)
  | word(Int, Near, Near, Near)
  | wide(i128, Far, Far, Far)

pub fn Sample.number(self) -> Number {
  (n, powers) = match self {
    :everyday(n, twos, fives) => (i128(n), Powers { twos, fives })
    :word(n, twos, threes, fives) => (i128(n), Powers { twos, threes, fives })
    :wide(n, twos, threes, fives) => (n, Powers { twos, threes, fives })
  }

  // Only n's core is used, so that every sample is in range.
  (Number.of(Number.of(n, Powers {}).core, powers)) catch e { panic("a sample was refused: {e}") }
}

pub type Sevens = Int where -1 <= it <= 1

// The exponents of a unit's scale.
pub data Measure { twos: Near, threes: Near, fives: Near, sevens: Sevens }

pub fn Measure.scale(self) -> Scale {
  Scale {
    top: if @sevens > 0 { 7 } else { 1 },
    bottom: if @sevens < 0 { 7 } else { 1 },
    powers: Powers { twos: @twos, threes: @threes, fives: @fives },
  }
}

pub fn worth_of(unit: Scale) -> Ratio {
  model.product(unit.top, unit.powers.twos, unit.powers.threes, unit.powers.fives)
    .div(model.whole(unit.bottom))
}

pub fn all_units() -> List<Unit> {
  var units: List<Unit> = [:one]
  for size in SizeUnit.all { units.push(:size(size)) }
  for time in TimeUnit.all {
    units.extend([:duration(time), :frequency(time)])
    for size in SizeUnit.all { units.push(:rate(size, time)) }
  }

  units
}

// The units of a dimension, in the order in which they win a tie between texts.
pub fn preferred_units(dimension: Dimension) -> List<Unit> {
  all_units()
    .filter(unit => unit.dimension() == dimension)
    .sorted_by(unit => model.tie_order(unit.text()))
}

pub fn ratio(n: Number) -> Ratio {
  model.product(n.core, n.powers.twos, n.powers.threes, n.powers.fives)
}

// Runs an operation, checks that its result is in the one allowed form, and returns how it ended.
pub fn outcome(operation: fn() -> Number fails Error) -> Outcome {
  n = operation() catch e { return refusal(e) }
  if n != number.zero and [2, 3, 5].any(prime => n.core % prime == 0) {
    panic("the core {n.core} has a small factor")
  }

  :value(ratio(n))
}

pub fn refusal(error: Error) -> Outcome {
  match error {
    :bad_number => :refused("bad number")
    :unknown_unit(_) => :refused("unknown unit")
    :mismatch(_, _) => :refused("mismatch")
    :overflow => :refused("overflow")
    :not_whole => :refused("not whole")
    :inexact => :refused("inexact")
    :division_by_zero => :refused("division by zero")
  }
}
