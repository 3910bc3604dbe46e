// The ways in which a call can be refused.
import ./units { Dimension }

pub type Error =
  | bad_number
  | unknown_unit(Text)
  // The dimension of the quantity, and then that of the other operand or the unit.
  | mismatch(Dimension, Dimension)
  | overflow
  // A conversion would have to round, and wasn't told which way.
  | not_whole
  // A quotient can't be held exactly, as a seventh can't.
  | inexact
  | division_by_zero

pub Error is Shown {
  fn text(self) -> LogLine {
    match self {
      :bad_number => "expected a number such as 12, 1.5 or 1/3, and then a unit"
      :unknown_unit(symbol) => "unknown unit {symbol}"
      :mismatch(a, b) => "mismatched dimensions: {a.name} and {b.name}"
      :overflow => "the value is too large, too small or too precise"
      :not_whole => "the value isn't a whole number of units, and no rounding was chosen"
      :inexact => "the value can't be held exactly, like a seventh, or an amount per week with no factor of seven"
      :division_by_zero => "division by zero"
    }
  }
}
