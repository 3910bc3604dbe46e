// The ways in which a call can be refused.

pub type Error = overflow | not_whole | inexact | division_by_zero

pub Error is Shown {
  fn text(self) -> Text {
    match self {
      :overflow => "the value is too large, too small or too precise"
      :not_whole => "the value isn't a whole number of units, and no rounding was chosen"
      :inexact => "the quotient isn't an integer times powers of 2, 3 and 5"
      :division_by_zero => "division by zero"
    }
  }
}
