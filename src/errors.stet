// The ways in which a call can be refused.

pub type Error = overflow | inexact | division_by_zero

pub Error is Shown {
  fn text(self) -> Text {
    match self {
      :overflow => "the value is too large, too small or too precise"
      :inexact => "the quotient isn't an integer times powers of 2, 3 and 5"
      :division_by_zero => "division by zero"
    }
  }
}
