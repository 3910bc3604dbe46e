// The values that a setting allows.
import ./number { Number }
import ./quotient { Quotient }
import ./refusals { Flaw, Reason, reason_for }

// The text is kept so that a refusal can quote it as it was declared.
pub data Limit { text: Text, value: Number }

pub type Limits { least: Limit?, most: Limit? }

pub fn Limits.new(take least: Limit?, take most: Limit?) -> Limits fails Flaw {
  if least is some(low) and most is some(high) and low.value.compare(high.value) > 0 {
    fail :least_exceeds_most(low.text, high.text)
  }

  Limits { least, most }
}

// Returns the number that a setting gives for a value that was written.
pub fn Limits.admit(self, written: Quotient) -> Number fails Reason {
  if @least is some(least) and written.compare(least.value) < 0 { fail :too_small(least.text) }
  if @most is some(most) and written.compare(most.value) > 0 { fail :too_large(most.text) }
  written.number() catch error { fail reason_for(error) }
}
