// The values that a setting allows.
import ./number { Number }
import ./quotient { Quotient }
import ./refusals { Flaw, Part, Reason, reason_for }

// The text is kept so that a refusal can quote it as it was declared.
pub data Limit { text: Text, value: Number }

pub type Limits { least: Limit?, most: Limit?, step: Limit?, rounding: Round? }

pub fn Limits.new(
  take least: Limit?,
  take most: Limit?,
  take step: Limit?,
  rounding: Round?,
) -> Limits fails Flaw {
  if step is some(size) {
    if size.value.core <= 0 { fail :step_not_positive(size.text) }

    // These are what keep a value within its bounds when it's rounded.
    check_whole(:least, least, size)
    check_whole(:most, most, size)
  } else if rounding is not none {
    fail :rounding_without_step
  }

  if least is some(low) and most is some(high) and low.value.compare(high.value) > 0 {
    fail :least_exceeds_most(low.text, high.text)
  }

  Limits { least, most, step, rounding }
}

fn check_whole(part: Part, given: Limit?, step: Limit) fails Flaw {
  require step.value.core > 0

  if given is some(bound) and not Quotient.of(bound.value).is_multiple_of(step.value) {
    fail :not_whole(part, bound.text, step.text)
  }
}

// Returns the number that a setting gives for a value that was written.
pub fn Limits.admit(self, written: Quotient) -> Number fails Reason {
  if @least is some(least) and written.compare(least.value) < 0 { fail :too_small(least.text) }
  if @most is some(most) and written.compare(most.value) > 0 { fail :too_large(most.text) }
  if @step is some(step) and @rounding is some(rounding) {
    return written.round_to(step.value, rounding) catch error { fail reason_for(error) }
  }

  value = written.number() catch error { fail reason_for(error) }
  if @step is some(step) and not written.is_multiple_of(step.value) { fail :not_whole(step.text) }
  value
}
