// The values that a setting allows.
import ./factored { is_inexact }
import ./fractions { Fraction }
import ./number { Number, is_out_of_range }
import ./quotient { Quotient }
import ./refusals { Flaw, Part, Reason, reason_for }

// The text is kept so that a refusal can quote it as it was declared.
pub data Limit { text: Text, value: Number }

pub type Limits {
  pub readonly least: Limit?,
  pub readonly most: Limit?,
  pub readonly step: Limit?,
  pub readonly rounding: Round?,
}
  claim if @step is some(step) {
    step.value.core > 0 and is_on_a_step(@least, step) and is_on_a_step(@most, step)
  } else {
    @rounding is none
  }

pub fn Limits.new(
  take least: Limit?,
  take most: Limit?,
  take step: Limit?,
  rounding: Round?,
) -> Limits fails Flaw {
  if step is some(size) {
    if size.value.core <= 0 { fail :step_not_positive(size.text) }

    // These are what keep a value within its bounds when it's rounded.
    check_whole(:least, least, size)
    check_whole(:most, most, size)
  } else if rounding is not none {
    fail :rounding_without_step
  }

  if least is some(low) and most is some(high) and low.value.compare(high.value) > 0 {
    fail :least_exceeds_most(low.text, high.text)
  }

  Limits { least, most, step, rounding }
}

fn check_whole(part: Part, given: Limit?, step: Limit) fails Flaw {
  require step.value.core > 0

  claim succeeds == is_on_a_step(given, step)

  if given is some(bound) and not Quotient.of(bound.value).is_multiple_of(step.value) {
    fail :not_whole(part, bound.text, step.text)
  }
}

// Returns the number that a setting gives for a value that was written.
pub fn Limits.admit(self, written: Quotient) -> Number fails Reason {
  spec x = written.exact()

  claim if @is_too_small(x) {
    fails :too_small(_)
  } else if @is_too_large(x) {
    fails :too_large(_)
  } else if @rounding is none and is_inexact(x) {
    fails :inexact
  } else if succeeds {
    result.exact() == @rounded(x)
  } else if fails :overflow {
    is_out_of_range(@rounded(x))
  } else {
    fails :not_whole(_) and @rounding is none and not @is_whole(x)
  }

  claim if succeeds { @allow(result.exact()) }
  claim if @allow(x) and not is_inexact(x) and not is_out_of_range(x) {
    succeeds and result.exact() == x
  }

  proof rounding_is_allowed(self, written)
  if @least is some(least) and written.compare(least.value) < 0 { fail :too_small(least.text) }
  if @most is some(most) and written.compare(most.value) > 0 { fail :too_large(most.text) }
  if @step is some(step) and @rounding is some(rounding) {
    return written.round_to(step.value, rounding) catch error { fail reason_for(error) }
  }

  value = written.number() catch error { fail reason_for(error) }
  if @step is some(step) and not written.is_multiple_of(step.value) { fail :not_whole(step.text) }
  value
}

// The claims are written in terms of these definitions.

pub spec fn Limits.allow(self, x: Fraction) -> Bool {
  not @is_too_small(x) and not @is_too_large(x) and @is_whole(x)
}

pub spec fn Limits.is_too_small(self, x: Fraction) -> Bool {
  @least is some(least) and x.compare(least.value.exact()) < 0
}

pub spec fn Limits.is_too_large(self, x: Fraction) -> Bool {
  @most is some(most) and x.compare(most.value.exact()) > 0
}

pub spec fn Limits.is_whole(self, x: Fraction) -> Bool {
  if @step is some(step) { x.is_multiple_of(step.value.exact()) } else { true }
}

pub spec fn Limits.rounded(self, x: Fraction) -> Fraction {
  if @step is some(step) and @rounding is some(rounding) {
    x.rounded_to(step.value.exact(), rounding)
  } else {
    x
  }
}

spec fn is_on_a_step(given: Limit?, step: Limit) -> Bool {
  require step.value.core > 0

  if given is some(bound) { bound.value.exact().is_multiple_of(step.value.exact()) } else { true }
}

// Rounding takes a value that's within the bounds to one that's allowed, and leaves that as it is.
proof fn rounding_is_allowed(limits: Limits, written: Quotient) {
  spec x = written.exact()

  claim if limits.rounding is not none
      and not limits.is_too_small(x)
      and not limits.is_too_large(x) {
    limits.allow(limits.rounded(x))
  }

  claim if limits.is_whole(x) { limits.rounded(x) == x }

  if limits.step is some(step) and limits.rounding is some(rounding) {
    (a, b, size) = (written.top.value(), written.bottom.value(), step.value.factored())
    fractions.rounding_settles(a, b, size.top(), size.bottom(), rounding)
    if limits.least is some(least) { keeps_a_bound(written, step.value, least.value, rounding) }
    if limits.most is some(most) { keeps_a_bound(written, step.value, most.value, rounding) }
  }
}

proof fn keeps_a_bound(written: Quotient, step: Number, bound: Number, rounding: Round) {
  require step.core > 0, bound.exact().is_multiple_of(step.exact())

  spec before = written.exact().compare(bound.exact())
  spec after = written.exact().rounded_to(step.exact(), rounding).compare(bound.exact())

  claim if before >= 0 { after >= 0 }
  claim if before <= 0 { after <= 0 }

  fractions.rounding_keeps_a_bound(
    written.top.value(),
    written.bottom.value(),
    step.factored().top(),
    step.factored().bottom(),
    bound.factored().top(),
    bound.factored().bottom(),
    rounding,
  )
}
