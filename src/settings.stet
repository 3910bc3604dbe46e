// Settings, which read a configuration value by rules that the program declares once.
part of quantity

pub type Setting { pub readonly name: Text, forms: Forms, limits: Limits }

// Declares a setting, as in `Setting("timeout", :duration, least: "1 s")`.
// - `bare_unit` is the unit of a number that's written with none.
// - `base` is 1000 or 1024, and lets a size be written with k, m, g or t.
// - `least` and `most` are inclusive, and are read by `parse`, as `step` is.
// - A value has to be a whole number of steps, unless there's a `rounding` to make it one.
pub fn Setting.new(
  name: Str,
  dimension: Dimension,
  bare_unit: Unit? = none,
  base: Int? = none,
  least: Str? = none,
  most: Str? = none,
  step: Str? = none,
  rounding: Round? = none,
) -> Setting fails BadDeclaration {
  claim if succeeds {
    result.dimension() == dimension
      and result.forms.bare_unit == bare_unit
      and result.forms.base.map(held => if held == :binary { 1024 } else { 1000 }) == base
      and is_as_declared(result.limits.least, least, dimension)
      and is_as_declared(result.limits.most, most, dimension)
      and is_as_declared(result.limits.step, step, dimension)
      and result.limits.rounding == rounding
  }

  {
    accepted = declare_forms(dimension, bare_unit, base)
    allowed = Limits(
      declare_limit(:least, least, dimension),
      declare_limit(:most, most, dimension),
      declare_limit(:step, step, dimension),
      rounding,
    )
    Setting { name, forms: accepted, limits: allowed }
  } catch flaw {
    fail BadDeclaration { name, dimension, flaw }
  }
}

fn declare_forms(dimension: Dimension, bare_unit: Unit?, base: Int?) -> Forms fails Flaw {
  if bare_unit is some(unit) and unit.dimension() != dimension {
    fail :mismatch(:bare_unit, unit.dimension())
  }

  Forms { dimension, bare_unit, base: declare_base(base, dimension) }
}

fn declare_base(given: Int?, dimension: Dimension) -> Base? fails Flaw {
  base = try given
  if dimension != :size { fail :mismatch(:base, :size) }
  match base {
    1000 => :decimal
    1024 => :binary
    else => fail :bad_base(base)
  }
}

fn declare_limit(part: Part, given: Str?, dimension: Dimension) -> Limit? fails Flaw {
  claim if succeeds { is_as_declared(result, given, dimension) }

  text = try given
  parsed = parse(text) catch error { fail :unreadable(part, text, error) }
  if parsed.dimension != dimension { fail :mismatch(part, parsed.dimension) }
  Limit { text, value: parsed.value }
}

pub fn Setting.dimension(self) -> Dimension { @forms.dimension }

// Reads a text by this setting's rules.
pub fn Setting.read(self, text: Str) -> Quantity fails Refusal {
  claim if succeeds {
    result.dimension == @dimension() and @limits.allow(result.exact())
  }

  claim if @forms.value_of(text) is some((value, is_too_long)) {
    if succeeds {
      result.exact() == @limits.rounded(value)
    } else {
      fails Refusal { reason, .. } and @has_fault(value, is_too_long, reason)
    }
  } else {
    fails Refusal { reason: :bad_number | :unknown_unit(_) | :mismatch(_) | :division_by_zero, .. }
  }

  // Rounding never lets in a value that's out of bounds or out of range.
  claim if succeeds and @forms.value_of(text) is some((value, _)) {
    not @limits.is_too_small(value)
      and not @limits.is_too_large(value)
      and (is_inexact(value) or not is_out_of_range(value))
  }

  // Ordinary text for a value that's allowed is always accepted, and isn't changed.
  claim every given: Quantity {
    if given.is_written_as(text)
        and given.dimension == @dimension()
        and @limits.allow(given.exact()) {
      succeeds and result == given
    }
  }

  claim terminates

  proof forms.extends_the_grammar(@forms, text)

  written = @forms.read(text) catch error { fail @refusal(text, refusals.reason_for(error)) }
  value = @limits.admit(written) catch reason { fail @refusal(text, reason) }
  prove every given: Quantity {
    if given.exact() == value.exact() { given.value == value }
  } by {
    number.equal_by_value(given.value, value)
  }

  Quantity { dimension: @dimension(), value }
}

fn Setting.refusal(self, text: Str, take reason: Reason) -> Refusal {
  Refusal { name: @name, dimension: @dimension(), text, reason }
}

spec fn is_as_declared(held: Limit?, given: Str?, dimension: Dimension) -> Bool {
  text = given else return held is none
  held is some(limit)
    and limit.text == text
    and Quantity { dimension, value: limit.value }.is_written_as(text)
}

// Whether a reason is true of the value that was written.
spec fn Setting.has_fault(self, value: Fraction, is_too_long: Bool, reason: Reason) -> Bool {
  match reason {
    :overflow => is_too_long or is_out_of_range(value) or is_out_of_range(@limits.rounded(value))
    :too_small(_) => @limits.is_too_small(value)
    :too_large(_) => @limits.is_too_large(value)
    :inexact => @limits.rounding is none and is_inexact(value)
    :not_whole(_) => @limits.rounding is none and not @limits.is_whole(value)
    :bad_number | :unknown_unit(_) | :mismatch(_) | :division_by_zero => false
  }
}
