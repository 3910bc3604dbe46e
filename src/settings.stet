// Settings, which read a configuration value by rules that the program declares once.
part of quantity

pub type Setting { pub readonly name: Text, forms: Forms, limits: Limits }

// Declares a setting, as in `Setting("timeout", :duration, least: "1 s")`.
// - `bare_unit` is the unit of a number that's written with none.
// - `base` is 1000 or 1024, and lets a size be written with k, m, g or t.
// - `least` and `most` are inclusive, and are read by `parse`, as `step` is.
// - A value has to be a whole number of steps, unless there's a `rounding` to make it one.
pub fn Setting.new(
  name: Str,
  dimension: Dimension,
  bare_unit: Unit? = none,
  base: Int? = none,
  least: Str? = none,
  most: Str? = none,
  step: Str? = none,
  rounding: Round? = none,
) -> Setting fails BadDeclaration {
  {
    forms = declare_forms(dimension, bare_unit, base)
    limits = Limits(
      declare_limit(:least, least, dimension),
      declare_limit(:most, most, dimension),
      declare_limit(:step, step, dimension),
      rounding,
    )
    Setting { name, forms, limits }
  } catch flaw {
    fail BadDeclaration { name, dimension, flaw }
  }
}

fn declare_forms(dimension: Dimension, bare_unit: Unit?, base: Int?) -> Forms fails Flaw {
  if bare_unit is some(unit) and unit.dimension() != dimension {
    fail :mismatch(:bare_unit, unit.dimension())
  }

  Forms { dimension, bare_unit, base: declare_base(base, dimension) }
}

fn declare_base(given: Int?, dimension: Dimension) -> Base? fails Flaw {
  base = try given
  if dimension != :size { fail :mismatch(:base, :size) }
  match base {
    1000 => :decimal
    1024 => :binary
    else => fail :bad_base(base)
  }
}

fn declare_limit(part: Part, given: Str?, dimension: Dimension) -> Limit? fails Flaw {
  text = try given
  parsed = parse(text) catch error { fail :unreadable(part, text, error) }
  if parsed.dimension != dimension { fail :mismatch(part, parsed.dimension) }
  Limit { text, value: parsed.value }
}

pub fn Setting.dimension(self) -> Dimension { @forms.dimension }

// Reads a text by this setting's rules.
pub fn Setting.read(self, text: Str) -> Quantity fails Refusal {
  written = @forms.read(text) catch error { fail @refusal(text, refusals.reason_for(error)) }
  value = @limits.admit(written) catch reason { fail @refusal(text, reason) }
  Quantity { dimension: @dimension(), value }
}

fn Setting.refusal(self, text: Str, take reason: Reason) -> Refusal {
  Refusal { name: @name, dimension: @dimension(), text, reason }
}
