// Settings, which read a configuration value by rules that the program declares once.
part of quantity

pub type Setting { pub readonly name: Text, forms: Forms }

// Declares a setting, as in `Setting("timeout", :duration, bare_unit: :duration(:second))`.
// - `bare_unit` is the unit of a number that's written with none.
pub fn Setting.new(name: Str, dimension: Dimension, bare_unit: Unit? = none) -> Setting
    fails BadDeclaration {
  {
    Setting { name, forms: declare_forms(dimension, bare_unit) }
  } catch flaw {
    fail BadDeclaration { name, dimension, flaw }
  }
}

fn declare_forms(dimension: Dimension, bare_unit: Unit?) -> Forms fails Flaw {
  if bare_unit is some(unit) and unit.dimension() != dimension {
    fail :mismatch(:bare_unit, unit.dimension())
  }

  Forms { dimension, bare_unit }
}

pub fn Setting.dimension(self) -> Dimension { @forms.dimension }

// Reads a text by this setting's rules.
pub fn Setting.read(self, text: Str) -> Quantity fails Refusal {
  value = @forms.read(text).number() catch error { fail @refusal(text, reason_for(error)) }
  Quantity { dimension: @dimension(), value }
}

fn Setting.refusal(self, text: Str, take reason: Reason) -> Refusal {
  Refusal { name: @name, dimension: @dimension(), text, reason }
}

fn reason_for(take error: Error) -> Reason {
  proved require error is not :not_whole

  match error {
    :bad_number => :bad_number
    :unknown_unit(symbol) => :unknown_unit(symbol)
    :mismatch(found, _) => :mismatch(found)
    :division_by_zero => :division_by_zero
    :overflow => :overflow
    :inexact => :inexact
    :not_whole => never
  }
}
