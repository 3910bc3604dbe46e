// What a unit is worth. Powers of two, three and five cover every unit but those with a week in
// them, which also multiply or divide by seven.

part proofs/scale

import ./factored { is_inexact }
import ./fractions { Fraction, fraction }
import ./powers { Powers, max_bound }

pub type SevenOrOne = Int where it == 1 or it == 7

// The number top / bottom * powers.
pub data Scale { top: SevenOrOne = 1, bottom: SevenOrOne = 1, powers: Powers = Powers {} }
  where top == 1 or bottom == 1

// What so many of the unit come to.
pub spec fn Scale.amount(self, count: Int) -> Fraction {
  @powers.with_core(count * @top).divided_by(@bottom)
}

pub spec fn Scale.exact(self) -> Fraction { @amount(1) }

pub fn Scale.is_just_powers(self) -> Bool { @top == 1 and @bottom == 1 }

pub fn Scale.times(self, powers: Powers) -> Scale {
  require @powers.are_within(max_bound), powers.are_within(max_bound)

  Scale { ..self, powers: powers.times(@powers) }
}

pub fn Scale.inverse(self) -> Scale {
  require @powers.are_within(max_bound)

  Scale { top: @bottom, bottom: @top, powers: Powers {}.over(@powers) }
}
