// The forms of text that a setting reads: the ordinary ones of its dimension, and some more.
import ./errors { Error }
import ./quotient { Quotient }
import ./reading { cut_numeral, cut_sign, true_value }
import ./units { Dimension, Unit, scale_of }

pub data Forms { dimension: Dimension, bare_unit: Unit? }

// Returns the value as it was written, in bytes and seconds.
pub fn Forms.read(self, text: Str) -> Quotient fails Error {
  (is_negative, unsigned) = cut_sign(text.trim())
  (numeral, rest) = cut_numeral(unsigned) else fail :bad_number
  symbol = rest.trim_start()
  unit = @unit_named(symbol) else fail :mismatch(reading.unit_named(symbol).dimension(), @dimension)
  magnitude = true_value(numeral, scale_of(unit))
  if is_negative { magnitude.neg() } else { magnitude }
}

// Returns the unit that a symbol stands for, if it's one of this dimension's.
fn Forms.unit_named(self, symbol: Str) -> Unit? {
  if Unit.from_symbol(symbol) is some(unit) and unit.dimension() == @dimension { return unit }
  if symbol.is_empty() { @bare_unit } else { none }
}
