// The round trips, which take two calls each. This file has no "pub module" line, so the package's
// users can't import it.
import ./quantity { Quantity, Setting, Unit }

// Printing a quantity and parsing it back gives exactly the same one.
pub fn text_parses_back(given: Quantity) -> Bool {
  claim succeeds and result
  claim terminates

  quantity.parse(given.text()) == given
}

// So does printing it in any unit of its dimension.
pub fn text_in_parses_back(given: Quantity, unit: Unit) -> Bool {
  claim if unit.dimension() == given.dimension { succeeds and result }
  claim terminates

  quantity.parse(given.text_in(unit)) == given
}

// So does the reader that JSON uses.
pub fn text_reads_back(given: Quantity) -> Bool {
  claim result
  claim terminates

  Quantity.read(given.text()) == given
}

// If a setting gives a quantity, it reads that quantity's text back as the same one.
pub fn setting_reads_back(setting: Setting, text: Str) -> Bool {
  claim succeeds and result
  claim terminates

  given = setting.read(text) catch _ { return true }
  setting.read(given.text()) == given
}
