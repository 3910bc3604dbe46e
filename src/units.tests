import ./model
import ./samples { all_units, worth_of }

test "every unit is worth what its symbol says, and is found by it" {
  for unit in all_units() {
    expect worth_of(scale_of(unit)) == model.worth(unit.text())
    expect Unit.from_symbol(unit.text()) == unit
  }
}

test "other common spellings are understood" {
  expect Unit.from_symbol("KB") == :size(:kilobyte)
  expect Unit.from_symbol(each("µs", "μs")) == :duration(:microsecond)
  expect Unit.from_symbol("m") == :duration(:minute)
  expect Unit.from_symbol("Mbps") == :rate(:megabit, :second)
  expect Unit.from_symbol(each("kbps", "Kbps", "Kbit/s")) == :rate(:kilobit, :second)
}

// The proofs take what a symbol stands for from this table, so every entry is checked.
test "there are no spellings but those in the README" {
  for symbol, unit in spellings.units {
    usual = symbol
      .replace("bps", "bit/s")
      .replace("KB", "kB")
      .replace("Kbit", "kbit")
      .replace("µ", "u")
      .replace("μ", "u")
    expect unit.text() == if usual == "m" or usual.ends_with("/m") { "{usual}in" } else { usual }
  }

  (bytes, bits, times) = (18, 18, 11)
  expect spellings.units.size == 1 + (bytes + bits) * (1 + times) + bits + 2 * times
}

test "a symbol that would need a guess isn't a unit" {
  symbol = each("Mb", "mb", "mB", "b", "M", "Gi", "kiB", "S", "Mb/s", "s/B", "B/", "/", "B/s/s")
  expect Unit.from_symbol(symbol) is none
}

// The exponents of bytes and of seconds.
table exponents(dimension: Dimension) -> (Int, Int) {
  :number    => (0, 0)
  :size      => (1, 0)
  :duration  => (0, 1)
  :rate      => (1, -1)
  :frequency => (0, -1)
}

test "dimensions combine as their exponents do" {
  (a, b) = (each(Dimension.all), each(Dimension.all))
  (x, y) = (exponents(a), exponents(b))
  for c in Dimension.all {
    expect (product(a, b) == c) == (exponents(c) == (x.0 + y.0, x.1 + y.1))
    expect (quotient(a, b) == c) == (exponents(c) == (x.0 - y.0, x.1 - y.1))
  }

  expect a.base_unit().dimension() == a
}

test "the base units are those in NOTES.md" {
  expect Dimension.all.map(dimension => dimension.base_unit().text())
    == ["", "B", "ns", "B/s", "/s"]
}
