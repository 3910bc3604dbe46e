// Writes a number in a unit, and finds the unit that makes that text shortest.

part proofs/printing

import ./factored
import ./fractions { Fraction }
import ./grammar { are_digits, meaning }
import ./number { Number, max_exponent }
import ./powers { Powers }
import ./scale { Multiple, Scale, SevenOrOne }
import ./units { Dimension, SizeUnit, TimeUnit, Unit, scale_of }

// No exponent is larger than this once a value has been divided by a unit.
const max_in_unit = 2 * max_exponent

// Writes the value as a decimal if that would end, and otherwise as a fraction in lowest terms.
pub fn text_in(value: Number, unit: Unit) -> Text {
  claim meaning(result) == :quantity(value.exact(), unit, false)

  var text = if value.core < 0 { "-" } else { "" }
  spec sign = text
  count = in_unit(value, scale_of(unit))
  if value.is_zero() {
    text.push('0')
    proof zero_reads_back(count.scale, unit)
  } else if has_a_decimal(count) {
    add_decimal(edit text, count)
    proof decimal_reads_back(count.core * count.scale.top, count.scale.powers, unit)
  } else {
    add_integer(edit text, count.numerator())
    text.push('/')
    add_integer(edit text, count.denominator())
    proof fraction_reads_back(count.core, count.scale, unit)
  }

  spec body = text[sign.size..]
  proof text_reads_back(value.core < 0, body, count.scale.amount(count.core), unit)
  proof count_times_unit(value, unit)
  add_suffix(edit text, unit)
  text
}

// Returns how many of a unit a value is, without its sign, in lowest terms.
inline fn in_unit(value: Number, unit: Scale) -> Multiple {
  require unit.powers.are_within(max_exponent)

  Multiple { core: value.core.abs(), scale: unit.inverse().times(value.powers) }.reduced()
}

fn has_a_decimal(count: Multiple) -> Bool {
  count.scale.powers.threes >= 0 and not count.scale.divides_by_seven()
}

fn add_decimal(edit text: Text, count: Multiple) {
  require has_a_decimal(count), count.scale.powers.are_within(max_in_unit)

  proved require count.core >= 0

  claim text == old text + decimal_text(count.core * count.scale.top, count.scale.powers)

  places = decimal_places(count.scale.powers)
  start = text.size
  add_integer(edit text, count.times(Powers.of_ten(places)))
  if places == 0 { return }
  missing = places - (text.size - start)
  if missing >= 0 { text.insert(start, "0".repeat(missing + 1)) }
  text.insert(text.size - places, ".")
}

fn add_integer(edit text: Text, n: Multiple) {
  require n.is_whole(), n.scale.powers.are_within(2 * max_in_unit)

  claim text == old text + signed_decimal(n.core * n.scale.above())

  if n.to_int() is some(word) { text.add_int(word) } else { text.add(n.to_big().decimal()) }
}

fn add_suffix(edit text: Text, unit: Unit) {
  claim text == old text + suffix_of(unit)

  if unit is not (:one | :frequency(_)) { text.push(' ') }
  text.add(unit.text())
}

fn decimal_places(powers: Powers) -> Int {
  require powers.are_within(max_in_unit)

  max(0, max(-powers.twos, -powers.fives))
}

// `least_added` is the least that the unit can add to the estimate of a text's size.
type Candidate { unit: Unit, scale: Scale, suffix_size: Size, least_added: Size }
  where scale.powers.are_within(max_exponent)

// The build tests this `where` as it works out the constant, and proofs can then rely on it.
type Candidates = List<List<Candidate>>
  where it.size == Dimension.all.size and every at, choices in it {
    choices.size > 0 and choices.all(choice => Int(choice.unit.dimension()) == at)
  }

// The units of each dimension. Of two that tie, the earlier one wins.
const candidates: Candidates = Dimension.all.map(dimension => {
  units_of(dimension).map(unit => {
    var suffix = ""
    add_suffix(edit suffix, unit)
    scale = scale_of(unit)
    Candidate {
      unit,
      scale,
      suffix_size: suffix.size,
      least_added: suffix.size - most_digits_saved(scale),
    }
  })
})

// The estimate goes by a unit's powers alone. Counting in weeks also divides the core by seven,
// which may take a digit off it.
fn most_digits_saved(unit: Scale) -> Size {
  if unit.multiplies_by_seven() { 1 } else { 0 }
}

fn units_of(dimension: Dimension) -> List<Unit> {
  // The week is left out, since seven times the amount per day is never a shorter text.
  periods: List<TimeUnit> = [:second, :minute, :hour, :day, :millisecond, :microsecond, :nanosecond]
  match dimension {
    :number => [:one]
    :size => SizeUnit.all.map(size => Unit.size(size))
    :duration => TimeUnit.all.map(time => Unit.duration(time))
    :rate => periods.flat_map(time => SizeUnit.all.map(size => Unit.rate(size, time)))
    :frequency => periods.map(time => Unit.frequency(time))
  }
}

// Returns the unit that gives the shortest decimal, or if none gives one, the shortest fraction.
pub fn shortest_unit(value: Number, dimension: Dimension) -> Unit {
  claim result.dimension() == dimension

  choices = candidates[Int(dimension)]
  best = if value.is_zero() {
    choices.min_by(choice => choice.suffix_size)?.unit
  } else {
    shortest_decimal(value, choices)
      else choices.min_by(choice => fraction_size(value, choice.scale) + choice.suffix_size)?.unit
  }

  best else never
}

// A rate has 238 candidates, so most are ruled out by an estimate before their digits are counted.
fn shortest_decimal(value: Number, choices: [Candidate]) -> Unit? {
  require not value.is_zero()

  claim if result is some(unit) { choices.any(choice => choice.unit == unit) }

  core_log = log_at_least(value.core.abs())
  var best: Unit? = none, best_size = Int.max_value()
  for choice in choices {
    powers = value.powers.over(choice.scale.powers)
    if powers.threes < 0 { continue }
    places = decimal_places(powers)
    tens = Powers.of_ten(places)
    shifted = powers.times(tens)
    if decimal_size(digits_at_least(core_log, shifted), places) + choice.least_added >= best_size {
      continue
    }

    count = in_unit(value, choice.scale)
    if not has_a_decimal(count) { continue }
    size = decimal_size(digit_count(count.times(tens)), places) + choice.suffix_size
    if size < best_size { (best, best_size) = (choice.unit, size) }
  }

  best
}

// A decimal has a point if it has places, and at least one digit before it.
fn decimal_size(digits: Size, places: Size) -> Int { max(digits, places + 1) + Int(places > 0) }

fn fraction_size(value: Number, unit: Scale) -> Int {
  require not value.is_zero(), unit.powers.are_within(max_exponent)

  count = in_unit(value, unit)
  digit_count(count.numerator()) + 1 + digit_count(count.denominator())
}

fn digit_count(n: Multiple) -> Size {
  require n.core > 0, n.is_whole(), n.scale.powers.are_within(2 * max_in_unit)

  if n.to_int() is some(word) { word.ilog10() + 1 } else { n.to_big().decimal().size }
}

// Logarithms to base ten, in units of 2^-16. They're rounded down, so an estimate is never too
// high.
const log_of_two = 19_728
const log_of_three = 31_268
const log_of_five = 45_807

fn log_at_least(core: i128) -> Size {
  require core > 0

  bits = if core >> 64 > 0 { 64 + u64(core >> 64).bit_width() } else { u64(core).bit_width() }
  (bits - 1) * log_of_two
}

fn digits_at_least(core_log: Size, powers: Powers) -> Size {
  require powers.are_whole(), powers.are_within(2 * max_in_unit)

  log = core_log
    + powers.twos * log_of_two
    + powers.threes * log_of_three
    + powers.fives * log_of_five
  (log >> 16) + 1
}
