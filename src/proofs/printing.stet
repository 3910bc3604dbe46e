// What the printer writes, and why it means the value that was printed.
part of printing

// The digits of n, with a point before the last few of them, and at least one digit before that.
spec fn pointed(n: Int, places: Int) -> [u8] {
  require n >= 0, places >= 0

  digits = repeated_byte('0', places + 1 - decimal(n).size) + decimal(n)
  point = digits.size - places
  if places == 0 { digits } else { digits[..point] + ['.'] + digits[point..] }
}

spec fn suffix_of(unit: Unit) -> [u8] {
  if unit is :one | :frequency(_) { unit.text() } else { [' '] + unit.text().bytes }
}

// Nothing at the start of this could be taken for more of a number.
spec fn ends_a_number(suffix: [u8]) -> Bool {
  suffix.size == 0
    or suffix[0] == ' '
    or (suffix[0] == '/' and suffix.size > 1 and suffix[1].is_letter())
}

proof fn suffix_reads_back(unit: Unit) {
  spec suffix = suffix_of(unit)

  claim ends_a_number(suffix)
  claim suffix.size == 0 or suffix[suffix.size - 1].is_letter()
  claim grammar.unit_named(suffix.trim_start_chars(grammar.space)) == unit

  units.symbol_reads_back(unit)
  if unit is :size(size) { units.symbols_are_words(size, :second) }
  if unit is :rate(size, time) { units.symbols_are_words(size, time) }
}

proof fn digits_split(digits: [u8], rest: [u8]) {
  require are_digits(digits), rest.size == 0 or not rest[0].is_digit()

  claim grammar.split_digits(digits + rest) == (digits, rest)
}

// Followed by the unit's symbol, the text is read as a number with this value.
spec fn spells(text: [u8], value: Fraction, unit: Unit) -> Bool {
  text.size > 0
    and text[0].is_digit()
    and text[text.size - 1].is_digit()
    and grammar.split_numeral(text + suffix_of(unit)) is some((numeral, rest))
    and rest == suffix_of(unit)
    and numeral.value() == value
    and not numeral.is_too_long()
}

proof fn pointed_reads_back(n: Int, places: Int, unit: Unit) {
  require n >= 0, places >= 0

  claim spells(pointed(n, places), grammar.times_ten_to(n, -places).exact(), unit)

  zeros = repeated_byte('0', places + 1 - decimal(n).size)
  digits = zeros + decimal(n)
  (whole, fraction) = (digits[..digits.size - places], digits[digits.size - places..])
  suffix = suffix_of(unit)
  grammar.zeros_are_zero(zeros)
  grammar.digits_join(zeros, decimal(n))
  decimal_splits(whole, fraction, suffix)
  prove pointed(n, places) == if places == 0 { whole } else { whole + ['.'] + fraction }
}

proof fn decimal_splits(whole: [u8], fraction: [u8], suffix: [u8]) {
  require whole.size > 0, are_digits(whole), are_digits(fraction), ends_a_number(suffix)

  spec text = if fraction.size == 0 { whole } else { whole + ['.'] + fraction }

  claim grammar.split_numeral(text + suffix)
    == (grammar.Numeral.decimal(whole, fraction, 0), suffix)

  if fraction.size > 0 {
    rest = ['.'] + fraction + suffix
    digits_split(whole, rest)
    digits_split(fraction, suffix)
  }
}

proof fn fraction_reads_back(core: Int, ratio: Scale, unit: Unit) {
  require 0 < core <= i128.max_value(), ratio.powers.are_within(max_in_unit)

  spec powers = ratio.powers
  spec top = decimal(core * ratio.top * powers.top())
  spec bottom = decimal(ratio.bottom * powers.bottom())
  spec text = top + ['/'] + bottom

  claim spells(text, ratio.amount(core), unit)

  suffix = suffix_of(unit)
  rest = ['/'] + bottom + suffix
  prove text + suffix == top + rest and rest[1..] == bottom + suffix
  digits_split(top, rest)
  prove grammar.split_numeral(text + suffix) == (grammar.Numeral.fraction(top, bottom), suffix)

  term_reads_back(core, ratio.top, powers.twos, powers.threes, powers.fives)
  term_reads_back(1, ratio.bottom, -powers.twos, -powers.threes, -powers.fives)
}

// No term of a fraction that's printed is too long to be read.
proof fn term_reads_back(core: Int, term: SevenOrOne, twos: Int, threes: Int, fives: Int) {
  require 0 < core <= i128.max_value(), max(twos, max(threes, fives)) <= max_in_unit

  spec n = core * term * factored.smooth(twos, threes, fives)

  claim value_of_digits(decimal(n), 10) == n and grammar.significant(decimal(n)).size <= 1000

  grammar.digits_bounds(decimal(n))
  factored.smooth_at_most(core, twos, threes, fives, max_in_unit, max_in_unit)
  power_grows_with_exponent(10, 40 + 2 * max_in_unit, decimal(n).size - 1)
}

proof fn text_reads_back(is_negative: Bool, body: [u8], count: Fraction, unit: Unit) {
  require spells(body, count, unit)

  spec sign = if is_negative { "-".bytes } else { "".bytes }
  spec size = count.times(units.worth(unit))

  claim meaning(sign + body + suffix_of(unit))
    == :quantity(if is_negative { size.negated() } else { size }, unit, false)

  text = sign + body + suffix_of(unit)
  suffix_reads_back(unit)
  prove text.trim() == text
  prove grammar.without_sign(text) == body + suffix_of(unit)
}

proof fn count_times_unit(value: Number, unit: Unit) {
  spec count = in_unit(value, scale_of(unit))
  spec size = count.scale.amount(count.core).times(units.worth(unit))

  claim value.exact() == if value.core < 0 { size.negated() } else { size }

  (core, ratio) = (count.core, count.scale)
  worth = scale_of(unit)
  (x, y) = (ratio.powers.with_core(core * ratio.top), worth.powers.with_core(worth.top))
  factored.divided_product(x, ratio.bottom, y, worth.bottom)
  factored.exact_division(x.times(y), ratio.bottom * worth.bottom)
  factored.exact_negation(value.powers.with_core(-value.core))
}

proof fn zero_reads_back(ratio: Scale, unit: Unit) {
  claim spells("0", ratio.amount(0), unit)

  pointed_reads_back(0, 0, unit)
  scale.exact_amount(ratio, 0)
  factored.sign_is_in_core(ratio.powers.with_core(0))
}

spec fn decimal_text(core: Int, powers: Powers) -> [u8] {
  require core >= 0, powers.are_within(max_in_unit)

  places = decimal_places(powers)
  pointed(core * powers.times(Powers.of_ten(places)).top(), places)
}

proof fn decimal_reads_back(core: Int, powers: Powers, unit: Unit) {
  require core >= 0, powers.are_within(max_in_unit), powers.threes >= 0

  claim spells(decimal_text(core, powers), powers.with_core(core).exact(), unit)

  places = decimal_places(powers)
  n = core * powers.times(Powers.of_ten(places)).top()
  pointed_reads_back(n, places, unit)
  factored.move_into_core(powers.with_core(core), grammar.times_ten_to(n, -places))
}
