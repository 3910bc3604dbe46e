// Why adding the parts' digits gives their sum.
part of durations

// The value of a count of nanoseconds that has so many decimal places.
spec fn in_nanoseconds(digits: Int, places: Int) -> Factored { times_ten_to(digits, -places - 9) }

proof fn nanoseconds_are_right(unit: TimeUnit) {
  spec worth = scale_of(:duration(unit))
  spec powers = worth.powers

  claim worth.bottom == 1 and powers.twos >= -9 and powers.threes >= 0 and powers.fives >= -9
  claim nanoseconds_in(unit)
    == worth.top * factored.smooth(powers.twos + 9, powers.threes, powers.fives + 9)
}

proof fn one_more_part(parts: [DurationPart], total: Int, digits: [u8], places: Int) {
  require parts.size > 0

  spec part = parts[parts.size - 1]
  spec written = part.whole.bytes + part.fraction.bytes

  require places >= part.fraction.size
  require digits == written + "0".bytes.repeat(places - part.fraction.size)
  require total_of(parts[..parts.size - 1]) == in_nanoseconds(total, places).exact()

  spec added = value_of_digits(digits, 10) * nanoseconds_in(part.unit)

  claim total_of(parts) == in_nanoseconds(total + added, places).exact()

  zeros = digits[written.size..]
  count = times_ten_to(value_of_digits(written, 10), -part.fraction.size)
  padded = times_ten_to(value_of_digits(digits, 10), -places)
  scale = scale_of(:duration(part.unit))
  worth = scale.powers.with_core(scale.top)
  grammar.zeros_are_zero(zeros)
  grammar.digits_join(written, zeros)
  factored.smooth_tens(zeros.size)
  factored.move_into_core(count, padded)
  factored.exact_product(padded, worth)
  nanoseconds_are_right(part.unit)
  factored.move_into_core(padded.times(worth), in_nanoseconds(added, places))
  factored.same_exponents(in_nanoseconds(total, places), in_nanoseconds(added, places))
}

proof fn total_as_decimal(total: [u8], places: Int) {
  spec sum = in_nanoseconds(value_of_digits(total, 10), places)

  claim reading.decimal_worth(total, -places, scale_of(:duration(:nanosecond))) == sum.exact()
  claim not is_inexact(sum.exact())
  claim if is_out_of_range(sum.exact()) { is_out_of_range(sum.exact().negated()) }

  factored.exact_product(times_ten_to(sum.core, -places), times_ten_to(1, -9))
  number.sign_is_free(sum.top(), sum.bottom())
}

// What's left of a number once so many places have been taken from its right.
spec fn ahead(digits: [u8], place: Int) -> Int {
  require place >= 0

  value_of_digits(digits[..max(digits.size - place, 0)], 10)
}

proof fn next_place(digits: Str, place: Size) {
  require are_digits(digits), place < 1 << 56

  // `digit_at` is code, whose strings have this limit. An importer's proof doesn't infer it.
  require digits.size <= Size.max_items()

  claim ahead(digits, place) == ahead(digits, place + 1) * 10 + digit_at(digits, place)
}

proof fn digit_in_front(reversed: [u8], digit: u8) {
  require digit.is_digit()

  claim value_of_digits((reversed + [digit]).reversed(), 10)
    == (digit - '0') * 10.power(reversed.size) + value_of_digits(reversed.reversed(), 10)
}
