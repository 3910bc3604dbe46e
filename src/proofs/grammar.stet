// What runs of digits are worth.
part of grammar

pub proof fn digits_join(a: [u8], b: [u8]) {
  claim value_of_digits(a + b, 10)
    == value_of_digits(a, 10) * 10.power(b.size) + value_of_digits(b, 10)

  if b.size > 0 { digits_join(a, b[..b.size - 1]) }
}

pub proof fn zeros_are_zero(digits: [u8]) {
  require every byte in digits { byte == '0' }

  claim value_of_digits(digits, 10) == 0

  if digits.size > 0 { zeros_are_zero(digits[..digits.size - 1]) }
}

pub proof fn digits_bounds(digits: [u8]) {
  require are_digits(digits)

  claim value_of_digits(digits, 10) < 10.power(digits.size)
  claim if digits.size > 0 and digits[0] != '0' {
    value_of_digits(digits, 10) >= 10.power(digits.size - 1)
  }

  if digits.size > 0 { digits_bounds(digits[..digits.size - 1]) }
}

pub spec fn final_zeros(digits: [u8]) -> Int { digits.size - digits.trim_end_chars("0").size }

// Some digits are worth their significant ones, times ten for each zero at the end.
pub proof fn significant_value(digits: [u8]) {
  require are_digits(digits)

  spec kept = significant(digits)
  spec n = value_of_digits(kept, 10)

  claim are_digits(kept)
  claim value_of_digits(digits, 10) == n * 10.power(final_zeros(digits))
  claim if kept.size == 0 { n == 0 } else { n % 10 != 0 and n >= 10.power(kept.size - 1) }

  front = digits.trim_end_chars("0")
  start = front.size - kept.size
  prove digits == front + digits[front.size..] and front == front[..start] + kept
  zeros_are_zero(digits[front.size..])
  zeros_are_zero(front[..start])
  digits_join(front, digits[front.size..])
  digits_join(front[..start], kept)
  digits_bounds(kept)
}
