test "factor finds each power" {
  expect factor(1) == (1, Powers {})
  expect factor(3600) == (1, Powers { twos: 4, threes: 2, fives: 2 })
  expect factor(7 * 1536) == (7, Powers { twos: 9, threes: 1 })
  expect factor(0x8000_0000_0000_0000) == (1, Powers { twos: 63 })
  expect factor(u64.max_value()) == (0x1111_1111_1111_1111, Powers { threes: 1, fives: 1 })
}

type Small = Int where 0 <= it <= 70

test "factoring undoes multiplying, in either width" (twos: Small, threes: Small, fives: Small) {
  powers = Powers { twos, threes, fives }
  core: i128 = each(1, -7, i128.max_value())
  product = powers.multiply_big(core)
  expect factor_big(product) == (Integer.from_i128(core), powers)
  if powers.multiply(core) is some(n) { expect product.to_i128() == n }
}

test "the quick product reaches the end of each table, and of an i128" {
  expect Powers { twos: 62 }.multiply(-1) == -0x4000_0000_0000_0000
  expect Powers { threes: 39 }.multiply(1) == 4_052_555_153_018_976_267
  expect Powers { fives: 27 }.multiply(1) == 7_450_580_596_923_828_125
  expect Powers {}.multiply(i128.max_value()) == i128.max_value()
  expect Powers { twos: 1 }.multiply(i128.max_value()) is none
}
