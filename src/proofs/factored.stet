// How a change to the core or the exponents changes the value.
part of factored

pub proof fn smooth_product(a: Int, b: Int, c: Int, x: Int, y: Int, z: Int) {
  require a >= 0, b >= 0, c >= 0, x >= 0, y >= 0, z >= 0

  claim smooth(a + x, b + y, c + z) == smooth(a, b, c) * smooth(x, y, z)

  power_of_sum(2, a, x)
  power_of_sum(3, b, y)
  power_of_sum(5, c, z)
}

pub proof fn smooth_ignores_negatives(a: Int, b: Int, c: Int) {
  claim smooth(a, b, c) == smooth(max(a, 0), max(b, 0), max(c, 0))
}

// A value can be written over any denominator that's large enough.
proof fn over_denominator(n: Factored, a: Int, b: Int, c: Int) {
  require a >= max(-n.twos, 0), b >= max(-n.threes, 0), c >= max(-n.fives, 0)

  claim n.exact()
    == fraction(n.core * smooth(n.twos + a, n.threes + b, n.fives + c), smooth(a, b, c))

  (x, y, z) = (a - max(-n.twos, 0), b - max(-n.threes, 0), c - max(-n.fives, 0))
  top = smooth(n.twos, n.threes, n.fives)
  bottom = smooth(-n.twos, -n.threes, -n.fives)
  prove smooth(n.twos + a, n.threes + b, n.fives + c) == top * smooth(x, y, z) by {
    smooth_ignores_negatives(n.twos, n.threes, n.fives)
    smooth_product(max(n.twos, 0), max(n.threes, 0), max(n.fives, 0), x, y, z)
  }

  prove smooth(a, b, c) == bottom * smooth(x, y, z) by {
    smooth_ignores_negatives(-n.twos, -n.threes, -n.fives)
    smooth_product(max(-n.twos, 0), max(-n.threes, 0), max(-n.fives, 0), x, y, z)
  }

  unfold n.exact()
  fractions.expand(n.core * top, bottom, smooth(x, y, z))
}

// Moving powers from the exponents into the core leaves the value alone.
pub proof fn move_into_core(from: Factored, to: Factored) {
  require to.twos <= from.twos, to.threes <= from.threes, to.fives <= from.fives
  require to.core
    == from.core * smooth(from.twos - to.twos, from.threes - to.threes, from.fives - to.fives)

  claim from.exact() == to.exact()

  (a, b, c) = (max(-to.twos, 0), max(-to.threes, 0), max(-to.fives, 0))
  over_denominator(from, a, b, c)
  over_denominator(to, a, b, c)
  smooth_product(
    from.twos - to.twos,
    from.threes - to.threes,
    from.fives - to.fives,
    to.twos + a,
    to.threes + b,
    to.fives + c,
  )
  prove from.core * smooth(from.twos + a, from.threes + b, from.fives + c)
    == to.core * smooth(to.twos + a, to.threes + b, to.fives + c)
}

pub proof fn sign_is_in_core(n: Factored) {
  claim (n.exact() == fraction(0, 1)) == (n.core == 0)
  claim (n.exact().top < 0) == (n.core < 0)

  unfold n.exact()
  fractions.cross_multiply(
    n.core * smooth(n.twos, n.threes, n.fives),
    smooth(-n.twos, -n.threes, -n.fives),
    0,
    1,
  )
}

pub proof fn small_factors_of_product(a: Int, b: Int) {
  claim (a * b % 2 == 0) == (a % 2 == 0 or b % 2 == 0)
  claim (a * b % 3 == 0) == (a % 3 == 0 or b % 3 == 0)
  claim (a * b % 5 == 0) == (a % 5 == 0 or b % 5 == 0)
}

proof fn small_factors_of_power(prime: Int, n: Int) {
  require prime is 2 | 3 | 5

  claim (prime.power(n) % 2 == 0) == (prime == 2 and n > 0)
  claim (prime.power(n) % 3 == 0) == (prime == 3 and n > 0)
  claim (prime.power(n) % 5 == 0) == (prime == 5 and n > 0)

  if n > 0 {
    small_factors_of_power(prime, n - 1)
    small_factors_of_product(prime, prime.power(n - 1))
  }
}

pub proof fn small_factors(core: Int, a: Int, b: Int, c: Int) {
  claim (core * smooth(a, b, c) % 2 == 0) == (core % 2 == 0 or a > 0)
  claim (core * smooth(a, b, c) % 3 == 0) == (core % 3 == 0 or b > 0)
  claim (core * smooth(a, b, c) % 5 == 0) == (core % 5 == 0 or c > 0)

  small_factors_of_power(2, a)
  small_factors_of_power(3, b)
  small_factors_of_power(5, c)
  small_factors_of_product(2.power(a), 3.power(b))
  small_factors_of_product(2.power(a) * 3.power(b), 5.power(c))
  small_factors_of_product(core, smooth(a, b, c))
}

// Two values with the same exponents compare as their cores do.
pub proof fn compare_cores(x: Factored, y: Factored) {
  require y == Factored { ..x, core: y.core }

  claim (x.exact() == y.exact()) == (x.core == y.core)

  (top, bottom) = (smooth(x.twos, x.threes, x.fives), smooth(-x.twos, -x.threes, -x.fives))
  unfold x.exact()
  unfold y.exact()
  fractions.cross_multiply(x.core * top, bottom, y.core * top, bottom)
  if x.exact() == y.exact() { fractions.cancel(x.core, y.core, top * bottom) }
}

// Equal values have equal cores, once they've been given the same exponents.
pub proof fn align(x: Factored, y: Factored) {
  require x.exact() == y.exact()

  claim x.core * smooth(x.twos - y.twos, x.threes - y.threes, x.fives - y.fives)
    == y.core * smooth(y.twos - x.twos, y.threes - x.threes, y.fives - x.fives)

  (a, b, c) = (x.twos - y.twos, x.threes - y.threes, x.fives - y.fives)
  left = Factored {
    core: x.core * smooth(a, b, c),
    twos: min(x.twos, y.twos),
    threes: min(x.threes, y.threes),
    fives: min(x.fives, y.fives),
  }

  right = Factored { ..left, core: y.core * smooth(-a, -b, -c) }
  smooth_ignores_negatives(a, b, c)
  smooth_ignores_negatives(-a, -b, -c)
  move_into_core(x, left)
  move_into_core(y, right)
  compare_cores(left, right)
}

// A value has only one form whose core has no small factor.
pub proof fn one_form(x: Factored, y: Factored) {
  require has_no_small_factor(x.core), has_no_small_factor(y.core), x.exact() == y.exact()

  claim x == y

  align(x, y)
  small_factors(x.core, x.twos - y.twos, x.threes - y.threes, x.fives - y.fives)
  small_factors(y.core, y.twos - x.twos, y.threes - x.threes, y.fives - x.fives)
  prove x.twos == y.twos and x.threes == y.threes and x.fives == y.fives
}
