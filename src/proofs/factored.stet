// How a change to the core or the exponents changes the value.
part of factored

pub proof fn smooth_product(a: Int, b: Int, c: Int, x: Int, y: Int, z: Int) {
  require a >= 0, b >= 0, c >= 0, x >= 0, y >= 0, z >= 0

  claim smooth(a + x, b + y, c + z) == smooth(a, b, c) * smooth(x, y, z)

  power_of_sum(2, a, x)
  power_of_sum(3, b, y)
  power_of_sum(5, c, z)
}

pub proof fn smooth_ignores_negatives(a: Int, b: Int, c: Int) {
  claim smooth(a, b, c) == smooth(max(a, 0), max(b, 0), max(c, 0))
}

// A value can be written over any denominator that's large enough.
pub proof fn over_denominator(n: Factored, a: Int, b: Int, c: Int) {
  require a >= max(-n.twos, 0), b >= max(-n.threes, 0), c >= max(-n.fives, 0)

  claim n.exact()
    == fraction(n.core * smooth(n.twos + a, n.threes + b, n.fives + c), smooth(a, b, c))

  (x, y, z) = (a - max(-n.twos, 0), b - max(-n.threes, 0), c - max(-n.fives, 0))
  top = smooth(n.twos, n.threes, n.fives)
  bottom = smooth(-n.twos, -n.threes, -n.fives)
  prove smooth(n.twos + a, n.threes + b, n.fives + c) == top * smooth(x, y, z) by {
    smooth_ignores_negatives(n.twos, n.threes, n.fives)
    smooth_product(max(n.twos, 0), max(n.threes, 0), max(n.fives, 0), x, y, z)
  }

  prove smooth(a, b, c) == bottom * smooth(x, y, z) by {
    smooth_product(max(-n.twos, 0), max(-n.threes, 0), max(-n.fives, 0), x, y, z)
  }

  fractions.expand(n.core * top, bottom, smooth(x, y, z))
}

// Moving powers from the exponents into the core leaves the value alone.
pub proof fn move_into_core(from: Factored, to: Factored) {
  require to.twos <= from.twos, to.threes <= from.threes, to.fives <= from.fives
  require to.core
    == from.core * smooth(from.twos - to.twos, from.threes - to.threes, from.fives - to.fives)

  claim from.exact() == to.exact()

  (a, b, c) = (max(-to.twos, 0), max(-to.threes, 0), max(-to.fives, 0))
  over_denominator(from, a, b, c)
  over_denominator(to, a, b, c)
  smooth_product(
    from.twos - to.twos,
    from.threes - to.threes,
    from.fives - to.fives,
    to.twos + a,
    to.threes + b,
    to.fives + c,
  )
}

pub proof fn sign_is_in_core(n: Factored) {
  claim (n.exact() == fraction(0, 1)) == (n.core == 0)
  claim (n.exact().top < 0) == (n.core < 0)
}

pub proof fn small_factors_of_product(a: Int, b: Int) {
  claim (a * b % 2 == 0) == (a % 2 == 0 or b % 2 == 0)
  claim (a * b % 3 == 0) == (a % 3 == 0 or b % 3 == 0)
  claim (a * b % 5 == 0) == (a % 5 == 0 or b % 5 == 0)
}

proof fn small_factors_of_power(prime: Int, n: Int) {
  require prime is 2 | 3 | 5

  claim (prime.power(n) % 2 == 0) == (prime == 2 and n > 0)
  claim (prime.power(n) % 3 == 0) == (prime == 3 and n > 0)
  claim (prime.power(n) % 5 == 0) == (prime == 5 and n > 0)

  if n > 0 { small_factors_of_power(prime, n - 1) }
}

pub proof fn small_factors(core: Int, a: Int, b: Int, c: Int) {
  claim (core * smooth(a, b, c) % 2 == 0) == (core % 2 == 0 or a > 0)
  claim (core * smooth(a, b, c) % 3 == 0) == (core % 3 == 0 or b > 0)
  claim (core * smooth(a, b, c) % 5 == 0) == (core % 5 == 0 or c > 0)

  small_factors_of_power(2, a)
  small_factors_of_power(3, b)
  small_factors_of_power(5, c)
  small_factors_of_product(2.power(a), 3.power(b))
  small_factors_of_product(2.power(a) * 3.power(b), 5.power(c))
  small_factors_of_product(core, smooth(a, b, c))
}

// Two values with the same exponents add and compare as their cores do.
pub proof fn same_exponents(x: Factored, y: Factored) {
  require y == Factored { ..x, core: y.core }

  claim x.exact().plus(y.exact()) == Factored { ..x, core: x.core + y.core }.exact()
  claim x.exact().compare(y.exact()) == fractions.sign(x.core - y.core)

  fractions.common_denominator(x.top(), y.top(), x.bottom())
  fractions.same_sign(x.top() - y.top(), 1, x.core - y.core, smooth(x.twos, x.threes, x.fives))
}

// Values add and compare as their cores do, once they've been given the lesser of each exponent.
pub proof fn aligned_cores(x: Factored, y: Factored) {
  spec left = x.core * smooth(x.twos - y.twos, x.threes - y.threes, x.fives - y.fives)
  spec right = y.core * smooth(y.twos - x.twos, y.threes - x.threes, y.fives - x.fives)
  spec sum = Factored {
    core: left + right,
    twos: min(x.twos, y.twos),
    threes: min(x.threes, y.threes),
    fives: min(x.fives, y.fives),
  }

  claim x.exact().plus(y.exact()) == sum.exact()
  claim x.exact().compare(y.exact()) == fractions.sign(left - right)
  claim if x.exact() == y.exact() { left == right }

  move_into_core(x, Factored { ..sum, core: left })
  move_into_core(y, Factored { ..sum, core: right })
  same_exponents(Factored { ..sum, core: left }, Factored { ..sum, core: right })
  same_exponents(Factored { ..sum, core: left }, Factored { ..sum, core: left })
}

pub proof fn exact_negation(x: Factored) {
  claim x.exact().negated() == Factored { ..x, core: -x.core }.exact()

  fractions.negation_rule(x.top(), x.bottom())
}

// A value has only one form whose core has no small factor.
pub proof fn one_form(x: Factored, y: Factored) {
  require has_no_small_factor(x.core), has_no_small_factor(y.core), x.exact() == y.exact()

  claim x == y

  aligned_cores(x, y)
  small_factors(x.core, x.twos - y.twos, x.threes - y.threes, x.fives - y.fives)
  small_factors(y.core, y.twos - x.twos, y.threes - x.threes, y.fives - x.fives)
}

pub proof fn exact_product(x: Factored, y: Factored) {
  claim x.exact().times(y.exact()) == x.times(y).exact()

  (a, b, c) = (max(-x.twos, 0), max(-x.threes, 0), max(-x.fives, 0))
  (d, e, f) = (max(-y.twos, 0), max(-y.threes, 0), max(-y.fives, 0))
  over_denominator(x, a, b, c)
  over_denominator(y, d, e, f)
  over_denominator(x.times(y), a + d, b + e, c + f)
  smooth_product(a, b, c, d, e, f)
  smooth_product(x.twos + a, x.threes + b, x.fives + c, y.twos + d, y.threes + e, y.fives + f)
  left = x.core * smooth(x.twos + a, x.threes + b, x.fives + c)
  right = y.core * smooth(y.twos + d, y.threes + e, y.fives + f)
  prove left * right
    == x.core * y.core
      * smooth(x.twos + y.twos + a + d, x.threes + y.threes + b + e, x.fives + y.fives + c + f)
  fractions.product_rule(left, smooth(a, b, c), right, smooth(d, e, f))
}

proof fn division_undoes_product(x: Factored, y: Factored, quotient: Factored) {
  require y.core != 0

  claim (quotient.exact() == x.exact().over(y.exact())) == (quotient.times(y).exact() == x.exact())

  fractions.division_undoes_product(
    x.top(),
    x.bottom(),
    y.top(),
    y.bottom(),
    quotient.top(),
    quotient.bottom(),
  )
  exact_product(quotient, y)
}

// Multiplying by a power of 2, 3 or 5 never makes n a multiple of a core that it wasn't one of.
proof fn power_adds_no_core(n: Int, prime: Int, exponent: Int, core: Int, times: Int) {
  require prime is 2 | 3 | 5, has_no_small_factor(core), n * prime.power(exponent) == times * core
  decreases max(exponent, 0)

  claim n % core == 0

  if exponent > 0 {
    small_factors_of_product(times, core)
    prove times % prime == 0
    power_adds_no_core(n, prime, exponent - 1, core, times / prime)
  }
}

proof fn smooth_adds_no_core(n: Int, a: Int, b: Int, c: Int, core: Int, times: Int) {
  require has_no_small_factor(core), n * smooth(a, b, c) == times * core

  claim n % core == 0

  power_adds_no_core(n * 2.power(a) * 3.power(b), 5, c, core, times)
  power_adds_no_core(n * 2.power(a), 3, b, core, n * 2.power(a) * 3.power(b) / core)
  power_adds_no_core(n, 2, a, core, n * 2.power(a) / core)
}

// A quotient can be held exactly just if the cores divide.
pub proof fn exact_quotient(x: Factored, y: Factored) {
  require has_no_small_factor(y.core)

  spec exact = x.exact().over(y.exact())
  spec quotient = Factored {
    core: x.core / y.core,
    twos: x.twos - y.twos,
    threes: x.threes - y.threes,
    fives: x.fives - y.fives,
  }

  claim if x.core % y.core == 0 { quotient.exact() == exact }
  claim is_inexact(exact) == (x.core % y.core != 0)

  division_undoes_product(x, y, quotient)
  prove every form: Factored {
    if form.exact() == exact { x.core % y.core == 0 }
  } by {
    division_undoes_product(x, y, form)
    product = form.times(y)
    aligned_cores(x, product)
    (a, b, c) = (x.twos - product.twos, x.threes - product.threes, x.fives - product.fives)
    smooth_adds_no_core(x.core, a, b, c, y.core, form.core * smooth(-a, -b, -c))
  }
}

// Dividing by powers alone subtracts their exponents.
pub proof fn over_powers(x: Factored, y: Factored) {
  require y.core == 1

  claim x.exact().over(y.exact())
    == Factored {
      core: x.core,
      twos: x.twos - y.twos,
      threes: x.threes - y.threes,
      fives: x.fives - y.fives,
    }.exact()

  exact_quotient(x, y)
}

// The quotient x / y / unit, where the unit is just powers, as one fraction.
pub proof fn quotient_in_unit(x: Factored, y: Factored, unit: Factored) {
  require y.core != 0, unit.core == 1

  spec ratio = Factored {
    core: x.core,
    twos: x.twos - y.twos - unit.twos,
    threes: x.threes - y.threes - unit.threes,
    fives: x.fives - y.fives - unit.fives,
  }

  claim x.exact().over(y.exact()).over(unit.exact())
    == if y.core > 0 {
      fraction(ratio.top(), y.core * ratio.bottom())
    } else {
      fraction(-ratio.top(), -y.core * ratio.bottom())
    }

  (top, bottom) = if y.core > 0 {
    (ratio.top(), y.core * ratio.bottom())
  } else {
    (-ratio.top(), -y.core * ratio.bottom())
  }

  // The quotient is right because multiplying it by the unit and then by y gives x.
  scale = unit.times(y)
  powers = Factored { ..scale, core: 1 }
  exact_product(ratio, powers)
  prove ratio.times(powers) == x
  exact_product(unit, y)
  fractions.product_rule(ratio.top(), ratio.bottom(), powers.top(), powers.bottom())
  fractions.product_rule(top, bottom, scale.top(), scale.bottom())
  size = max(y.core, -y.core)
  fractions.expand(ratio.top() * powers.top(), ratio.bottom() * powers.bottom(), size)
  prove top * scale.top() == ratio.top() * powers.top() * size
  prove bottom * scale.bottom() == ratio.bottom() * powers.bottom() * size
  fractions.divide_twice(
    x.top(),
    x.bottom(),
    y.top(),
    y.bottom(),
    unit.top(),
    unit.bottom(),
    top,
    bottom,
  )
}

pub proof fn fraction_times_powers(top: Int, bottom: Factored, powers: Factored) {
  require bottom.twos >= 0,
    bottom.threes >= 0,
    bottom.fives >= 0,
    bottom.top() > 0,
    powers.core == 1

  spec dividend = Factored { ..powers, core: top }

  claim fraction(top, bottom.top()).times(powers.exact()) == dividend.exact().over(bottom.exact())

  prove bottom.bottom() == 1
  fractions.product_rule(top, bottom.top(), powers.top(), powers.bottom())
  fractions.quotient_rule(dividend.top(), dividend.bottom(), bottom.top(), 1)
}

pub proof fn smooth_tens(n: Int) { claim smooth(n, 0, n) == 10.power(n) }

// A bound on a product of powers, which is loose but is a power of ten.
pub proof fn smooth_at_most(core: Int, a: Int, b: Int, c: Int, tens: Int, threes: Int) {
  require 0 <= core <= i128.max_value(), max(a, c) <= tens, b <= threes, tens >= 0, threes >= 0

  claim core * smooth(a, b, c) < 10.power(39 + tens + threes)

  smooth_ignores_negatives(a, b, c)
  power_grows_with_exponent(2, max(a, 0), tens)
  power_grows_with_exponent(3, max(b, 0), threes)
  power_grows_with_exponent(5, max(c, 0), tens)
  power_grows_with_base(3, 10, threes)
  power_of_product(2, 5, tens)
  power_of_sum(10, tens, threes)
  power_of_sum(10, 39, tens + threes)
  product_grows(core, smooth(a, b, c), 10.power(39) - 1, 10.power(tens + threes))
}

pub proof fn whole_multiple(count: Int, x: Factored) {
  claim fraction(count, 1).times(x.exact()) == Factored { ..x, core: count * x.core }.exact()

  fractions.product_rule(count, 1, x.top(), x.bottom())
}

// The powers in the terms of a fraction can be moved to the powers that it's multiplied by.
pub proof fn factors_moved(above: Factored, below: Factored, powers: Factored) {
  require above.twos >= 0, above.threes >= 0, above.fives >= 0
  require below.twos >= 0, below.threes >= 0, below.fives >= 0, below.core > 0, powers.core == 1

  spec scale = Factored {
    core: 1,
    twos: powers.twos + above.twos - below.twos,
    threes: powers.threes + above.threes - below.threes,
    fives: powers.fives + above.fives - below.fives,
  }

  claim fraction(above.top(), below.top()).times(powers.exact())
    == fraction(above.core * scale.top(), below.core * scale.bottom())

  dividend = Factored { ..powers, core: above.top() }
  fraction_times_powers(above.top(), below, powers)
  move_into_core(above.times(powers), dividend)
  quotient_in_unit(above.times(powers), below, Factored { core: 1 })
  x = above.times(powers)
  fractions.quotient_rule(x.top(), x.bottom(), below.top(), below.bottom())
  fractions.quotient_rule(x.top() * below.bottom(), x.bottom() * below.top(), 1, 1)
}

pub proof fn clear_denominator(n: Int, d: Int, powers: Factored, x: Factored) {
  require d > 0, powers.core == 1, fraction(n, d).times(powers.exact()) == x.exact()

  claim Factored { ..powers, core: n }.exact() == Factored { ..x, core: x.core * d }.exact()

  fractions.product_rule(n, d, powers.top(), powers.bottom())
  fractions.cross_multiply(n * powers.top(), d * powers.bottom(), x.top(), x.bottom())
  fractions.cross_multiply(n * powers.top(), powers.bottom(), x.top() * d, x.bottom())
}

proof fn divided_is_quotient(x: Factored, d: Int) {
  require d > 0

  claim x.divided_by(d) == x.exact().over(Factored { core: d }.exact())

  fractions.quotient_rule(x.top(), x.bottom(), d, 1)
}

// A value can be held once it's divided just if its core is a multiple of the divisor.
pub proof fn exact_division(x: Factored, d: Int) {
  require d > 0, has_no_small_factor(d)

  claim if x.core % d == 0 {
    x.divided_by(d) == Factored { ..x, core: x.core / d }.exact()
  }

  claim is_inexact(x.divided_by(d)) == (x.core % d != 0)

  divided_is_quotient(x, d)
  exact_quotient(x, Factored { core: d })
}

pub proof fn divided_product(x: Factored, c: Int, y: Factored, d: Int) {
  require c > 0, d > 0

  claim x.divided_by(c).times(y.divided_by(d)) == x.times(y).divided_by(c * d)

  z = x.times(y)
  exact_product(x, y)
  fractions.product_rule(x.top(), x.bottom(), y.top(), y.bottom())
  fractions.product_rule(x.top(), c * x.bottom(), y.top(), d * y.bottom())
  fractions.cross_multiply(x.top() * y.top(), x.bottom() * y.bottom(), z.top(), z.bottom())
  fractions.cross_multiply(
    x.top() * y.top(),
    c * x.bottom() * (d * y.bottom()),
    z.top(),
    c * d * z.bottom(),
  )
}
