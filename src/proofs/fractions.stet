// The school rules for fractions hold whether or not their terms are the lowest.
part of fractions

pub proof fn cross_multiply(a: Int, b: Int, c: Int, d: Int) {
  require b > 0, d > 0

  claim (fraction(a, b) == fraction(c, d)) == (a * d == c * b)

  x = fraction(a, b)
  y = fraction(c, d)
  if a * d == c * b {
    same_bottoms(a, b, c, d, least_bottom(a, b, 1))
    same_bottoms(c, d, a, b, least_bottom(c, d, 1))
    prove x.bottom == y.bottom by {
      unfold fraction(a, b)
      unfold fraction(c, d)
    }
  }
}

pub proof fn expand(top: Int, bottom: Int, factor: Int) {
  require bottom > 0, factor > 0

  claim fraction(top, bottom) == fraction(top * factor, bottom * factor)

  cross_multiply(top, bottom, top * factor, bottom * factor)
}

// If a / b equals c / d, and c / d equals e / f, then a / b equals e / f.
proof fn chain(a: Int, b: Int, c: Int, d: Int, e: Int, f: Int) {
  require d != 0, a * d == c * b, c * f == e * d

  claim a * f == e * b
}

proof fn same_bottoms(a: Int, b: Int, c: Int, d: Int, bottom: Int) {
  require b > 0, d > 0, a * d == c * b, a * bottom % b == 0

  claim c * bottom % d == 0

  top = a * bottom / b
  chain(top, bottom, a, b, c, d)
}

pub proof fn product_rule(a: Int, b: Int, c: Int, d: Int) {
  require b > 0, d > 0

  claim fraction(a, b).times(fraction(c, d)) == fraction(a * c, b * d)

  x = fraction(a, b)
  y = fraction(c, d)
  cross_multiply(x.top * y.top, x.bottom * y.bottom, a * c, b * d)
}

pub proof fn sum_rule(a: Int, b: Int, c: Int, d: Int) {
  require b > 0, d > 0

  claim fraction(a, b).plus(fraction(c, d)) == fraction(a * d + c * b, b * d)

  x = fraction(a, b)
  y = fraction(c, d)
  cross_multiply(x.top * y.bottom + y.top * x.bottom, x.bottom * y.bottom, a * d + c * b, b * d)
}

pub proof fn sign_is_on_top(top: Int, bottom: Int) {
  require bottom > 0

  claim (fraction(top, bottom).top < 0) == (top < 0)
  claim (fraction(top, bottom).top == 0) == (top == 0)
}

pub proof fn quotient_rule(a: Int, b: Int, c: Int, d: Int) {
  require b > 0, c != 0, d > 0

  claim fraction(c, d).top != 0
  claim fraction(a, b).over(fraction(c, d))
    == if c > 0 { fraction(a * d, b * c) } else { fraction(-a * d, b * -c) }

  x = fraction(a, b)
  y = fraction(c, d)
  sign_is_on_top(c, d)
  unfold x.over(y)
  if c > 0 {
    cross_multiply(x.top * y.bottom, x.bottom * y.top, a * d, b * c)
  } else {
    cross_multiply(-x.top * y.bottom, x.bottom * -y.top, -a * d, b * -c)
  }
}

pub proof fn quotient_of_any(x: Fraction, c: Int, d: Int) {
  require c > 0, d > 0

  claim fraction(c, d).top > 0
  claim x.over(fraction(c, d)) == fraction(x.top * d, x.bottom * c)

  y = fraction(c, d)
  cross_multiply(x.top * y.bottom, x.bottom * y.top, x.top * d, x.bottom * c)
}

// e / f is the quotient of a / b and c / d just if multiplying it by the second gives the first.
pub proof fn division_undoes_product(a: Int, b: Int, c: Int, d: Int, e: Int, f: Int) {
  require b > 0, c != 0, d > 0, f > 0

  claim fraction(c, d).top != 0
  claim (fraction(e, f) == fraction(a, b).over(fraction(c, d)))
    == (fraction(e, f).times(fraction(c, d)) == fraction(a, b))

  quotient_rule(a, b, c, d)
  product_rule(e, f, c, d)
  cross_multiply(e * c, f * d, a, b)
  if c > 0 { cross_multiply(e, f, a * d, b * c) } else { cross_multiply(e, f, -a * d, b * -c) }
}

pub proof fn negation_rule(top: Int, bottom: Int) {
  require bottom > 0

  claim fraction(top, bottom).negated() == fraction(-top, bottom)

  x = fraction(top, bottom)
  cross_multiply(-x.top, x.bottom, -top, bottom)
}

pub proof fn same_sign(a: Int, b: Int, c: Int, d: Int) {
  require b > 0, d > 0, a * b == c * d

  claim sign(a) == sign(c)
}

// Two fractions over one denominator add and compare as their numerators do.
pub proof fn common_denominator(a: Int, c: Int, bottom: Int) {
  require bottom > 0

  claim fraction(a, bottom).plus(fraction(c, bottom)) == fraction(a + c, bottom)
  claim fraction(a, bottom).compare(fraction(c, bottom)) == sign(a - c)

  sum_rule(a, bottom, c, bottom)
  expand(a + c, bottom, bottom)
  x = fraction(a, bottom)
  y = fraction(c, bottom)
  same_sign(x.top * y.bottom - y.top * x.bottom, bottom, a - c, x.bottom * y.bottom)
}

// A fraction rounds the same way whether or not its terms are the lowest.
pub proof fn rounding_rule(top: Int, bottom: Int, rounding: Round?) {
  require bottom > 0

  spec x = fraction(top, bottom)

  claim x.is_whole() == (top % bottom == 0)
  claim every n: i128 {
    x.rounds_to(n, rounding) == is_count(n, top, bottom, rounding)
  } by {
    rounds_alike(n, top, bottom, x.top, x.bottom, rounding)
  }

  if x.is_whole() { same_bottoms(x.top, x.bottom, top, bottom, 1) }
}

proof fn rounds_alike(n: Int, a: Int, b: Int, c: Int, d: Int, rounding: Round?) {
  require b > 0, d > 0, a * d == c * b

  claim is_count(n, a, b, rounding) == is_count(n, c, d, rounding)

  (left, right) = (n * b - a, n * d - c)
  same_sign(left, d, right, b)
  same_sign(left - b, d, right - d, b)  // Both are within one of n, or neither is.
  same_sign(left + b, d, right + d, b)
  same_sign(2 * left + b, d, 2 * right + d, b)  // Both are on the same side of a tie.
}

// Dividing a / b by c / d and then by e / f undoes multiplying by both.
pub proof fn divide_twice(a: Int, b: Int, c: Int, d: Int, e: Int, f: Int, top: Int, bottom: Int) {
  require b > 0, c != 0, d > 0, e > 0, f > 0, bottom > 0
  require fraction(top, bottom).times(fraction(e, f).times(fraction(c, d))) == fraction(a, b)

  claim fraction(c, d).top != 0 and fraction(e, f).top != 0
  claim fraction(a, b).over(fraction(c, d)).over(fraction(e, f)) == fraction(top, bottom)

  product_rule(e, f, c, d)
  product_rule(top, bottom, e * c, f * d)
  product_rule(top * e, bottom * f, c, d)
  division_undoes_product(a, b, c, d, top * e, bottom * f)
  product_rule(top, bottom, e, f)
  division_undoes_product(top * e, bottom * f, e, f, top, bottom)
}

// A rounding leaves no choice.
pub proof fn one_count(count: Int, top: Int, bottom: Int, rounding: Round?) {
  require bottom > 0, is_count(count, top, bottom, rounding)

  claim every n: i128 {
    if is_count(n, top, bottom, rounding) { n == count }
  }
}

// So a count that fits the rounding is the one that `rounded` gives, however large it is.
pub proof fn is_the_rounding(count: Int, top: Int, bottom: Int, rounding: Round) {
  require bottom > 0, is_count(count, top, bottom, rounding)

  spec x = fraction(top, bottom)

  claim x.rounded(rounding) == count

  rounds_alike(x.rounded(rounding), top, bottom, x.top, x.bottom, rounding)
}

pub proof fn comparison_rule(a: Int, b: Int, c: Int, d: Int) {
  require b > 0, d > 0

  claim fraction(a, b).compare(fraction(c, d)) == sign(a * d - c * b)
}

// How many steps of c / d there are in a / b.
pub proof fn steps_rule(a: Int, b: Int, c: Int, d: Int) {
  require b > 0, c > 0, d > 0

  claim fraction(c, d).top > 0
  claim fraction(a, b).over(fraction(c, d)) == fraction(a * d, b * c)
  claim fraction(a, b).is_multiple_of(fraction(c, d)) == (a * d % (b * c) == 0)

  quotient_rule(a, b, c, d)
  rounding_rule(a * d, b * c, none)
}

// Returns how many steps of c / d there are in a / b, once it's rounded.
pub spec fn step_count(a: Int, b: Int, c: Int, d: Int, rounding: Round) -> Int {
  require b > 0, c > 0

  fraction(a * d, b * c).rounded(rounding)
}

pub proof fn rounding_to_steps(a: Int, b: Int, c: Int, d: Int, rounding: Round) {
  require b > 0, c > 0, d > 0

  spec n = step_count(a, b, c, d, rounding)

  claim fraction(c, d).top > 0
  claim fraction(a, b).rounded_to(fraction(c, d), rounding) == fraction(n * c, d)
  claim -b * c < n * (b * c) - a * d < b * c

  steps_rule(a, b, c, d)
  product_rule(n, 1, c, d)
  x = fraction(a * d, b * c)
  rounds_alike(n, a * d, b * c, x.top, x.bottom, rounding)
}

// Rounding gives a whole number of steps, and leaves one as it is.
pub proof fn rounding_settles(a: Int, b: Int, c: Int, d: Int, rounding: Round) {
  require b > 0, c > 0, d > 0

  spec x = fraction(a, b)
  spec step = fraction(c, d)

  claim step.top > 0
  claim x.rounded_to(step, rounding).is_multiple_of(step)
  claim if x.is_multiple_of(step) { x.rounded_to(step, rounding) == x }

  n = step_count(a, b, c, d, rounding)
  rounding_to_steps(a, b, c, d, rounding)
  steps_rule(n * c, d, c, d)
  steps_rule(a, b, c, d)
  if a * d % (b * c) == 0 {
    stays_on_its_side(n, a * d / (b * c), a * d, b * c)
    cross_multiply(n * c, d, a, b)
  }
}

// Rounding top / bottom to n doesn't take it past any integer k.
proof fn stays_on_its_side(n: Int, k: Int, top: Int, bottom: Int) {
  require bottom > 0, -bottom < n * bottom - top < bottom

  claim if top >= k * bottom { n >= k }
  claim if top <= k * bottom { n <= k }
}

// So rounding a / b to steps of c / d doesn't take it past a bound e / f that's on a step.
pub proof fn rounding_keeps_a_bound(
  a: Int,
  b: Int,
  c: Int,
  d: Int,
  e: Int,
  f: Int,
  rounding: Round,
) {
  require b > 0, c > 0, d > 0, f > 0

  spec x = fraction(a, b)
  spec step = fraction(c, d)
  spec bound = fraction(e, f)

  claim step.top > 0
  claim if bound.is_multiple_of(step) and x.compare(bound) >= 0 {
    x.rounded_to(step, rounding).compare(bound) >= 0
  }

  claim if bound.is_multiple_of(step) and x.compare(bound) <= 0 {
    x.rounded_to(step, rounding).compare(bound) <= 0
  }

  steps_rule(e, f, c, d)
  if bound.is_multiple_of(step) {
    (n, k) = (step_count(a, b, c, d, rounding), e * d / (f * c))
    cross_multiply(e, f, k * c, d)
    rounding_to_steps(a, b, c, d, rounding)
    comparison_rule(a, b, k * c, d)
    comparison_rule(n * c, d, k * c, d)
    stays_on_its_side(n, k, a * d, b * c)
  }
}
