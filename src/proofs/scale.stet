// How a unit's seven changes what's counted in it.
part of scale

// So many of a unit can be held just if they leave no seventh over.
pub proof fn exact_amount(unit: Scale, count: Int) {
  claim is_inexact(unit.amount(count)) == (count % unit.bottom != 0)
  claim if count % unit.bottom == 0 {
    unit.amount(count) == unit.powers.with_core(count * unit.top / unit.bottom).exact()
  }

  factored.exact_division(unit.powers.with_core(count * unit.top), unit.bottom)
}

pub proof fn amount_as_product(unit: Scale, count: Int) {
  spec powers = unit.powers.with_core(1)

  claim unit.amount(count) == fraction(count * unit.top, unit.bottom).times(powers.exact())

  fractions.product_rule(count * unit.top, unit.bottom, powers.top(), powers.bottom())
}

// The seven can be moved from the unit to the fraction that it multiplies.
pub proof fn fraction_in_unit(n: Int, d: Int, unit: Scale) {
  require d > 0

  spec powers = unit.powers.with_core(1)

  claim fraction(n, d).times(unit.exact())
    == fraction(n * unit.top, d * unit.bottom).times(powers.exact())

  fractions.product_rule(n, d, unit.top * powers.top(), unit.bottom * powers.bottom())
  fractions.product_rule(n * unit.top, d * unit.bottom, powers.top(), powers.bottom())
}

// If x over a unit's powers is n / d, then x over the unit has the seven on the other side.
pub proof fn over_unit(x: Fraction, unit: Scale, n: Int, d: Int) {
  spec powers = unit.powers.with_core(1)

  require d > 0, x.over(powers.exact()) == fraction(n, d)

  claim x.over(unit.exact()) == fraction(n * unit.bottom, d * unit.top)

  (p, q) = (powers.top(), powers.bottom())
  fractions.quotient_of_any(x, p, q)
  fractions.quotient_of_any(x, unit.top * p, unit.bottom * q)
  fractions.cross_multiply(x.top * q, x.bottom * p, n, d)
  fractions.cross_multiply(
    x.top * (unit.bottom * q),
    x.bottom * (unit.top * p),
    n * unit.bottom,
    d * unit.top,
  )
}

pub proof fn times_seven(small: Scale, large: Scale) {
  require small.powers == large.powers, large.top * small.bottom == 7 * small.top * large.bottom

  claim large.exact() == fraction(7, 1).times(small.exact())

  (p, q) = (small.powers.top(), small.powers.bottom())
  fractions.product_rule(7, 1, small.top * p, small.bottom * q)
  fractions.cross_multiply(large.top * p, large.bottom * q, 7 * small.top * p, small.bottom * q)
}
