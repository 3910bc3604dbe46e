// Lemmas about the values that Numbers stand for.
part of number

pub proof fn zero_is_zero(n: Factored) { claim (n.exact() == zero.exact()) == (n.core == 0) }

proof fn factors_taken_out(n: Int, core: Int, found: Powers, powers: Powers) {
  require found.are_whole(), n == core * found.top()

  claim powers.with_core(n).exact() == found.with_core(core).times(powers.with_core(1)).exact()

  factored.move_into_core(found.with_core(core).times(powers.with_core(1)), powers.with_core(n))
}

// If a value's reduced form doesn't fit in a Number, then no other form of it does.
pub proof fn no_other_form(form: Factored) {
  require has_no_small_factor(form.core)

  spec fits = -i128.max_value() <= form.core <= i128.max_value()
    and -max_exponent <= form.twos <= max_exponent
    and -max_exponent <= form.threes <= max_exponent
    and -max_exponent <= form.fives <= max_exponent

  claim fits or is_out_of_range(form.exact())

  prove every n: Number {
    if n.exact() == form.exact() { fits }
  } by {
    factored.one_form(form, n.factored())
  }
}

pub proof fn equal_by_value(a: Number, b: Number) {
  claim (a == b) == (a.exact() == b.exact())

  if a.core != 0 and a.exact() == b.exact() { factored.one_form(a.factored(), b.factored()) }
}

proof fn zero_adds_nothing(a: Number, b: Number) {
  claim if a.core == 0 { a.exact().plus(b.exact()) == b.exact() }
  claim if b.core == 0 { a.exact().plus(b.exact()) == a.exact() }

  zero_is_zero(a.factored())
  factored.same_exponents(b.powers.with_core(0), b.factored())
  factored.same_exponents(a.factored(), a.powers.with_core(0))
}

// The sign makes no difference to whether a value can be held.
pub proof fn sign_is_free(top: Int, bottom: Int) {
  require bottom > 0

  spec x = fraction(top, bottom)

  claim if is_out_of_range(x) { is_out_of_range(x.negated()) }
  claim is_inexact(x) == is_inexact(x.negated())

  fractions.negation_rule(top, bottom)
  prove every n: Number {
    if n.exact() == x.negated() { not is_out_of_range(x) }
  } by {
    factored.exact_negation(n.factored())
    prove Number { core: -n.core, powers: n.powers }.exact() == x
  }
}

pub proof fn as_fraction(n: Number) {
  claim n.exact() == fraction(n.factored().top(), n.factored().bottom())
  claim (n.factored().top() > 0) == (n.core > 0) and (n.exact().top > 0) == (n.core > 0)
  claim not is_inexact(n.exact()) and not is_out_of_range(n.exact())
}

pub proof fn inexact_is_not_held(x: Fraction) {
  claim if is_inexact(x) { is_out_of_range(x) }
}
