// Why a term's zeros can be set aside, and why the limits refuse nothing that's in range.
part of terms

pub proof fn scaled_fraction(
  top: Int,
  top_zeros: Int,
  bottom: Int,
  bottom_zeros: Int,
  worth: Factored,
) {
  require top_zeros >= 0, bottom > 0, bottom_zeros >= 0

  spec tens = times_ten_to(1, top_zeros - bottom_zeros)

  claim fraction(top * 10.power(top_zeros), bottom * 10.power(bottom_zeros)).times(worth.exact())
    == fraction(top, bottom).times(tens.times(worth).exact())

  (above, below) = (10.power(top_zeros), 10.power(bottom_zeros))
  factored.smooth_tens(top_zeros)
  factored.smooth_tens(bottom_zeros)
  factored.over_denominator(tens, bottom_zeros, 0, bottom_zeros)
  factored.exact_product(tens, worth)
  fractions.product_rule(above, below, worth.top(), worth.bottom())
  fractions.product_rule(top, bottom, above * worth.top(), below * worth.bottom())
  fractions.product_rule(top * above, bottom * below, worth.top(), worth.bottom())
}

// The limits on digits and on powers of ten refuse no decimal that's in range.
pub proof fn limits_refuse_nothing(n: Int, shift: Int, unit: Powers) {
  require n > 0, n % 10 != 0, unit.are_within(number.max_exponent)

  spec form = times_ten_to(n, shift).times(unit.with_core(1))

  // This leaves a digit to spare, for an amount per week.
  spec is_within = n < 10.power(max_digits - 1) and -max_shift <= shift <= max_shift

  claim is_within or is_out_of_range(form.exact())

  prove every held: Number {
    if held.exact() == form.exact() { is_within }
  } by {
    (a, b, c) = (
      held.powers.twos - form.twos,
      held.powers.threes - form.threes,
      held.powers.fives - form.fives,
    )
    factored.sign_is_in_core(form)
    factored.sign_is_in_core(held.factored())
    factored.aligned_cores(form, held.factored())
    factored.small_factors(n, -a, -b, -c)
    factored.small_factors(held.core, a, b, c)

    // The digits have no factor of ten, so either the twos or the fives are just the shift's.
    prove a >= 0 and b >= 0 and c >= 0 and (a == 0 or c == 0)
    factored.smooth_at_most(held.core, a, b, c, 508, max_digits - 1 - 508 - 39)
  }

  unfold is_out_of_range(form.exact())
}

// Terms that are within the limit on digits can't make up for a power of ten beyond `max_shift`.
pub proof fn far_shift(n: Int, d: Int, shift: Int, unit: Powers) {
  require 0 < n <= 10.power(max_digits + 1), 0 < d <= 10.power(2 * max_digits + 1)
  require unit.are_within(number.max_exponent)

  spec powers = times_ten_to(1, shift).times(unit.with_core(1))
  spec exact = fraction(n, d).times(powers.exact())

  claim -max_shift <= shift <= max_shift or is_out_of_range(exact)

  prove every held: Number {
    if held.exact() == exact { -max_shift <= shift <= max_shift }
  } by {
    form = held.factored()
    (a, b, c) = (powers.twos - form.twos, powers.threes - form.threes, powers.fives - form.fives)
    factored.clear_denominator(n, d, powers, form)
    factored.aligned_cores(Factored { ..powers, core: n }, Factored { ..form, core: form.core * d })

    // The power of ten is all on one side of this, and the other side is too small to match it.
    prove n * factored.smooth(a, b, c) == d * (form.core * factored.smooth(-a, -b, -c))
    if shift > max_shift {
      factored.smooth_at_most(form.core, -a, -b, -c, 0, 254)
      too_far_apart(n, a, b, c, d, form.core * factored.smooth(-a, -b, -c))
    } else if shift < -max_shift {
      factored.smooth_at_most(1, a, b, c, 0, 254)
      power_grows_with_exponent(10, max_digits + 1, 2 * max_digits + 1)
      too_far_apart(d * form.core, -a, -b, -c, n, factored.smooth(a, b, c))
    }
  }
}

proof fn too_far_apart(n: Int, twos: Int, threes: Int, fives: Int, term: Int, rest: Int) {
  require n > 0, min(twos, fives) >= 3 * max_digits
  require 0 < term <= 10.power(2 * max_digits + 1), 0 < rest < 10.power(39 + 254)

  claim n * factored.smooth(twos, threes, fives) > term * rest

  tens = 3 * max_digits
  factored.smooth_product(tens, 0, tens, twos - tens, max(threes, 0), fives - tens)
  factored.smooth_tens(tens)
  power_grows_with_exponent(10, 39 + 254, max_digits - 1)
  power_of_sum(10, 2 * max_digits + 1, max_digits - 1)
}
