// Exact sizes, durations and rates, such as 1.5 GiB, 0.25 ms and 100 Mbit/s.
//
// Nothing here uses floating point, and nothing is rounded unless the caller says which way.

pub module

must not panic

part src/settings

import ./src/errors
import ./src/factored { is_inexact }
import ./src/forms { Base, Forms }
import ./src/fractions { Fraction, fraction }
import ./src/grammar { meaning }
import ./src/limits { Limit, Limits }
import ./src/number { Number, is_out_of_range }
import ./src/printing
import ./src/reading
import ./src/refusals
import ./src/scale
import ./src/units { scale_of, worth }

pub type Error = errors.Error
pub type Dimension = units.Dimension
pub type Unit = units.Unit
pub type SizeUnit = units.SizeUnit
pub type TimeUnit = units.TimeUnit
pub type Refusal = refusals.Refusal
pub type Reason = refusals.Reason
pub type BadDeclaration = refusals.BadDeclaration
pub type Flaw = refusals.Flaw
pub type Part = refusals.Part

// A value and its dimension. It doesn't remember a unit, so 1 KiB == 1024 B.
pub type Quantity { pub readonly dimension: Dimension, value: Number }

pub Quantity is Equal

// Reads text such as "1.5 GiB", "250us", "1e6 B/s", "100/min" or "1/3 s". A number with no unit has
// the dimension `:number`.
pub fn parse(text: Str) -> Quantity fails Error {
  claim match meaning(text) {
    :bad_number => fails :bad_number
    :unknown_unit(symbol) => fails :unknown_unit(named) and named == symbol
    :division_by_zero => fails :division_by_zero
    :quantity(value, unit, is_too_long) => if is_too_long {
      fails :overflow
    } else if is_inexact(value) {
      fails :inexact
    } else if succeeds {
      result.exact() == value and result.dimension == unit.dimension()
    } else {
      fails :overflow and is_out_of_range(value)
    }
  }

  claim every given: Quantity {
    if given.is_written_as(text) { succeeds and result == given }
  }

  claim terminates

  (value, unit) = reading.read(text)
  prove every given: Quantity {
    if given.exact() == value.exact() { given.value == value }
  } by {
    number.equal_by_value(given.value, value)
  }

  Quantity { dimension: unit.dimension(), value }
}

// Returns so many of a unit, as in `Quantity.of(4, :size(:kibibyte))`. A count per week fails with
// `:inexact` unless seven divides it.
pub fn Quantity.of(count: i128, unit: Unit) -> Quantity fails Error {
  spec exact = amount(count, unit)

  claim if succeeds {
    result.dimension == unit.dimension() and result.exact() == exact
  }

  claim if unit.is_per_week() and count % 7 != 0 {
    fails :inexact and is_inexact(exact)
  } else if fails {
    fails :overflow and is_out_of_range(exact)
  }

  proof scale.exact_amount(scale_of(unit), count)
  Quantity { dimension: unit.dimension(), value: Number.of_units(count, scale_of(unit)) }
}

pub fn Quantity.is_zero(self) -> Bool {
  claim result == (@exact() == fraction(0, 1))

  @value.is_zero()
}

pub fn Quantity.is_negative(self) -> Bool {
  claim result == (@exact().top < 0)

  @value.core < 0
}

pub fn Quantity.neg(self) -> Quantity {
  claim result.dimension == @dimension and result.exact() == @exact().negated()

  Quantity { ..self, value: @value.neg() }
}

pub fn Quantity.add(self, other: Quantity) -> Quantity fails Error {
  spec exact = @exact().plus(other.exact())

  claim (fails :mismatch(_, _)) == (@dimension != other.dimension)
  claim if succeeds { result.dimension == @dimension and result.exact() == exact }
  claim if fails :overflow { is_out_of_range(exact) }
  claim succeeds or fails :mismatch(_, _) or fails :overflow

  @check_dimension(other.dimension)
  Quantity { ..self, value: @value.add(other.value) }
}

pub fn Quantity.sub(self, other: Quantity) -> Quantity fails Error {
  spec exact = @exact().minus(other.exact())

  claim (fails :mismatch(_, _)) == (@dimension != other.dimension)
  claim if succeeds { result.dimension == @dimension and result.exact() == exact }
  claim if fails :overflow { is_out_of_range(exact) }
  claim succeeds or fails :mismatch(_, _) or fails :overflow

  @add(other.neg())
}

// Returns -1, 0 or 1, as this quantity is less than, equal to or greater than the other.
pub fn Quantity.compare(self, other: Quantity) -> Int fails Error {
  claim (fails :mismatch(_, _)) == (@dimension != other.dimension)
  claim if @dimension == other.dimension { succeeds and result == @exact().compare(other.exact()) }

  @check_dimension(other.dimension)
  @value.compare(other.value)
}

// Multiplies, as when a rate times a duration gives a size.
pub fn Quantity.mul(self, other: Quantity) -> Quantity fails Error {
  spec exact = @exact().times(other.exact())

  claim (fails :mismatch(_, _)) == (units.product(@dimension, other.dimension) is none)
  claim if succeeds {
    units.product(@dimension, other.dimension) == result.dimension
  }

  claim if succeeds { result.exact() == exact }
  claim if fails :overflow { is_out_of_range(exact) }
  claim succeeds or fails :mismatch(_, _) or fails :overflow

  dimension =
    units.product(@dimension, other.dimension) else fail :mismatch(@dimension, other.dimension)

  Quantity { dimension, value: @value.mul(other.value) }
}

// Divides exactly, as when a size over a rate gives a duration. A quotient such as a seventh fails
// with `:inexact`, so use `div_round` where the divisor could be anything.
pub fn Quantity.div(self, other: Quantity) -> Quantity fails Error {
  spec exact = @exact().over(other.exact())

  claim (fails :mismatch(_, _)) == (units.quotient(@dimension, other.dimension) is none)
  claim if succeeds {
    units.quotient(@dimension, other.dimension) == result.dimension
  }

  claim if other.exact().top == 0 {
    fails :mismatch(_, _) or fails :division_by_zero
  } else if is_inexact(exact) {
    fails :mismatch(_, _) or fails :inexact
  } else if succeeds {
    result.exact() == exact
  } else {
    fails :mismatch(_, _) or (fails :overflow and is_out_of_range(exact))
  }

  dimension =
    units.quotient(@dimension, other.dimension) else fail :mismatch(@dimension, other.dimension)

  Quantity { dimension, value: @value.div(other.value) }
}

// Divides, and rounds the quotient to a whole number of `unit`, or by default of its base unit. If
// the unit is per week, that number has to be a multiple of seven, as in `Quantity.of`.
pub fn Quantity.div_round(self, other: Quantity, rounding: Round, unit: Unit? = none) -> Quantity
    fails Error {
  spec whole = unit else (units.quotient(@dimension, other.dimension) else :number).base_unit()
  spec count = @exact().over(other.exact()).over(worth(whole)).rounded(rounding)
  spec exact = amount(count, whole)

  claim (fails :mismatch(_, _))
    == not (units.quotient(@dimension, other.dimension) is some(found)
      and (unit is none or (unit is some(asked) and asked.dimension() == found)))
  claim if succeeds {
    units.quotient(@dimension, other.dimension) == result.dimension
  }

  claim if other.exact().top == 0 {
    fails :mismatch(_, _) or fails :division_by_zero
  } else if whole.is_per_week() and count % 7 != 0 {
    fails :mismatch(_, _) or (fails :inexact and is_inexact(exact))
  } else if succeeds {
    result.exact() == exact
  } else {
    fails :mismatch(_, _) or (fails :overflow and is_out_of_range(exact))
  }

  dimension =
    units.quotient(@dimension, other.dimension) else fail :mismatch(@dimension, other.dimension)
  step = unit else dimension.base_unit()
  if step.dimension() != dimension { fail :mismatch(dimension, step.dimension()) }
  proof scale.exact_amount(scale_of(step), if other.is_zero() { 0 } else { count })
  Quantity { dimension, value: @value.div_round(other.value, scale_of(step), rounding) }
}

// Returns how many of a unit this is. If that isn't a whole number, it fails with `:not_whole`
// unless it's given a rounding.
pub fn Quantity.count_in(self, unit: Unit, rounding: Round? = none) -> Int fails Error {
  claim (fails :mismatch(_, _)) == (@dimension != unit.dimension())
  claim (fails :not_whole) == @needs_rounding(unit, rounding)
  claim if succeeds { @counts_as(result, unit, rounding) }
  claim if fails :overflow { @has_no_count(unit, rounding) }
  claim succeeds or fails :mismatch(_, _) or fails :not_whole or fails :overflow
  claim if succeeds {
    every count: Int {
      if @counts_as(count, unit, rounding) { count == result }
    }
  }

  @check_dimension(unit.dimension())
  Int.of(@value.count(scale_of(unit), rounding)) else fail :overflow
}

pub fn Quantity.to_bytes(self, rounding: Round? = none) -> Int fails Error {
  claim (fails :mismatch(_, _)) == (@dimension != :size)
  claim (fails :not_whole) == @needs_rounding(:size(:byte), rounding)
  claim if succeeds { @counts_as(result, :size(:byte), rounding) }
  claim if fails :overflow { @has_no_count(:size(:byte), rounding) }
  claim succeeds or fails :mismatch(_, _) or fails :not_whole or fails :overflow

  @count_in(:size(:byte), rounding)
}

pub fn Quantity.to_nanoseconds(self, rounding: Round? = none) -> Int fails Error {
  claim (fails :mismatch(_, _)) == (@dimension != :duration)
  claim (fails :not_whole) == @needs_rounding(:duration(:nanosecond), rounding)
  claim if succeeds { @counts_as(result, :duration(:nanosecond), rounding) }
  claim if fails :overflow { @has_no_count(:duration(:nanosecond), rounding) }
  claim succeeds or fails :mismatch(_, _) or fails :not_whole or fails :overflow

  @count_in(:duration(:nanosecond), rounding)
}

pub fn Quantity.to_bytes_per_second(self, rounding: Round? = none) -> Int fails Error {
  claim (fails :mismatch(_, _)) == (@dimension != :rate)
  claim (fails :not_whole) == @needs_rounding(:rate(:byte, :second), rounding)
  claim if succeeds { @counts_as(result, :rate(:byte, :second), rounding) }
  claim if fails :overflow { @has_no_count(:rate(:byte, :second), rounding) }
  claim succeeds or fails :mismatch(_, _) or fails :not_whole or fails :overflow

  @count_in(:rate(:byte, :second), rounding)
}

// A Duration counts microseconds, so anything finer needs a rounding. It holds at most 2^60 of
// them.
pub fn Quantity.to_duration(self, rounding: Round? = none) -> Duration fails Error {
  claim (fails :mismatch(_, _)) == (@dimension != :duration)
  claim (fails :not_whole) == @needs_rounding(:duration(:microsecond), rounding)
  claim if succeeds {
    @counts_as(result.micros(), :duration(:microsecond), rounding)
  }

  claim if fails :overflow {
    every duration: Duration {
      not @counts_as(duration.micros(), :duration(:microsecond), rounding)
    }
  }

  claim succeeds or fails :mismatch(_, _) or fails :not_whole or fails :overflow

  Duration.checked_from_micros(@count_in(:duration(:microsecond), rounding)) else fail :overflow
}

pub fn Quantity.from_duration(duration: Duration) -> Quantity {
  claim result.dimension == :duration
  claim result.exact() == amount(duration.micros(), :duration(:microsecond))

  Quantity.of(duration.micros(), :duration(:microsecond)) catch _ { never }
}

// Returns the exact value in a unit of the caller's choice, as a fraction if it has to be.
pub fn Quantity.text_in(self, unit: Unit) -> Text fails Error {
  claim fails == (@dimension != unit.dimension())
  claim if fails {
    fails :mismatch(_, _)
  } else {
    meaning(result) == :quantity(@exact(), unit, false)
  }

  @check_dimension(unit.dimension())
  printing.text_in(@value, unit)
}

// This lets a Quantity be interpolated, and be a field of a record that's read from JSON.
pub Quantity is Shown, FromText {
  misfit = "must be a quantity, such as 1.5 GiB or 250 ms, that's in range and can be held exactly"

  fn read(text: Str) -> Quantity? {
    claim if result is some(found) { found.is_written_as(text) }
    claim every given: Quantity {
      if given.is_written_as(text) { result == given }
    }

    parse(text) catch _ { none }
  }

  // Returns the exact value, in the unit that gives the shortest text. It's a fraction, such as
  // "1/3 s", only if no unit gives a decimal that ends.
  fn text(self) -> Text {
    claim @is_written_as(result)

    printing.text_in(@value, printing.shortest_unit(@value, @dimension))
  }
}

fn Quantity.check_dimension(self, wanted: Dimension) fails Error {
  if @dimension != wanted { fail :mismatch(@dimension, wanted) }
}

// The claims are written in terms of these definitions.

// The value, in bytes and seconds.
spec fn Quantity.exact(self) -> Fraction { @value.exact() }

spec fn Quantity.is_written_as(self, text: [u8]) -> Bool {
  meaning(text) is :quantity(value, unit, false)
    and value == @exact()
    and unit.dimension() == @dimension
}

// What so many of a unit are worth, in bytes and seconds.
spec fn amount(count: Int, unit: Unit) -> Fraction { scale_of(unit).amount(count) }

spec fn Quantity.counts_as(self, count: Int, unit: Unit, rounding: Round?) -> Bool {
  @exact().over(worth(unit)).rounds_to(count, rounding)
}

spec fn Quantity.has_no_count(self, unit: Unit, rounding: Round?) -> Bool {
  every count: Int { not @counts_as(count, unit, rounding) }
}

spec fn Quantity.needs_rounding(self, unit: Unit, rounding: Round?) -> Bool {
  @dimension == unit.dimension() and rounding is none and not @exact().over(worth(unit)).is_whole()
}

// Two quantities are == exactly when their dimensions and values are.
pub proof fn equal_by_value(a: Quantity, b: Quantity) {
  claim (a == b) == (a.dimension == b.dimension and a.exact() == b.exact())

  number.equal_by_value(a.value, b.value)
}
