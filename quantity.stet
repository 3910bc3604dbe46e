// Exact sizes, durations and rates, such as 1.5 GiB, 0.25 ms and 100 Mbit/s.
//
// Nothing here uses floating point, and nothing is rounded unless the caller says which way.

pub module

import ./src/errors
import ./src/number { Number }
import ./src/units { scale_of }

pub type Error = errors.Error
pub type Dimension = units.Dimension
pub type Unit = units.Unit
pub type SizeUnit = units.SizeUnit
pub type TimeUnit = units.TimeUnit

// A value and its dimension. It doesn't remember a unit, so 1 KiB == 1024 B.
pub type Quantity { pub readonly dimension: Dimension, value: Number }

pub Quantity is Equal

// Returns so many of a unit, as in `Quantity.of(4, :size(:kibibyte))`.
pub fn Quantity.of(count: i128, unit: Unit) -> Quantity fails Error {
  claim if succeeds { result.dimension == unit.dimension() }

  Quantity { dimension: unit.dimension(), value: Number.of(count, scale_of(unit)) }
}

pub fn Quantity.is_zero(self) -> Bool { @value.is_zero() }

pub fn Quantity.is_negative(self) -> Bool { @value.core < 0 }

pub fn Quantity.neg(self) -> Quantity { Quantity { ..self, value: @value.neg() } }

pub fn Quantity.add(self, other: Quantity) -> Quantity fails Error {
  claim (fails :mismatch(_, _)) == (@dimension != other.dimension)
  claim if succeeds { result.dimension == @dimension }

  @check_dimension(other.dimension)
  Quantity { ..self, value: @value.add(other.value) }
}

pub fn Quantity.sub(self, other: Quantity) -> Quantity fails Error {
  claim (fails :mismatch(_, _)) == (@dimension != other.dimension)
  claim if succeeds { result.dimension == @dimension }

  @add(other.neg())
}

// Returns -1, 0 or 1, as this quantity is less than, equal to or greater than the other.
pub fn Quantity.compare(self, other: Quantity) -> Int fails Error {
  claim (fails :mismatch(_, _)) == (@dimension != other.dimension)

  @check_dimension(other.dimension)
  @value.compare(other.value)
}

// Multiplies, as when a rate times a duration gives a size.
pub fn Quantity.mul(self, other: Quantity) -> Quantity fails Error {
  claim (fails :mismatch(_, _)) == (units.product(@dimension, other.dimension) is none)
  claim if succeeds {
    units.product(@dimension, other.dimension) == result.dimension
  }

  dimension =
    units.product(@dimension, other.dimension) else fail :mismatch(@dimension, other.dimension)

  Quantity { dimension, value: @value.mul(other.value) }
}

// Divides exactly, as when a size over a rate gives a duration. A quotient such as a seventh fails
// with `:inexact`, so use `div_round` where the divisor could be anything.
pub fn Quantity.div(self, other: Quantity) -> Quantity fails Error {
  claim (fails :mismatch(_, _)) == (units.quotient(@dimension, other.dimension) is none)
  claim if succeeds {
    units.quotient(@dimension, other.dimension) == result.dimension
  }

  dimension =
    units.quotient(@dimension, other.dimension) else fail :mismatch(@dimension, other.dimension)

  Quantity { dimension, value: @value.div(other.value) }
}

fn Quantity.check_dimension(self, wanted: Dimension) fails Error {
  if @dimension != wanted { fail :mismatch(@dimension, wanted) }
}
