import ./src/model
import ./src/samples { Sample, outcome, ratio }

fn bytes(n: i128) -> Quantity { Quantity.of(n, :size(:byte)) }

fn seconds(n: i128) -> Quantity { Quantity.of(n, :duration(:second)) }

fn sample(dimension: Dimension, value: Sample) -> Quantity {
  Quantity { dimension, value: value.number() }
}

test "a count of a unit is worth what its symbol says" (count: i128, unit: Unit) {
  expect outcome(() => Quantity.of(count, unit).value)
    == model.whole(count).mul(model.worth(unit.text())).outcome()
}

test "binary and decimal prefixes mix exactly" {
  (gibibyte, gigabyte) = (Quantity.of(1, :size(:gibibyte)), Quantity.of(1, :size(:gigabyte)))
  expect gibibyte.add(gigabyte) == bytes(2_073_741_824)
  expect gigabyte.sub(gibibyte) == bytes(-73_741_824)
  expect gigabyte.sub(gibibyte).is_negative() and gigabyte.sub(gigabyte).is_zero()
  expect gibibyte.compare(gigabyte) == 1
}

test "a size, a rate and a duration each follow from the other two" {
  size = Quantity.of(45, :size(:gigabyte))
  rate = Quantity.of(100, :rate(:megabit, :second))
  duration = Quantity.of(1, :duration(:hour))
  expect size.div(rate) == duration
  expect size.div(duration) == rate
  expect rate.mul(duration) == size
}

test "mismatched dimensions are reported, even for zeros" {
  n = each(0, 1)
  expect bytes(n) != seconds(n)
  expect bytes(n).add(seconds(n)) fails :mismatch(:size, :duration)
  expect bytes(n).sub(seconds(n)) fails :mismatch(:size, :duration)
  expect bytes(n).compare(seconds(n)) fails :mismatch(:size, :duration)
  expect bytes(n).mul(bytes(n)) fails :mismatch(:size, :size)
  expect seconds(n).div(bytes(n)) fails :mismatch(:duration, :size)
}

test "arithmetic agrees with the model" (first: Sample, second: Sample) {
  (a, b) = (sample(:number, first), sample(:number, second))
  (x, y) = (ratio(a.value), ratio(b.value))
  expect outcome(() => a.add(b).value) == x.add(y).outcome()
  expect outcome(() => a.sub(b).value) == x.sub(y).outcome()
  expect outcome(() => a.mul(b).value) == x.mul(y).outcome()
  if not b.is_zero() { expect outcome(() => a.div(b).value) == x.div(y).outcome() }
  expect a.compare(b) == x.compare(y)
}
