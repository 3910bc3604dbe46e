import ./model
import ./samples { Measure, worth_of }

test "a number over a count has its true value in any scale" (
  top: u64,
  count: u8,
  measure: Measure,
) {
  if count == 0 { return }
  unit = measure.scale()
  for (above, below) in [(1, 1), (7, 1), (1, 7)] {
    (n, d) = (i128(top) * above, i128(count) * below)
    found = true_value(:fraction("{n}", "1"), "{d}", unit)
    expect model.Ratio(found.top, found.bottom)
      == model.whole(n).div(model.whole(d)).mul(worth_of(unit))
  }
}
