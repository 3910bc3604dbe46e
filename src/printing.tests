import ./model
import ./samples { Sample, preferred_units }

test "every unit that could win is tried, in the order in which it wins a tie" {
  dimension = each(Dimension.all)
  expect candidates[Int(dimension)].map(choice => choice.unit)
    == preferred_units(dimension).filter(unit => unit is not (:rate(_, :week) | :frequency(:week)))
}

test "an amount per week is never shorter than the same one per day" (
  value: Sample,
  size: SizeUnit,
) {
  pairs: List<(Unit, Unit)> = [
    (:rate(size, :week), :rate(size, :day)),
    (:frequency(:week), :frequency(:day)),
  ]
  for (weekly, daily) in pairs {
    (a, b) = (text_in(value.number(), weekly), text_in(value.number(), daily))
    expect a.size >= b.size and a.count("/") == b.count("/")
  }
}

// An estimate that was too high would rule out the shortest text, but only for a few long values.
test "no logarithm is rounded up" {
  (n, log) = each((2, log_of_two), (3, log_of_three), (5, log_of_five))
  expect model.int(10).pow(log).compare(model.int(n).pow(1 << 16)) <= 0
}

test "the estimate never has more digits than the smallest core of each width" {
  core = i128(1) << each(0..127)
  expect digits_at_least(log_at_least(core), Powers {}) <= "{core}".size
}

// Only a product that's just under a power of ten shows an estimate that's slightly too high.
test "the estimate never has more digits than a product of powers" {
  for threes in 0..64 {
    for n in 0..64 {
      for powers in [Powers { twos: n, threes }, Powers { threes, fives: n }] {
        expect digits_at_least(log_at_least(1), powers) <= powers.multiply_big(1).decimal().size
      }
    }
  }
}
