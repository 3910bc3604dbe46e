// The values that a setting allows: its dimension, its bounds, its step and its rounding.
import quantity { Dimension, Refusal, Setting, Unit, parse }
import ./helpers { reason }

test "a setting reads ordinary text of its dimension, and no other" (count: i32, unit: Unit) {
  for dimension in Dimension.all {
    (setting, text) = (Setting("any", dimension), "{count} {unit}")
    if dimension != unit.dimension() {
      expect reason(setting, text) == :mismatch(unit.dimension())
    } else if unit is :rate(_, :week) | :frequency(:week) and count % 7 != 0 {
      expect reason(setting, text) == :inexact
      expect parse(text) fails :inexact
    } else {
      expect setting.read(text) == parse(text)
    }
  }
}

test "a wrong dimension is reported before any fault of the value" {
  text = each("30s", "1/7 s", "1/0 s", "1e200 s", "1/{"7".repeat(1001)} s")
  expect reason(Setting("memory", :size), text) == :mismatch(:duration)
}

test "a refusal says which setting, which text and why" {
  expect Setting("memory", :size).read(" 1 Gb") fails Refusal {
    name: "memory",
    dimension: :size,
    text: " 1 Gb",
    reason: :unknown_unit("Gb"),
  }
}

test "bounds are inclusive, and come after an overflow" {
  buffer = Setting("buffer", :size, least: "4 KiB", most: "1 GiB")
  expect buffer.read("4096 B") == parse("4 KiB") and buffer.read("1 GiB") == parse("1 GiB")
  expect reason(buffer, each("32767 bit", "0 B", "-8 KiB")) == :too_small("4 KiB")
  expect reason(buffer, "1073741824.001 B") == :too_large("1 GiB")
  expect reason(buffer, each("1e200 B", "1e-200 B", "1{"0".repeat(200)}/7 B")) == :overflow
}

test "with no step, nothing need be whole" {
  expect Setting("buffer", :size, most: "1 B").read("0.1 bit") == parse("0.1 bit")
}

test "bounds apply to a value that can't be held" {
  pause = Setting("pause", :duration, least: "3 s", most: "3.15 s")
  expect reason(pause, each("20/7 s", "-22/7 s")) == :too_small("3 s")
  expect reason(pause, "22/7 s") == :inexact
  expect reason(pause, "23/7 s") == :too_large("3.15 s")
}

fn paged(rounding: Round?) -> Setting {
  Setting("buffer", :size, least: "4 KiB", most: "1 GiB", step: "4 KiB", rounding: rounding)
}

test "a value has to be a whole number of steps, unless the setting rounds" {
  expect reason(paged(none), "1 MB") == :not_whole("4 KiB")
  expect paged(:ceiling).read("1 MB") == parse("1003520 B")
  expect paged(:ceiling).read("1073741823 B") == parse("1 GiB")
}

test "bounds apply before the step and its rounding" {
  buffer = paged(each(none, :ceiling, :floor))
  expect buffer.read("4 KiB") == parse("4 KiB") and buffer.read("1 GiB") == parse("1 GiB")
  expect reason(buffer, "1 B") == :too_small("4 KiB")
  expect reason(buffer, "1073741825 B") == :too_large("1 GiB")
  expect reason(buffer, "1e200 B") == :overflow
}

test "a value is rounded from its true value, if that's in range" {
  wait = Setting("wait", :duration, step: "1 s", rounding: :half_even)
  expect wait.read("2.5 s") == parse("2 s") and wait.read("-3.5 s") == parse("-4 s")
  expect wait.read("22/7 s") == parse("3 s")

  // This is so little over 2.5 s that rounding it to nanoseconds first would make it a tie.
  expect wait.read("17500000000001/7000000000000 s") == parse("3 s")
  expect reason(wait, each("1e-200 s", "1/7{"0".repeat(200)} s")) == :overflow
}

test "with no rounding, a value that can't be held is inexact" {
  expect reason(Setting("wait", :duration, step: "1 s"), "22/7 s") == :inexact
}

test "a step needn't be a product of twos, threes and fives" {
  expect Setting("keep", :duration, step: "7 d").read("336 h") == parse("14 d")
  expect reason(Setting("keep", :duration, step: "7 d"), "10 d") == :not_whole("7 d")
  expect Setting("keep", :duration, step: "7 d", rounding: :up).read("8 d") == parse("14 d")
}

test "a setting's step may be in weeks" {
  rotation = Setting("rotation", :duration, least: "1 w", step: "1 w")
  expect rotation.read("336 h") == parse("2 w")
  expect reason(rotation, "10 d") == :not_whole("1 w")
  expect reason(rotation, "0 d") == :too_small("1 w")
  expect Setting("rotation", :duration, step: "1 w", rounding: :up).read("1w1ns") == parse("2 w")
}

test "a setting can round an amount per week that can't be held" {
  quota =
    Setting("quota", :rate, bare_unit: :rate(:gigabyte, :week), step: "1 B/s", rounding: :floor)
  expect quota.read(each("100 GB/w", "100", "100 GB/7d")) == parse("165343 B/s")
  expect reason(quota, each("1e200 B/w", "1e-200 B/w")) == :overflow
  expect reason(Setting("quota", :rate), "100 GB/w") == :inexact
}

test "only the rounded value has to be in range, and not its count of steps" {
  fine = Setting("fine", :number, most: "1e127", step: "1e-127", rounding: each(none, :floor))
  expect fine.read("1e127") == parse("1e127")
  expect reason(Setting("fine", :number, step: "1e-127", rounding: :floor), "1/7") == :overflow
}

test "a rate with a count is rounded from its true value" {
  upload = Setting("upload", :rate, most: "25 Mbps", step: "1 B/s", rounding: :floor)
  expect upload.read("100 MB/5min") == parse("333333 B/s")
  expect upload.read("1 GB/7d") == parse("1653 B/s")
  expect reason(upload, "25000001 bps") == :too_large("25 Mbps")
  expect reason(upload, each("1e200 B/7s", "1e-200 B/7s", "1e99999999999999999999 B/7s"))
    == :overflow
}

test "a setting reads weeks as it does seven times the days" (
  amount: i32,
  count: u8,
  rounding: Round?,
) {
  days = Int(count) * 7
  keep = Setting("keep", :duration, step: "5 d", rounding: rounding)
  quota = Setting("quota", :rate, step: "1 kB/d", rounding: rounding)
  calls = Setting("calls", :frequency, step: "1/d", rounding: rounding)
  for (setting, in_weeks, in_days) in [
    (keep, "{count}w12h", "{days}d12h"),
    (quota, "{amount} MB/{count}w", "{amount} MB/{days}d"),
    (calls, "{amount}/{count}w", "{amount}/{days}d"),
  ] {
    expect reason(setting, in_weeks) == reason(setting, in_days)
    if reason(setting, in_days) is none { expect setting.read(in_weeks) == setting.read(in_days) }
  }
}

test "a duration's sum is rounded, and its parts aren't" {
  wait = Setting("wait", :duration, step: "1 s", rounding: :half_even)
  expect wait.read("1.4s 400ms") == parse("2 s")
}

fn offset(rounding: Round) -> Setting {
  Setting("offset", :duration, least: "-1 h", most: "1 h", step: "1 min", rounding: rounding)
}

test "a negative duration in parts is bounded and rounded with its sign" {
  expect offset(:floor).read("-1m30s").text() == "-120 s"
  expect offset(:down).read("-1m30s").text() == "-60 s"
  expect reason(offset(:down), "-1h1ns") == :too_small("-1 h")
}
