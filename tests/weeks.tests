// Weeks, as the package's users see them.
import json { Json }
import quantity { BadDeclaration, Quantity, Reason, Setting, SizeUnit, TimeUnit, Unit, parse }
import ./helpers { reason }

const weeks: Unit = :duration(:week)

test "a duration in weeks" {
  expect parse(each("2w", "2 w")) == parse("14 d")
  expect parse("2w").to_nanoseconds() == 1_209_600_000_000_000
  expect parse("1.5 w") == parse("252 h") and parse("1/2 w") == parse("84 h")
  expect parse("-1w") == parse("-7 d") and parse("1/7 w") == parse("1 d")
}

test "only w is a week, and months and years stay unknown" {
  (number, symbol) =
    each(("2", "W"), ("2", "wk"), ("2 ", "weeks"), ("1", "w2d"), ("1", "mo"), ("1", "y"))
  expect parse(number + symbol) fails :unknown_unit(named) and named == symbol
}

test "a week as a period, and in arithmetic" {
  expect parse("70 GB/w") == parse("10 GB/d") and parse("168/w") == parse("1/h")
  expect parse("70 GB/w").mul(parse("2w")) == parse("140 GB")
  expect parse("1w").add(parse("12 h")) == parse("180 h")
  expect parse("1w").add(parse("1 GB")) fails :mismatch(:duration, :size)
}

test "a quantity is made, counted and written in weeks" {
  expect Quantity.of(3, weeks) == parse("21 d")
  expect parse("21 d").count_in(weeks) == 3 and parse("21 d").text_in(weeks) == "3 w"
  expect parse("10.5 d").text_in(weeks) == "1.5 w"
  expect parse("10.5 d").count_in(weeks) fails :not_whole
  expect parse("10.5 d").count_in(weeks, :floor) == 1
  expect parse("10.5 d").count_in(weeks, :ceiling) == 2
  expect parse("1 d").text_in(weeks) == "1/7 w" and parse("-8 h").text_in(weeks) == "-1/21 w"
}

test "and per week" {
  expect Quantity.of(70, :rate(:gigabyte, :week)) == parse("10 GB/d")
  expect parse("1.5 GB/d").text_in(:rate(:gigabyte, :week)) == "10.5 GB/w"
  expect parse("1/h").count_in(:frequency(:week)) == 168
}

test "a count of weeks is rounded as it's asked, when it's negative or a tie" {
  expect parse("-10 d").count_in(weeks, :floor) == -2
  expect parse("-10 d").count_in(weeks, :down) == -1
  expect parse("3.5 d").count_in(weeks, :half_even) == 0
  expect parse("10.5 d").count_in(weeks, :half_even) == 2
}

test "an amount per week is written as a fraction if it has to be" {
  expect parse("1/3 B/d").text_in(:rate(:byte, :week)) == "7/3 B/w"
}

test "a quotient is rounded to weeks" {
  expect parse("1050 GB").div_round(parse("100 GB/d"), :ceiling, weeks) == parse("14 d")
}

test "an amount per week is inexact unless seven divides it, as one over seven days is" {
  weekly: Unit = :rate(:gigabyte, :week)
  expect parse("100 GB").div(parse("7 d")) fails :inexact
  expect parse(each("100 GB/w", "1/w", "1/3 B/w", "1e200 B/w")) fails :inexact
  expect Quantity.of(100, weekly) fails :inexact
  expect parse("100 GB").div_round(parse("1 w"), :floor, weekly) fails :inexact
  expect parse("141 GB").div_round(parse("2 w"), :floor, weekly) == parse("70 GB/w")
}

test "only the value has to be in range, and not its count of weeks or per week" {
  (largest, seven_times) = ("{i128.max_value()}", "1190988284223284622121811126011188740089")
  expect parse("{largest}/d").text_in(:frequency(:week)) == "{seven_times}/w"
  expect parse("{seven_times}/w") == parse("{largest}/d")
  expect parse("{largest}/7 w") == parse("{largest} d")
  expect parse("{largest} w") fails :overflow
}

data Backups is Json { keep: Quantity, quota: Quantity }

test "a field in JSON may be in weeks" {
  backups = json.decode<Backups>(`{"keep":"2w","quota":"70 GB/w"}`)
  expect backups == Backups { keep: parse("14 d"), quota: parse("10 GB/d") }
  expect json.encode(backups) == `{"keep":"2 w","quota":"10 GB/d"}`
}

test "a setting for a duration in weeks" {
  keep = Setting("keep", :duration, bare_unit: weeks, most: "8 w")
  expect keep.read(each("2", "2 weeks")) == parse("14 d")
  expect keep.read("1w2d12h") == parse("228 h") and keep.read("1 week 3 days") == parse("10 d")
  expect keep.read("56d") == parse("8 w") and keep.read("1/7") == parse("1 d")
  expect reason(keep, "63d") == :too_large("8 w")
  expect reason(keep, "2d1w") == :unknown_unit("d1w")
  expect reason(keep, "1w1w") == :unknown_unit("w1w")
}

test "a setting's step may be in weeks" {
  rotation = Setting("rotation", :duration, least: "1 w", step: "1 w")
  expect rotation.read("336 h") == parse("2 w")
  expect reason(rotation, "10 d") == :not_whole("1 w")
  expect reason(rotation, "0 d") == :too_small("1 w")
  expect Setting("rotation", :duration, step: "1 w", rounding: :up).read("1w1ns") == parse("2 w")
}

test "a setting's period may be weeks" {
  expect Setting("quota", :rate).read(each("140 GB/2w", "70 GB/week")) == parse("10 GB/d")
  expect Setting("calls", :frequency).read(each("336/2w", "336/2 weeks", "168/week"))
    == parse("1/h")
  expect reason(Setting("memory", :size), "2w") == :mismatch(:duration)
}

test "a setting can round an amount per week that can't be held" {
  quota =
    Setting("quota", :rate, bare_unit: :rate(:gigabyte, :week), step: "1 B/s", rounding: :floor)
  expect quota.read(each("100 GB/w", "100", "100 GB/7d")) == parse("165343 B/s")
  expect reason(quota, each("1e200 B/w", "1e-200 B/w")) == :overflow
  expect reason(Setting("quota", :rate), "100 GB/w") == :inexact
}

test "a setting reads weeks as it does seven times the days" (
  amount: i32,
  count: u8,
  rounding: Round?,
) {
  days = Int(count) * 7
  keep = Setting("keep", :duration, step: "5 d", rounding: rounding)
  quota = Setting("quota", :rate, step: "1 kB/d", rounding: rounding)
  calls = Setting("calls", :frequency, step: "1/d", rounding: rounding)
  for (setting, in_weeks, in_days) in [
    (keep, "{count}w12h", "{days}d12h"),
    (quota, "{amount} MB/{count}w", "{amount} MB/{days}d"),
    (calls, "{amount}/{count}w", "{amount}/{days}d"),
  ] {
    expect reason(setting, in_weeks) == reason(setting, in_days)
    if reason(setting, in_days) is none { expect setting.read(in_weeks) == setting.read(in_days) }
  }
}
