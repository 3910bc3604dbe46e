// Weeks, as the package's users see them.
import json { Json }
import quantity { Quantity, Unit, parse }

const weeks: Unit = :duration(:week)

test "a duration in weeks" {
  expect parse(each("2w", "2 w")) == parse("14 d")
  expect parse("2w").to_nanoseconds() == 1_209_600_000_000_000
  expect parse("1.5 w") == parse("252 h") and parse("1/2 w") == parse("84 h")
  expect parse("-1w") == parse("-7 d") and parse("1/7 w") == parse("1 d")
}

test "only w is a week, and months and years stay unknown" {
  (number, symbol) =
    each(("2", "W"), ("2", "wk"), ("2 ", "weeks"), ("1", "w2d"), ("1", "mo"), ("1", "y"))
  expect parse(number + symbol) fails :unknown_unit(named) and named == symbol
}

test "a week as a period, and in arithmetic" {
  expect parse("70 GB/w") == parse("10 GB/d") and parse("168/w") == parse("1/h")
  expect parse("70 GB/w").mul(parse("2w")) == parse("140 GB")
  expect parse("1w").add(parse("12 h")) == parse("180 h")
  expect parse("1w").add(parse("1 GB")) fails :mismatch(:duration, :size)
}

test "a quantity is made, counted and written in weeks" {
  expect Quantity.of(3, weeks) == parse("21 d")
  expect parse("21 d").count_in(weeks) == 3 and parse("21 d").text_in(weeks) == "3 w"
  expect parse("10.5 d").text_in(weeks) == "1.5 w"
  expect parse("10.5 d").count_in(weeks) fails :not_whole
  expect parse("10.5 d").count_in(weeks, :floor) == 1
  expect parse("10.5 d").count_in(weeks, :ceiling) == 2
  expect parse("1 d").text_in(weeks) == "1/7 w" and parse("-8 h").text_in(weeks) == "-1/21 w"
}

test "and per week" {
  expect Quantity.of(70, :rate(:gigabyte, :week)) == parse("10 GB/d")
  expect parse("1.5 GB/d").text_in(:rate(:gigabyte, :week)) == "10.5 GB/w"
  expect parse("1/h").count_in(:frequency(:week)) == 168
}

test "a quotient is rounded to weeks" {
  expect parse("1050 GB").div_round(parse("100 GB/d"), :ceiling, weeks) == parse("14 d")
}

test "an amount per week is inexact unless seven divides it, as one over seven days is" {
  weekly: Unit = :rate(:gigabyte, :week)
  expect parse("100 GB").div(parse("7 d")) fails :inexact
  expect parse(each("100 GB/w", "1/w", "1/3 B/w", "1e200 B/w")) fails :inexact
  expect Quantity.of(100, weekly) fails :inexact
  expect parse("100 GB").div_round(parse("1 w"), :floor, weekly) fails :inexact
  expect parse("141 GB").div_round(parse("2 w"), :floor, weekly) == parse("70 GB/w")
}

test "only the value has to be in range, and not its count of weeks or per week" {
  (largest, seven_times) = ("{i128.max_value()}", "1190988284223284622121811126011188740089")
  expect parse("{largest}/d").text_in(:frequency(:week)) == "{seven_times}/w"
  expect parse("{seven_times}/w") == parse("{largest}/d")
  expect parse("{largest}/7 w") == parse("{largest} d")
  expect parse("{largest} w") fails :overflow
}

data Backups is Json { keep: Quantity, quota: Quantity }

test "a field in JSON may be in weeks" {
  backups = json.decode<Backups>(`{"keep":"2w","quota":"70 GB/w"}`)
  expect backups == Backups { keep: parse("14 d"), quota: parse("10 GB/d") }
  expect json.encode(backups) == `{"keep":"2 w","quota":"10 GB/d"}`
}
