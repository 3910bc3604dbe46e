// The wording of errors and refusals. That of a refused declaration is in declarations.tests.
import json { Json }
import quantity { Quantity, Refusal, Setting, SizeUnit, TimeUnit, Unit, parse }
import ./helpers { message, reason }

fn bytes_message(text: Str) -> Text {
  _ = parse(text).to_bytes() catch e { return "{e}" }
  "no error"
}

test bytes_message {
  "1.5 Gb" => "unknown unit Gb"
  "1.5 ms" => "mismatched dimensions: duration and size"
  "1,5 GB" => "expected a number such as 12, 1.5 or 1/3, and then a unit"
  "1.5 B"  => "the value isn't a whole number of units, and no rounding was chosen"
  "8 EiB"  => "the value is too large, too small or too precise"
  "1/7 B"  => "the value can't be held exactly, like a seventh, or an amount per week with no factor of seven"
  "1/0 B"  => "division by zero"
}

const inexact =
  "the value can't be held exactly, like a seventh, or an amount per week with no factor of seven"

test "parsing and arithmetic say why an amount per week is inexact" {
  expect (parse("100 GB/w").text() catch error { "{error}" }) == inexact
  expect (parse("1 GB").div(parse("7 MB/s")).text() catch error { "{error}" }) == inexact
}

test "each call gives the same words for a seventh" (count: i32, size: SizeUnit) {
  if count % 7 == 0 { return }
  (amount, weekly) = (Quantity.of(count, :size(size)), Unit.rate(size, :week))
  for words in [
    parse("{count} {weekly}").text() catch error { "{error}" },
    Quantity.of(count, weekly).text() catch error { "{error}" },
    amount.div(parse("7 d")).text() catch error { "{error}" },
    amount.div_round(parse("1 w"), :floor, weekly).text() catch error { "{error}" },
  ] {
    expect words == inexact
  }
}

data Cache is Json { size: Quantity }

fn json_message(size: Str) -> Text {
  _ = json.decode<Cache>(`{"size":"` + size + `"}`) catch e { return "{e}" }
  "no error"
}

// A format has just one message for a field, so it has to cover every reason for a refusal.
test "JSON's error names the rule that the text broke" {
  text = each("1,5 GB", "1 Gb", "1/0 B", "1/7 s", "1e200 B", "1.{"1".repeat(50)} s", "1.5 GiB")
  _ = parse(text) catch e {
    rule = match e {
      :bad_number | :unknown_unit(_) | :division_by_zero => "must be a quantity"
      :inexact => "held exactly"
      :overflow => "in range"
      :mismatch(_, _) | :not_whole => panic("parse doesn't convert")
    }

    expect json_message(text).contains(rule)
    return
  }

  expect json_message(text) == "no error"
}

fn memory_message(text: Str) -> Text {
  message(Setting("memory", :size), text).trim_prefix("setting memory can't be ")
}

test memory_message {
  "1,5 GB"  => `"1,5 GB": expected a size, written with a number such as 12, 1.5 or 1/3`
  ""        => `"": expected a size, written with a number such as 12, 1.5 or 1/3`
  "512mb"   => `512mb: expected a size, and not the unknown unit mb`
  "30s"     => `30s: expected a size, and not a duration`
  "4096"    => `4096: expected a size, and not a plain number`
  "1/0 B"   => `"1/0 B": expected a size, and not a division by zero`
  "1e200 B" => `"1e200 B": expected a size that isn't too large, too small or too precise to hold`
  "1/7B"    => `1/7B: expected a size that can be held exactly, as an integer times powers of 2, 3 and 5`
  "1\n2"    => `"1\x0a2": expected a size, written with a number such as 12, 1.5 or 1/3`
}

test "a message shows only the start of a long text, and the refusal keeps all of it" {
  (memory, text) = (Setting("memory", :size), "{"9".repeat(2000)}B")
  expect memory.read(text) fails Refusal { reason: :overflow, text: kept, .. } and kept == text
  expect message(memory, text)
    == "setting memory can't be \"{"9".repeat(1000)}...\": expected a size that isn't too large, too small or too precise to hold"
}

test "a message quotes a bound as it was declared" {
  upload = Setting("upload", :rate, least: "1000000 bps", most: "25 Mbps")
  expect message(upload, "4 MB/s") == `setting upload can't be "4 MB/s": expected at most "25 Mbps"`
  expect message(upload, "1 B/s")
    == `setting upload can't be "1 B/s": expected at least "1000000 bps"`
  expect message(upload, "1 GB/5min")
    == `setting upload can't be "1 GB/5min": expected at most "25 Mbps"`
  expect message(Setting("keep", :duration, bare_unit: :duration(:week), most: "8 w"), "63d")
    == `setting keep can't be 63d: expected at most "8 w"`
}

test "a message quotes a step as it was declared" {
  buffer = Setting("buffer", :size, least: "4 KiB", most: "1 GiB", step: "4 KiB")
  expect message(buffer, "1 MB")
    == `setting buffer can't be "1 MB": expected a whole number of steps of "4 KiB"`
}

test "a plain number has bounds and a step, and its messages say so" {
  workers = Setting("workers", :number, least: "1", most: "64", step: "1")
  expect workers.read("1e1").text() == "10"
  expect message(workers, "2.5")
    == "setting workers can't be 2.5: expected a whole number of steps of 1"
  expect message(workers, "65").ends_with("expected at most 64")
  expect message(workers, "4 B").ends_with("expected a plain number, and not a size")
  expect message(workers, "22/7").ends_with(
    "expected a plain number that can be held exactly, as an integer times powers of 2, 3 and 5"
  )
}

const held_exactly =
  "that can be held exactly, such as a decimal amount per second, minute, hour or day"

test "a setting says what to write in place of an inexact amount per week" {
  quota = Setting("quota", :rate)
  expect message(quota, "100 GB/w")
    == `setting quota can't be "100 GB/w": expected a rate ` + held_exactly
  expect quota.read("14.3 GB/d") == parse("14.3 GB/d")
  expect message(Setting("calls", :frequency), "1/w")
    .ends_with("expected a frequency {held_exactly}")
  expect message(Setting("wait", :duration), "22/7 s").ends_with(
    "expected a duration that can be held exactly, as an integer times powers of 2, 3 and 5"
  )
}

// With no unit of size, the amount is a frequency's.
test "any inexact amount per period is told what to write, and that's accepted" (
  amount: i32,
  places: u8,
  size: SizeUnit?,
  count: u8,
  period: TimeUnit,
) {
  (setting, kind, symbol) = if size is some(unit) {
    (Setting("any", :rate), "rate", unit.symbol)
  } else {
    (Setting("any", :frequency), "frequency", "")
  }

  decimal = "{amount}e-{places % 20} {symbol}"
  for text in ["{decimal}/w", "{decimal}/{count}{period.symbol}"] {
    if reason(setting, text) != :inexact { continue }
    expect message(setting, text).ends_with("expected a {kind} {held_exactly}")
  }

  for advised in ["second", "minute", "hour", "day"] {
    expect setting.read("{decimal}/{advised}") succeeds
  }
}

const how_to_write_parts = "expected a duration such as 1h30m, where each part is a decimal number and a unit, and each unit is smaller than the one before"

test "a badly written duration is told how to write its parts" {
  timeout = Setting("timeout", :duration)
  expect message(timeout, "30m1h") == "setting timeout can't be 30m1h: {how_to_write_parts}"
  expect reason(timeout, "30m1h") == :unknown_unit("m1h")
  expect message(timeout, each("1h30", "1w1w", "1 hour and 30 minutes", "1h0", "1h9"))
    .ends_with(how_to_write_parts)

  // The digit is beyond what a message shows of the text.
  expect message(timeout, "1 {"h".repeat(2000)}1").ends_with(how_to_write_parts)
}

test "a duration whose first part has no unit is told how to write a number" {
  expect message(Setting("timeout", :duration), "1 30m")
    == `setting timeout can't be "1 30m": expected a duration, written with a number such as 12, 1.5 or 1/3`
}

table Joiner | spelled: Str {
  nothing    | ""
  space      | " "
  comma      | ", "
  plus       | "+"
  word       | " and "
}

type LaterParts = List<(Joiner, u16, TimeUnit)> where 1 <= it.size <= 3

test "parts in real units are either read, or told how to be written" (
  first: TimeUnit,
  later: LaterParts,
  is_spelled_out: Bool,
  lacks_last_unit: Bool,
) {
  var text = "1{first.symbol}"
  for at, (joiner, count, unit) in later {
    text += "{joiner.spelled}{count}"
    if lacks_last_unit and at == later.size - 1 { break }
    text += if is_spelled_out { " {unit.name}s" } else { Text(unit.symbol) }
  }

  timeout = Setting("timeout", :duration, bare_unit: each(none, :duration(:second)))
  expect reason(timeout, text) is none or message(timeout, text).ends_with(how_to_write_parts)
}

test "a message names an unknown unit, unless it's a duration's badly written parts" {
  timeout = Setting("timeout", :duration)
  expect message(timeout, "2 months")
    .ends_with("expected a duration, and not the unknown unit months")
  expect message(timeout, "1h٣").ends_with(`expected a duration, and not the unknown unit "h٣"`)
  expect message(Setting("memory", :size), "1h30m")
    .ends_with("expected a size, and not the unknown unit h30m")
  expect message(Setting("any", each(:number, :rate, :frequency)), "1h30m")
    .ends_with(", and not the unknown unit h30m")
  expect (parse("30m1h").text() catch error { "{error}" }) == "unknown unit m1h"
}
