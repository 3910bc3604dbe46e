// The forms of text that a setting reads, beyond those that `parse` does.
import quantity { Dimension, Setting, parse }
import ./helpers { reason }

test "a bare number is in the setting's unit" {
  timeout = Setting("timeout", :duration, bare_unit: :duration(:millisecond))
  expect timeout.read(each("1500", " +1.5e3 ", "4500/3", "1.5 s")) == parse("1.5 s")
  expect timeout.read("-1") == parse("-1 ms")

  // The number alone would be out of range.
  expect timeout.read("1e130") == parse("1e127 s")
}

test "with no unit declared, a bare number is a mismatch, except as a plain number" {
  text = each("4096", "0")
  expect reason(Setting("any", each(:size, :duration, :rate, :frequency)), text)
    == :mismatch(:number)
  expect Setting("workers", :number).read(text) == parse(text)
}

test "with base 1024, a size's letters are binary, and MB is still decimal" {
  memory = Setting("memory", :size, bare_unit: :size(:byte), base: 1024)
  expect memory.read(each("512m", "512M", "512Mi")).to_bytes() == 536_870_912
  expect memory.read("1.5g").to_bytes() == 1_610_612_736
  expect memory.read("4096").to_bytes() == 4096
  expect memory.read("512MB").to_bytes() == 512_000_000
  expect reason(memory, "512mb") == :unknown_unit("mb")
  expect reason(memory, each("30s", "1/7 s", "512min")) == :mismatch(:duration)
}

test "a size's letters are decimal with base 1000, and refused with no base" {
  (disk, plain) = (Setting("disk", :size, base: 1000), Setting("plain", :size))
  expect disk.read("512m").to_bytes() == 512_000_000
  expect disk.read("512Mi").to_bytes() == 536_870_912
  expect reason(disk, each("4096", "0")) == :mismatch(:number)
  expect plain.read("512Mi").to_bytes() == 536_870_912
  expect reason(plain, "512m") == :mismatch(:duration)
  expect reason(plain, "512M") == :unknown_unit("M")
}

test "each short suffix is worth what it says" {
  base = each(1000, 1024)
  memory = Setting("memory", :size, base: base)
  for at, letter in ["k", "m", "g", "t"] {
    expect memory.read("1{letter}").to_bytes() == base.pow(at + 1)
    expect memory.read("1 {letter.upper_ascii()}").to_bytes() == base.pow(at + 1)
  }

  for prefix in ["Ki", "Mi", "Gi", "Ti", "Pi", "Ei", "Zi", "Yi"] {
    expect memory.read("2{prefix}") == parse("2 {prefix}B")
  }
}

test "a unit of time may be spelled out wherever the dimension takes one" {
  (name, symbol) = each(
    ("nanosecond", "ns"),
    ("microsecond", "us"),
    ("millisecond", "ms"),
    ("second", "s"),
    ("minute", "min"),
    ("hour", "h"),
    ("day", "d"),
    ("week", "w"),
  )
  word = each(name, "{name}s")
  expect Setting("wait", :duration).read("1e2 {word}") == parse("100 {symbol}")
  expect Setting("upload", :rate).read("21 Mbit/{word}") == parse("21 Mbit/{symbol}")
  expect Setting("calls", :frequency).read("700/{word}") == parse("700/{symbol}")
}

test "a misspelled unit is unknown, and so is a form of another dimension" {
  (dimension, symbol): (Dimension, Str) = each(
    (:size, "ki"),
    (:size, "i"),
    (:size, "P"),
    (:size, "kk"),
    (:size, "seconds"),
    (:duration, "Mi"),
    (:duration, "Seconds"),
    (:duration, "secondss"),
    (:duration, "mins"),
    (:duration, "wk"),
    (:duration, "Weeks"),
    (:duration, "months"),
    (:duration, "years"),
    (:size, "weeks"),
    (:rate, "Mi/s"),
    (:rate, "Mbps/second"),
    (:rate, "MB/ second"),
    (:rate, "/minute"),
    (:frequency, "MB/minute"),
    (:frequency, "minutes"),
    (:number, "k"),
  )
  setting = Setting("any", dimension, base: if dimension == :size { 1024 } else { none })
  expect reason(setting, "5 {symbol}") == :unknown_unit(symbol)
}

test "a frequency's period may have a count" {
  calls = Setting("calls", :frequency)
  expect calls.read(each("100/5s", "100 /5 s", "1e2/05 seconds", "200/2/5s", "100/5/s"))
    == parse("20/s")
  expect calls.read("1000/15 min") == parse("4000/h")
  expect calls.read("100/minute") == parse("6000/h")
  expect calls.read("1.5/5s") == parse("0.3/s")
  expect calls.read("-7/7d") == parse("-1/d")
  expect reason(calls, each("100/0s", "0/0s", "1.5/00s", "1/0/5s", "1e200/0s")) == :division_by_zero
  expect reason(calls, "100/7s") == :inexact
  expect reason(calls, "20 s") == :mismatch(:duration)
}

test "100/5s is a duration, except in a setting for a frequency" {
  expect Setting("wait", :duration).read("100/5s") == parse("20 s")
  expect reason(Setting("upload", :rate), "100/5s") == :mismatch(:duration)
  expect Setting("calls", :frequency, bare_unit: :frequency(:hour)).read("100/5") == parse("20/h")
}

test "a rate's period may have a count" {
  upload = Setting("upload", :rate, most: "25 Mbps")
  expect upload.read("100 MB/5min") == parse("1.2 GB/h")
  expect upload.read("25 Mbit/s") == parse("25 Mbps")
  expect reason(upload, "1 GB/7d") == :inexact
  expect reason(upload, "1 GB/0d") == :division_by_zero
  expect reason(upload, each("1 GB/5min", "100 GB/7s")) == :too_large("25 Mbps")
}

test "a rate with a count may be a fraction, and have its period spelled out" {
  rate = Setting("rate", :rate)
  expect rate.read("90 Mbit/3 minutes").text() == "225 MB/h"
  expect rate.read("7/3 GB/2w").text() == "1/6 GB/d"
  expect reason(rate, "1/3 GB/2w") == :inexact
}

test "a setting's period may be weeks" {
  expect Setting("quota", :rate).read(each("140 GB/2w", "70 GB/week")) == parse("10 GB/d")
  expect Setting("calls", :frequency).read(each("336/2w", "336/2 weeks", "168/week"))
    == parse("1/h")
  expect reason(Setting("memory", :size), "2w") == :mismatch(:duration)
}

test "a count is whole, and comes straight after the slash" {
  symbol = each("MB/ 5min", "MB /5min", "MB/2.5s", "MB/-5s", "MB/1e1s", "MB/5", "MB/5/5s", "bps/5s")
  expect reason(Setting("upload", :rate), "1 {symbol}") == :unknown_unit(symbol)
  expect reason(Setting("calls", :frequency), "100/ 5s") == :unknown_unit("/ 5s")
  expect reason(Setting("calls", :frequency), "100/2.5s") == :bad_number
}

test "only the quotient of a number and its count has to be in range" {
  (upload, zeros) = (Setting("upload", :rate), "0".repeat(20_000))
  expect upload.read(each("1e20000 B/1{zeros}s", "7{zeros} B/{zeros}7{zeros}s")) == parse("1 B/s")
  expect upload.read("0e99999999999999999999 B/7s") == parse("0 B/s")
}

test "a number and its count are terms of a fraction, with up to 1000 significant digits" {
  (upload, long, too_long) = (Setting("upload", :rate), "7".repeat(1000), "7".repeat(1001))
  expect upload.read("{long} B/{long}s") == parse("1 B/s")
  expect reason(upload, "{too_long} B/{too_long}s") == :overflow
  expect reason(upload, each("1/{too_long} B/0s", "1/0 B/{too_long}s")) == :division_by_zero
}

test "in a duration, m is always a minute, which a least can catch" {
  expect Setting("keep", :duration).read("1m").text() == "60 s"
  expect reason(Setting("keep", :duration, least: "1 d"), "1m") == :too_small("1 d")
}

test "a duration's parts are summed" {
  timeout = Setting("timeout", :duration, bare_unit: :duration(:second))
  expect timeout.read(each("1h30m", "1 hour 30 minutes", " +1h\t30 m ")) == parse("5400 s")
  expect timeout.read("1h 90m") == parse("9000 s")
  expect timeout.read("168h0m0s") == parse("7 d")
  expect timeout.read("-1m30.5s") == parse("-90.5 s")
  expect timeout.read(each("1 min 30.5 s", "1.m30s500ms", "1.5m.5s")) == parse("90.5 s")
  expect timeout.read("1d1h1m1s1ms1µs1ns") == parse("90061.001001001 s")
  expect timeout.read("-0h0m") == parse("0 s")
  expect timeout.read("90") == parse("90 s") and timeout.read("100/5s") == parse("20 s")
}

test "a duration's bare unit, parts and bound may be in weeks" {
  keep = Setting("keep", :duration, bare_unit: :duration(:week), most: "8 w")
  expect keep.read(each("2", "2 weeks")) == parse("14 d")
  expect keep.read("1w2d12h") == parse("228 h") and keep.read("1 week 3 days") == parse("10 d")
  expect keep.read("56d") == parse("8 w") and keep.read("1/7") == parse("1 d")
  expect reason(keep, "63d") == :too_large("8 w")
  expect reason(keep, "2d1w") == :unknown_unit("d1w")
  expect reason(keep, "1w1w") == :unknown_unit("w1w")
}

test "a duration's badly written parts are refused as they are by parse" {
  (number, symbol) = each(
    ("30", "m1h"),
    ("1", "h1h"),
    ("1", "m1min"),
    ("1", "h30"),
    ("1", "h-30m"),
    ("1", "h+30m"),
    ("1", "h,30m"),
    ("1", "h.m"),
    ("1", "h m"),
    ("1", "h3e1m"),
    ("1e0", "h30m"),
    ("1/2", "h30m"),
    ("1", "h1/2m"),
    ("1", "h30B"),
  )
  timeout = Setting("timeout", :duration, bare_unit: :duration(:second))
  expect reason(timeout, number + symbol) == :unknown_unit(symbol)
  expect reason(timeout, each("1 30m", "- 1h30m", "h30m")) == :bad_number
}

test "only a duration's setting reads parts" {
  expect parse("1h30m") fails :unknown_unit("h30m")
  expect reason(Setting("any", each(:number, :size, :rate, :frequency)), "1h30m")
    == :unknown_unit("h30m")
}

test "only a duration's sum has to be in range, however long its parts are" {
  (wait, size) = (Setting("wait", :duration), each(50, 200, 20_000))
  (nines, zeros) = ("9".repeat(size), "0".repeat(size))
  expect wait.read("0.999{nines}s 0.{zeros[1..]}1ms") == parse("1 s")
  expect wait.read("{"9".repeat(100)}s 1000ms") == parse("1e100 s")
  expect reason(wait, each("1s 0.{zeros}1ms", "1{zeros}h 1s")) == :overflow
}
