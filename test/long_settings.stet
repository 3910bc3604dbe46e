// Reads texts of ten million digits in each of a setting's forms. That takes about a second, and
// would take hours if the time grew with the square of the size.
import quantity { Reason, Setting }

const size = 10_000_000

fn check_value(setting: Setting, text: Str, expected: Str) {
  found = setting.read(text).text()
  if found != expected {
    panic("{setting.name}: expected {expected}, but found {found}")
  }
}

fn check_refused(setting: Setting, text: Str, expected: Reason) {
  found = setting.read(text) catch refusal {
    if refusal.reason == expected { return }
    panic("the wrong reason was given: {refusal}")
  }

  panic("{setting.name}: expected a refusal, but found {found}")
}

fn main() {
  (zeros, nines) = ("0".repeat(size), "9".repeat(size))
  memory = Setting("memory", :size, bare_unit: :size(:byte), base: 1024)
  check_value(memory, "{zeros}512.{zeros}m", "512 MiB")
  check_refused(memory, nines, :overflow)
  prefixes = "{"M".repeat(size)}i"
  check_refused(memory, "1 {prefixes}", :unknown_unit(prefixes))

  wait = Setting("wait", :duration, step: "1 s", rounding: :half_even)
  check_value(wait, "0.999{nines}s 0.{zeros[1..]}1ms", "1 s")
  check_refused(wait, "0.{nines}d 1h 1m 1s 1ms 1us 1ns", :overflow)
  check_value(wait, "0.{nines}w 0.{zeros[1..]}7d", "7 d")
  check_value(wait, "1h{" ".repeat(size)}30m", "1.5 h")
  check_refused(wait, "1h".repeat(size), :unknown_unit("h" + "1h".repeat(size - 1)))
  check_value(wait, "22{zeros}/7{zeros} s", "3 s")

  // The message depends on whether there's a digit anywhere in the unit.
  message = wait.read("1 {"h".repeat(size)}1").text() catch refusal { "{refusal}" }
  if not message.ends_with("smaller than the one before") { panic("wait: found {message}") }

  upload = Setting("upload", :rate, step: "1 B/s", rounding: :floor)
  check_value(upload, "1{zeros} GB/7{zeros}d", "1653 B/s")
  check_value(upload, "2{zeros} GB/2{zeros}w", "1653 B/s")
  check_refused(upload, "{nines} B/w", :overflow)
  check_refused(upload, "{nines} B/{nines}s", :overflow)
  check_value(Setting("calls", :frequency), "100{zeros}/5{zeros}s", "20/s")

  // A bound goes through `parse`, which tests whether seven divides an amount per week.
  most = "{zeros}70.{zeros} GB/w"
  check_refused(Setting("quota", :rate, most: most), "11 GB/d", :too_large(most))
}
