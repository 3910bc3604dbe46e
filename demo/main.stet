// A program that uses the package. It says how long a transfer takes, as in
// `demo 1.5GiB 100Mbit/s`.
import quantity

type Negative {}

Negative is Shown {
  fn text(self) -> LogLine { "neither the size nor the rate can be negative" }
}

fn describe_transfer(size_text: Str, rate_text: Str) -> Text {
  size = quantity.parse(size_text)
  rate = quantity.parse(rate_text)
  if size.is_negative() or rate.is_negative() { fail Negative {} }

  // These refuse the wrong dimension, and a size that isn't a whole number of bytes.
  bytes = size.to_bytes()
  rate_in_megabits = rate.text_in(:rate(:megabit, :second))

  // Not every quotient is exact, so this says how to round it.
  time = size.div_round(rate, :ceiling, :duration(:millisecond))
  "{size} is {bytes.with_commas()} bytes, and takes {time} at {rate_in_megabits}"
}

fn main() -> u8 {
  [size, rate] = Env.args() else {
    Log.line("usage: demo SIZE RATE, as in: demo 1.5GiB 100Mbit/s")
    return 2
  }

  line = describe_transfer(size.utf8_lossy(), rate.utf8_lossy()) catch e {
    Log.line("{e}")
    return 1
  }

  Console.print(line)
  0
}
