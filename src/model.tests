// The plain version that the package is tested against: a fraction of two big integers. It's
// written from the spec, and calls none of the package's code.
import big { Integer }

// This is always in lowest terms, with a positive denominator.
pub data Ratio { top: Integer, bottom: Integer }

pub fn int(n: i128) -> Integer { Integer.from_i128(n) }

fn quotient(a: Integer, b: Integer) -> Integer {
  (a.div_rem_truncated(b) else panic("the model divided by zero")).quotient
}

pub fn Ratio.new(top: Integer, bottom: Integer) -> Ratio {
  common = top.magnitude.gcd(bottom.magnitude).to_integer().mul_int(bottom.sign())
  Ratio { top: quotient(top, common), bottom: quotient(bottom, common) }
}

pub fn whole(n: i128) -> Ratio { Ratio { top: int(n), bottom: int(1) } }

pub fn power(base: Int, exponent: Int) -> Ratio {
  n = int(base).pow(exponent.abs())
  if exponent >= 0 { Ratio { top: n, bottom: int(1) } } else { Ratio { top: int(1), bottom: n } }
}

pub fn product(n: i128, twos: Int, threes: Int, fives: Int) -> Ratio {
  whole(n).mul(power(2, twos)).mul(power(3, threes)).mul(power(5, fives))
}

pub fn Ratio.mul(self, other: Ratio) -> Ratio {
  Ratio(@top.mul(other.top), @bottom.mul(other.bottom))
}

pub fn Ratio.div(self, other: Ratio) -> Ratio {
  Ratio(@top.mul(other.bottom), @bottom.mul(other.top))
}

pub fn Ratio.add(self, other: Ratio) -> Ratio {
  Ratio(@top.mul(other.bottom).add(other.top.mul(@bottom)), @bottom.mul(other.bottom))
}

pub fn Ratio.sub(self, other: Ratio) -> Ratio { @add(other.mul(whole(-1))) }

pub fn Ratio.compare(self, other: Ratio) -> Int { @sub(other).top.sign() }

pub fn Ratio.is_whole(self) -> Bool { @bottom == int(1) }

pub fn Ratio.rounded(self, rounding: Round) -> Ratio {
  if @is_whole() { return self }
  toward = quotient(@top, @bottom)
  away = toward.add_int(@top.sign())
  versus_half = @top.sub(toward.mul(@bottom)).abs().mul_int(2).compare(@bottom)
  goes_away = match rounding {
    :up => true
    :down => false
    :ceiling => not @top.negative
    :floor => @top.negative
    :half_up => versus_half >= 0
    :half_down => versus_half > 0
    :half_even => versus_half > 0 or (versus_half == 0 and toward.magnitude.is_odd())
  }

  Ratio { top: if goes_away { away } else { toward }, bottom: int(1) }
}

// The value as a decimal, or none if that wouldn't end.
pub fn Ratio.decimal(self) -> Text? {
  var rest = copy @bottom
  places = max(strip(edit rest, 2), strip(edit rest, 5))
  if rest != int(1) { return none }
  var text = @mul(power(10, places)).top.abs().decimal().pad_start(places + 1, '0')
  if places > 0 { text.insert(text.size - places, ".") }
  if @top.negative { "-{text}" } else { text }
}

// What the package has to give for a value.
pub type Outcome = value(Ratio) | refused(Text)

pub fn Ratio.outcome(self) -> Outcome {
  if @top.is_zero() { return :value(self) }
  var top = copy @top, bottom = copy @bottom
  exponents = [2, 3, 5].map(prime => strip(edit top, prime) - strip(edit bottom, prime))
  if bottom != int(1) { return :refused("inexact") }
  if top.magnitude.bit_length() > 127 or exponents.any(e => e.abs() > 127) {
    return :refused("overflow")
  }

  :value(self)
}

// The same, for a conversion to a whole number.
pub fn Ratio.count(self, rounding: Round?) -> Outcome {
  if rounding is none and not @is_whole() { return :refused("not whole") }
  n = @rounded(rounding else :down).top.to_i128() else return :refused("overflow")
  :value(whole(n))
}

fn strip(edit n: Integer, prime: Int) -> Int {
  var count = 0
  while quotient(n, int(prime)).mul_int(prime) == n {
    n = quotient(n, int(prime))
    count += 1
  }

  count
}

// What a unit is worth in bytes and seconds, worked out from its symbol.
pub fn worth(symbol: Str) -> Ratio {
  if symbol.cut('/') is (amount, some(time)) { return worth(amount).div(worth(time)) }
  if symbol.strip_suffix("bit") is some(prefix) { return prefix_worth(prefix).div(whole(8)) }
  if symbol.strip_suffix("B") is some(prefix) { return prefix_worth(prefix) }
  match symbol {
    "" | "s" => whole(1)
    "ns" => power(10, -9)
    "us" => power(10, -6)
    "ms" => power(10, -3)
    "min" => whole(60)
    "h" => whole(60 * 60)
    "d" => whole(24 * 60 * 60)
    "w" => whole(7 * 24 * 60 * 60)
    else => panic("the model has no unit {symbol}")
  }
}

fn prefix_worth(prefix: Str) -> Ratio {
  if prefix.is_empty() { return whole(1) }
  place = "KMGTPEZY".find_bytes(prefix[..1].upper_ascii()) else panic("no prefix {prefix}")
  power(if prefix.ends_with("i") { 1024 } else { 1000 }, place + 1)
}

// Where a unit stands in a tie between texts, by the rule in NOTES.md. The least one wins.
pub fn tie_order(symbol: Str) -> (Int, Bool, Bool, Int) {
  periods: List<Text> = ["s", "min", "h", "d", "w", "ms", "us", "ns"]
  (amount, period) = symbol.cut('/')
  place = periods.find(period else "s") else panic("no period in {symbol}")
  is_binary = amount.ends_with("iB") or amount.ends_with("ibit")
  size = worth(amount)
  magnitude = size.top.magnitude.bit_length() - size.bottom.magnitude.bit_length()
  (place, amount.ends_with("bit"), is_binary, magnitude)
}
