// Products of powers of two, three and five. Most units are one: a KiB is 2^10 bytes, a kB is
// 2^3 * 5^3 bytes, and an hour is 2^4 * 3^2 * 5^2 seconds. A week also has a seven, which a Scale
// adds.
import big { Integer }
import ./factored { Factored, has_no_small_factor, smooth }

// Two exponents of this size can be added.
pub const max_bound = 1 << 61

pub type ExponentBound = Int where 0 <= it <= max_bound

// Far more than any caller needs, but few enough to multiply out in big integers.
pub const max_big_exponent = 10_000

// The number 2^twos * 3^threes * 5^fives.
pub data Powers { twos: Int = 0, threes: Int = 0, fives: Int = 0 }

pub fn Powers.of_ten(exponent: Int) -> Powers { Powers { twos: exponent, fives: exponent } }

// As a fraction in lowest terms, the number is top() / bottom(). `power` gives 1 for an exponent
// that's negative.
pub spec fn Powers.top(self) -> Int {
  claim result >= 1

  smooth(@twos, @threes, @fives)
}

pub spec fn Powers.bottom(self) -> Int {
  claim result >= 1

  smooth(-@twos, -@threes, -@fives)
}

pub spec fn Powers.with_core(self, core: Int) -> Factored {
  Factored { core, twos: @twos, threes: @threes, fives: @fives }
}

pub fn Powers.are_within(self, bound: ExponentBound) -> Bool {
  -bound <= @twos <= bound and -bound <= @threes <= bound and -bound <= @fives <= bound
}

pub fn Powers.are_whole(self) -> Bool { @twos >= 0 and @threes >= 0 and @fives >= 0 }

pub fn Powers.times(self, other: Powers) -> Powers {
  require @are_within(max_bound), other.are_within(max_bound)

  Powers { twos: @twos + other.twos, threes: @threes + other.threes, fives: @fives + other.fives }
}

pub fn Powers.over(self, other: Powers) -> Powers {
  require @are_within(max_bound), other.are_within(max_bound)

  Powers { twos: @twos - other.twos, threes: @threes - other.threes, fives: @fives - other.fives }
}

pub fn Powers.numerator(self) -> Powers {
  claim result.top() == @top()

  Powers { twos: max(@twos, 0), threes: max(@threes, 0), fives: max(@fives, 0) }
}

pub fn Powers.denominator(self) -> Powers {
  require @are_within(max_bound)

  claim result.top() == @bottom()

  @numerator().over(self)
}

// Each table has all the powers that fit in an Int.
const powers_of_three: List<Int> = List.filled_by(40, n => 3.pow(n))
const powers_of_five: List<Int> = List.filled_by(28, n => 5.pow(n))

// Multiplies n by these powers without allocating. It returns none if the product doesn't fit, or
// if one of the powers is beyond an Int, and the caller then falls back on `multiply_big`.
pub fn Powers.multiply(self, n: i128) -> i128? {
  require @are_whole()

  claim if result is some(product) { product == n * @top() }

  if @twos > 62 { return none }
  proof shift_is_power(@twos)
  prove if @threes < 40 { powers_of_three[@threes] == 3.power(@threes) }
  prove if @fives < 28 { powers_of_five[@fives] == 5.power(@fives) }

  odd = i128(try powers_of_three.get(@threes)) * (try powers_of_five.get(@fives))
  (try odd.checked_mul(1 << @twos)).checked_mul(n)
}

pub fn Powers.multiply_big(self, n: i128) -> Integer {
  require @are_whole(), @are_within(max_big_exponent)

  claim result.value() == n * @top()

  proof same_power(2, @twos)
  odd = Integer.from_int(3).pow(@threes).mul(Integer.from_int(5).pow(@fives))
  Integer.from_i128(n).mul(odd).shl(@twos)
}

// Returns two integers that are in the same proportion as a * self and b, or none if that needs
// `align_big`.
pub fn Powers.align(self, a: i128, b: i128) -> (i128, i128)? {
  require @are_within(max_big_exponent)

  claim if result is some((x, y)) { x == a * @top() and y == b * @bottom() }

  (try @numerator().multiply(a), try @denominator().multiply(b))
}

pub fn Powers.align_big(self, a: i128, b: i128) -> (Integer, Integer) {
  require @are_within(max_big_exponent)

  claim result.0.value() == a * @top() and result.1.value() == b * @bottom()

  (@numerator().multiply_big(a), @denominator().multiply_big(b))
}

// The package big has its own definition of a power.
proof fn same_power(base: Int, n: Int) {
  claim big.power(base, n) == base.power(n)

  if n > 0 { same_power(base, n - 1) }
}

// Splits n into the part that has no factor of 2, 3 or 5, and the powers that make up the rest.
pub fn factor(n: u64) -> (u64, Powers) {
  require n > 0

  // The loose bound is quick to prove, so a build uses it to leave out a guard in `Number.of`.
  claim result.1.are_within(1 << 56)
  claim result.1.are_within(64), result.1.are_whole()
  claim has_no_small_factor(result.0)
  claim n == result.0 * result.1.top()

  twos = n.trailing_zeros()
  var rest = n >> twos, threes: Size = 0, fives: Size = 0
  proof shift_is_power(twos)
  spec odd = rest

  // Each division drops at least one of the 64 bits, which bounds both counts.
  proof big.bit_size_at_most(rest, 64)
  while rest % 3 == 0 {
    invariant odd == rest * 3.power(threes)
    invariant rest > 0 and threes + big.bit_size(rest) <= 64
    decreases rest

    proof division_drops_a_bit(rest, 3)
    rest /= 3
    threes += 1
  }

  spec without_threes = rest
  while rest % 5 == 0 {
    invariant without_threes == rest * 5.power(fives)
    invariant rest > 0 and fives + big.bit_size(rest) <= 64

    proof division_drops_a_bit(rest, 5)  // As for the threes.
    rest /= 5
    fives += 1
  }

  (rest, Powers { twos, threes, fives })
}

pub fn factor_big(n: Integer) -> (Integer, Powers) {
  require not n.is_zero()

  claim result.1.are_within(1 << 56), result.1.are_whole()
  claim has_no_small_factor(result.0.value())
  claim n.value() == result.0.value() * result.1.top()

  var rest = copy n
  twos = divide_out(edit rest, 2)
  threes = divide_out(edit rest, 3)
  fives = divide_out(edit rest, 5)
  (rest, Powers { twos, threes, fives })
}

// Divides n by the prime as often as it goes, and returns how often that was.
fn divide_out(edit n: Integer, prime: Int) -> Size {
  require prime is 2 | 3 | 5, not n.is_zero()

  claim (old n).value() == n.value() * prime.power(result)
  claim n.value() != 0
  claim n.value() % prime != 0
  claim if (old n).value() % 2 != 0 { n.value() % 2 != 0 }
  claim if (old n).value() % 3 != 0 { n.value() % 3 != 0 }

  divisor = Integer.from_int(prime)
  var count: Size = 0
  spec bits = n.magnitude.bit_length()
  while n.div_rem_truncated(divisor) is some(division) and division.remainder.is_zero() {
    invariant n.value() != 0
    invariant (old n).value() == n.value() * prime.power(count)
    invariant count + big.bit_size(n.magnitude.value()) <= bits
    decreases n.magnitude.value()

    proof division_drops_a_bit(n.magnitude.value(), prime)
    n = division.quotient
    count += 1
  }

  count
}

// So a number has no more factors than bits, and counting them can't overflow.
proof fn division_drops_a_bit(n: Int, prime: Int) {
  require n > 0, prime is 2 | 3 | 5

  claim big.bit_size(n / prime) < big.bit_size(n)

  // The quotient is at most half of n, and halving drops a bit.
  big.bit_size_is_monotonic(n / prime, n / 2)
}
