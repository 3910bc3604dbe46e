// An integer times powers of two, three and five, with no limit on any part. The claims use it, and
// nothing here is built.

part proofs/factored

import ./fractions { Fraction, fraction }

pub spec data Factored { core: Int, twos: Int = 0, threes: Int = 0, fives: Int = 0 }

// `power` gives 1 for an exponent that's negative.
pub spec fn smooth(twos: Int, threes: Int, fives: Int) -> Int {
  claim result >= 1

  2.power(twos) * 3.power(threes) * 5.power(fives)
}

pub spec fn Factored.top(self) -> Int { @core * smooth(@twos, @threes, @fives) }

pub spec fn Factored.bottom(self) -> Int { smooth(-@twos, -@threes, -@fives) }

pub spec fn Factored.exact(self) -> Fraction {
  opaque

  claim (result.top == 0) == (@core == 0) by { fractions.sign_is_on_top(@top(), @bottom()) }
  claim if @core > 0 { result.top > 0 } by { fractions.sign_is_on_top(@top(), @bottom()) }

  fraction(@top(), @bottom())
}

pub spec fn Factored.divided_by(self, divisor: Int) -> Fraction {
  opaque

  require divisor > 0

  claim if divisor == 1 { result == @exact() }
  claim if @core > 0 { result.top > 0 } by { fractions.sign_is_on_top(@top(), divisor * @bottom()) }

  fraction(@top(), divisor * @bottom())
}

pub spec fn Factored.times(self, other: Factored) -> Factored {
  Factored {
    core: @core * other.core,
    twos: @twos + other.twos,
    threes: @threes + other.threes,
    fives: @fives + other.fives,
  }
}

pub spec fn has_no_small_factor(n: Int) -> Bool { n % 2 != 0 and n % 3 != 0 and n % 5 != 0 }

// The value isn't an integer times powers of two, three and five.
pub spec fn is_inexact(value: Fraction) -> Bool {
  opaque
  every form: Factored { form.exact() != value }
}
