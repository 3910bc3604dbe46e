// Settings against a plain version of their rules, on generated declarations and texts.
import quantity { Dimension, Quantity, Reason, Setting, SizeUnit, TimeUnit, parse }
import ../src/model { Outcome, Ratio, whole }
import ./helpers { reason }

type Places = Int where 0 <= it <= 5

// So many units of the last decimal place.
data Decimal { digits: u16, places: Places }

fn Decimal.value(self) -> Ratio { whole(@digits).mul(model.power(10, -@places)) }

fn Decimal.spelled(self) -> Text { @value().decimal() else panic("a decimal ends") }

type Spelling = symbol | singular | plural

data Time { unit: TimeUnit, spelling: Spelling, is_spaced: Bool }

fn Time.value(self) -> Ratio { model.worth(@unit.symbol) }

fn Time.spelled(self) -> Text {
  space = if @is_spaced { " " } else { "" }
  match @spelling {
    :symbol => space + @unit.symbol
    :singular => space + @unit.name
    :plural => "{space}{@unit.name}s"
  }
}

type Parts = List<(Decimal, Time)> where 1 <= it.size <= 4
type Count = u8 where it > 0

type Form =
  | bare(u16, Count)
  | parts(Parts)
  | rate(Decimal, SizeUnit, Count, Time)
  | frequency(Decimal, Count, Time)

// Returns the setting's dimension, the text, and its value if it has one. Bare numbers are kB.
fn Form.written(self) -> (Dimension, Text, Ratio?) {
  match self {
    :bare(top, bottom) => (:size, "{top}/{bottom}", whole(i128(top) * 1000).div(whole(bottom)))
    :parts(parts) => {
      var text = "", total = whole(0), descends = true
      for at, (count, time) in parts {
        text += count.spelled() + time.spelled() + if time.is_spaced { " " } else { "" }
        total = total.add(count.value().mul(time.value()))
        if at > 0 and time.value().compare(parts[at - 1].1.value()) >= 0 { descends = false }
      }

      (:duration, text, if descends { total } else { none })
    }
    :rate(amount, size, count, time) => (
      :rate,
      "{amount.spelled()} {size.symbol}/{count}{time.spelled()}",
      amount.value().mul(model.worth(size.symbol)).div(whole(count).mul(time.value())),
    )
    :frequency(amount, count, time) => (
      :frequency,
      "{amount.spelled()}/{count}{time.spelled()}",
      amount.value().div(whole(count).mul(time.value())),
    )
  }
}

fn spell(value: Ratio, dimension: Dimension) -> Text {
  symbol = if dimension == :duration { "s" } else { dimension.base_unit().text() }
  "{value.top}/{value.bottom} {symbol}"
}

type Offset = Int where -2 <= it <= 2

// The bounds are so many steps from the value, so that they're often near it, or on it.
data Rules { step: Decimal, has_step: Bool, rounding: Round?, least: Offset?, most: Offset? }

fn expected(value: Ratio, least: Ratio?, most: Ratio?, step: Ratio?, rounding: Round?) -> Outcome {
  if least is some(bound) and value.compare(bound) < 0 { return :refused("too small") }
  if most is some(bound) and value.compare(bound) > 0 { return :refused("too large") }
  size = step else return value.outcome()
  if rounding is some(mode) { return value.div(size).rounded(mode).mul(size).outcome() }
  if value.outcome() is :value(_) and not value.div(size).is_whole() {
    return :refused("not whole")
  }

  value.outcome()
}

// The model's word for a reason.
table model_word(given: Reason) -> Str {
  :bad_number       => "bad number"
  :unknown_unit(_)  => "unknown unit"
  :mismatch(_)      => "mismatch"
  :division_by_zero => "division by zero"
  :overflow         => "overflow"
  :too_small(_)     => "too small"
  :too_large(_)     => "too large"
  :not_whole(_)     => "not whole"
  :inexact          => "inexact"
}

test "a setting agrees with the model" (form: Form, is_negative: Bool, rules: Rules) {
  (dimension, unsigned, magnitude) = form.written()
  text = if is_negative { "-{unsigned}" } else { unsigned }
  if magnitude is none {
    expect reason(Setting("any", dimension), text) is some(:unknown_unit(_))
  }

  value = (magnitude else return).mul(whole(if is_negative { -1 } else { 1 }))

  size = Decimal { ..rules.step, digits: max(rules.step.digits, 1) }.value()
  steps = value.div(size).rounded(:floor)
  least = rules.least.map(offset => steps.add(whole(offset)).mul(size))
  most = rules.most.map(offset => steps.add(whole(offset)).mul(size))
  if [least, most].any(bound => bound is some(b) and b.outcome() is :refused(_)) { return }
  if rules.least is some(low) and rules.most is some(high) and low > high { return }
  (step, rounding) = if rules.has_step { (some(size), rules.rounding) } else { (none, none) }
  setting = Setting(
    "any",
    dimension,
    bare_unit: if dimension == :size { :size(:kilobyte) } else { none },
    least: least.map(bound => spell(bound, dimension)),
    most: most.map(bound => spell(bound, dimension)),
    step: step.map(each_step => spell(each_step, dimension)),
    rounding: rounding,
  )

  match expected(value, least, most, step, rounding) {
    :refused(why) => expect reason(setting, text) is some(found) and model_word(found) == why
    :value(right) => {
      given = setting.read(text)
      expect given == parse(spell(right, dimension))
      expect setting.read(given.text()) == given
    }
  }
}

table Token | spelled: Str {
  zero      | "0"
  seven     | "7"
  fifteen   | "15"
  point     | "."
  slash     | "/"
  minus     | "-"
  space     | " "
  exponent  | "e"
  bytes     | "kB"
  short     | "Mi"
  letter    | "m"
  hour      | "h"
  second    | "s"
  micro     | "µs"
}

type Tokens = List<Token> where it.size <= 5

test "any text that parse reads in a dimension has the same value in a setting" (
  first: u8,
  tokens: Tokens,
) {
  text = "{first}" + tokens.map(token => Text(token.spelled)).join("")
  for dimension in Dimension.all {
    base = if dimension == :size { some(1024) } else { none }
    setting = Setting("any", dimension, bare_unit: dimension.base_unit(), base: base)
    given = setting.read(text) catch _ { none }
    if Quantity.read(text) is some(parsed) and parsed.dimension == dimension {
      expect given == parsed
    }

    if given is some(value) { expect setting.read(value.text()) == value }
  }
}
