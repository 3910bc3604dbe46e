// Why a setting refuses a text, and why its declaration may be refused.
import ./errors { Error }
import ./units { Dimension }

// `name` and `dimension` are the setting's, and `text` is what it was asked to read.
pub data Refusal { name: Text, dimension: Dimension, text: Text, reason: Reason }

pub type Reason =
  | bad_number
  | unknown_unit(Text)
  // The dimension that the text has. A bare number with no unit to be in is a `:number`.
  | mismatch(Dimension)
  | division_by_zero
  | overflow
  // These have the bound or the step, as it was declared.
  | too_small(Text)
  | too_large(Text)
  | not_whole(Text)
  | inexact

pub fn reason_for(take error: Error) -> Reason {
  proved require error is not :not_whole

  match error {
    :bad_number => :bad_number
    :unknown_unit(symbol) => :unknown_unit(symbol)
    :mismatch(found, _) => :mismatch(found)
    :division_by_zero => :division_by_zero
    :overflow => :overflow
    :inexact => :inexact
    :not_whole => never
  }
}

pub Refusal is Shown {
  fn text(self) -> LogLine {
    kind = noun(@dimension)
    expected: LogLine = match @reason {
      :bad_number => "{kind}, written with a number such as 12, 1.5 or 1/3"
      :unknown_unit(symbol) => instead_of_unknown_unit(@dimension, symbol)
      :mismatch(found) => "{kind}, and not {noun(found)}"
      :division_by_zero => "{kind}, and not a division by zero"
      :overflow => "{kind} that isn't too large, too small or too precise to hold"
      :too_small(least) => "at least {least}"
      :too_large(most) => "at most {most}"
      :not_whole(step) => "a whole number of steps of {step}"
      :inexact => "{kind} that can be held exactly, {exact_form(@dimension)}"
    }

    "setting {@name} can't be {@text}: expected {expected}"
  }
}

fn instead_of_unknown_unit(dimension: Dimension, symbol: Str) -> LogLine {
  // No unit has a digit, so this is a duration in several parts that's badly written.
  if dimension == :duration and symbol.bytes.any(byte => byte.is_digit()) {
    "a duration such as 1h30m, where each part is a decimal number and a unit, and each unit is smaller than the one before"
  } else {
    "{noun(dimension)}, and not the unknown unit {symbol}"
  }
}

// How to write a value that can be held exactly.
table exact_form(dimension: Dimension) -> LogLine {
  :rate or :frequency           => "such as a decimal amount per second, minute, hour or day"
  :number or :size or :duration => "as an integer times powers of 2, 3 and 5"
}

pub data BadDeclaration { name: Text, dimension: Dimension, flaw: Flaw }

pub type Part = bare_unit | base | least | most | step

pub type Flaw =
  // The part belongs to this other dimension.
  | mismatch(Part, Dimension)
  | bad_base(Int)
  // Ordinary parsing refuses the part's text.
  | unreadable(Part, Text, Error)
  | step_not_positive(Text)
  | not_whole(part: Part, bound: Text, step: Text)
  | rounding_without_step
  | least_exceeds_most(least: Text, most: Text)

pub BadDeclaration is Shown {
  fn text(self) -> LogLine {
    why: LogLine = match @flaw {
      :mismatch(part, found) => "its {part.name} suits {noun(found)}, and not {noun(@dimension)}"
      :bad_base(base) => "its base is {base}, and not 1000 or 1024"
      :unreadable(part, text, error) => "its {part.name} can't be {text}: {error}"
      :step_not_positive(step) => "its step, {step}, isn't positive"
      :not_whole(part, bound, step) =>
        "its {part.name}, {bound}, isn't a whole number of steps of {step}"
      :rounding_without_step => "it has a rounding, but no step"
      :least_exceeds_most(least, most) => "its least, {least}, exceeds its most, {most}"
    }

    "setting {@name} can't be declared: {why}"
  }
}

table noun(dimension: Dimension) -> LogLine {
  :number    => "a plain number"
  :size      => "a size"
  :duration  => "a duration"
  :rate      => "a rate"
  :frequency => "a frequency"
}
