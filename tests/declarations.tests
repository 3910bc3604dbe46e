// Which declarations of a setting are refused, and in what words.
import quantity { BadDeclaration, Setting, parse }

fn why_not(declare: fn() -> Setting fails BadDeclaration) -> Text {
  _ = declare() catch bad { return "{bad}" }
  "no refusal"
}

test "a bare unit has to suit the dimension" {
  expect why_not(() => Setting("memory", :size, bare_unit: :duration(:second)))
    == "setting memory can't be declared: its bare_unit suits a duration, and not a size"
}

test "a base is 1000 or 1024, and only for a size" {
  expect why_not(() => Setting("wait", :duration, base: 1024))
    == "setting wait can't be declared: its base suits a size, and not a duration"
  expect Setting("upload", :rate, base: 1000) fails BadDeclaration {
    flaw: :mismatch(:base, :size),
    ..,
  }

  expect why_not(() => Setting("memory", :size, base: 2))
    == "setting memory can't be declared: its base is 2, and not 1000 or 1024"
}

test "a bound has to be ordinary text of the setting's dimension" {
  expect why_not(() => Setting("memory", :size, most: "1 h"))
    == "setting memory can't be declared: its most suits a duration, and not a size"
  expect why_not(() => Setting("memory", :size, bare_unit: :size(:byte), least: "0"))
    == "setting memory can't be declared: its least suits a plain number, and not a size"
  expect why_not(() => Setting("wait", :duration, most: "1h30m"))
    == "setting wait can't be declared: its most can't be 1h30m: unknown unit h30m"
}

test "a bound or a step that parse refuses is named, even if the setting would read it" {
  expect why_not(() => Setting("memory", :size, base: 1024, least: "512Mi"))
    == "setting memory can't be declared: its least can't be 512Mi: unknown unit Mi"
  expect why_not(() => Setting("memory", :size, base: 1024, most: "512m"))
    .ends_with("its most suits a duration, and not a size")
  expect why_not(() => Setting("calls", :frequency, step: "1/w")).ends_with(
    "its step can't be 1/w: the value can't be held exactly, like a seventh, or an amount per week with no factor of seven"
  )
}

test "a bound can't be an amount per week that's inexact" {
  expect Setting("quota", :rate, most: "100 GB/w") fails BadDeclaration {
    flaw: :unreadable(:most, "100 GB/w", :inexact),
    ..,
  }

  expect why_not(() => Setting("quota", :rate, most: "100 GB/w"))
    == `setting quota can't be declared: its most can't be "100 GB/w": the value can't be held exactly, like a seventh, or an amount per week with no factor of seven`
}

test "the least may equal the most, but not exceed it" {
  expect Setting("wait", :duration, least: "1 h", most: "60 min").read("3600s") == parse("1 h")
  expect why_not(() => Setting("wait", :duration, least: "1 h", most: "59 min"))
    == `setting wait can't be declared: its least, "1 h", exceeds its most, "59 min"`
}

test "a step has to be positive, and to divide the bounds" {
  expect why_not(() => Setting("memory", :size, step: "0 B"))
    == `setting memory can't be declared: its step, "0 B", isn't positive`
  expect Setting("memory", :size, step: "-1 B") fails BadDeclaration {
    flaw: :step_not_positive("-1 B"),
    ..,
  }

  expect Setting("memory", :size, step: "1 s") fails BadDeclaration {
    flaw: :mismatch(:step, :duration),
    ..,
  }

  expect why_not(() => Setting("memory", :size, most: "1 MB", step: "4 KiB"))
    == `setting memory can't be declared: its most, "1 MB", isn't a whole number of steps of "4 KiB"`
  expect Setting("memory", :size, least: "1 B", step: "4 KiB") fails BadDeclaration {
    flaw: :not_whole(:least, "1 B", "4 KiB"),
    ..,
  }
}

test "a rounding needs a step" {
  expect why_not(() => Setting("wait", :duration, rounding: :floor))
    == "setting wait can't be declared: it has a rounding, but no step"
}
