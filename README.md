# quantity
This Stet package reads the sizes, durations and rates that people write in configuration files, such as `1.5 GiB`, `1h30m` and `100 Mbit/s`, and turns them into exact counts. It checks each value against the rules that your program declares, and says what's wrong with one that it refuses. It uses no floating point, and rounds only when you say which way.

## Getting started
In an empty folder, make a program and add this package to it:

```sh
stet new app tool empty
cd app
stet add PATH/TO/THIS/FOLDER local/quantity
```

A *setting* declares what a configuration value should be, and then reads any text by those rules. Put this in src/main.stet, in place of what's there:

```stet
import local/quantity { Setting }

fn main() {
  memory = Setting("memory", :size, bare_unit: :size(:byte), base: 1024, least: "0 B", step: "4 KiB")
  timeout = Setting("timeout", :duration, bare_unit: :duration(:second), least: "0 s")
  calls = Setting("calls", :frequency, least: "0/s")
  upload = Setting("upload", :rate, least: "1 B/s", most: "25 Mbps", step: "1 B/s", rounding: :floor)

  Console.print("memory: {memory.read("512m").to_bytes()} bytes")
  Console.print("timeout: {timeout.read("1h30m")}")
  Console.print("calls: {calls.read("100/5s")}")
  Console.print("upload: {upload.read("1 GB/7d").to_bytes_per_second()} bytes a second")

  // A text that breaks the rules is refused, with a message for whoever wrote it.
  _ = upload.read("1 GB/5min") catch refusal { Console.print("{refusal}") }
}
```

Run it with `stet run`, and it prints:

```text
memory: 536870912 bytes
timeout: 1.5 h
calls: 20/s
upload: 1653 bytes a second
setting upload can't be "1 GB/5min": expected at most "25 Mbps"
```

`read` gives a `Quantity`, which you can print, convert to an Int or [calculate with](#quantities).

## Settings
A setting has a name and a dimension, which is `:size`, `:duration`, `:rate`, `:frequency` or `:number`. The rest is optional:

| Part | What it says |
|-|-|
| `bare_unit` | The unit of a bare number. With none, even `0` is a mismatch, except in a setting for a `:number`. |
| `base` | For a size, 1000 or 1024. Then `k`, `m`, `g` and `t`, in either case, are bytes times its first to fourth power. It never changes `MB` or `Mi`. |
| `least`, `most` | Inclusive bounds, as [ordinary text](#text), which `parse` reads. |
| `step` | What a value has to be a whole number of, also as text. With none, nothing need be whole. |
| `rounding` | A `Round`, such as `:floor`, `:ceiling` or `:half_even`, to take a value to a step and not refuse it. |

A setting with no `least` accepts negative values. Rounding can give zero, which many programs take as no limit, unless a positive `least` prevents it. Without its `least`, `upload` above would round `500 kB/w` to `0 B/s`.

A declaration fails with a `quantity.BadDeclaration`, whose `flaw` says why, if a part doesn't suit the dimension, the step isn't positive, a bound isn't a whole number of steps, the least exceeds the most, or a rounding has no step.

`read` takes all [ordinary text](#text) in the setting's dimension, with the value that `parse` gives it. It takes these forms too:

| In | Forms |
|-|-|
| A size | `Ki` to `Yi`, for `KiB` to `YiB` |
| A duration | Several parts, which are summed, as in `1h30m`, `1w2d12h` or `-1 min 30.5 s`. Each is a decimal with no exponent, in a smaller unit than the one before. One sign covers the whole. |
| A rate or a frequency | A whole count straight after the slash, as in `100 MB/5min`, `100/5s` or `1000/15 min` |
| Any of those but a size | A unit of time that's spelled out in lower case, singular or plural, from `nanosecond` to `weeks` |

It fails with a `quantity.Refusal`, which has the setting's `name` and `dimension`, the `text`, and a `reason`. The first of these that applies is reported:
1. `:bad_number`, `:unknown_unit(symbol)` or `:mismatch(dimension)`.
2. `:division_by_zero`, or `:overflow` for a value that's out of [range](#range), even if the setting rounds.
3. `:too_small(least)` or `:too_large(most)`, which go by the value as it's written, before any rounding.
4. `:inexact` for a value that can't be held exactly, such as `22/7 s`, or else `:not_whole(step)`. A setting that rounds gives neither, and rounds the true value once. That's an `:overflow` if the result is out of range.

## Quantities
`parse` reads a quantity of any dimension, with no setting. Quantities can be combined, so a size divided by a rate is a duration:

```stet
import local/quantity

fn main() {
  size = quantity.parse("1536 MiB")
  Console.print("{size} is {size.to_bytes()} bytes")

  time = quantity.parse("45 GB").div(quantity.parse("100 Mbit/s"))
  Console.print("{time} is {time.to_nanoseconds()} ns")

  // This is 102.4 bytes, so to_bytes() with no rounding would fail with :not_whole.
  Console.print("{quantity.parse("0.1 KiB").to_bytes(:ceiling)}")

  // A seventh can't be held exactly, so div would fail with :inexact.
  wait = size.div_round(quantity.parse("7 MB/s"), :ceiling, :duration(:millisecond))
  Console.print("{wait}")
}
```

That program prints:

```text
1.5 GiB is 1610612736 bytes
1 h is 3600000000000 ns
103
230088 ms
```

demo/main.stet is a small command that works out how long a transfer takes. To try it, run `stet build demo/main.stet -o tmp/demo && tmp/demo 1.5GiB 100Mbit/s` in this folder.

These are the calls:

| Call | What it does |
|-|-|
| `parse(text)` | Reads a quantity, whose `dimension` says which of the five kinds it is. |
| `Quantity.of(count, unit)`, `Quantity.from_duration(d)` | Make one in code. |
| `to_bytes()`, `to_nanoseconds()`, `to_bytes_per_second()`, `count_in(unit)` | Return an Int. Each also takes a `Round`, such as `:floor`, `:ceiling` or `:half_even`. |
| `to_duration()` | Does the same for a Duration, which counts microseconds. |
| `add`, `sub`, `mul`, `div`, `neg` | Calculate exactly. |
| `div_round(other, rounding, unit)` | Divides, and rounds to whole units. Leave out `unit` for the base unit. |
| `compare`, `==`, `is_zero`, `is_negative` | Compare values, so 1 KiB equals 1024 B. If the dimensions differ, `compare` fails, and `==` is just false. |
| `text()`, `"{q}"` | Give the exact value, in the unit that gives the shortest text. It never has an exponent, and it's a fraction only if no unit gives a decimal that ends. |
| `text_in(unit)` | Gives the exact text in a unit that you choose. |

A unit is `:size(:mebibyte)`, `:duration(:millisecond)`, `:rate(:megabit, :second)`, `:frequency(:minute)` or `:one`, and `Unit.from_symbol("MiB/s")` looks one up. A Quantity can be a field of a record that's read from JSON, where it's a string. Such a field takes any dimension, and a value that isn't whole, so to check it, make the field a Text and read that by a [setting](#settings).

A call that's refused fails with a `quantity.Error`: `:bad_number`, `:unknown_unit(symbol)`, `:mismatch(a, b)`, `:not_whole`, `:inexact`, `:division_by_zero` or `:overflow`.

## Text
Ordinary text, which `parse` reads, is one number and then one unit, with optional whitespace around each. So write `90 min`, and not `1h30m`, which only a [setting](#settings) reads.

| Part | Forms |
|-|-|
| Number | `12`, `-1.5`, `.5`, `2e-3`, `1/3`. It may be negative, so check `is_negative` where that makes no sense. |
| Size | `B` or `bit`, with a decimal prefix (`k` or `K`, `M`, `G`, `T`, `P`, `E`, `Z`, `Y`) or a binary one (`Ki` to `Yi`). `KB` is 1000 bytes. |
| Duration | `ns`, `us` or `µs`, `ms`, `s`, `min` or `m`, `h`, `d`, which is 24 hours, and `w`, which is 7 days |
| Rate | Any unit of size over any unit of duration, as in `MiB/min`, or `bps` with a prefix, as in `Mbps` |
| Frequency | A slash and a unit of duration, as in `100/s`. Take care: `100/5s` is a fraction of seconds, so it's the duration 20 s, except in a setting for a frequency. |

Case matters. `Mb`, `mb` and a bare `M` are refused, since reading them would be a guess. So are months and years, which have no fixed length.

Two texts may not mean what their writer did, and nothing in them can show it:
- `m` in a duration is always a minute, so `1m` is `60 s` even if a month was meant. A [setting](#settings)'s `least`, such as `1 d`, can catch that.
- A point is always the decimal point, whatever the file around it uses. So `1.500 MB` is 1.5 MB even in a file with decimal commas, and `1,5 MB` is a `:bad_number`.

A seventh can't be held exactly, so an amount per week needs a factor of seven. `70 GB/w` is `10 GB/d`, but `100 GB/w` is `:inexact`, as 100 GB divided by `7 d` is. The same goes for `Quantity.of` and `div_round` in a unit that's per week, and for a setting's bounds and step. To accept any amount per week, read it by a setting that rounds.

## Range
In bytes and seconds, a value is n × 2^a × 3^b × 5^c, where n has no factor of 2, 3 or 5 and is less than 2^127 in magnitude, and each exponent is from -127 to 127. A result outside that range is an `:overflow`. So are these:
- A conversion whose count doesn't fit in an Int.
- For `to_duration`, more than 2^60 microseconds (about 36,000 years) in either direction. That's all that a Duration holds, though the count would fit in an Int.
- A fraction that's written with more than 1000 significant digits in either term. In a setting, a period's count and the number before it are such terms.

## What's proved
The compiler proves these for every text and every value. They all take the tables of units as given: it's only tested that `GiB` means 2^30 bytes, for example.
- **Printing a quantity and parsing it back gives the same one,** whether it's printed by `text()` or by `text_in` in any unit of its dimension.
- **`parse` gives exactly the value that's written.** It refuses only a bad number, an unknown unit, a division by zero, a value that can't be held or a fraction with too many digits, and says which. `Quantity.read`, which JSON uses, gives the same values and refuses the same texts, but doesn't say why.
- **Arithmetic is exact.** That covers `Quantity.of`, `from_duration`, `add`, `sub`, `mul`, `div` and `neg`. `compare`, `is_zero` and `is_negative` go by the exact value, and `==` by that and the dimension. `div` fails with `:inexact` exactly when the quotient isn't an integer times powers of 2, 3 and 5. `Quantity.of` and `div_round` do so only in a unit that's per week, when seven doesn't divide the count.
- **A week is exactly seven days,** as a duration and as a period. The other rules here cover weeks too.
- **A conversion gives the exact count, or the one that your rounding asks for.** It fails with `:not_whole` exactly when the value isn't whole and you chose no rounding. `div_round` rounds the exact quotient once, as you ask.
- **An overflow is real.** Parsing, arithmetic and conversions fail with `:overflow` only in the cases under Range, and never because a result along the way was too large.
- **A mismatch is reported** by `add`, `sub`, `compare`, the conversions and `text_in` exactly when the dimensions differ. `mul`, `div` and `div_round` follow the tables of how dimensions combine.
- **What a setting gives has its dimension, is within its bounds and is a whole number of its steps,** as those were declared.
- **A setting gives exactly the value that's written, or that value rounded once** if the setting rounds. The value was within the bounds before it was rounded. For a setting's own forms, the arithmetic is proved, such as summing `1h30m`. Finding their units, counts and parts is only tested, and so is applying `bare_unit` and `base`.
- **If you print what a setting gives, the same setting reads it back as the same value.** A setting accepts any text that `parse` reads as a value that it allows, and doesn't change the value.
- **A setting's `:too_small`, `:too_large`, `:not_whole` and `:inexact` are true of the value.** Its `:overflow` means that the value or its rounding can't be held exactly, or that a fraction has too many digits. That would allow an overflow for `100 GB/w` or `22/7 s`, so it's only tested that a setting that rounds accepts such values when they're in range.
- **No call panics,** and parsing, printing and reading by a setting always end. Running out of memory isn't covered.

## What's only tested
These are checked on examples or on generated inputs, and not for every input.
- **The tables that the proofs take as given are right.** They have what each unit is worth, its symbol, its other spellings and its dimension, how dimensions combine, and the base units that `div_round` uses by default. Every entry is tested. So are the limits of 127 in Range, which the proofs take from the code.
- **The syntax that the proofs go by is the one under Text.**
- **The text that's printed is the shortest,** and the preferred one wins a tie.
- **A setting's own forms are read as this page says.** That covers which unit a bare number, a suffix or a name stands for, where a count or a part begins and ends, and how any other text is refused.
- **A setting refuses the right declarations, and gives the right reason when several apply.** It's also only tested which inexact values, such as `1e200 B/7s`, it counts as out of range.
- **Reading by a setting takes linear time,** on texts of ten million digits.
- **The examples on this page print what's shown.** Their settings refuse negative values, and round none to zero.
- **A program or a library that uses the package can be released,** with no proofs of its own.
- **A mismatch names the right dimensions, errors are worded as they should be, and a quantity comes back from JSON unchanged.**

## Speed
Everyday values use machine integers, and only extreme ones fall back on big integers. bench/main.stet measured about 45 ns to parse, 20 ns to convert or add, 200 ns to print a size and 1 µs to print a rate. Extreme values take some 50 µs to print, and parsing takes time in proportion to the text's size. So does reading by a setting, which always uses big integers, and takes about 1 µs for an everyday value.

## For maintainers
AGENTS.md says where the tests go, and NOTES.md has the rules that the package has to keep. A change has to pass `stet prove --thorough` and `stet test --thorough --scripts`. **After you change a claim or a proof, run both scripts in slow/ too.** They take minutes, so `stet test` leaves them out.

The claims behind "What's proved" are in quantity.stet, src/settings.stet, src/units.stet and proved.stet, and speak of values as exact fractions (src/fractions.stet). src/grammar.stet defines the value that a text has, and `Forms.value_of` does so for a setting. The tables of units and dimensions are in src/units.stet.

The proofs rely on the claims of Stet's own `big` and std. Two facts about constant tables are checked as the package is built: every unit is found by its symbol, and each dimension is printed only in its own units.

| What's tested | How |
|-|-|
| Parsing, arithmetic and conversions | Besides being proved, they're compared with the plain version in src/model.tests, which uses big fractions and none of the package's code. |
| That src/grammar.stet is the syntax under Text | src/reading.tests has examples and generated numbers. |
| The shortest text | It's compared on generated values with a plain version that tries every unit. The order of preference is tested for every unit. |
| A setting's own forms | There are examples, and generated texts are compared with the plain version in tests/settings_model.tests. |
| Linear time | test/long_settings.stet reads the long texts. |
| This page's examples | test/readme.sh takes the commands, the programs, their output and the settings' declarations from this page. |
| Releases | slow/release.sh releases the first example and some other projects, one of which makes every call. slow/publish.sh checks that each claim is proved for any importer. |
