# Reviews

## 2027-01-07, at af64e34
One bug, which stops programs from shipping. No wrong value, panic or slow input was found.

### Bug: a program that reads a value by a setting can't be released
- **Input.** Make a program with `stet new app tool`, delete the starter's sample rules and tests, and run `stet add PATH/TO/THIS/FOLDER local/quantity`, as README.md says. Put README.md's Settings example in src/main.stet, unchanged, and run `stet release`. This shorter program fails in the same way:
  ```stet
  import local/quantity { Setting }

  fn main() { Console.print("{Setting("memory", :size).read("512Mi")}") }
  ```
- **Right answer.** The release is built. SPEC.md asks for a package that other programs import, the example is the package's own, and the program has no claim or `must` line of its own.
- **What it did.** It built no release, and printed `release: FAILED: the claim at deps/local.quantity/src/proofs/durations.stet:68 isn't proved.` The program's `stet prove` fails at the same line. That happened every time, with Stet 20270105-b000e3838.
- **Also seen.** `stet build` works for those programs, and they print the right answers. README.md's first example, which has no setting, is released. `stet prove deps` passes in the program, and `stet prove next_place`, which is that claim, passes in this project. The package as it was before weeks (d23b206) fails too.

### For the owner to decide
README.md or NOTES.md allows each of these, but each could hurt a user.
- **Most amounts per week are refused.** `100 GB/w`, `1 TB/w` and `1/w` are `:inexact`, in JSON and as a setting's bound or step too. `parse` says "the quotient isn't an integer times powers of 2, 3 and 5", which won't tell an operator what to write. Even `div_round`, with a rounding, refuses `100 GB` over `3 d` in `GB/w`. This is NOTES.md's first open question.
- **Rounding can turn a slow rate into zero.** A setting that rounds is README.md's way to accept an amount per week, but with a step of `1 B/s` and `:floor`, `500 kB/w` is `0 B/s`. With a step of `1/d` and `:half_even`, `1/w` is `0/s`. Many programs take zero to mean "no limit". A positive `least` refuses those texts.
- **A limit or a size can be read as a duration.** `parse("100/5s")` is `20 s`, and a setting for a duration accepts it too. A JSON field of `"512m"` is `30720 s`, and is refused only when it's used as a size.
- **Older versions can't read some JSON that's now written,** since `14 d` prints as `2 w`. This is NOTES.md's second open question.

### What was tried
All of it was done from separate programs that added the package.
- 400,000 generated calls, against an oracle in Python's exact fractions, with no difference in value, printed text or kind of refusal. They covered parsing, arithmetic, conversions, all seven roundings, declarations and every form of a setting, with ties, damaged texts, and values near 2^60, 2^63, 2^127 and the limits on exponents. Each quantity was also read back from its text and from JSON.
- About 115 cases by hand, such as `1h30`, `1,5 GB`, `1E3B`, `100/1.5s`, exponents beyond an Int, control characters in messages, and JSON that isn't a string.
- Texts of 1 to 80 MB in eight shapes. The time grew linearly, and the slowest took 1.6 s.
- README.md's two examples and the demo, which print what they should, and the benchmark, which matches README.md's figures.

## 2027-01-07, at 8eb44e6
No new bug. The one above is still there.

### More on the release bug
- It also stops a library that reads by a setting. `stet release --lib` fails at the same line for Python, C, JavaScript and WebAssembly. Declaring the setting as a `const` doesn't help, nor does `--thorough`.
- It takes a call to `Setting.read`. Programs that only declare a setting are released, and so are those that use arithmetic, conversions, JSON, `must not panic` or claims of their own.
- It can be seen from inside this project. `stet publish DIR quantity 1.0.0` passes, but warns `not-assumed` at src/proofs/durations.stet:65. `stet release` passes here.

### For the owner to decide
README.md allows each of these, but each could hurt a user.
- **README.md's example settings accept negative values.** Its `memory` reads `-512m` as -536870912 bytes, and its `upload` reads `-1 Gbps`, since neither has a `least`. Callers will copy them.
- **`1m`, meant as a month, is a minute.** Now that a retention period can be `2w`, the next thing that someone writes is `1m`. Case 5's setting in TICKET.md, with the week as its bare unit and at most `8 w`, reads that as `60 s`. Only a `least` refuses it.
- **A point is always a decimal point, even in a CSV file that's read with `decimal_mark: :comma`.** There a Quantity cell of `1.500 MB`, meant as 1500 MB, is 1.5 MB with no warning, and `1,5 MB` is refused. A column of numbers in the same file refuses `1.500`.
- **Some refusals name a unit that nobody wrote.** In a setting for a duration, `30m1h` gives "unknown unit m1h", and `1h30` gives "unknown unit h30". Neither says that the parts are out of order, or that one lacks a unit.

### What was tried
All of it was done from separate programs and libraries that added the package.
- Three sets of calls, against a new oracle in Python's exact fractions, with no difference in value, printed text or kind of refusal:
  - 2.6 million that read the short texts made of up to five of 15 pieces (digits, `.`, `/`, `e`, `-`, a space, units and so on), by `parse` and by seven settings.
  - 67,000 that print values next to a power of ten, or a seventh of one, in every unit. The oracle tried the units per week too, which the package leaves out.
  - 105,000 of arithmetic and conversions, across the whole range.
- 198,000 of those calls in JavaScript and WebAssembly builds, and from four Python threads at once, with the same answers. A duration of 20 million digits took 0.4 s in JavaScript. Fractions of 1000 digits that are all twos or threes took about 1 ms.
- A Quantity in CSV, in bytes, as a command's option, from the environment, as a Map's key and in a sort. Quantities and settings as constants, and the largest Durations.
- About 50 texts that resemble a quantity, such as dates, `10:30`, `0x10`, `1 1/2 h` and `PT15M`, or that have a no-break space, a byte-order mark or a Cyrillic letter.
- Not tried: TOML, which comments in quantity.stet and proved.stet mention. This copy of Stet leaves out that library.
