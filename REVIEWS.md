# Reviews

## 2027-01-07, at af64e34
One bug, which stops programs from shipping. No wrong value, panic or slow input was found.

### Bug: a program that reads a value by a setting can't be released
- **Input.** Make a program with `stet new app tool`, delete the starter's sample rules and tests, and run `stet add PATH/TO/THIS/FOLDER local/quantity`, as README.md says. Put README.md's Settings example in src/main.stet, unchanged, and run `stet release`. This shorter program fails in the same way:
  ```stet
  import local/quantity { Setting }

  fn main() { Console.print("{Setting("memory", :size).read("512Mi")}") }
  ```
- **Right answer.** The release is built. SPEC.md asks for a package that other programs import, the example is the package's own, and the program has no claim or `must` line of its own.
- **What it did.** It built no release, and printed `release: FAILED: the claim at deps/local.quantity/src/proofs/durations.stet:68 isn't proved.` The program's `stet prove` fails at the same line. That happened every time, with Stet 20270105-b000e3838.
- **Also seen.** `stet build` works for those programs, and they print the right answers. README.md's first example, which has no setting, is released. `stet prove deps` passes in the program, and `stet prove next_place`, which is that claim, passes in this project. The package as it was before weeks (d23b206) fails too.

### For the owner to decide
README.md or NOTES.md allows each of these, but each could hurt a user.
- **Most amounts per week are refused.** `100 GB/w`, `1 TB/w` and `1/w` are `:inexact`, in JSON and as a setting's bound or step too. `parse` says "the quotient isn't an integer times powers of 2, 3 and 5", which won't tell an operator what to write. Even `div_round`, with a rounding, refuses `100 GB` over `3 d` in `GB/w`. This is NOTES.md's first open question.
- **Rounding can turn a slow rate into zero.** A setting that rounds is README.md's way to accept an amount per week, but with a step of `1 B/s` and `:floor`, `500 kB/w` is `0 B/s`. With a step of `1/d` and `:half_even`, `1/w` is `0/s`. Many programs take zero to mean "no limit". A positive `least` refuses those texts.
- **A limit or a size can be read as a duration.** `parse("100/5s")` is `20 s`, and a setting for a duration accepts it too. A JSON field of `"512m"` is `30720 s`, and is refused only when it's used as a size.
- **Older versions can't read some JSON that's now written,** since `14 d` prints as `2 w`. This is NOTES.md's second open question.

### What was tried
All of it was done from separate programs that added the package.
- 400,000 generated calls, against an oracle in Python's exact fractions, with no difference in value, printed text or kind of refusal. They covered parsing, arithmetic, conversions, all seven roundings, declarations and every form of a setting, with ties, damaged texts, and values near 2^60, 2^63, 2^127 and the limits on exponents. Each quantity was also read back from its text and from JSON.
- About 115 cases by hand, such as `1h30`, `1,5 GB`, `1E3B`, `100/1.5s`, exponents beyond an Int, control characters in messages, and JSON that isn't a string.
- Texts of 1 to 80 MB in eight shapes. The time grew linearly, and the slowest took 1.6 s.
- README.md's two examples and the demo, which print what they should, and the benchmark, which matches README.md's figures.
