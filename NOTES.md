# Notes

## Open questions about the spec
None.

## Rules that must always hold
1. The value that I get is exactly the one that I wrote or computed, unless I chose a rounding direction. Then it's rounded once, in that direction.
2. If I print a quantity and read it back, by `parse` or by the setting that gave it, I get exactly the same value.
3. Unless I chose a rounding, a value that isn't a whole number of the units that I asked for is refused.
4. If I mix dimensions that don't go together, I'm told.
5. If a result is too large, too small or too precise to hold, I'm told. One that's within the range in README.md is never refused as too large.
6. No unit gives a shorter exact decimal than the one that's printed.
7. No text and no value crashes my program.
8. What a setting gives me has its dimension, is within its bounds and is a whole number of its steps.
9. A week is exactly seven days, wherever I use it.
10. A program or a library that uses any of the package's calls can be released, with no proving of my own.

## Other rules
- The base units are the byte, the nanosecond, the byte per second, and one per second.
- A value that isn't whole is refused when it's converted, by the unit that's asked for. So `12 bit` parses, and counts as 12 in bits, but `to_bytes` refuses it.
- The text that's printed, in JSON too, is the shortest in any unit's own symbol, even where that's unusual: 5 min is `300 s`, 14 d is `2 w`, 1/1024 B is `0.0078125 bit`, and 1 Gbps is `125 MB/s`. A tie goes first by the period, in the order s, min, h, d, w, ms, us, ns, then to bytes over bits, to a decimal prefix over a binary one, and to the smaller unit: `10 GB/d`, `1500 B` and `7 d`, not `70 GB/w`, `1.5 kB` and `1 w`. Zero is `0 B`, `0 s`, `0 B/s`, `0/s` or `0`.
- Outside a setting, when several things are wrong, the first of these is reported: a bad number, an unknown unit, mismatched dimensions, division by zero, a value that isn't exact or whole, overflow. But a fraction with more than 1000 significant digits in a term isn't divided out, so it's an overflow even if it's inexact too.
- A setting's own forms belong to its dimension, so only a unit that `parse` knows counts as another dimension's. In a size, `2w` is a mismatch, but `2 weeks` and `1h30m` are unknown units, as `512Mi` is in a duration.
- In a setting, only the whole value has to be in range: the sum of a duration's parts, which may have any number of digits, or the quotient of a number and its period's count. If that can't be held exactly, README.md's Range is applied to it with n as a fraction, and it may not be nearer to zero than every value in range. So `1e200 B/7s` and `1e-200 B/w` are overflows there, whether or not the setting rounds.
- A declaration is also refused if its base isn't 1000 or 1024, or if `parse` refuses a bound or the step. Its bare unit and its base don't apply to those.
- In a setting for a duration, if an unknown unit has a digit from 0 to 9, as in `30m1h` or `1h30`, the message says how parts are written, and doesn't name the unit. The reason still does.
- In a setting for a rate or a frequency, the message for an inexact value suggests a decimal amount per second, minute, hour or day. Other settings' messages speak of powers of 2, 3 and 5. Those of parsing, arithmetic and a declaration speak of a seventh, and of an amount per week.
- A refusal's message is one line for a log, so it escapes control characters, and shows only the first 1000 bytes of a text. Its `text` field has all of it.
