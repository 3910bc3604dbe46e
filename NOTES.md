# Notes

## Open questions about the spec
- **Is `30 seconds` in a size a mismatch, or an unknown unit?** An unknown unit. The new forms belong to the setting's own dimension, so only a unit that `parse` knows counts as another dimension's. The same goes for `1h30m` in a size, and `512Mi` in a duration.
- **When is a value that can't be held exactly beyond the range?** README.md's Range is applied to it with n as a fraction: n must be less than 2^127 in magnitude, and each exponent from -127 to 127. Nor may it be nearer to zero than every value in range. So `1e200 B/7s` and `1e-200 B/7s` are overflows in a setting, whether or not it rounds.
- **Is `100 GB/7s` too large or inexact, if it's both?** Too large, since bounds apply to the value as written.
- **Does the limit of 1000 significant digits cover a period's count?** Yes. The count and the number before it are the terms of a fraction, and dividing longer ones would take more than linear time. The parts of a duration have no such limit.

## Rules that must always hold
1. The value that I get is exactly the one that I wrote or computed.
2. If I print a quantity and parse it back, I get exactly the same value.
3. A value that isn't a whole number of units is refused unless I chose a rounding direction, and then it's rounded once, in that direction.
4. If I mix dimensions that don't go together, I'm told.
5. If a result is too large, too small or too precise to hold, I'm told. One that's within the range in README.md is never refused as too large.
6. No unit gives a shorter exact decimal than the one that's printed.
7. No text and no value crashes my program.
8. What a setting gives me has its dimension, is within its bounds and is a whole number of its steps.
9. It's exactly what I wrote, unless the setting rounds, and then it's rounded once.
10. If I print it, the same setting reads that back as the same value.

## Other rules
- The base units are the byte, the nanosecond, the byte per second, and one per second.
- A value that isn't whole is refused when it's converted, by the unit that's asked for. So `12 bit` parses, and counts as 12 in bits, but `to_bytes` refuses it.
- The shortest text is printed even where it's unusual, so 5 min is `300 s`, and 1/1024 B is `0.0078125 bit`. Other spellings and exponents don't count, so `1 Gbps` prints as `125 MB/s`, and `1e9` as `1000000000`.
- Of two texts that are equally short, the one in bytes wins over bits, then a decimal prefix over a binary one, and then the smaller unit: `1500 B`, not `1.5 kB`. For a rate or a frequency, its period comes before all those, in the order s, min, h, d, ms, us, ns.
- Zero prints as `0 B`, `0 s`, `0 B/s`, `0/s` or `0`.
- Outside a setting, when several things are wrong, the first of these is reported: a bad number, an unknown unit, mismatched dimensions, division by zero, a value that isn't exact or whole, overflow. But a fraction with more than 1000 significant digits in a term isn't divided out, so it's an overflow even if it's inexact too.
- Only the sum of a duration's parts has to be in range, and only the quotient of a number and its period's count.
- A declaration is also refused if its base isn't 1000 or 1024, or if `parse` refuses a bound or the step. Its bare unit and its base don't apply to those.
- A refusal's message is one line for a log, so it escapes control characters, and shows only the first 1000 bytes of a text. Its `text` field has all of it.
