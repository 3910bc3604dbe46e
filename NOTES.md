# Notes

## Open questions about the spec
- **What is 1 GiB divided by 7 MB/s?** A seventh isn't an integer times powers of two, three and five. `div` refuses such a quotient, and `div_round` gives it in whole units, in the direction that the caller chooses.
- **What are the base units?** The spec doesn't name them. They are the byte, the nanosecond, the byte per second, and one per second.
- **Is the shortest text wanted even where it's unusual?** The spec is taken at its word, so 5 min prints as `300 s`, and 100 Mbit/s as `45 GB/h`. `text_in` prints in a unit of the caller's choice.
- **Does a fraction count as the shortest text?** It's used only when no unit gives a decimal that ends. So a third of a second is `1/3 s`, but 20 min isn't `1/3 h`, and 1/1024 B is `0.0078125 bit`.
- **Do other spellings and exponents count as the shortest text?** No. Each unit is printed by one symbol, with a space, and each number in full. So `1 Gbps` prints as `125 MB/s`, and `1e9` as `1000000000`, though the texts that were read are shorter.
- **When is a value that isn't a whole number of base units refused?** When it's converted, and by the unit that's asked for. So `parse` and a JSON field accept `12 bit`, which counts as 12 in bits, and `to_bytes` refuses it. Refusing it on reading would rule out `1 KiB/min`, and leave no chance to choose a rounding.
- **Should `==` report mismatched dimensions?** It can't fail, so it says that `0 B` and `0 s` aren't equal. `compare` reports the mismatch.
- **What does `100/5s` mean?** Rate limits are often written that way, but it's read as the fraction 100/5 of a second, so it's the duration `20 s`. The mismatch is reported only when it's used as a frequency. The alternative is to refuse a fraction with no space before a unit of time, which would refuse `1/3s` too.
- **May a very long fraction be refused though its value is in range?** One with more than 1000 significant digits in a term is an overflow, even if it comes to 0 or 1. That keeps the time to parse in proportion to the text's size. No printed text is that long.

## Rules that must always hold
1. The value that I get is exactly the one that I wrote or computed.
2. If I print a quantity and parse it back, I get exactly the same value.
3. A value that isn't a whole number of units is refused unless I chose a rounding direction, and then it's rounded once, in that direction.
4. If I mix dimensions that don't go together, I'm told.
5. If a result is too large, too small or too precise to hold, I'm told. One that's within the range in README.md is never refused as too large.
6. No unit gives a shorter exact decimal than the one that's printed.
7. No text and no value crashes my program.

## Other rules
- Of two texts that are equally short, the one in bytes wins over bits, then a decimal prefix over a binary one, and then the smaller unit: `1500 B`, not `1.5 kB`. For a rate or a frequency, its period comes before all those, in the order s, min, h, d, ms, us, ns.
- Zero prints as `0 B`, `0 s`, `0 B/s`, `0/s` or `0`.
- When several things are wrong, the first of these is reported: a bad number, an unknown unit, mismatched dimensions, division by zero, a value that isn't exact or whole, overflow. But a fraction with more than 1000 significant digits in a term isn't divided out, so it's an overflow even if it's inexact too.
