#!/bin/sh
# Runs README.md's examples as it shows them, and tests their settings, since people copy them.
set -eu

package=$PWD
mkdir -p tmp
work=$(mktemp -d tmp/readme_XXXXXX)
empty=$(mktemp -d)
trap 'rm -rf "$work" "$empty"' EXIT

# Prints README.md's nth block of code in a language.
block() {
  awk -v fence="\`\`\`$1" -v n="$2" '/^```/ { inside = $0 == fence && ++seen == n; next } inside' \
    "$package/README.md"
}

# The commands make a project. Each program then has to print the block of text that follows it.
(
  cd "$empty"
  eval "$(block sh 1 | sed 's|PATH/TO/THIS/FOLDER|"$package"|')"
  for n in $(seq "$(grep -c '^```stet' "$package/README.md")"); do
    block stet "$n" > src/main.stet
    stet run > "$empty/printed"
    block text "$n" | diff - "$empty/printed"
  done
)

{
  echo 'import quantity { Refusal, Setting, Unit, parse }'
  echo
  echo 'fn examples() -> List<Setting> {'
  echo '  ['
  sed -n 's/^  [a-z_]* = \(Setting(.*)\)$/    \1,/p' README.md
  echo '  ]'
  echo '}'
  cat <<'END'

fn example(name: Str) -> Setting {
  examples().first_where(setting => setting.name == name) else panic("README.md has no {name}")
}

test "the example settings refuse what makes no sense" {
  expect example("memory").read("-512m") fails Refusal { reason: :too_small("0 B"), .. }
  expect example("calls").read("-5/s") fails Refusal { reason: :too_small("0/s"), .. }
  expect example("upload").read(each("-1 Gbps", "500 kB/w", "0 B/s")) fails Refusal {
    reason: :too_small("1 B/s"),
    ..,
  }
}

test "the example settings accept sensible values" {
  expect example("memory").read("0").text() == "0 B"
  expect example("calls").read("0/s").text() == "0/s"
  expect example("upload").read("1 B/s") == parse("1 B/s")
  expect example("upload").read("100 GB/w") == parse("165343 B/s")
}

// Each setting is given so many of a unit of its dimension, with the point anywhere in the digits.
test "no example accepts a negative value, or turns a positive one into zero" (
  digits: u32,
  places: u8,
  units: List<Unit>,
) {
  number = "{Int(digits) + 1}e-{places % 40}"
  for setting in examples() {
    for unit in units + [setting.dimension().base_unit()] {
      if unit.dimension() != setting.dimension() { continue }
      expect setting.read("-{number} {unit}") fails Refusal { reason: :too_small(_), .. }
      given = setting.read("{number} {unit}") catch _ { continue }
      expect not given.is_zero() and not given.is_negative()
    }
  }
}
END
} > "$work/examples.stet"

stet test "$work/examples.stet"
