#!/bin/sh
# Releases new projects that add the package as README.md says, with no proofs of their own. Run it
# from the package's folder. It takes a few minutes, so `stet test --scripts` leaves it out.
set -eu

package=$PWD
work=$(mktemp -d)
trap 'rm -rf "$work"' EXIT

# Makes a project of some kind that has the package, and goes into it.
start() {
  echo "== $1"
  cd "$work"
  stet new "$1" "$2" empty > /dev/null
  cd "$1"
  stet add "$package" local/quantity > /dev/null
}

# Releases the program, and runs it on some arguments. It has to print what's on standard input.
release_prints() {
  cat > "$work/expected"
  stet release
  out/main "$@" > "$work/printed"
  diff "$work/expected" "$work/printed"
}

# Prints README.md's nth block of code in a language.
block() {
  awk -v fence="\`\`\`$1" -v n="$2" '/^```/ { inside = $0 == fence && ++seen == n; next } inside' \
    "$package/README.md"
}

start example tool
block stet 1 > src/main.stet
block text 1 | release_prints

start one_setting tool
cat > src/main.stet <<'END'
import local/quantity { Setting }

fn main() { Console.print("{Setting("memory", :size).read("512Mi")}") }
END
echo "512 MiB" | release_prints

# A release proves whatever its calls rely on, so this makes every call, on arguments that the
# prover can't see.
start every_call tool
cat > src/main.stet <<'END'
import json { Json }
import local/quantity { Quantity, Setting, Unit }

data Config is Json { size: Quantity }

fn main() {
  [size_text, time_text, symbol] = Env.args().map(arg => Text(arg.utf8_lossy())) else {
    panic("expected a size, a duration and a unit")
  }

  unit = Unit.from_symbol(symbol) else panic("expected a unit")
  setting = Setting("wait", :duration, least: "1 s", most: "1 d", step: "1 s", rounding: :floor)
  (size, time) = (quantity.parse(size_text), setting.read(time_text))
  rate = size.div(time)
  config = json.decode<Config>(json.encode(Config { size }))

  Console.print("{setting.name} {setting.dimension().name} {unit} {unit.dimension().base_unit()}")
  Console.print("{size.add(size)}, {size.sub(size)}, {size.neg()}, {rate.mul(time).text()}")
  Console.print("{size.div_round(time, :floor)}, {size.text_in(unit)}")
  Console.print("{size.to_bytes()} {time.to_nanoseconds()} {rate.to_bytes_per_second()}")
  Console.print("{Quantity.of(size.count_in(unit), unit)}, {Quantity.from_duration(time.to_duration())}")
  Console.print("{size.compare(config.size)} {size.is_zero()} {size.is_negative()}")
  Console.print("{Quantity.read(size_text) == config.size}")
}
END
release_prints "54 GB" 1h30m MB <<'END'
wait duration MB B
108 GB, 0 B, -54 GB, 54 GB
10 MB/s, 54000 MB
54000000000 5400000000000 10000000
54 GB, 1.5 h
0 false false
true
END

start memory package
cat > memory.stet <<'END'
pub module

import local/quantity { Setting }

export fn memory_size() -> Text {
  "{Setting("memory", :size).read("512Mi")}" catch _ { "refused" }
}

expect memory_size() == "512 MiB"
END
stet release
for language in c python js wasm; do
  stet release memory.stet --lib "$language" -o "dist/$language"
done

echo "Everything was released."
