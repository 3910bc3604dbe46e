#!/bin/sh
# Releases new projects that add the package as README.md says, with no proofs of their own. Run it
# from the package's folder. It takes a few minutes, so `stet test --scripts` leaves it out.
set -eu

package=$PWD
work=$(mktemp -d)
trap 'rm -rf "$work"' EXIT

# Makes a project of some kind that has the package, and goes into it.
start() {
  echo "== $1"
  cd "$work"
  stet new "$1" "$2" empty > /dev/null
  cd "$1"
  stet add "$package" local/quantity > /dev/null
}

# Releases the program, which has to print the lines that are on standard input.
release_prints() {
  cat > "$work/expected"
  stet release
  out/main > "$work/printed"
  diff "$work/expected" "$work/printed"
}

start example tool
sed -n '/^## Settings/,/^```$/p' "$package/README.md" | sed '1,/^```stet/d; $d' > src/main.stet
release_prints <<'END'
536870912
1.5 h
20/s
1653
setting upload can't be "1 GB/5min": expected at most "25 Mbps"
END

start one_setting tool
cat > src/main.stet <<'END'
import local/quantity { Setting }

fn main() { Console.print("{Setting("memory", :size).read("512Mi")}") }
END
echo "512 MiB" | release_prints

start memory package
cat > memory.stet <<'END'
pub module

import local/quantity { Setting }

export fn memory_size() -> Text {
  "{Setting("memory", :size).read("512Mi")}" catch _ { "refused" }
}

expect memory_size() == "512 MiB"
END
stet release
for language in c python js wasm; do
  stet release memory.stet --lib "$language" -o "dist/$language"
done

echo "Everything was released."
