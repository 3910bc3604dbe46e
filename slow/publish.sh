#!/bin/sh
# Checks that every claim is proved for any importer, which `stet prove` doesn't ask. One that isn't
# can stop a user's release. Run it from the package's folder. It takes a few minutes.
set -eu

work=$(mktemp -d)
trap 'rm -rf "$work"' EXIT

# Publishing writes package.proved into the package's folder, so it's done on a copy.
mkdir "$work/quantity"
cp -R ./*.stet ./*.tests src tests proofs "$work/quantity"
cd "$work/quantity"

stet publish "$work/site" quantity 1.0.0 > "$work/log" 2>&1 || { cat "$work/log"; exit 1; }
cat "$work/log"
if grep -q "not-assumed" "$work/log"; then exit 1; fi
grep -q "Programs that trust quantity will assume its claims" "$work/log"
