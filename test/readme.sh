#!/bin/sh
# Checks that $PROGRAM runs README.md's first example just as it's shown. It starts in an empty
# folder.
set -eu

top="$(dirname "$0")/.."

# Prints the $1th indented block of README.md.
block() {
  awk -v wanted="$1" '
    /^    / { if (!inside) count++; inside = 1; if (count == wanted) print substr($0, 5); next }
    { inside = 0 }
  ' "$top/README.md"
}

mkdir examples tmp
cp "$top/examples/apple.txt" examples/
ln -s "$PROGRAM" tmp/main

block 1 | cmp - examples/apple.txt
block 2 | grep -vx 'stet build' | sh -e > report.txt
cat report.txt
block 3 | cmp - report.txt
grep -q '</svg>' tmp/apple.svg
grep -q '</svg>' tmp/proof.svg
