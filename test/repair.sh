#!/bin/sh
# Checks that $PROGRAM repairs both examples in full. It starts in an empty folder.
set -eu

for example in goblet still-life; do
  sed 's/^press .*/& dot 0.5 repair yes/' "$(dirname "$0")/../examples/$example.txt" > scene.txt
  "$PROGRAM" scene.txt label.svg proof.svg > report.txt
  cat report.txt
  [ "$(tail -n 1 report.txt)" = "All were repaired." ]
  grep -q "<path fill='#ffe046' d=''/>" proof.svg
done
