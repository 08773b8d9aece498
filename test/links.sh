#!/bin/sh
# Checks that $PROGRAM isn't fooled by a link into writing over the scene or the engraving.
set -eu

printf 'label width 20 height 20 dpi 254\npress line 0.2 gap 0.2\napple size 12\n' > scene.txt
cp scene.txt expected.txt
"$PROGRAM" scene.txt expected.ppm proof.ppm

expect_refusal() {
  status=0
  "$PROGRAM" scene.txt "$@" 2> error.txt || status=$?
  cat error.txt
  [ "$status" -eq 2 ]
  grep -q 'are the same file' error.txt
  cmp scene.txt expected.txt
}

ln -s scene.txt soft.ppm
ln scene.txt hard.ppm
for link in soft.ppm hard.ppm; do
  expect_refusal "$link" proof.ppm
  expect_refusal label.ppm "$link"
done

# This link leads nowhere until the engraving has been saved.
ln -s label.ppm ahead.ppm
expect_refusal label.ppm ahead.ppm
cmp label.ppm expected.ppm
