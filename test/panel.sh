#!/bin/sh
# Checks that $PROGRAM keeps a band across the goblet example bare, and repairs all around it. It
# starts in an empty folder.
set -eu

sed 's/^press .*/& dot 0.5 repair yes/' "$(dirname "$0")/../examples/goblet.txt" > scene.txt
echo 'panel left -1 top 50.8 width 82 height 12.7' >> scene.txt
"$PROGRAM" scene.txt label.ppm proof.svg > report.txt
cat report.txt
[ "$(tail -n 1 report.txt)" = "All were repaired." ]

# Counts the black bytes in $2 rows, starting at row $1.
ink_in_rows() {
  row=$((3 * 3780))
  tail -n +4 label.ppm | tail -c +$(($1 * row + 1)) | head -c $(($2 * row)) | LC_ALL=C tr -d '\377' | wc -c
}

[ "$(ink_in_rows 2400 600)" -eq 0 ]
[ "$(ink_in_rows 2399 1)" -gt 0 ]
[ "$(ink_in_rows 3000 1)" -gt 0 ]
