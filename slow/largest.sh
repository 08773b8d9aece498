#!/bin/sh
# Runs the built program, $PROGRAM, on a label with as many pixels as are allowed, and then with a
# panel and a repair. That takes five minutes and 10 GB, so the gate leaves it out. Start it in an
# empty folder.
set -eu

cat > scene.txt <<'END'
label width 125 height 100 dpi 5080
press line 0.02 gap 0.02
table
bowl x -20 y 20
goblet x 30 size 60
apple x -10 y -25
END
"$PROGRAM" scene.txt label.svg proof.svg
grep -q "viewBox='0 0 25000 20000'" label.svg
grep -q '</svg>' proof.svg

sed 's/^press .*/& dot 0.1 repair yes/' scene.txt > repair.txt
echo 'panel left 30 top 70 width 70 height 8' >> repair.txt
"$PROGRAM" repair.txt label.svg proof.svg > report.txt
cat report.txt
grep -q "<path fill='#006ee6' d='M" proof.svg
