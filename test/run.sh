#!/bin/sh
# Runs the built program, $PROGRAM, on a label at its full size. It starts in an empty folder.
set -eu

cat > scene.txt <<'END'
press line 0.1 gap 0.1
table
bottle x -20 y 20 size 70
apple x 10
END
"$PROGRAM" scene.txt label.ppm proof.ppm
[ "$(head -n 2 label.ppm | tail -n 1)" = "4725 4725" ]
[ "$(tail -n +4 label.ppm | wc -c)" -eq $((3 * 4725 * 4725)) ]
[ "$(tail -n +4 label.ppm | LC_ALL=C tr -d '\000\377' | wc -c)" -eq 0 ]
