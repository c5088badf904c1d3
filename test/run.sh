#!/bin/sh
# Tries the built program, $PROGRAM. It runs in an empty folder.
set -eu

printf 'mug 80 mm across 90 mm tall\ntile 1050 grows 2 mm/h\nstart 1050\nhold 3 h\n' > plan
"$PROGRAM" plan > out
grep -q '6.00 mm .* held at 1050 °C for 3 h' out
