#!/bin/sh
# Saves an SVG on a real disk that fills up, and from two real processes at once.
#
#     PROGRAM=$PWD/tmp/main slow/saving.sh
set -eu
folder=$(mktemp -d)
trap 'rm -r "$folder"' EXIT
cd "$folder"

echo old > card.svg
code=0
(trap '' XFSZ && ulimit -f 1000 && "$PROGRAM" card.svg --seed 8) || code=$?
[ "$code" = 1 ]
[ "$(cat card.svg)" = old ]
[ "$(ls -A)" = card.svg ]

"$PROGRAM" both/card.svg --seed 8 --width 7680 --belonging teapot &
first=$!
"$PROGRAM" both/card.svg --seed 8
wait "$first"
[ "$(ls -A both)" = card.svg ]
"$PROGRAM" card.svg --seed 8
"$PROGRAM" teapot.svg --seed 8 --width 7680 --belonging teapot
cmp -s both/card.svg card.svg || cmp both/card.svg teapot.svg
