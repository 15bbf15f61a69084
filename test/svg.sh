#!/bin/sh
# Has the built program, $PROGRAM, save SVGs in an empty folder.
set -eu
. "$(dirname "$0")/helpers.sh"

# It's small enough to send, and needs no script, font or other file.
expect_portable() {
  [ "$(wc -c < "$1")" -le 20000000 ]
  [ "$(tail -n 1 "$1")" = '</svg>' ]
  if grep -Eq '<(script|style|text|image|foreignObject)|href="[^#]|url\([^#]' "$1"; then exit 1; fi
}

echo mine > frame-0000.ppm
expect_exit 0 card.svg --seed 8
expect_said 'Wrote a film of 45.05 seconds.'
[ "$(cat frame-0000.ppm)" = mine ]
expect_portable card.svg
grep -q 'width="960" height="720"' card.svg

# The same options print the same bytes.
expect_output - --format svg --seed 8
expect_said 45.05
cmp out card.svg

expect_exit 0 card.svg --seed 48 --belonging teapot --width 480 --every 1
expect_said 44.70
expect_portable card.svg
grep -q 'width="480" height="360"' card.svg

expect_exit 1 card.svg/stills --seed 63 --width 4 --every 9999
expect_said card.svg
expect_exit 0 films/new/card --format svg --seed 63
expect_said 44.95
expect_portable films/new/card

expect_exit 2 CARD.SVG --seed 8 --every 2
expect_said --every
expect_exit 2 - --format gif
expect_said --format

mkdir old.svg
echo keep > old.svg/notes.txt
expect_exit 1 old.svg --seed 8
expect_said old.svg
expect_exit 0 old.svg --format ppm --seed 8 --width 4 --every 100
expect_said frames
[ "$(cat old.svg/notes.txt)" = keep ]
