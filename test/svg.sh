#!/bin/sh
# Has the built program, $PROGRAM, save SVGs in an empty folder.
set -eu

# Takes the exit code, something that standard error has to say, and the arguments.
expect() {
  expected=$1 said=$2
  shift 2
  code=0
  "$PROGRAM" "$@" > out 2> err || code=$?
  [ "$code" = "$expected" ] && grep -qF -- "$said" err || {
    echo "$*: wanted exit code $expected and $said, but got $code: $(cat err)"
    exit 1
  }
}

# It's small enough to send, and needs no script, font or other file.
expect_film() {
  [ "$(wc -c < "$1")" -le 20000000 ]
  [ "$(tail -n 1 "$1")" = '</svg>' ]
  if grep -Eq '<(script|style|text|image|foreignObject)|href="[^#]|url\([^#]' "$1"; then exit 1; fi
}

echo mine > frame-0000.ppm
expect 0 'Wrote a film of 45.05 seconds.' card.svg --seed 8
[ ! -s out ]
[ "$(cat frame-0000.ppm)" = mine ]
expect_film card.svg
grep -q 'width="960" height="720"' card.svg

# The same options print the same bytes.
expect 0 45.05 - --format svg --seed 8
cmp out card.svg

expect 0 44.70 card.svg --seed 48 --belonging teapot --width 480 --every 1
expect_film card.svg
grep -q 'width="480" height="360"' card.svg

expect 1 card.svg card.svg/stills --seed 63 --width 4 --every 9999
expect 0 44.95 films/new/card --format svg --seed 63
expect_film films/new/card

expect 2 --every CARD.SVG --seed 8 --every 2
expect 2 --format - --format gif

mkdir old.svg
echo keep > old.svg/notes.txt
expect 1 old.svg old.svg --seed 8
expect 0 frames old.svg --format ppm --seed 8 --width 4 --every 100
[ "$(cat old.svg/notes.txt)" = keep ]
