#!/bin/sh
# Gives odd names to the built program, $PROGRAM. Only the built one runs under its limits.
set -eu
. "$(dirname "$0")/helpers.sh"

film='--seed 8 --width 4 --every 100'
"$PROGRAM" unbroken $film 2> err

# Takes the folder, its name on the command line, and any more options.
expect_frames_in() {
  folder=$1
  shift
  expect_exit 0 "$@" $film
  diff -r -x notes.txt "$folder" "$top/unbroken"
}

ln -s g link
for resume in '' --resume; do
  for name in g/. g/./. g//. "$top/g/." link/.; do
    mkdir g
    echo keep > g/notes.txt
    : > g/frame-0500.ppm
    expect_frames_in g "$name" $resume
    [ "$(cat g/notes.txt)" = keep ]
    rm -r g
  done

  expect_frames_in new/film new/film/. $resume
  (cd new/film && rm frame-0003.ppm && expect_frames_in . ./. $resume)
  rm -r new
done

# Takes a name, and the part of it that has to be called no folder, in the only line that's printed.
expect_in_the_way() {
  expect_exit 1 "$1" --seed 8
  [ "$(cat err)" = "passenger: \"$2\": it isn't a folder" ] || fail "$1"
}

echo keep > plain
mkdir real
echo keep > real/plain
ln -s plain link-to-plain
mkfifo pipe
for obstacle in plain ./plain real/plain "$top/plain" link-to-plain pipe /dev/null; do
  for parent in "$obstacle" "$obstacle/b" "$obstacle/b/c" "$obstacle/." "$obstacle/.."; do
    expect_in_the_way "$parent/a.svg" "$parent"
    expect_in_the_way "$parent/frames" "${parent%/.}/frames"
  done
done

[ "$(cat plain)" = keep ]
