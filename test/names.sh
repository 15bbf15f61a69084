#!/bin/sh
# Names the same folder to the built program, $PROGRAM, in several ways.
set -eu

film='--seed 8 --width 4 --every 100'
"$PROGRAM" unbroken $film 2> err

# Takes the folder, its name on the command line, and any more options.
expect_film() {
  folder=$1
  shift
  "$PROGRAM" "$@" $film 2> "$top/err" || { echo "$*: $(cat "$top/err")"; exit 1; }
  diff -r -x notes.txt "$folder" "$top/unbroken"
}

top=$PWD
ln -s g link
for resume in '' --resume; do
  for name in g/. g/./. g//. "$top/g/." link/.; do
    mkdir g
    echo keep > g/notes.txt
    : > g/frame-0500.ppm
    expect_film g "$name" $resume
    [ "$(cat g/notes.txt)" = keep ]
    rm -r g
  done

  expect_film new/film new/film/. $resume
  (cd new/film && rm frame-0003.ppm && expect_film . ./. $resume)
  rm -r new
done
