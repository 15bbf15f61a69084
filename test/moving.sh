#!/bin/sh
# Moves folders and links while the built program, $PROGRAM, is saving frames in them.
set -eu
. "$(dirname "$0")/helpers.sh"

film='--seed 8 --width 160'
other_film='--seed 8 --width 96 --every 100 --belonging teapot'
"$PROGRAM" unbroken $film 2> err
"$PROGRAM" other $other_film 2> err

# Starts a save in the folder $1, and holds it once the command in the other arguments succeeds.
hold_when() {
  "$PROGRAM" "$1" $film $resume 2> err &
  saving=$!
  trap 'kill -KILL "$saving"' EXIT
  shift
  until "$@"; do kill -0 "$saving"; sleep 0.01; done
  kill -STOP "$saving"
}

is_searching() { awk '{ exit $14 < 20 }' "/proc/$saving/stat"; }  # That's its time on a processor.

carry_on_and_exit() {
  kill -CONT "$saving"
  code=0
  wait "$saving" || code=$?
  trap - EXIT
  [ "$code" = "$1" ] || fail "exit code $code, not $1"
}

for resume in '' --resume; do
  # A link is pointed at a finished film.
  for moment in is_searching 'test -e take1/frame-0000.ppm'; do
    mkdir take1
    cp -R other take2
    ln -sfn take1 current
    hold_when current $moment
    ln -sfn take2 current
    carry_on_and_exit 0
    diff -r take1 unbroken
    diff -r take2 other
    rm -r take1 take2
  done

  # The folder is renamed, and another save starts under its old name.
  hold_when frames test -e frames/frame-0000.ppm
  mv frames renamed
  "$PROGRAM" frames $other_film 2> other-err
  carry_on_and_exit 0
  diff -r renamed unbroken
  diff -r frames other
  rm -r frames renamed

  # The folder is removed, and another takes its name.
  hold_when frames test -e frames/frame-0000.ppm
  rm -r frames
  cp -R other frames
  carry_on_and_exit 1
  tail -n 1 err | grep -q '^passenger: "frames[/"]'
  diff -r frames other
  rm -r frames

  # The folder is only emptied, as when rm -r finds a new frame there and gives up.
  hold_when frames test -e frames/frame-0000.ppm
  rm frames/*
  carry_on_and_exit 1
  tail -n 1 err | grep -q '^passenger: "frames[/"]'
  rm -r frames
done
