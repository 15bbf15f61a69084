#!/bin/sh
# Stops a long save of real processes several times, and times the finishing of its last tenth. It
# needs room for the film twice, which is 15 GB unless WIDTH is set.
#
#     PROGRAM=$PWD/tmp/main slow/resuming.sh
set -eu
folder=$(mktemp -d)
trap 'rm -r "$folder"' EXIT
cd "$folder"
options="--seed 8 --width ${WIDTH:-1920}"

# Runs a save, and sends it the signal $1 once frame $2 exists.
stop_at() {
  "$PROGRAM" stopped $options ${3:-} &
  saving=$!
  while [ ! -e "stopped/frame-$2.ppm" ] && kill -0 "$saving"; do sleep 0.05; done
  kill "-$1" "$saving"
  if wait "$saving"; then echo "the save wasn't stopped"; exit 1; fi
}

start=$(date +%s)
"$PROGRAM" unbroken $options
afresh=$(($(date +%s) - start))

stop_at KILL 0100
stop_at TERM 0400 --resume
code=0
(trap '' XFSZ && ulimit -f 100 && "$PROGRAM" stopped $options --resume) || code=$?
[ "$code" = 1 ]
stop_at KILL 0810 --resume

start=$(date +%s)
"$PROGRAM" stopped $options --resume
finishing=$(($(date +%s) - start))

diff -r stopped unbroken
echo "Starting afresh took $afresh s, and finishing took $finishing s."
[ $((2 * finishing)) -lt "$afresh" ]
