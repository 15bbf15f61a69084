#!/bin/sh
# Has the built program, $PROGRAM, save frames among files that aren't its own.
set -eu
. "$(dirname "$0")/helpers.sh"

# A save removes a name that has four digits, and not one that has five.
mkdir f
echo 'buy a fern' > f/frame-0500.ppm
echo mine > f/frame-00001.ppm
expect_exit 0 f --seed 13 --width 96 --every 100
expect_said 109
[ "$(ls f/frame-????.ppm | wc -l)" -eq 9 ]
[ ! -e f/frame-0500.ppm ]
[ "$(cat f/frame-00001.ppm)" = mine ]

# A resume changes nothing, whether it refuses the folder or finds it finished.
cp -R f as-it-was
expect_exit 1 f --seed 13 --width 96 --every 100 --belonging teapot --resume
expect_said frame-0000.ppm
diff -r f as-it-was
expect_exit 1 f --seed 13 --width 96 --every 200 --resume
expect_said frame-0001.ppm
diff -r f as-it-was
expect_exit 0 f --seed 13 --width 96 --every 100 --resume
expect_said 9/9
diff -r f as-it-was

# A folder that has a frame's name stops the save, and so does a file in place of a folder.
mkdir -p d/frame-0002.ppm
echo keep > d/frame-0002.ppm/notes.txt
expect_exit 1 d --seed 13 --width 4 --every 100
expect_said frame-0002.ppm
[ "$(cat d/frame-0002.ppm/notes.txt)" = keep ]
echo keep > plain
expect_exit 1 plain/frames --seed 13
expect_said folder
