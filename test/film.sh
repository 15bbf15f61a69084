#!/bin/sh
# Runs the built program, $PROGRAM, in an empty folder.
set -eu
. "$(dirname "$0")/helpers.sh"

# A whole film, in small frames.
expect_exit 0 frames --seed 8 --width 120
expect_said 'It was passenger 132 of crowd 11'
expect_said 'Without him: 8 mm of sway, 0 in step, 299 of 299 arrived'
count=$(ls frames | wc -l)
[ "$count" -gt 700 ]
expect_said "Wrote $((count)) frames"
[ "$(head -n 3 frames/frame-0000.ppm | tr '\n' ' ')" = 'P6 120 90 255 ' ]
[ "$(cat frames/* | wc -c)" -eq $((count * (14 + 120 * 90 * 3))) ]

# The same seed prints the same frames.
expect_output - --seed 8 --width 120
cat frames/* | cmp - out

# A shorter film has the same ending, and replaces the old frames and nothing else.
cp "frames/$(ls frames | tail -n 1)" ending
echo mine > frames/notes.txt
expect_exit 0 frames --seed 8 --width 120 --every 500
[ "$(ls frames | tr '\n' ' ')" = 'frame-0000.ppm frame-0001.ppm notes.txt ' ]
cmp frames/frame-0001.ppm ending

# It's a fern unless something else is asked for.
expect_output - --seed 8 --width 120 --every 9999 --belonging fern
cmp out ending
expect_output - --seed 8 --width 120 --every 9999 --belonging teapot
if cmp -s out ending; then echo "a teapot's ending is a fern's"; exit 1; fi

# A run that starts while another is saving waits its turn, and then replaces that film.
"$PROGRAM" both --seed 8 --width 240 --belonging teapot 2> first-err &
first=$!
while [ ! -e both/frame-0000.ppm ] && kill -0 "$first"; do sleep 0.1; done
expect_exit 0 both --seed 8 --width 120 --every 500
wait "$first"
[ "$(cat both/* | cksum)" = "$(cat frames/*.ppm | cksum)" ]

# The largest frame, of another seed.
expect_output - --seed 9 --width 7680 --every 9999 --belonging teapot
expect_said 'It was passenger 66 of crowd 58'
[ "$(wc -c < out)" -eq $((17 + 7680 * 5760 * 3)) ]

expect_output --help
tr '\n' ' ' < out | grep -q 'removes any frame-NNNN.ppm .* without asking'
expect_exit 2
expect_exit 2 frames --width 0
expect_exit 2 frames --every 0
expect_exit 2 frames --width 7681
expect_said --width
expect_exit 2 frames --belonging piano
expect_said --belonging
expect_exit 1 ending
