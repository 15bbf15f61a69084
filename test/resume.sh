#!/bin/sh
# Resumes saves with the built program, $PROGRAM, in an empty folder.
set -eu
. "$(dirname "$0")/helpers.sh"

expect_after_verdict() { [ "$(tail -n +4 err | tr '\n' '|')" = "$1|" ] || fail "it didn't end $1"; }

# The inode and the time change if a file is written again.
identify() { stat -c '%n %i %y' "$@"; }

mkdir stills
echo keep > stills/notes.txt
expect_exit 0 stills --seed 8 --width 96 --every 100
expect_after_verdict 'Wrote 10 frames.'
cp -R stills unbroken

# A finished save has nothing written.
before=$(identify stills/*)
expect_exit 0 stills --seed 8 --width 96 --every 100 --resume
expect_after_verdict 'Kept 10/10 frames.|Wrote 0 frames.'
[ "$(identify stills/*)" = "$before" ]

# Frames that are empty or cut off are missing.
before=$(identify stills/frame-000[0-24-8].ppm stills/notes.txt)
: > stills/frame-0003.ppm
printf 'P6\n96 72\n255\n' > stills/frame-0009.ppm
expect_exit 0 stills --seed 8 --width 96 --every 100 --resume
expect_after_verdict 'Kept 8/10 frames.|Wrote 2 frames.'
[ "$(identify stills/frame-000[0-24-8].ppm stills/notes.txt)" = "$before" ]
diff -r stills unbroken

# A forgotten option costs nothing.
expect_exit 1 stills --seed 8 --width 96 --resume
grep -q "\"frame-0001.ppm\" isn't this film's.*--resume" err
diff -r stills unbroken

# Takes the name of a file in mine/ that has to be refused, and the film's width.
expect_spared() {
  cp -R mine as-it-was
  expect_exit 1 mine --seed 8 --width "$2" --every 100 --resume
  expect_said "\"$1\" isn't this film's"
  diff -r mine as-it-was
  rm -r mine/* as-it-was
}

repeat() { head -c "$2" /dev/zero | tr '\0' "$1"; }

mkdir mine
printf 'P6\n# my picture\n2 1\n255\nabcdef' > mine/frame-0500.ppm
expect_spared frame-0500.ppm 96
: > mine/frame-0001.ppm
printf 'P3\n2 1\n255\n1 2 3 4 5 6\n' > mine/frame-0002.ppm
expect_spared frame-0002.ppm 96
{ printf 'P6\n14 12\n255\n'; repeat x 462; repeat '\0' 42; } > mine/frame-0003.ppm
expect_spared frame-0003.ppm 96
{ printf 'P6\n640 480\n255\n'; repeat '\0' 115200; repeat x 806400; } > mine/frame-0500.ppm
expect_spared frame-0500.ppm 960
echo 'buy a fern' > mine/frame-0007.ppm
expect_spared frame-0007.ppm 96

# These could all be the film's, after a power cut.
expect_exit 0 tiny --seed 8 --width 4 --every 100
echo keep > tiny/notes.txt
cp -R tiny torn
repeat '\0' 47 > torn/frame-0001.ppm
printf 'P6\n4' > torn/frame-0002.ppm
printf 'P6\n4 3\n255\nabc' > torn/frame-0004.ppm
: > torn/frame-0500.ppm
expect_exit 0 torn/. --seed 8 --width 4 --every 100 --resume
expect_after_verdict 'Kept 7/10 frames.|Wrote 3 frames.'
diff -r torn tiny

# A new folder gets the whole film, and it doesn't matter how the same film is asked for.
expect_exit 0 dotted/film/. --seed 48 --width 96 --every 200 --resume
expect_after_verdict 'Kept 0/5 frames.|Wrote 5 frames.'
expect_exit 0 new/film --resume --seed 48 --width 96 --every 200
expect_after_verdict 'Kept 0/5 frames.|Wrote 5 frames.'
expect_exit 0 new/film --every 200 --width 96 --seed 48 --belonging fern --format ppm --resume
expect_after_verdict 'Kept 5/5 frames.|Wrote 0 frames.'
"$PROGRAM" - --seed 48 --width 96 --every 200 > printed 2> err
cat new/film/* | cmp - printed
diff -r dotted new

mkdir whole
echo keep > whole/notes.txt
expect_exit 0 whole --seed 63 --width 4 --resume
expect_after_verdict 'Kept 0/899 frames.|Wrote 899 frames, to be played at 20 a second.'
"$PROGRAM" - --seed 63 --width 4 > printed 2> err
cat whole/frame-* | cmp - printed
[ "$(cat whole/notes.txt)" = keep ]

# The largest frame.
expect_exit 0 large --seed 8 --width 7680 --every 9999
expect_exit 0 large --seed 8 --width 7680 --every 9999 --resume
expect_after_verdict 'Kept 1/1 frames.|Wrote 0 frames.'

"$PROGRAM" --help | grep -q -e '--resume  *keep'
expect_exit 2 stills --resume=yes
