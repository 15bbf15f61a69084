# Do Not Be This Passenger

An animated safety card. 300 people cross a footbridge, which ends up swinging wildly. Below, the
same people cross without one man, and everyone arrives normally. He is circled in red, and the last
frame prohibits his fern.

    stet build
    tmp/main frames                                   # frames/frame-0000.ppm and on
    tmp/main stills --seed 8 --every 100              # ten stills, ending with the ban
    tmp/main - --width 480 --belonging teapot > film.ppm

A film is about 900 frames, to be played at 20 a second. At the usual 960 by 720 that's **1.9 GB**,
and about 20 seconds' work on four cores. With `-` for the folder, the frames are printed one after
another, so they can be piped straight into a video encoder. `--help` lists the options.

## How the blame is earned
The deck is a damped spring that's pushed sideways by feet. Each walker has their own weight and
cadence. Anyone who feels more than 8 mm of sway shifts their steps to keep their balance, which
happens to push the deck harder. Their shoes turn orange once they've kept time with it for a while.

A crossing is **wild** if the deck swings 100 mm or more and at least 200 people are in step at once.
It's **calm** if the deck stays within 10 mm, nobody falls into step and everyone arrives. The
program tries a seed's crowds, each brought near the tipping point, until one is wild with everyone,
calm without one suspect, and still wild without each of the other 299. The fern weighs nothing.

## What's proved
- Whoever is blamed passes that test. The search ensures it by making all 301 crossings on every run.
- The two recorded crossings begin with the same people apart from him, go tick by tick as the ones
  that were judged, and are wild above and calm below.
- At each tick, the deck changes only by its own motion and the sum of the footsteps, and each walker
  only by their own state and the deck's. A crossing starts at rest, and a deck at rest that isn't
  pushed stays so.
- Someone who feels no more than 8 mm of sway keeps their own cadence.
- Only the culprit is handed the banned thing, and `--every` never drops the last frame.

## What's only tested
- The forces themselves, against a plain version of the equations and a textbook resonance, and the
  running records of the worst sway and the most people in step.
- That the search ends. It has for some 50 seeds, mostly within 10 seconds, and once in 23.
- All of the drawing: that the circle follows him, that his neighbors are first into step, that only
  shoes in step are orange, and that the last frame bans what he carries.
- That a seed repeats its film, and that the files are well-formed PPM.
