# Do Not Be This Passenger

An animated safety card. 300 people cross a footbridge, which ends up swinging wildly. Below, the
same people cross without one man, and everyone arrives normally. He is circled in red, and the last
frame prohibits his fern.

    stet build
    tmp/main card.svg                                 # the whole film in one file
    chromium card.svg                                 # watch it, in this or another browser
    tmp/main card.svg --seed 8 --belonging teapot     # another crowd, and another ban
    tmp/main frames                                   # frames/frame-0000.ppm and on
    tmp/main frames --resume                          # finish that save, if it was stopped
    tmp/main stills --seed 8 --every 100              # ten stills, ending with the ban
    tmp/main - --width 480 > film.ppm

A name that ends in `.svg` gets an SVG, and any other a folder of frames, unless `--format` says
otherwise. `-` prints them. `--help` lists the options.

## The SVG
It's about **15 MB**, and needs no script, font or other file. It plays once, for about 45 seconds,
and stays on the ban. Reload it to watch again. It's the same film as the frames, with slightly
simpler people. An existing file is replaced whole or not at all.

Measured in headless Chromium 156 at 960 by 720, on four cores with no graphics card, it plays at
**19.5 to 20 pictures a second** opened directly, and **15 to 19** as an image on a page. It takes two
seconds to load. A browser that falls behind skips pictures and keeps time. No other browser has been
tried. `slow/browser.py` repeats the measurement.

## The frames
A film is about 900 frames, to be played at 20 a second. At the usual 960 by 720 that's **1.9 GB**,
and about 20 seconds' work on four cores. Printed frames come one after another, so they can be piped
straight into a video encoder.

**Warning:** without `--resume`, saving frames removes any `frame-NNNN.ppm` that's in the folder,
without asking, even if another program wrote it.

A save stays in the folder that its name meant when it started, even if that's renamed or a link is
pointed elsewhere. If the folder is removed or emptied meanwhile, it exits 1 and names the folder.

## Carrying on
If a save is stopped by Ctrl-C, a full disk or a power cut, run it again with `--resume`.

    tmp/main big --seed 8 --width 3840                # stopped near the end
    tmp/main big --seed 8 --width 3840 --resume       # Kept 810/901 frames.

The film's whole frames are kept, and only the others are written. Give the same options as before.

A `frame-NNNN.ppm` that's empty or a link counts as missing, and is removed. So does one that's cut
off or partly zeros, if it's no longer than a frame and begins with this film's exact header, as far
as it goes, or with zeros in the header's place. For any other that isn't the film's frame, such as
another film's or a picture of your own, it exits 1, names the file and changes nothing.

**A picture with this film's header and a stretch of pure black can't be told from a damaged frame,
and may still be replaced.** That includes a frame that you've retouched in black.

If another program puts a file where a frame is about to go, the resume stops there and exits 1. But
it can't notice a damaged frame being replaced in the instant before it removes that frame.

On four cores, that whole save took 258 seconds, and its last tenth took **50**. The search is made
again and every kept frame is read, so a short save or a slow disk gains less. With no options, where
the search takes 15 seconds, the times were 32 and 18.

A frame is recognized by drawing at least 48 evenly spaced rows of it again, or all of them below
width 128. A picture that differs only between those rows, as after a small retouching, is kept.

## How the blame is earned
The deck is a damped spring that's pushed sideways by feet. Each walker has their own weight and
cadence. Anyone who feels more than 8 mm of sway shifts their steps to keep their balance, which
happens to push the deck harder. Their shoes turn orange once they've kept time with it for a while.

A crossing is **wild** if the deck swings 100 mm or more and at least 200 people are in step at once.
It's **calm** if the deck stays within 10 mm, nobody falls into step and everyone arrives. The
program tries a seed's crowds, each brought near the tipping point, until one is wild with everyone,
calm without one suspect, and still wild without each of the other 299. The fern weighs nothing.

## What's proved
A crossing is simulated in **ticks** of 1/25 of a second. The formulas for the forces, the sway and
who counts as in step are only tested, and the rules below take them as given.

**The blame.** Nobody is blamed unless the crossing is wild with him, calm without him, and still
wild without each of the others. That's checked on every run, by making all 301 crossings, and it's
proved that the check can't be skipped. He is also in step by the time that a dozen people are.
- A calm crossing is within 10 mm with nobody in step at every tick, and everyone arrives.
- A wild one has a tick with 100 mm of sway, and a tick with 200 people in step.

**The physics.**
- The two crossings that are recorded for the film are the ones that were judged, tick for tick: wild
  above and calm below. They begin with the same people apart from him, all on the bank and none in
  step.
- At each tick, the deck changes only by its own motion and the sum of the footsteps, and each walker
  only by their own state and the deck's. Feet on a bank push nothing. The deck starts at rest, and
  stays so until it's pushed.
- Someone who feels no more than 8 mm of sway keeps their own cadence, and doesn't fall into step.
  There's no sway to feel on a bank or on a deck at rest.

**The story.**
- The caption about his rhythm waits until someone is in step, who needn't be him. The one about the
  bridge's movement waits until it's wild. The lower caption says that everyone has arrived just when
  they have.
- The story's five parts come in order. That each has the right caption is only tested.
- The full list of frames never goes back in time. Whatever `--every` is, the list ends with the ban
  of the `--belonging` that was asked for, in either format. That `--every` picks the right frames
  before that one, and that they're all written, in order, is only tested.
- Both views are aimed at the same place until the slow motion ends.

**The drawing.** The proofs cover what each part of the picture is told to draw. That it's drawn at
all, and how it looks, is only tested.
- Each panel's view, close-up and readings use that panel's crossing at the frame's tick. Its planks,
  railings and people all use the same deck.
- In the crowd, he has the banned thing and nobody else does. He's then drawn again on top, so that
  nobody hides him, and what he holds there is only tested.
- Shoes are marked as in step just when their wearer is.
- The sign has the banned thing, and "STILL PERMITTED" never does.
- The same goes for an SVG. That it plays back what was drawn is only tested.

**Saving an SVG** never runs the code that saves or removes frames. It uses the library's
all-or-nothing save, but that the file always holds a whole film is only tested.

**Saving frames** opens one folder, before the search, and reaches files only through that open
folder, never by its name again. That it's the folder you named, and that a save which exits 0 has
put the whole film there, is only tested.

**Resuming** examines the folder before it writes or removes any frame, and then spares the frames
that it chose to keep. It writes only by the library's save that refuses a name that's taken. Which
files it keeps, removes or refuses is only tested. So no proof says that your finished frames, another
film's or your own pictures are safe from being removed.

The compiler also checks that no clock, file or fresh randomness reaches the search or the drawing.

## What's only tested
- The forces, the sway and who counts as in step, against a plain version of the equations and a
  textbook resonance. That people set out with unrelated strides.
- That the search ends. It has for seeds 0 to 109, usually within 10 seconds and always within 1,400
  crowds. The tests only search seeds 8, 9, 48 and 63.
- On seven crowds, six of them picked for being odd: that the red circle follows him, that the
  dashed ring follows his gap, that both stay in view, that nothing dims the people around him, that
  the first 30 into step are within 11 m of him and share his rhythm, that all five parts of the
  story appear for at least three seconds, and that only the upper panel has orange shoes.
- On one crowd, by reading the pixels: the captions, the readings, the key, where the people stand,
  and for each belonging, the close-up and the last frame. The planks and cables are measured on a
  deck that one giant swings.
- That a seed repeats its film, and that the frames are saved in order as well-formed PPM.
- That a save removes only `frame-NNNN.ppm` files, and never mixes two films, even if it's cut short
  or another run shares the folder.
- That a save finishes in its own folder and leaves the other alone, if a link is pointed elsewhere
  or the folder is renamed, at any step after it has been opened. That it exits 1 if the folder is
  removed or it loses a frame.
- That a resumed save ends with the frames of an unbroken one, byte for byte, and leaves other files
  alone: with frames missing or damaged, after repeated power cuts, on a disk that keeps filling, and
  while other runs share the folder. `slow/resuming.sh` kills real saves, and times the last tenth.
- That `--resume` refuses the frames of another crowd, belonging, width or `--every`, and that the
  rows it compares tell such frames apart, on samples up to width 383.
- That it refuses files with some 40 other headers, whole, cut off or partly black, and spares a
  picture that comes while it's running.
- That a folder's name may end in `/.`, and that a file in place of a folder is reported at once.
- That the SVG is the same film, by playing it back: every person, shoe and ring and the deck, within
  1.2 pixels at width 960, in every 13th frame of one film and in 13 frames of seven. On one crowd,
  its words, its ending for each belonging, and its first frame where nothing can animate.
  `slow/browser.py` compares ten frames in a real browser.
- That the SVG is under 20 MB, on three seeds. Nothing enforces that, but films differ little: those
  of seeds 0 to 54 have 886 to 919 frames, and the shortest and longest both come to under 16 MB.
- That the same options repeat an SVG byte for byte, and that its file is the old one or a whole new
  one, even if the save is cut short or another run shares the file.
