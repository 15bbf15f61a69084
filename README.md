# Do Not Be This Passenger

This program makes an animated safety card. It simulates 300 people crossing a footbridge, which ends
up swinging wildly, and finds the one man without whom it would have been fine. The upper panel shows
the crossing with him, circled in red. In the lower panel the same people cross without him, and
everyone arrives normally. The last frame prohibits his fern.

Build it with `stet build`, and then make a film, which takes a few seconds:

    $ tmp/main card.svg --seed 8
    It was passenger 132 of crowd 11.
    With him: 212 mm of sway, 291 in step, 28 of 300 arrived.
    Without him: 8 mm of sway, 0 in step, 299 of 299 arrived.
    Wrote a film of 45.05 seconds.

Open `card.svg` in a browser to watch it. Another `--seed` gives another crowd. He carries a fern
unless you choose something else, as with `--belonging teapot`. `--help` lists the options.

## How the blame is earned
The deck is a damped spring that's pushed sideways by feet. Each walker has their own weight and
cadence. Anyone who feels more than 8 mm of sway shifts their steps to keep their balance, which
happens to push the deck harder. Their shoes turn orange once they've kept time with it for a while.

A crossing is **wild** if the deck swings 100 mm or more and at least 200 people are in step at once.
It's **calm** if the deck stays within 10 mm, nobody falls into step and everyone arrives. The
program tries a seed's crowds, each brought near the tipping point, until one is wild with everyone,
calm without one suspect, and still wild without each of the other 299. The fern weighs nothing.

That search usually takes under 10 seconds, but it has no limit. Seeds 0 to 109 all need no more than
1,400 crowds. Seed 181 needs 2,472, which takes about a minute on four cores.

## Saving the film
A name that ends in `.svg` gets an SVG, and any other name gets a folder of frames, unless `--format`
says otherwise. The name `-` prints the film instead.

### As an SVG
The file is about **15 MB**, and needs no script, font or other file. It plays once, for about 45
seconds, and stays on the ban. Reload it to watch again. It's the same film as the frames, with
slightly simpler people. An existing file is replaced, either whole or not at all.

An SVG can't be sent to the shell's `>(...)`. Print it and use a pipe instead, as in
`tmp/main - --format svg | gzip > card.svgz`.

Measured in headless Chromium 156 at 960 by 720, on four cores with no graphics card, it plays at
19.5 to 20 pictures a second when it's opened directly, and at 15 to 19 as an image on a page. It
takes two seconds to load. A browser that falls behind skips pictures and keeps time. No other browser
has been tried. `slow/browser.py` repeats the measurement.

### As frames
This saves ten stills as PPM files, from `stills/frame-0000.ppm` to the ban:

    tmp/main stills --seed 8 --every 100

**Warning: without `--resume`, saving frames removes any `frame-NNNN.ppm` that's in the folder,**
without asking, even if another program wrote it.

Without `--every`, a film is about 900 frames, to be played at 20 a second. At the usual 960 by 720
that's **1.9 GB**, and about 20 seconds' work on four cores. Printed frames come one after another, so
they can be piped straight into a video encoder.

A save stays in the folder that its name meant when it started, even if that's renamed or a link is
pointed elsewhere. If the folder is removed meanwhile, or loses a frame, the save exits 1 and names
the folder.

### Finishing a save that was stopped
If a save of frames is stopped by Ctrl-C, a full disk or a power cut, run it again with the same
options and `--resume`. It keeps the film's whole frames, and writes only the others.

A `frame-NNNN.ppm` that's empty or a link counts as missing, and is removed. So does one that's cut
off or partly zeros, if it's no longer than a frame and begins with this film's exact header, as far
as it goes, or with zeros in the header's place. For any other that isn't the film's frame, such as
another film's or a picture of your own, it exits 1, names the file and changes nothing.

**Warning: a picture with this film's header and a stretch of pure black can't be told from a damaged
frame, and may still be replaced.** That includes a frame that you've retouched in black.

Resuming has three more limits.
- If another program puts a file where a frame is about to go, the resume stops there and exits 1.
  But it can't notice a damaged frame being replaced in the instant before it removes that frame.
- A frame is recognized by drawing at least 48 evenly spaced rows of it again, or all of them below
  width 128. A picture that differs only between those rows, as after a small retouching, is kept.
- The search is made again and every kept frame is read, so a short save or a slow disk gains less.
  On four cores, `--seed 8 --width 3840` took 258 seconds, and its last tenth took 50. With no
  options, where the search takes 15 seconds, the times were 32 and 18. After a slow search, the last
  tenth can take over half the time of the whole save: `--seed 181 --width 1920` took 108 and 61.

## What's proved, and what's only tested
`stet prove` checks the proofs, and `stet test --scripts` runs the tests. The scripts in `slow/` are
run by hand. [NOTES.md](NOTES.md) lists the rules in full.

A crossing is simulated in **ticks** of 1/25 of a second. The formulas for the forces, the sway and
who counts as in step are only tested, and the proofs take them as given.

### The blame is earned
**Proved.** Nobody is blamed unless the crossing is wild with him, calm without him, and still wild
without each of the others. That's checked on every run, by making all 301 crossings, and it's proved
that the check can't be skipped. A calm crossing is within 10 mm with nobody in step at every tick,
and everyone arrives. A wild one has a tick with 100 mm of sway, and a tick with 200 people in step.
He is also in step by the time that a dozen people are.

**Only tested.** The search ends, though the tests only search seeds 8, 9, 13, 48 and 63. On seven
crowds, six of them picked for being odd, the first 30 people into step are within 11 m of him and
share his rhythm.

### Both panels obey the same physics
**Proved.**
- The two crossings that are recorded for the film are the ones that were judged, tick for tick: wild
  above and calm below. They begin with the same people apart from him, all on the bank and none in
  step.
- At each tick, the deck changes only by its own motion and the sum of the footsteps, and each walker
  only by their own state and the deck's. Feet on a bank push nothing. The deck starts at rest, and
  stays so until it's pushed.
- Someone who feels no more than 8 mm of sway keeps their own cadence, and doesn't fall into step.
  There's no sway to feel on a bank or on a deck at rest.

**Only tested.** The formulas agree with a plain version of the equations and with a textbook
resonance. People set out with unrelated strides.

### The card shows what happened
**Proved.** These proofs cover what each part of the picture is told to draw, in either format.
- Each panel's view, close-up and readings use that panel's crossing at the frame's tick. Its planks,
  railings and people all use the same deck.
- In the crowd, he has the banned thing and nobody else does. Shoes are marked as in step just when
  their wearer is.
- The story's five parts come in order, and the full list of frames never goes back in time. Both
  views are aimed at the same place until the slow motion ends.
- The caption about his rhythm waits until someone is in step, who needn't be him. The one about the
  bridge's movement waits until it's wild. The lower caption says that everyone has arrived just when
  they have.

**Only tested.** No proof says that a part is drawn at all, or how it looks.
- On the seven crowds, the red circle follows him, the dashed ring follows his gap, and both stay in
  view. Nothing dims the people around him, and only the upper panel has orange shoes. Each part of
  the story lasts at least three seconds.
- On one crowd, the tests read the pixels of each part's caption, the readings, the key and where the
  people stand. The planks and cables are measured on a deck that one giant swings.
- He's drawn again on top of the crowd, so that nobody hides him. For each belonging, the close-up
  shows that he holds it there too.

### The last frame prohibits what he carries
**Proved.** Whatever `--every` is, the list of frames ends with the ban of the `--belonging` that was
asked for, in either format. The sign is told to draw the banned thing, and "STILL PERMITTED" never is.

**Only tested.** The last frame's pixels are read for each belonging. `--every` picks the right frames
before that one, and they're all written, in order, as well-formed PPM.

### The same options make the same film
**Proved.** The compiler checks that no clock, file or fresh randomness reaches the search or the
drawing.

**Only tested.** A seed repeats its frames, and the same options repeat an SVG, byte for byte.

### The SVG is the same film as the frames
**Only tested.**
- Played back, it has every person, shoe and ring and the deck within 1.2 pixels at width 960, in
  every 13th frame of one film and in 13 frames of seven. On one crowd, the tests also read its words,
  its ending for each belonging, and its first frame where nothing can animate. `slow/browser.py`
  compares ten frames in a real browser.
- It's under 20 MB on three seeds. Nothing enforces that, but films differ little: those of seeds 0 to
  54 have 886 to 919 frames, and the shortest and longest both come to under 16 MB.

### An SVG's file never holds part of a film
**Proved.** Saving an SVG uses the library's all-or-nothing save, and never runs the code that saves
or removes frames.

**Only tested.** The file is the old one or a whole new one, even if the save is cut short or another
run shares the file.

### One film goes in one folder
**Proved.** Saving frames opens one folder, before the search, and reaches files only through that
open folder, never by its name again.

**Only tested.**
- It's the folder that you named, even if the name ends in `/.`. A file in place of a folder is
  reported at once.
- A save never mixes two films, even if it's cut short or another run shares the folder.
- A save finishes in its own folder and leaves the other alone, if a link is pointed elsewhere or the
  folder is renamed, at any step after it has been opened.
- A save that exits 0 has put the whole film there. It exits 1 if the folder is removed or loses a
  frame.

### A save spares your files, and a resumed one ends like an unbroken one
**Proved.** Resuming examines the folder before it writes or removes any frame, and then spares the
frames that it chose to keep. It writes only by the library's save that refuses a name that's taken.

**Only tested.** No proof says which files are kept, removed or refused. So none says that your
finished frames, another film's or your own pictures are safe from being removed.
- A save removes only `frame-NNNN.ppm` files.
- A resumed save ends with the frames of an unbroken one, byte for byte, and leaves other files alone.
  That's tried with frames missing or damaged, after repeated power cuts, on a disk that keeps filling,
  and while other runs share the folder. `slow/resuming.sh` kills real saves, and times the last tenth.
- `--resume` refuses the frames of another crowd, belonging, width or `--every`. The rows that it
  compares tell such frames apart, on samples up to width 383.
- It refuses files with some 40 other headers, whether they're whole, cut off or partly black, and
  spares a picture that comes while it's running.
