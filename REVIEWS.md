# Reviews

## 2027-01-07, at fbb8651

### Bugs
Both lose data without warning. NOTES.md says that if a `frame-NNNN.ppm` "is a whole picture but not
the film's frame of that number, `--resume` exits 1, names the file and changes nothing". `--help`
and README.md promise that of another film's frames. So that's the right answer in each case below.

**1. `--resume` deletes whole pictures whose PPM header is written another way.**

    mkdir a
    printf 'P6\n# my picture\n2 1\n255\nabcdef' > a/frame-0500.ppm
    tmp/main a --seed 8 --every 100 --resume

It printed "Kept 0/10 frames." and "Wrote 10 frames.", exited 0, and the picture was gone. Without
the comment line, the same picture is rightly refused. Pictures of 640 by 480 with a comment like
GIMP's, with `P6 640 480 255` on one line, or with each number on its own line, were also deleted, or
overwritten if they had one of the film's numbers. So were a `P3` picture and a 16-bit one.

**2. `--resume` deletes whole pictures that have a stretch of pure black.**

    mkdir b
    { printf 'P6\n640 480\n255\n'; head -c 115200 /dev/zero
      head -c 806400 /dev/zero | tr '\0' x; } > b/frame-0500.ppm
    tmp/main b --seed 8 --every 100 --resume

That's a grey picture with a black bar on top, as in a letterboxed video. It exited 0, and the
picture was gone. NOTES.md does count "partly zeros" as missing, but for a power cut's sake, and a
picture of another size can't be a damaged frame of this film. Without the black, it's refused.

### For the owner to decide
Each of these was seen, and is at or near a gap that README.md or NOTES.md names.
- **A retouched frame has three possible fates under `--resume`.** In frame 4 of
  `--seed 8 --every 100`, a red bar of 400 by 40 pixels was refused. The same bar in black was
  overwritten, which loses the retouching. A red one of 400 by 5 was kept, with "Kept 10/10 frames.",
  so the folder ended unlike an unbroken save.
- **"Partly zeros" doesn't always count as missing.** With 600 zero bytes at offset 100000 of that
  frame, or its last 10 bytes zeroed, it was kept as it was, with exit 0. With a black patch of 100 by
  40, the folder was refused. A power cut that zeroes whole sectors wouldn't do either.
- **Links to another film's frames aren't refused.** A folder of links to seed 8's frames, resumed
  with `--seed 48`, lost all its links and exited 0. The files that they led to were unharmed.
- **A slow search can keep the last tenth over half the time, even in a save of nearly two minutes.**
  `--seed 181 --width 1920` took 108 s afresh, and 61 s to finish from 805 of 894 frames. That seed
  needs 2,472 crowds. See the second open question in NOTES.md.

### Also tried, with no bug found
- Seeds 110 to 304, through a scratch caller. Every search ended, both rings stayed in view, every
  part of the story lasted at least three seconds, and the first 30 into step were within 11 m of him.
- Saves stopped three times each by SIGINT, SIGTERM and SIGKILL in the middle of a frame, and then
  resumed. They ended byte for byte the same, with no stray file. So did three resumes at once.
- Resuming with another seed, belonging, width or `--every`, with a zeroed block, through a linked
  folder, in `.`, and with a folder that has a frame's name.
- Negative and extreme seeds, the largest `--every`, widths out of range, odd names, paths with `..`,
  an SVG through a link, a full standard output, a closed standard error, and one core against four.
- Four frames by eye, and `slow/browser.py`, which passes. Width 3840 wasn't timed again.

### What's called proved
In a scratch copy, the proofs still passed with all of these slips at once: `--resume` keeps nothing;
only half the frames are written; the first frame is put between all the others; "CONTINUE TO SMILE"
comes before the swinging; the copy of him that's drawn over the crowd holds the wrong thing; and an
SVG's file is first replaced by a scrap. The real program has none of them. README.md now says where
those proofs stop.

## 2027-01-07, at 81cf72c
This looked where the review above didn't. The code hasn't changed since, so its two bugs stand.

### Bugs
**1. If a folder is replaced during a save, it ends with frames of two films, and nothing says so.**

    tmp/main f --seed 8 &
    sleep 5; mv f old; tmp/main f --seed 48 --belonging teapot; wait

The pause has to end while the first run is writing frames. Both runs exited 0, with "Wrote 901
frames" and "Wrote 894 frames". `f` had 901 frames: the teapot's film, and then frames 894 to 900 of
the fern's, so it ends by banning the wrong thing. `old` had 176, and no folder had the first film
whole. With `--every 100` on the second run, `f` was mixed in three tries of three, and in two of
three with `rm -rf f` in place of `mv`.

Through a link, one run is enough, and it destroys a finished film:

    tmp/main take2 --seed 48 --belonging teapot
    mkdir take1; ln -s take1 current
    tmp/main current --seed 8 &
    sleep 5; ln -sfn take2 current; wait

It exited 0 with "Wrote 901 frames". `take1` had only 184. `take2` had the first 184 of its own, and
then 717 of seed 8's.

NOTES.md's rule 8 is "A folder never holds frames of two films", and the exit code is 1 if the film
can't be written. So the first run should finish in the folder where it began, or exit 1 and leave
the other alone.

**2. A folder can't be named with `/.` at the end.** Nothing is lost.

    mkdir g; tmp/main g/. --seed 8 --every 100

That's the folder `g`, so it should get ten frames, as it does by `g/`, `g/./` or `.` from inside.
After the whole search, it exited 1 with `"(an invalid path, such as one with a name that's empty, .
or .., or contains a slash)": the path or the operation is invalid`. So did `./.`, `"$PWD/."`, and
`g/.` with `--resume`.

### For the owner to decide
- **The orange shoes usually start on someone else, and can start far from him.** NOTES.md allows it,
  but SPEC.md says that "his neighbors catch his rhythm". Others were in step before him in 21 of 28
  films that weren't picked for it. With `--seed 78294`, the caption says "NEARBY PASSENGERS MAY ADOPT
  HIS RHYTHM." from frame 288. At frame 301, 11 people are in step, and neither he nor anyone in his
  close-up has orange shoes. His own turn orange at frame 302.
- **An SVG can't be sent to the shell's `>(…)`.** `tmp/main >(gzip > card.svgz) --format svg` exits 1
  with `"/dev/fd": access is denied`, and so do `/dev/fd/1` and `/dev/fd/3`. No page promises these,
  and `-`, `/dev/stdout` and a named pipe all work.

### Also tried, with no bug found
- 75 more films through a scratch caller, 47 of them from a search for a culprit near the front. He
  never left the bridge or fell out of step, and both rings stayed in view.
- The SVG in Chromium against every 47th frame, for six other seeds, one with each belonging. Also in
  wide and tall boxes on a page, as an `img` and an `object`.
- Width 3840 took 225 s afresh and 41 s for its last tenth. At width 7680, 31 frames were saved and
  resumed in 1.3 GB of memory.
- `--resume` refused each of 87 lone frames of another seed, belonging or `--every`, at widths 384,
  961 and 1920. Printed frames equal saved ones at widths 5, 127, 128, 960 and 961.
- Options before the name, repeated options, names that aren't UTF-8 or are 255 bytes long, and a
  folder with pipes, broken links and names that are nearly a frame's.
- A limit on file size, which left the old SVG as it was and a folder that could be resumed. A limit
  of 16 open files. SIGINT and SIGHUP during the search and while an SVG is being made.
