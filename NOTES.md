# Notes

## Open questions
None.

## Rules that must always hold
1. The blame is earned. With him the bridge swings wildly, without him it stays calm and everyone
   arrives, and leaving out anyone else doesn't help.
2. Both panels obey the same physics, and begin identically apart from that one walker.
3. Only footsteps drive the sway.
4. Only the sway brings people into step.
5. The card shows what happened. The red circle is on the culprit, and shoes are orange only on
   people who have fallen into step.
6. The last frame prohibits what he carries.
7. The same seed always makes the same film, and the same options the same SVG, byte for byte.
8. The SVG and the frames show the same crossing: the same people in the same places, in the same
   shoes, at the same moment.
9. The file that's named for an SVG never holds part of a film.
10. One film goes in one folder. A save writes and removes frames only in the folder that its name
    meant when it started, however folders and links are moved. That folder never holds frames of
    two films, and holds the whole film if the save exits 0.
11. However often a save is stopped and resumed, it ends with the frames of one that was never
    stopped, byte for byte.
12. A save harms no folder, and no file but its SVG or those named `frame-NNNN.ppm`. Of those,
    `--resume` never writes a kept frame again, and never removes or replaces a plain file that
    couldn't be this film's damaged frame.

## Other rules
### The film
- The search only looks at crowds that tip while nearly everyone is on the bridge, and only suspects
  people who are among the first into step. It may pass over a crowd whose culprit is someone else.
  No distance defines a neighbor.
- A swinging bridge slows everyone who hasn't crossed it to a shuffle, so the upper crowd is stranded.
- The dashed green ring stands out, and the key calls it "WHERE HE WOULD BE". Each ring has a spot of
  light on the ground under the crowd, and nothing washes out his neighbors' shoes.
- Both rings are always in view. While the two views are lined up, the front of the lower crowd may
  walk out of its view, until that catches up.

### The command line
- `--format` is `ppm` or `svg`. Without it, `.svg` in any letter case means `svg`.
- With an SVG, an `--every` other than 1 is a wrong command line. So is `--resume` with an SVG or `-`,
  and the message names `--resume`.
- The height is three quarters of the width, rounded down. The width is from 4 to 7680 pixels.
- The verdict goes to standard error. The exit code is 2 for a wrong command line, and 1 if the film
  can't be written.
- A save makes any missing folders. A name with a file in place of one of its folders exits 1 before
  the search, with one line that says that it isn't a folder.
- A folder's name may end in `/.`, whether or not the folder exists yet. An SVG's name exits 1 before
  the search if it's a folder's, or ends in a slash or `/.`.

### The SVG
- It's at most 20 MB. A viewer that can't animate shows the first frame.
- At n/20 seconds it shows frame n, with exactly its captions, readings and orange shoes. The people,
  the deck and the rings are within two pixels of their places at width 960.

### Saving and resuming frames
- `NNNN` is exactly four digits, and frames are numbered from 0 with no gaps. `--help` and README.md
  warn that a save removes files with such names.
- Runs that share a folder take turns, unless its disk has no locks. The last one's film stays.
- A save that's cut short leaves the start of one film, and any frames that it kept. After a power
  cut, recent frames may be missing, empty, cut off or partly zeros.
- `--resume` keeps a whole frame whichever run saved it. It removes a link or a damaged frame, even
  past the film's end, and refuses any other plain `frame-NNNN.ppm`, such as a cut-off frame of
  another width. A file is damaged if it's no longer than a frame, and either has zeros in the
  header's place, or has this film's exact header and is cut off or has a 512-byte sector of zeros.
  The header and the zeros need only go as far as the file does, so an empty file is damaged.
- If another program puts a file where `--resume` is about to write or remove one, the message names
  that file, and the frames that have been written stay.
- With `--resume`, "Kept 8/10 frames." follows the verdict, and the last line counts only the frames
  that this run wrote. Finishing the last tenth of a long save takes under half the time of all of it.
  A long save is one that spends minutes on its frames, apart from the search.
