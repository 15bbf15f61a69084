# Notes

## Open questions
None.

## Rules that must always hold
1. The blame is earned. With him the bridge swings wildly, without him it stays calm and everyone
   arrives, and leaving out anyone else doesn't help.
2. Both panels obey the same physics, and begin identically apart from that one walker.
3. Only footsteps drive the sway.
4. Only the sway brings people into step.
5. The card shows what happened. The red circle is on the culprit, and shoes are orange only on
   people who have fallen into step.
6. The last frame prohibits what he carries.
7. The same seed always makes the same film, and the same options the same SVG, byte for byte.
8. A folder never holds frames of two films.
9. The SVG and the frames show the same crossing: the same people in the same places, in the same
   shoes, at the same moment.
10. The file that's named for an SVG never holds part of a film.
11. However often a save is stopped and resumed, it ends with the frames of one that was never
    stopped, byte for byte.
12. A frame that's kept isn't written again, and the user's other files in the folder are left alone.
13. A save writes and removes frames only in the folder that its name meant when it started, however
    folders and links are moved meanwhile.
14. A save that exits 0 has put its whole film in one folder.
15. `--resume` never removes or replaces a plain file that couldn't be this film's damaged frame.

## Other rules
- The culprit must be the only one, so a crowd in which two people would each do is passed over. He
  need only be in step by the time that a dozen people are. No distance defines a neighbor.
- He carries a fern unless the user chooses otherwise.
- A swinging bridge slows everyone who hasn't crossed it to a shuffle, so the upper crowd is stranded.
- The search only looks at crowds that tip while nearly everyone is on the bridge, and only suspects
  people who are among the first into step. It may pass over a crowd whose culprit is someone else.
- The dashed green ring stands out, and the key calls it "WHERE HE WOULD BE". Each ring has a spot of
  light on the ground under the crowd, and nothing washes out his neighbors' shoes.
- The two views are lined up until the slow motion ends, and both rings are always in view. The
  front of the lower crowd may walk out of its view meanwhile, until that catches up.
- `--format` is `ppm` or `svg`. Without it, a name that ends in `.svg`, in any letter case, means
  `svg`, and any other means `ppm`. With `svg`, an `--every` other than 1 is a wrong command line.
- The SVG is at most 20 MB, and needs no script, font or other file. It plays once and stays on the
  ban. A viewer that can't animate shows the first frame.
- At n/20 seconds the SVG shows frame n, with exactly its captions, readings and orange shoes. The
  people, the deck and the rings are within two pixels of their places at width 960.
- Saving an SVG makes any missing folders, and replaces the file whole or not at all. A name that's a
  folder, or ends in a slash, exits 1 before the search. Other files are left alone.
- A name with a file in place of one of its folders exits 1 before the search, with one line that
  says that it isn't a folder.
- Without `--resume`, saving frames first removes the folder's `frame-NNNN.ppm` files, which are those
  with exactly four digits, whoever made them. `--help` and README.md warn of that. Other files and
  all folders are left alone. Saved frames are numbered from 0 with no gaps.
- A save follows its folder if that's renamed. If it's removed, or a frame is gone from it by the end,
  the save exits 1 and names it.
- A folder's name may end in `/.`, whether or not the folder exists yet. An SVG's may not.
- A save of frames that's cut short leaves the start of one film, and any frames that it kept. After
  a power cut, recent frames may be missing, empty, cut off or partly zeros.
- `--resume` keeps the film's whole frames, whichever run saved them, and writes only the others. A
  `frame-NNNN.ppm` that's damaged or a link counts as missing, and is removed even if it's past the
  film's end.
- A plain file is damaged if it's no longer than a frame, and either has zeros in the header's place,
  or has this film's exact header and is cut off or has a 512-byte sector of zeros. The header and
  the zeros need only go as far as the file does, so an empty file is damaged.
- For any other that isn't the film's frame of that number, `--resume` exits 1, names the file and
  changes nothing. That goes for another film's frames, a cut-off frame of another width, and what's
  no picture.
- If another program puts a file where `--resume` is about to write or remove one, it exits 1 and
  names that file. The frames that it has written stay.
- With `--resume`, "Kept 8/10 frames." follows the verdict, and the last line counts only the frames
  that this run wrote. Finishing the last tenth of a long save takes under half the time of all of it.
  A long save is one that spends minutes on its frames, apart from the search.
- `--resume` with `-` or an SVG is a wrong command line, whose message names `--resume`.
- Runs that share a folder take turns, unless its disk has no locks. The last one's film stays.
- The height is three quarters of the width, rounded down. The width is from 4 to 7680 pixels.
- The verdict goes to standard error. The exit code is 2 for a wrong command line, and 1 if the film
  can't be written.
