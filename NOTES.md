# Notes

## Open questions
- **Must the culprit be the only one?** The spec stops at "someone whose absence keeps the deck
  calm", but also speaks of "the one person" and a "single culprit". The stricter reading is used:
  a crowd in which two people would each do is passed over.
- **Is it always a fern?** The spec says both that the last frame prohibits ferns and that the
  builder chooses the belongings. It is a fern unless the user asks for something else.
- **Must he be the very first into step?** The spec says that his neighbors catch his rhythm. He only
  has to be in step by the time that a dozen people are, so a few neighbors' shoes often turn orange
  before his: in 146 of 209 seeds tried, by at most 15 frames. `--seed 14361` shows it. Requiring it
  would change most seeds' films, and make the search about three times as long.
- **How near is a neighbor?** Nothing requires the first followers to be near him. In those seeds the
  first 30 were within 12 m of him, on a bridge of 40 m.
- **May a film replace frames that it didn't make?** Any `frame-NNNN.ppm` in the folder is removed
  without asking, even if another program wrote it. The alternative is to refuse such a folder unless
  an option allows it.

## Rules that must always hold
1. The blame is earned. With him the bridge swings wildly, without him it stays calm and everyone
   arrives, and leaving out anyone else doesn't help.
2. Both panels obey the same physics, and begin identically apart from that one walker.
3. Only footsteps drive the sway.
4. Only the sway brings people into step.
5. The card shows what happened. The red circle is on the culprit, and shoes are orange only on
   people who have fallen into step.
6. The last frame prohibits what he carries.
7. The same seed always makes the same film.
8. A folder never holds frames of two films.

## Other rules
- A swinging bridge slows everyone who hasn't crossed it to a shuffle, so the upper crowd is stranded.
- The search only looks at crowds that tip while nearly everyone is on the bridge, and only suspects
  people who are among the first into step. It may pass over a crowd whose culprit is someone else.
- Saving to a folder first removes its `frame-NNNN.ppm` files, which are those with exactly four
  digits. Other files and all folders are left alone. Saved frames are numbered from 0 with no gaps.
- A save that's cut short leaves the start of one film. After a power cut, recent frames may be
  missing or empty.
- Runs that share a folder take turns, unless its disk has no locks. The last one's film stays.
- The height is three quarters of the width, rounded down. The width is from 4 to 7680 pixels.
- The verdict goes to standard error. The exit code is 2 for a wrong command line, and 1 if the frames
  can't be written.
