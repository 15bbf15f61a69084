# Notes

## Open questions
- **Must the culprit be the only one?** The spec stops at "someone whose absence keeps the deck
  calm", but also speaks of "the one person" and a "single culprit". The stricter reading is used:
  a crowd in which two people would each do is passed over.
- **Is it always a fern?** The spec says both that the last frame prohibits ferns and that the
  builder chooses the belongings. It is a fern unless the user asks for something else.
- **Must he be the very first into step?** The spec says that his neighbors catch his rhythm. He only
  has to be in step by the time that a dozen people are, so a few neighbors' shoes often turn orange
  just before his. Nothing requires the first followers to be near him, though in 110 seeds the first
  30 were always within 11 m.

## Rules that must always hold
1. The blame is earned. With him the bridge swings wildly, without him it stays calm and everyone
   arrives, and leaving out anyone else doesn't help.
2. Both panels obey the same physics, and begin identically apart from that one walker.
3. Only footsteps drive the sway.
4. Only the sway brings people into step.
5. The card shows what happened. The red circle is on the culprit, and shoes are orange only on
   people who have fallen into step.
6. The last frame prohibits what he carries.
7. The same seed always makes the same film.

## Other rules
- A swinging bridge slows everyone who hasn't crossed it to a shuffle, so the upper crowd is stranded.
- The search only looks at crowds that tip while nearly everyone is on the bridge, and only suspects
  people who are among the first into step. It may pass over a crowd whose culprit is someone else.
- Saving to a folder replaces its `frame-NNNN.ppm` files, and removes any that are left over from a
  longer film. Other files are left alone. Saved frames are numbered from 0 with no gaps.
- The height is three quarters of the width, which is from 4 to 7680 pixels.
- The verdict goes to standard error. The exit code is 2 for a wrong command line, and 1 if the frames
  can't be written.
