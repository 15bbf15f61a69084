# Notes

## Open questions
- **Must the culprit be the only one?** The spec stops at "someone whose absence keeps the deck
  calm", but also speaks of "the one person" and a "single culprit". The stricter reading is used:
  a crowd in which two people would each do is passed over.
- **Is it always a fern?** The spec says both that the last frame prohibits ferns and that the
  builder chooses the belongings. It is a fern unless the user asks for something else.

## Rules that must always hold
1. The blame is earned. With him the bridge swings wildly, without him it stays calm and everyone
   arrives, and leaving out anyone else doesn't help.
2. Both panels obey the same physics, and begin identically apart from that one walker.
3. Only footsteps drive the sway.
4. Only the sway brings people into step.
5. The card shows what happened. The red circle is on the culprit, and shoes are orange only on
   people who have fallen into step.
6. The last frame prohibits what he carries.
7. The same seed always makes the same film.
