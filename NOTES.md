# Notes

## Open questions about the spec
- SPEC.md doesn't define jerkiness. Here a joint's *turn* is how many steps it has moved since the
  frame before, and its *jerk* is how much that turn differs from the one before it. The limit
  covers every joint in every frame still to be shot, and the stop after the last frame.
- It doesn't say whether the repair has to use the knocked joint. Here any joints will do.
- It doesn't say whether the puppet is solid. Here joints have no end stops, and the puppet doesn't
  collide with itself or the set. So a repair can tip the head back by 90°, and the known repair,
  which the hints lead to, takes the fingertips through the table in about 1 shot in 60 (such as
  45), and into the cup about as often (115). Refusing those would change some numbers' puzzles.

## Rules that must always hold
1. The puppet's limbs never stretch or shrink.
2. Turning a joint moves only the parts attached beyond it.
3. Nothing that I do changes a frame that's already shot.
4. Every puzzle I'm given can be repaired, in whole steps and within the limit on jerkiness.
5. My repair is accepted if it's smooth and the hand ends at the teacup, and never otherwise.
6. The mystery is fair: one joint was knocked, once, in a frame that I can see, and it makes the
   hand miss. Only that joint and that frame are the right answer.

## Other rules that a player would notice
- A shot has 20 frames. Shot 1 has 10 of them already shot, shots 2 to 5 have 11, shots 6 to 9 have
  12, and the rest have 13.
- The limit on jerkiness is 2 steps in shots 1 and 2, and 1 after that.
- The neck can be chosen, nudged and accused, but is never the culprit, since it can't move the hand.
- The open frames and the sheet's numbers are hidden until the bump is found.
- Guesses are unlimited, and a wrong one is told why it's wrong. A refused repair costs nothing.
- The first hint gives the frame and the second the joint. In the repair, each hint sets one nudge
  to the known repair's, even over the player's own. If the repair already works, a hint is free and
  changes nothing.
- A nudge during playback only pauses it.
- A hint, a verdict or a refusal goes away when the player leaves its frame or joint, even by
  playback.
- A nudge moves the camera only if the puppet, or a close-up's trail, would be out of its usual view.
- In a terminal that's too small, the game waits and takes only q.
- The highest shot number, 2^63 - 1, is followed by shot 1.
