# Notes

## Open questions about the spec
None.

## Rules that must always hold
1. The puppet's limbs never stretch or shrink.
2. Turning a joint moves only the parts attached beyond it.
3. Nothing that I do changes a frame that's already shot.
4. Every puzzle I'm given has a repair in whole steps that would be accepted, and the hints lead to
   it. Nothing hits in its plan or its shot frames either.
5. My repair is accepted if it's smooth, ends at the teacup and hits nothing, and never otherwise.
6. The mystery is fair: one joint was knocked, once, in a frame that I can see, and it makes the
   hand miss. Only that joint and that frame are the right answer.
7. The table and the cup that I see are the ones that I can hit.

## Other rules that a player would notice
- A shot has 20 frames. Shot 1 has 10 of them already shot, shots 2 to 5 have 11, shots 6 to 9 have
  12, and the rest have 13.
- A joint's *turn* is how many steps it has moved since the frame before, and its *jerk* is how much
  that turn differs from the one before it.
- The limit on jerkiness is 2 steps in shots 1 and 2, and 1 after that. It covers every joint in
  every frame still to be shot, and the stop after the last frame.
- A repair may use any joints. They have no end stops, and the arm may pass in front of the body.
- A nudge that makes a hit is allowed, and the open frames may start with hits.
- A repair is refused for a jerk if there is one, then for a miss, and only then for a hit. That
  refusal names the first frame that hits, and takes the player there. A frame that hits both the
  cup and the table is said to hit the cup.
- The neck can be chosen, nudged and accused, but is never the culprit, since it can't move the hand.
- The open frames and the sheet's numbers are hidden until the bump is found.
- Guesses are unlimited, and a wrong one is told why it's wrong. A refused repair costs nothing.
- The first hint gives the frame and the second the joint. In the repair, each hint sets one nudge
  to the known repair's, even over the player's own. If the repair would be accepted, a hint is free
  and changes nothing.
- A nudge during playback only pauses it.
- A hint, a verdict or a refusal goes away when the player leaves its frame or joint, even by
  playback.
- A nudge moves the camera only if the puppet, or a close-up's trail, would be out of its usual view.
- In a terminal that's too small, the game waits and takes only q.
- The highest shot number, 2^63 - 1, is followed by shot 1.
