# Notes

## Open questions about the spec
- SPEC.md doesn't define jerkiness. Here a joint's *turn* is how many steps it has moved since the
  frame before, and its *jerk* is how much that turn differs from the one before it. The limit
  covers every joint in every frame still to be shot, and the stop after the last frame.
- It doesn't say whether the repair has to use the knocked joint. Here any joints will do.

## Rules that must always hold
1. The puppet's limbs never stretch or shrink.
2. Turning a joint moves only the parts attached beyond it.
3. Nothing that I do changes a frame that's already shot.
4. Every puzzle I'm given can be repaired, in whole steps and within the limit on jerkiness.
5. My repair is accepted if it's smooth and the hand ends at the teacup, and never otherwise.
6. The mystery is fair: one joint was knocked, once, in a frame that I can see, and it makes the
   hand miss. Only that joint and that frame are the right answer.
