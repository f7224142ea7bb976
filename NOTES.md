# Notes

## Open questions about the spec
None.

## Rules that must always hold
1. The puppet's limbs never stretch or shrink.
2. Turning a joint moves only the parts attached beyond it.
3. Nothing that I do changes a frame that's already shot.
4. Every puzzle I'm given has a repair in whole steps that would be accepted and that I can make
   with the keys. The hints lead to it, whatever I nudged first. Nothing hits in its plan or its
   shot frames either.
5. My repair is accepted if it's smooth, ends at the teacup and hits nothing, and never otherwise.
6. The mystery is fair: one joint was knocked, or two if I'm told so. Each was knocked once, in a
   frame that I can see, and the hand misses because of it. Only those joints in their own frames
   are right answers.
7. The table and the cup that I see are the ones that I can hit.
8. A jammed joint turns just as planned in every open frame, whatever I do.
9. The repair opens when I've named every knock, and only then. Nothing I'm told about a guess is
   false.
10. A slide never changes the joint's total nudge, or where the hand ends.
11. A slide changes no other joint's turns.
12. No single press of x removes a nudge, unless the game has just asked me.
13. A key pressed during playback never counts as a guess.

## Other rules that a player would notice
- A shot has 20 frames. Shot 1 has 10 of them already shot, shots 2 to 5 have 11, shots 6 to 9 have
  12, and the rest have 13.
- A joint's *turn* is how many steps it has moved since the frame before, and its *jerk* is how much
  that turn differs from the one before it.
- The limit on jerkiness is 2 steps in shots 1 and 2, and 1 after that. It covers every joint in
  every frame still to be shot, and the stop after the last frame.
- A repair may use any joints but a jammed one. They have no end stops, and the arm may pass in
  front of the body.
- A jammed shot's known repair nudges at most three joints. The shot has the plan and the knocks
  that it would have had without the jam, unless the game finds no such repair for those.
- Two knocks are at least three frames apart. In its own frame, each is on the joint nearest the
  waist whose trail jumps or stalls.
- Whatever says to look for a jump says that a stall counts too, in the same words whether or not
  the shot has one.
- A nudge that makes a hit is allowed, and the open frames may start with hits.
- A repair is refused for a jerk if there is one, then for a miss, and only then for a hit. That
  refusal names the first frame that hits, takes the player there and gives both ways out of a hit.
  A frame that hits both the cup and the table is said to hit the cup.
- The neck can be chosen, nudged and accused, but is never the culprit, since it can't move the hand.
- The open frames, the sheet's numbers and the jam are hidden until every knock is found.
- Guesses are unlimited, and a wrong one is told why it's wrong. A knocked joint is told that the
  frame is wrong, even if it was also carried along or its own knock is already found. Any other
  joint was carried along if it's beyond a knock, and otherwise never jumps.
- Accusing a found knock again costs nothing, and nor does a refused repair or a nudge on a jammed
  joint.
- Hints are about the earliest knock that isn't found. Its first hint gives the frame and the rest
  give the joint, even if the other knock was found in between. In the repair, each hint sets one
  nudge to the known repair's, even over the player's own. If the repair would be accepted, a hint
  is free and changes nothing.
- A nudge or a slide during playback only pauses it, even if there's nothing to slide. On a jammed
  joint, +, -, [ and ] say that it's jammed, even during playback or in a frame that's already shot.
  Before the repair opens and after a wrap, those keys do nothing.
- A slide leaves the player at the same frame and joint. It costs nothing, and may make a jerk or a
  hit.
- The game says that there's nothing to slide only if the joint has no nudge in any frame. Nudges
  that add up to 0 still slide.
- x asks about any joint's nudges, even those that a hint set or that add up to 0. With no nudges,
  it only takes away the last move's message, and the film plays on.
- n and Esc withdraw x's question, though they do nothing else in the repair. A key that the game
  never uses leaves it showing.
- Each part of the miss's direction is rounded to the nearest millimeter, with a half going away
  from 0. The distance to the cup is rounded up, so it can read 1 mm with no direction.
- A trail never removes a dot of the puppet. Where they share a cell, it has the trail's color.
- A hint, a verdict, a refusal or the message that two nudges were added goes away when the player
  leaves the frame or joint that she's at, even by playback, and when she slides. Until then it
  shows in place of the usual advice, even that about a hit.
- A nudge or a slide moves the camera only if the puppet, or a close-up's trail, would be out of its
  usual view.
- q quits at once, even in the help.
- In a terminal that's too small, the game waits and takes only q.
- The highest shot number, 2^63 - 1, is followed by shot 1.
