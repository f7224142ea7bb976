# Notes

## Rules that must always hold
1. The puppet's limbs never stretch or shrink.
2. Turning a joint moves only the parts attached beyond it.
3. Nothing that I do changes a frame that's already shot.
4. Every puzzle I'm given has a repair in whole steps that would be accepted and that I can make
   with the keys. The hints lead to it, whatever I nudged first. Nothing hits in its plan or its
   shot frames either.
5. My repair is accepted if it's smooth, ends at the teacup and hits nothing, and never otherwise.
6. The mystery is fair: one joint was knocked, or two if I'm told so. Each was knocked once, in a
   frame that I can see, and the hand misses because of it. Only those joints in their own frames
   are right answers, and nothing I'm told about a guess is false. The repair opens when I've named
   every knock, and only then.
7. The table and the cup that I see are the ones that I can hit.
8. A jammed joint turns just as planned in every open frame, whatever I do.
9. A slide never changes the joint's total nudge, where the hand ends or any other joint's turns.
10. No single press of x removes a nudge, unless the game has just asked me.
11. A key pressed during playback never counts as a guess.

## Other rules that a player would notice
**Shots**
- Shot 1 has 10 of its frames already shot, shots 2 to 5 have 11, shots 6 to 9 have 12, and the rest
  have 13.
- The limit on jerkiness is 2 steps in shots 1 and 2, and 1 after that.
- The highest shot number, 2^63 - 1, is followed by shot 1.

**Finding the knock**
- The neck can be chosen, nudged and accused, but is never the culprit, since it can't move the hand.
- The sheet's numbers are hidden, like the open frames and the jam, until every knock is found.
- Guesses are unlimited, and a wrong one is told why it's wrong. A knocked joint is told that the
  frame is wrong, even if it was also carried along or its own knock is already found. Any other
  joint was carried along if it's beyond a knock, and otherwise never jumps.
- The advice that a stall counts as a jump has the same words whether or not the shot has a stall.
- A knock's first hint gives its frame and the rest give its joint, even if the other knock was
  found in between.

**Repairing**
- The joints have no end stops, and the arm may pass in front of the body.
- A nudge or a slide may make a jerk or a hit, and the open frames may start with hits.
- A nudge or a slide during playback only pauses it, even if there's nothing to slide. On a jammed
  joint, +, -, [ and ] say that it's jammed, even during playback or in a frame that's already shot.
  Before the repair opens and after a wrap, those keys and x do nothing.
- Nudges that add up to 0, and those that a hint set, slide and are asked about by x like any others.
- A refused repair, a slide, a nudge on a jammed joint and accusing a found knock again all cost
  nothing. If the repair would be accepted, a hint is free and changes no nudge.

**The screen**
- The message about a move, such as a verdict, a hint, a refusal or that two nudges were added, shows
  in place of the usual advice, even that about a hit. It goes away when the player flips or chooses
  a joint, when playback moves on, and at her next guess, nudge, slide, hint, x or try at shooting.
  It stays through Space, g, t, z, the help, and any key that does nothing or only pauses the film.
- With no nudges, x only takes that message away, and the film plays on. n and Esc withdraw x's
  question, though they do nothing else in the repair. A key that the game never uses leaves it
  showing.
- In the miss's direction, half a millimeter is rounded away from 0. The distance to the cup is
  rounded up, so it can read 1 mm with no direction.
- Where a trail and the puppet share a cell, it has the trail's color.
- A nudge or a slide moves the camera only if the puppet, or a close-up's trail, would be out of its
  usual view.
- In a terminal that's too small, the game waits and takes only q.
