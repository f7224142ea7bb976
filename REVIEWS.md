# Reviews

## 2027-01-08, at 7c388a6
One bug, in a message's advice. No wrong verdict, changed shot frame, puzzle without a repair or panic was found. Lists of nudges are for frames 14 to 20.

### Bug: the game says to move nudges when no way of moving them works
**Input.** Shot 21. Accuse the waist in frame 8 and the wrist in frame 12. Nudge the elbow 0, +1, +1, +2, +2, +2, +1 and the wrist 0, +1, +2, +2, +3, +2, +1.

**What it did.** It said "It's smooth, and the hand reaches the teacup, but frame 14 hits the table. Move some nudges to other frames with [ and ], until none is marked ✗."

**The right answer** is advice that can lead to a wrap. This is the only smooth way to turn that elbow by +9 and that wrist by +11, so every other timing, by slides or by hand, is refused for a jerk. The player needs other totals or other joints, and is told that only her timing is wrong. The puzzle does have a repair, and hints reach it, for a star.

Two more, each with every smooth timing put to the game's own rules:
- Shot 546, with the chest nudged +1, +2, +3, +4, +3, +2, +1. That's the only smooth timing, and it hits.
- Shot 941, with the waist nudged 0, +1, +1, +1, +1, +1, 0 and the shoulder +1, +1, +1, +1, +1, +1, 0. There are 900 smooth timings, and all of them hit.

It's rare: 14 of the first 1,000 shots have such a dead end with one or two joints of at most 16 steps each. Repairs with more joints weren't searched.

### For the owner to decide
These are as README.md and NOTES.md describe them, but each can lose a player's work, and there's no undo.
- **Should sliding back undo a slide?** In shot 14, nudge the elbow -1, -3, -2, -3, -2, -1, -1, which is ready to shoot. Press [ and then ]. It's now 0, -4, -2, -3, -2, -1, -1, with a jerk of 3, and nothing said that two nudges were added. This bears on the open question in NOTES.md.
- **Should x ask first?** One press clears every joint's nudges, even in a finished repair, and it's next to z, which zooms.
- **Should a hint build on the player's repair?** In shot 11, nudge the elbow 0, +1, +1, +1, +2, +2, +2 and the shoulder 0, 0, 0, +1, +1, +1, +1, which is two slides from a wrap. One hint moves the hand 7 mm from the cup, and it takes 15 to finish, by which time they've replaced her repair with the known one.

### What was tried
- 13,400 keys in the built program, in the repairs of shots 1 to 120, at four sizes and with and without color: random nudges, slides, hints, clearing and shooting, and then hints to a wrap. After each key, the sheet, its ✗ marks and the distance to the cup matched a model written for this review.
- The known repairs of shots 1 to 20,000, against that model. Each is smooth, reaches the cup, hits nothing, and leaves the shot frames and a jammed joint alone. 5,000 shots near the highest number pass the project's own test of fairness.
- Accusing, shooting and pressing n twice; keys during playback, in the help and after a wrap; 1,100 nudges in one frame and 30 slides in a row; and the highest shot, through to shot 1.
- Resizing from 1 by 1 to 500 by 200 during a repair, 18,000 random bytes, Ctrl-C, SIGTERM, SIGHUP, bad shot numbers and no terminal.
