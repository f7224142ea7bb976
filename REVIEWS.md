# Reviews

The ticket "Five ways the game misleads me or loses my work" has since fixed the bug and settled every question in the reviews at 7c388a6 and 17dbb49.

## 2027-01-08, at 7c388a6
One bug, in a message's advice. No wrong verdict, changed shot frame, puzzle without a repair or panic was found. Lists of nudges are for frames 14 to 20.

### Bug: the game says to move nudges when no way of moving them works
**Input.** Shot 21. Accuse the waist in frame 8 and the wrist in frame 12. Nudge the elbow 0, +1, +1, +2, +2, +2, +1 and the wrist 0, +1, +2, +2, +3, +2, +1.

**What it did.** It said "It's smooth, and the hand reaches the teacup, but frame 14 hits the table. Move some nudges to other frames with [ and ], until none is marked ✗."

**The right answer** is advice that can lead to a wrap. This is the only smooth way to turn that elbow by +9 and that wrist by +11, so every other timing, by slides or by hand, is refused for a jerk. The player needs other totals or other joints, and is told that only her timing is wrong. The puzzle does have a repair, and hints reach it, for a star.

Two more, each with every smooth timing put to the game's own rules:
- Shot 546, with the chest nudged +1, +2, +3, +4, +3, +2, +1. That's the only smooth timing, and it hits.
- Shot 941, with the waist nudged 0, +1, +1, +1, +1, +1, 0 and the shoulder +1, +1, +1, +1, +1, +1, 0. There are 900 smooth timings, and all of them hit.

It's rare: 14 of the first 1,000 shots have such a dead end with one or two joints of at most 16 steps each. Repairs with more joints weren't searched.

### For the owner to decide
These are as README.md and NOTES.md describe them, but each can lose a player's work, and there's no undo.
- **Should sliding back undo a slide?** In shot 14, nudge the elbow -1, -3, -2, -3, -2, -1, -1, which is ready to shoot. Press [ and then ]. It's now 0, -4, -2, -3, -2, -1, -1, with a jerk of 3, and nothing said that two nudges were added. This bears on the open question in NOTES.md.
- **Should x ask first?** One press clears every joint's nudges, even in a finished repair, and it's next to z, which zooms.
- **Should a hint build on the player's repair?** In shot 11, nudge the elbow 0, +1, +1, +1, +2, +2, +2 and the shoulder 0, 0, 0, +1, +1, +1, +1, which is two slides from a wrap. One hint moves the hand 7 mm from the cup, and it takes 15 to finish, by which time they've replaced her repair with the known one.

### What was tried
- 13,400 keys in the built program, in the repairs of shots 1 to 120, at four sizes and with and without color: random nudges, slides, hints, clearing and shooting, and then hints to a wrap. After each key, the sheet, its ✗ marks and the distance to the cup matched a model written for this review.
- The known repairs of shots 1 to 20,000, against that model. Each is smooth, reaches the cup, hits nothing, and leaves the shot frames and a jammed joint alone. 5,000 shots near the highest number pass the project's own test of fairness.
- Accusing, shooting and pressing n twice; keys during playback, in the help and after a wrap; 1,100 nudges in one frame and 30 slides in a row; and the highest shot, through to shot 1.
- Resizing from 1 by 1 to 500 by 200 during a repair, 18,000 random bytes, Ctrl-C, SIGTERM, SIGHUP, bad shot numbers and no terminal.

## 2027-01-08, at 17dbb49
No new bug. The review above was mostly of the repair, so this one is of finding the knock, and of the terminal. The code hasn't changed since, so the bug above is still open.

### For the owner to decide
- **Should a knock ever stop a trail, when the player is told to look for a jump?** A knock against the hand's motion can cancel it. In shot 497, the wrist's trail moves 7, 10, 15, **2**, 18 and 22 mm in frames 2 to 7. The knock is in frame 5, which has the trail's shortest move, and there the hand is still within about 2 mm of the chalk arc. A player who picks frame 6, where the trail takes off again, loses a star. In shot 78, the wrist's trail moves 1 mm in its knock's frame, and a guess of the next frame is told to look for where it "jumps". In 62 of the first 1,000 shots, starting with 24, a culprit's trail moves less than half as far in its knock's frame as in either frame beside it. The stall does give the answer away, so these can be solved, and may be wanted. But no message, help page or line of README.md says that a jump can look like that.
- **Should Enter accuse during playback?** It accuses whichever frame is showing, and each shows for an eighth of a second. In shot 1, choose the shoulder, play the film, and press Enter one frame after the jump. That's a wrong guess, and costs a star. A nudge or a slide during playback only pauses it.
- **Should q in the help end the game?** The help does list it as quit, but q closes a page in many terminal programs. One press loses the repair and every star, since nothing is saved.

### What was tried
- 10,100 keys in the built program, in the mysteries of shots 1 to 150, at five sizes and with 256, 16 and no colors: flipping, choosing, pinning, ghosts, zooming, hints, and right, wrong and repeated guesses. After each key, the frame, the joint, "trail moved", the verdict or hint, the close-up's current number and the secrecy of the jam matched a model written for this review. So did each wrap's stars and counts.
- The trails of shots 1 to 20,000, for knocks that are hard to see. Each culprit's own trail changes course sharply. The hand's may hardly do so, as in shots 919 and 6112, where the shoulder's shows the knock plainly.
- Making shots 300,001 to 1,200,000, which are past those that README.md says were timed. None panicked, and the slowest took 43 ms.
- Shots 1 to 30 in one sitting, with the total of stars checked at each.
- Other terminals' codes for Home, End, the arrows and Enter; Esc and unfinished escape codes; a paste; Ctrl-Z and fg during playback in a repair; and half a minute of playback at 80 by 24 and at 400 by 120, which kept its pace.
- TERM as xterm, linux, screen, vt100 and dumb, and NO_COLOR. Everything shows, though with 16 colors the head and arm are as red as an error, and an earlier ghost has the table's color.
