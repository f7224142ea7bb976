# Somebody Bumped the Puppet
This is a puzzle game for the terminal, in which you rescue a stop-motion film. A puppet reaches for its teacup over 20 frames, but partway through the shot, somebody knocked one of its joints. You flip through the frames to find which joint it was, and when. Then you hide the mistake in the frames still to be shot, so that the hand reaches its teacup after all.

    Somebody Bumped the Puppet  Shot 1: Up from the lap                          ★ 0
         ⣀⣀⣤⣤⣤                                                waist
         ⣿⣿⣿⣿⣿⡄                                               └ chest
        ⢀⣹⣿⣿⣿⣿⣇⠤⠤                                               ├ neck
       ⠉⢡⠊    ⠘⡆                                                └ shoulder
        ⢸    ⠈ ⡜⠒⠒⠂              ⡄ ⣀⣴⠆                            └ elbow
         ⠳⢄⣀⣀⣀⠔⠁                ⢀⣧⡾⠛⣁                       ▸       └ wrist
           ⣾⣿⣷                ⢀⣴⡿⠟  ⡁  ⢀
           ⣿⣿⣿⡇             ⢀⣴⣿⠏    ⠁ ⡔⠁⠉⠑⠲⢄                trail moved 8 mm
           ⣿⣿⣿⣷⣤⣀          ⣠⣿⠟⠁     ⢀⠏      ⠳⡀  ⡤⠤⠤⠤⠤⠤⢤     ─── 1 before
           ⢸⣿⣿⣿⠙⠻⢿⣶⣤⣀    ⣠⣾⡿⠃       ⡸        ⠱⡎⠉⡇     ⡎     ··· 1 after
           ⢸⣿⣿⣿   ⠈⠙⠻⢿⣶⣤⣴⡿⠋        ⢠⠃         ⠙⠢⠧⡀   ⡠⠇
           ⠈⣿⣿⣿⡀     ⠈⠈⠙⠛⠁         ⠶        ⠤⠤⠤⠤⠤⠵⠶⡶⠶⠥⠤⠤⠤⠤⠄
            ⣿⣿⣿⡇                  ⠐                ⡇
            ⣿⣿⣿⡇                 ⠠⠄                ⡇
            ⣿⣿⣿⡇                 ⠶                 ⡇
            ⣿⣿⣿⣧⣤⣤⣤⣤⣤⣤⣄⣀⣀       ⠴⠂                 ⡇
            ⠻⠿⠿⠿⠿⠿⠿⠿⠿⢿⣿⣿⣿⡂                         ⡇
         ⠉⡝⠉⠉⠉⠉⠉⠙⡍⠁    ⢸⣿⡇                         ⡇
          ⡇      ⡇      ⣿⣿                         ⡇
    frame 1  2  3  4  5  6  7  8  9 10  ·  ·  ·  ·  ·  ·  ·  ·  ·  ·
    The hand has left its chalk arc. Find the frame where its trail jumps or stalls,
    then the joint nearest the waist whose own trail does either, and press Enter.
    ←→↑↓ move Space play t pin z zoom g ghosts h hint Enter accuse ? help q quit

## Running it
The game needs a terminal of at least 80 by 24 whose font has braille. A larger one gives a finer picture.

    stet build     # writes tmp/main
    tmp/main       # starts at shot 1
    tmp/main 12    # starts at shot 12

A number always gives the same puzzle. Nothing is saved, so give a shot's number to come back to it.

## The keys
| Key | What it does | Key | What it does |
|-|-|-|-|
| ← → Home End | flip frames | Enter | accuse when paused, or shoot |
| ↑ ↓ | choose a joint | + - | nudge (+ is counterclockwise) |
| Space | play or pause | [ ] | slide the joint's nudges earlier, later |
| g | one, two or no ghosts | x | clear every nudge (asks first) |
| t | pin the joint's trail | h | hint |
| z | zoom in on the trail | n | next shot, after a wrap |
| ? | help (→ for its second page) | q | quit at once, even in the help |

## A first game
Run `tmp/main`. These keys take shot 1 to a *wrap*, which is a finished shot.

1. Press `↑` twice to choose the shoulder, and `←` three times to go to frame 7, where its trail jumps.
2. Press `Enter` to accuse it. The game says "Found it! The shoulder was knocked by +10 steps in frame 7." and goes to frame 11, the first that's still to be shot.
3. Press `-` and then `→`, ten times over. That turns the shoulder back by one step in each of frames 11 to 20, and the sidebar says "✓ 0 mm from the cup".
4. Press `Enter` to shoot. The film plays, and the game says "That's a wrap, and the tea is still warm! ★★★".
5. Press `n` for shot 2, or `q` to quit.

## How to play
**Find the knock.** A knock carries everything beyond it, so the hand always looks guilty. Each joint's trail follows the far end of its limb, and the culprit is the joint nearest the waist whose trail jumps or stalls. A trail stalls when a knock against the motion cancels it for one frame. The ghost of an earlier frame is a dim line, and that of a later one is dotted. Choose the culprit, go to the first frame that's out of place, and press Enter. If the film is playing, Enter only pauses it, and costs nothing.

**Hide it.** Finding the knock reveals the *open* frames, which are those still to be shot. A *nudge* turns any joint by one step of 1.5°, in an open frame and every later one. The sheet under the stage shows the joint's *turn*, which is how many steps it moves in each frame, and its *jerk*, which is how much that turn differs from the one before. Bring the fingertips within 3 mm of the cup's handle, and hit nothing on the way. Keep every joint's jerk within the sidebar's limit, in the open frames and as the puppet stops after the last. Then press Enter to shoot, whether or not the film is playing.

**Aim.** Under the distance to the cup, the sidebar says which way the fingertips miss the handle in the last frame, such as "3 left, 50 low". Each part is rounded to the nearest millimeter, and left out if it's 0.

**Earn stars.** A wrap earns one star, another if no guess was wrong, and another if it took no hints.

**Ask for hints.** Hints give the frame and then the joint of the earliest knock that isn't found. In the repair, each sets one nudge to that of the *known repair*, which the game works out when it makes the puzzle. They don't build on your repair, so they may replace your own nudges, even when you're nearly done.

### When a repair goes wrong
**Mind the set.** The table's top, its stem and the cup's bowl, with its inside, are solid. The handle, the table's foot and the steam aren't. A frame *hits* one if the center line of the upper arm, forearm or hand touches or crosses it, or if the fingertips do on their straight way from the frame before. The sheet puts a ✗ before the number of each frame that hits, and the sidebar names the first. There are two ways out of a hit: slide nudges to other frames, or change the joints' totals or use other joints. Timing alone isn't always enough, and the game doesn't work out which will do, so its advice and its refusal give both.

**Slide.** If a joint has the right nudges at the wrong time, [ slides them all one frame earlier and ] one frame later, whichever frame you're at. The planned turns don't slide. A nudge never leaves the open frames: at either end it stays, and its neighbor is added to it. So the hand ends where it did, but sliding back doesn't part two nudges that were added. When a slide adds two, neither of them 0, the game says so and names the frame.

**Start over.** If there are any nudges, x pauses the film and asks. Press x again while the question shows to clear every joint's nudges. Any other of the game's keys withdraws the question, and does its usual job.

### Later shots
The shots get harder up to shot 10. From shot 11 on, some have a twist, and some, such as 15, have both.

**A joint may jam.** In each odd-numbered shot, the knock jams its joint, or the earlier knock does if there are two. You're told which joint when the repair opens. It still makes its planned turns, and you can see its trail and its sheet, but it takes no nudge. Make up the miss with other joints. Three of them are always enough.

**There may be two knocks.** Each multiple of three has two. They're on different joints, at least three frames apart, and in its own frame each is on the joint nearest the waist whose trail jumps or stalls. Accuse them one at a time, in either order. The sidebar counts the ones that are found, and the repair opens when both are.

## What's proved, and what's only tested
`stet prove` checks the proofs, and `stet test --scripts` runs the tests. Below, the *plan* is how the puppet would have moved with no knock.

### Limbs keep their lengths, and a joint moves only what's beyond it
It's proved that in any pose, every limb keeps its length to one part in a thousand, and each joint stays at its own place on the limb that carries it. Turning a joint swings its limb and those beyond it as one piece, to within a millimeter, and moves no other limb.

These proofs use the game's own limb lengths and its table of sines and cosines. The build checks that the table obeys the formulas that they rely on. That the limbs are where trigonometry puts them is only tested.

### Frames that are already shot can't be changed
It's proved that no nudge, slide, hint or clearing changes one, and that no frame changes after a wrap.

### Every puzzle is fair and has a repair
This is checked as the game runs, which makes up another puzzle if one fails. It's proved that no puzzle can skip these checks:
- The plan is smooth and ends at the teacup, and neither it nor a frame that's already shot hits anything.
- One joint is knocked, or two at least three frames apart, in frames that are already shot. None is the neck, and the knocks make the hand miss.
- The known repair, in whole steps, leaves the shot frames alone and would be accepted. If a joint is jammed, it leaves that one alone too, and nudges at most three others.

It's also proved that a shot's number sets its twists, how many frames are already shot and the limit on jerkiness, and that a hint in the repair sets just one turn to the known repair's.

It's only tested that a puzzle is found for every number, within a second, and stays the same from version to version. So is that each culprit can be named from the trails alone, and that hints finish any repair. Tests also check that a jammed shot with one knock has the plan and the knock that it would have without the jam, wherever the search finds a repair for them. That search doesn't try every repair.

### Only the right guess opens the repair, and what you're told is true
It's proved that with the film paused, an accusation finds a knock just when it names its joint and frame, and that nothing during playback counts as a guess. The repair opens when every knock is found, and until then no flip, playback, ghost or trail reaches an open frame. The reason given for a wrong guess is true, and a hint gives the real frame or joint of the earliest knock that isn't found.

It's only tested that a first hint doesn't give the joint away, that the screen keeps a jam secret, and that all advice to look for a jump allows for a stall.

### A repair is accepted just when it's smooth, reaches the cup and hits nothing
That's proved, for the hits that the game finds. So is that a refusal is true, and tells of a jerk first, then a miss, and only then a hit. For a hit, it goes to the first frame that hits, and names the cup if that frame hits the table too. Rounding never takes the distance to the cup across 3 mm, and each number in the miss's direction is within half a millimeter.

It's proved that a line that touches a solid is found to touch it. That no other line is, and that the lines tried are those of the arm and the fingertips, is only tested, against a separate model of the set.

### Your nudges change only as you ask
It's proved that a nudge turns just its joint, from its frame on, and that a jammed joint turns as planned whatever you do. Neither a nudge nor a slide changes a film that's playing. A slide moves and adds nudges as described above, or says that there are none. It keeps the joint's total, where the hand ends, the other joints' turns and your frame and joint. Clearing removes no nudge unless the game has just asked, and any other move withdraws that question.

That the question is on the screen while it stands is only tested.

### The stage shows what the rules judge
It's proved that the code that draws is given the very pose that the rules judge, ghosts from the same film, and the point that the hand has to reach as the cup's place.

The picture itself is only tested. Tests read its dots back, and measure the puppet, the ghosts, the trails, the arc, the table and the cup, but not the stool or the steam. They check that the ghosts differ without color, that no trail cuts a hole in the puppet, and that no nudge takes a limb off the stage or the current frame out of a close-up.

### Where all of the proofs stop
- They're about calls that return. They don't rule out a panic, such as from an angle that overflows 64 bits, or a search for a puzzle that never ends.
- They cover what the moves in src/round.stet and src/app.stet do. Which key leads to which move and when, and how many stars a shot earns, are only tested.
- They end at the poses and numbers that are handed over to be drawn. The sheet, the sidebar and the words of each message are only tested, partly by comparing random play with a plain model of the game.

## The code
| In src/ | What it has |
|-|-|
| puppet, film, solids | The skeleton, jerkiness, and what can be hit |
| puppet_proofs, solids_proofs | Why a turn swings the parts beyond it as one piece, and why no touch is missed |
| goal | Judging a film |
| repairs | Making the known repair, with a jammed joint or without |
| puzzle, shots | What makes a puzzle fair, and making one up from its number |
| round | One puzzle as it's played: guesses, nudges, slides, hints and stars |
| app | What the player is looking at, her moves, and when a message goes away |
| main, view, help, messages, sheet, palette | The command line, the screen and its keys |
| stage, scenery, camera, dots | The picture |
| model, model_set, model_game (.tests) | What the tests compare with: plain geometry, a plain table and cup, and a plain game |
| ink, retimings (.tests) | A reader of dots, and a random walk among smooth repairs |
| play/ | Tests that play by the keys, with a file for each topic. They share `player`, which presses keys, and `readers`, which reads the screen |

A module's own tests are beside it, and test/run.stet plays the built program. NOTES.md has the rules that must always hold.
