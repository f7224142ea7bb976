# Somebody Bumped the Puppet
A game for the terminal. Halfway through a stop-motion shot, somebody knocked one of the puppet's joints. Flip through the frames to find which joint and when. Then hide the mistake in the frames still to be shot, so that the hand reaches its teacup after all.

    Somebody Bumped the Puppet  Shot 1: Up from the lap                          ★ 0
         ⣀⣀⣤⣤⣤                                                waist
         ⣿⣿⣿⣿⣿⡄                                               └ chest
        ⢀⣹⣿⣿⣿⣿⣇⠤⠤                                               ├ neck
       ⠉⢡⠊    ⠘⡆                                                └ shoulder
        ⢸    ⠈ ⡜⠒⠒⠂              ⡄ ⣀⣴⠆                            └ elbow
         ⠳⢄⣀⣀⣀⠔⠁                ⢀⣧⡾⠛⣁                       ▸       └ wrist
           ⣾⣿⣷                ⢀⣴⡿⠟  ⡁  ⢀
           ⣿⣿⣿⡇             ⢀⣴⣿⠏    ⠁ ⡔⠁⠉⠑⠲⢄                trail moved 8 mm
           ⣿⣿⣿⣷⣤⣀          ⣠⣿⠟⠁     ⢀⠏      ⠳⡀  ⡤⠤⠤⠤⠤⠤⢤     ─── 1 before
           ⢸⣿⣿⣿⠙⠻⢿⣶⣤⣀    ⣠⣾⡿⠃       ⡸        ⠱⡎⠉⡇     ⡎     ··· 1 after
           ⢸⣿⣿⣿   ⠈⠙⠻⢿⣶⣤⣴⡿⠋        ⢠⠃         ⠙⠢⠧⡀   ⡠⠇
           ⠈⣿⣿⣿⡀     ⠈⠈⠙⠛⠁         ⠶        ⠤⠤⠤⠤⠤⠵⠶⡶⠶⠥⠤⠤⠤⠤⠄
            ⣿⣿⣿⡇                  ⠐                ⡇
            ⣿⣿⣿⡇                 ⠠⠄                ⡇
            ⣿⣿⣿⡇                 ⠶                 ⡇
            ⣿⣿⣿⣧⣤⣤⣤⣤⣤⣤⣄⣀⣀       ⠴⠂                 ⡇
            ⠻⠿⠿⠿⠿⠿⠿⠿⠿⢿⣿⣿⣿⡂                         ⡇
         ⠉⡝⠉⠉⠉⠉⠉⠙⡍⠁    ⢸⣿⡇                         ⡇
          ⡇      ⡇      ⣿⣿                         ⡇
    frame 1  2  3  4  5  6  7  8  9 10  ·  ·  ·  ·  ·  ·  ·  ·  ·  ·
    The hand has left its chalk arc. Find the frame where its trail jumps or stalls,
    then the joint nearest the waist whose own trail does either, and press Enter.
    ←→↑↓ move Space play t pin z zoom g ghosts h hint Enter accuse ? help q quit

## Running it
It needs a terminal of at least 80 by 24 whose font has braille. A larger one gives a finer picture.

    stet build     # writes tmp/main
    tmp/main       # starts at shot 1
    tmp/main 12    # starts at shot 12

A number always gives the same puzzle. They get harder up to shot 10, and after that some have a jammed joint or two knocks. Nothing is saved.

## Playing
**Find it.** A knock carries everything beyond it, so the hand always looks guilty. Each joint's trail follows the far end of its limb, and the culprit is the joint nearest the waist whose trail jumps or stalls. A knock against the motion can cancel it, so that the trail stalls in the knock's frame and takes off again in the next. The ghost of an earlier frame is a dim line, and that of a later one is dotted. Choose the culprit, go to the first frame that's out of place, and press Enter. If the film is playing, Enter only pauses it, and costs nothing.

**Hide it.** A nudge turns a joint by one step of 1.5°, in that frame and every later one. The sheet under the stage shows the joint's *turn*, which is how far it moves in each frame, and its *jerk*, which is how much the turn changes. Bring the fingertips within 3 mm of the cup's handle with no jerk over the limit and no frame that hits, and press Enter to shoot, whether or not the film is playing.

**Slide.** If a joint has the right nudges at the wrong time, [ slides them all one frame earlier and ] one frame later, whichever frame you're at. Those that a hint set slide too, and the planned turns don't. A nudge never leaves the frames still to be shot: at either end it stays, and its neighbor is added to it. So the hand ends where it did, but sliding back doesn't part two nudges that were added. When a slide adds two, neither of them 0, the game says so and names the frame.

**Start over.** If there are any nudges, x pauses the film and asks. Press x again while the question shows to clear every joint's nudges. Any other of the game's keys withdraws the question, and does its usual job.

**Aim.** Under the distance to the cup, the sidebar says which way the fingertips miss the handle in the last frame, such as "3 left, 50 low". Each part is rounded to the nearest millimeter, and left out if it's 0.

**Mind the set.** The table's top, its stem and the cup's bowl, with its inside, are solid. The handle, the table's foot and the steam aren't. A frame *hits* one if the center line of the upper arm, forearm or hand touches or crosses it, or if the fingertips do on their straight way from the frame before. The sheet puts a ✗ before the number of each frame that hits, and the sidebar names the first. There are two ways out of a hit: move nudges to other frames with [ and ], or change the joints' totals or use other joints. Timing alone isn't always enough, and the game doesn't work out which will do.

**A jammed joint.** From shot 11 on, in each odd-numbered shot, the knock jams its joint. If there are two knocks, the earlier one does. The message and the list of joints say which joint when the repair opens. It still makes its planned turns, and you can see its trail and its sheet, but it takes no nudge. Make up the miss with other joints. Three of them are always enough.

**Two knocks.** From shot 11 on, each multiple of three has two, so shot 15 has both twists. They're on different joints, at least three frames apart, and in its own frame each is on the joint nearest the waist whose trail jumps or stalls. Accuse them one at a time, in either order. The sidebar counts the ones that are found, and the repair opens when both are. Hints give the frame and then the joint of the earliest one that isn't found.

**Hints.** In the repair, each hint sets one nudge to that of a repair that the game knows will work. They lead to that repair and don't build on yours, so they may replace your own nudges, even when you're nearly done.

A finished shot earns one star, another if no guess was wrong, and another if it took no hints.

| Key | What it does | Key | What it does |
|-|-|-|-|
| ← → Home End | flip frames | Enter | accuse when paused, or shoot |
| ↑ ↓ | choose a joint | + - | nudge (+ is counterclockwise) |
| Space | play or pause | [ ] | slide the joint's nudges earlier, later |
| g | one, two or no ghosts | x | clear every nudge (asks first) |
| t | pin the joint's trail | h | hint |
| z | zoom in on the trail | n | next shot, after a wrap |
| ? | help (→ for its second page) | q | quit at once, even in the help |

## What's proved
The *plan* is how the puppet would have moved with no knock. The *open* frames are those still to be shot, and the *final stop* is the puppet coming to rest after the last one. The *known repair* is one that the game works out when it makes the puzzle.

**The puppet**
- Every limb keeps its length to one part in a thousand, in any pose. Each joint stays at its own place on the limb that carries it, so the shoulder never leaves the chest, and the arm never comes apart.
- Turning a joint swings its own limb and those beyond it about its pivot as one piece, to within a millimeter, and moves no other limb.

**The mystery**
- A shot's number sets how many frames are already shot and the limit on jerkiness, as NOTES.md lists them, and whether it has two knocks or a jam. The next shot has the next number, and starts with nothing found.
- No move during playback finds a knock or counts as a wrong guess. An accusation then pauses the film, and changes nothing else.
- With the film paused, an accusation finds a knock only for its joint and frame, and always for those. The repair opens when every knock is found, and only then. Accusing a found knock again isn't a wrong guess.
- A wrong guess is told that the frame is wrong just when its joint was knocked in another. Any other joint is said to be carried along just when it's beyond a knock. "Its trail never jumps" is said only of a limb that never leaves the plan.
- Until every knock is found, the player can't flip or play to an open frame, and no ghost shows one.
- The frames chosen as ghosts are the nearest visible ones on each side, as many as the player asked for. A trail is worked out from just the visible frames. That the stage draws those same ghosts and trails is only tested.
- A hint gives the real frame or joint of the earliest knock that isn't found, and shows only while the player is where it points. That the first hint for a knock doesn't give its joint away is only tested.

**The repair**
- No nudge, slide, hint or clearing changes a frame that's already shot. Once the shot is wrapped, no frame changes.
- A nudge or a slide changes no frame if the film is playing or the chosen joint is jammed. Otherwise:
  - A nudge in an open frame turns just that joint, from that frame on.
  - A slide moves each of the joint's nudges by one frame, or says that it has none. A nudge that would leave the open frames stays, and its neighbor is added to it. The player is told that two were added, and in which frame, just when neither was 0. The message of an earlier hint or refusal goes away.
- If there are nudges, clearing first pauses the film and asks, and changes none of them. Clearing again while the question stands undoes every nudge, and any other move withdraws the question. With no nudges, nothing is asked.
- A slide never changes the joint's total nudge, where the hand ends or any other joint's turns. It leaves the player at the same frame and joint, and counts as neither a hint nor a wrong guess.
- A jammed joint is the earlier knock's. It turns just as planned in every open frame, whatever the player does, and no hint nudges it.
- A repair is accepted if every jerk in the open frames and at the final stop is within the limit, the hand ends within 3 mm of the teacup and no frame is found to hit, and never otherwise.
- The reason for a refusal is true. It's a jerk if there is one, then a miss, and only then a hit.
- A refusal for a hit names the first frame that's found to hit, names the cup if that frame hits both, and takes the player there.
- A jerk counts as too large just when it's over the limit, in an open frame or at the final stop. Rounding the distance to the cup never takes it to the other side of 3 mm.
- The two numbers for the miss's direction are each within half a millimeter of the truth. The words that go with them are only tested.
- A hint sets one turn to the known repair's, and leaves the others alone. It goes uncounted just when the repair would already be accepted, and then it changes no turn.

**The set**
- A line that has any point in common with the table's top, its stem, or the bowl or its inside is found to touch it. That no other line is, and that the lines tried are those of the arm and the fingertips, is only tested.

**The stage**
- The code that draws is given the very pose that the rules judge, ghosts from the same film, and the point that the hand has to reach as the cup's place.

### Where the proofs stop
- They're about calls that return. They don't rule out a panic, such as from an angle that overflows 64 bits, or a search for a puzzle that never ends.
- They use the game's own limb lengths and table of sines and cosines. Those are only tested.
- They cover the moves in src/round.stet and src/app.stet, and not which key makes which move, or how many stars a shot earns.
- They end at the poses and numbers that are handed over to be drawn, and say nothing of the dots and text that come out. That includes a message's advice.

## What's checked as it runs
Each puzzle is checked before it's offered, and the game makes up another if it fails. It's proved that no puzzle can skip these checks:
- The plan is smooth, and neither it nor a frame that's already shot hits anything. The teacup is put where the plan ends.
- One joint is knocked, or two different ones at least three frames apart, in frames that are already shot. None is the neck, and the knocks make the hand miss.
- The known repair, in whole steps, leaves the shot frames alone, stays within the limit, reaches the teacup and hits nothing.
- In a jammed shot, that repair also leaves the jammed joint alone, and nudges at most three others.

The build checks that the table of sines and cosines has the right lengths and obeys the angle sum formulas, which the proofs about the puppet rely on.

## What's only tested
- That a puzzle is found for every number. The first 1,000 and random others are tried against a separate model, which also checks that the hand has left its arc and that each culprit can be named from the trails alone.
- That a number's puzzle stays the same between runs, builds and versions. The first 1,000 puzzles have checksums, with their twists and without, and the built program is asked for some answers.
- That a jammed shot with one knock keeps the plan and the knock that it would have had, wherever a repair is found for them. The search doesn't try every repair.
- That a shot opens within a second. The built program is timed on the slowest of the first 300,000.
- That every limb is where trigonometry puts it, at each step of a full turn and in random poses.
- Which frames hit. Lines that graze or just miss each edge, every puzzle above and thousands of smooth repairs are compared with a separate model of the set.
- The picture. Tests read its dots back, and measure the puppet, the ghosts, the trails, the arc, the table and the cup. Those last two are measured against the same model as the hits. The stool and the steam aren't measured.
- That earlier and later ghosts differ without color, and that no trail cuts a hole in the puppet.
- That no nudge takes a limb off the stage or the current frame out of a close-up, and that each number in a close-up is on its own frame.
- The keys, the stars, the sheet and the sidebar. That includes keeping the jam secret until the repair opens, that x's question is on the screen while it stands, and that each other key withdraws it. Random play is compared with a plain model of the game after every move.
- That hints finish any repair, and the wording of the messages. Drawn repairs whose only flaw is a hit are each given both ways out, and in drawn shots, all advice to look for a jump allows for a stall.

## The code
| In src/ | What it has |
|-|-|
| puppet, film, solids, puzzle, round | The rules: the skeleton, jerkiness, what can be hit, what a repair is, and what the player may do |
| puppet_proofs, solids_proofs | Why a turn swings the parts beyond it as one piece, and why no touch is missed |
| shots, detour | Making up a puzzle from its number, and finding a repair that does without a jammed joint |
| app | What the player is looking at |
| view, help, messages, sheet, palette | The screen and its keys |
| stage, scenery, camera, dots | The picture |
| model, model_set, model_game, ink (.tests) | What the tests compare with: plain geometry, a plain table and cup, a plain game, and a reader of dots |
