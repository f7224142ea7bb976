# Somebody Bumped the Puppet
A game for the terminal. Halfway through a stop-motion shot, somebody knocked one of the puppet's joints. Flip through the frames to find which joint and when. Then hide the mistake in the frames still to be shot, so that the hand reaches its teacup after all.

    Somebody Bumped the Puppet  Shot 1: Up from the lap                        ★ 0
       ⢀⣀⣀⣀⣀⡀
       ⢸⣿⣿⣿⣿⡇                                                 waist
       ⢸⣿⣿⣿⣿⣇⣀⣀⡀                                              └ chest
     ⠉⠉⡝⠉⠁  ⠈⢆                                                  ├ neck
       ⡇   ⠈ ⢸⠒⠒⠂                   ⡰⠆                          └ shoulder
       ⠱⢄⡀ ⢀⡠⠋                      ⣁                             └ elbow
         ⣼⣿⣷⡄                   ⢠⣀⠔⢀⡁  ⢀                    ▸       └ wrist
         ⢹⣿⣿⣧                 ⢀⢀⣇⣤⡾⠛⠁ ⡔⠁⠉⠑⠲⢄
         ⠘⣿⣿⣿⣄              ⢀⣤⣾⡿⠟⠁  ⢀⠏      ⠳⡀  ⡤⠤⠤⠤⠤⠤⢤     trail moved 64 mm
          ⢿⣿⣿⣿⣿⣦⡀         ⣠⣴⡿⠟⠁     ⡸        ⠱⡎⠉⡇     ⡎     1 before  1 after
          ⠸⣿⣿⣿⠈⠛⢿⣶⣄⡀   ⢀⣤⣾⡿⠋       ⢠⠃         ⠙⠢⠧⡀   ⡠⠇
           ⣿⣿⣿⡇⡀ ⠙⠿⣷⣦⣠⣴⣿⠟⠁   ⣀⣀⣀⠤⠤⠤⠶        ⠤⠤⠤⠤⠤⠵⠶⡶⠶⠥⠤⠤⠤⠤⠄
           ⢹⣿⣿⣧⠘⡄  ⠈⠻⠿⠋⣀⡠⠤⠒⠉⠉     ⠐                ⡇
           ⢸⣿⣿⣿ ⠈⢆⠤⠔⠒⠉⠉          ⠠⠄                ⡇
           ⠘⣿⣿⣿                  ⠶                 ⡇
            ⣿⣿⣿⣧⣤⣤⣤⣤⣤⣤⣄⣀⣀       ⠴⠂                 ⡇
            ⠻⠿⠿⠿⠿⠿⠿⠿⠿⢿⣿⣿⣿⡂                         ⡇
         ⠉⡝⠉⠉⠉⠉⠉⠙⡍⠁    ⢸⣿⡇                         ⡇
          ⡇      ⡇      ⣿⣿                         ⡇
    frame    1  2  3  4  5  6  7  8  9 10  ·  ·  ·  ·  ·  ·  ·  ·  ·  ·
    The hand has left its chalk arc. Find the frame where its trail jumps, then
    the joint nearest the waist whose own trail jumps too, and press Enter.
    ←→ frame  ↑↓ joint  z zoom  g ghosts  h hint  Enter accuse  ? help  q quit

## Running it
It needs a terminal of at least 80 by 24 whose font has braille. A larger one gives a finer picture.

    stet build     # writes tmp/main
    tmp/main       # starts at shot 1
    tmp/main 12    # starts at shot 12

A number always gives the same puzzle. They get harder up to shot 10. Nothing is saved.

## Playing
**Find it.** A knock carries everything beyond it, so the hand always looks guilty. Each joint's trail follows the far end of its limb, and the culprit is the joint nearest the waist whose trail jumps. Choose it, go to the first frame that's out of place, and press Enter.

**Hide it.** A nudge turns a joint by one step of 1.5°, in that frame and every later one. The sheet under the stage shows the joint's *turn*, which is how far it moves in each frame, and its *jerk*, which is how much the turn changes. Bring the fingertips within 3 mm of the cup's handle with no jerk over the limit, and press Enter to shoot.

A finished shot earns one star, another if no guess was wrong, and another if it took no hints.

| Key | What it does | Key | What it does |
|-|-|-|-|
| ← → Home End | flip frames | Enter | accuse, or shoot |
| ↑ ↓ | choose a joint | + - | nudge (+ is counterclockwise) |
| Space | play or pause | x | clear every nudge |
| g | one, two or no ghosts | h | hint |
| t | pin the joint's trail | n | next shot, after a wrap |
| z | zoom in on the trail | ? q | help, quit |

## What's proved
- Every limb keeps its length to one part in a thousand, in any pose, and the arm never comes apart at the elbow or the wrist.
- Turning a joint turns its own limb and those beyond it by just that much, and moves no other.
- No nudge, hint or clearing changes a frame that's already shot. Once the shot is wrapped, no frame changes.
- A repair is accepted if every jerk in the open frames and at the final stop is within the limit and the hand ends within 3 mm of the teacup, and never otherwise.
- A puzzle is a smooth plan with one joint knocked in one shot frame. An accusation succeeds only for that joint and frame, and always for those.

## What's checked as it runs
Each puzzle is checked before it's offered: the knock makes the hand miss, and a known repair in whole steps leaves the shot frames alone, stays within the limit and reaches the teacup. It's proved that no puzzle can skip those checks.

## What's only tested
- That a puzzle is found for every number. The first 1,000 and random others are tried against a separate model, which also checks that the hand has left its arc and that the culprit can be named from the trails alone.
- That the hand is where trigonometry puts it. The proofs about the teacup rely on the game's own geometry.
- That hints finish any repair, and the stars, the keys and everything that's drawn.

## The code
| In src/ | What it has |
|-|-|
| puppet, film, puzzle, round | The rules: the skeleton, jerkiness, what a repair is, and what the player may do |
| shots | Making up a puzzle from its number |
| app | What the player is looking at |
| view, help, messages, sheet, palette | The screen and its keys |
| stage, scenery, camera, dots | The picture |
