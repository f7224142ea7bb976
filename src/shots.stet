// Makes up the puzzle for each numbered shot. The same number always gives the same puzzle.
import math { tau }
import random { Rng }
import ./film { Film, FrameIndex, frame_count, last_frame }
import ./puppet { Joint, Point, Pose, joint_count }
import ./puzzle { Knock, Puzzle, knock_spacing }

pub type ShotNumber = Int where it >= 1, "shots are numbered from 1"

// Each gesture begins at `start` and ends at the teacup. Halfway, `swing` takes it off the direct
// route, which is what makes the arc. Both are in steps, in the order of `Joint`.
pub table Gesture | title: Str               | start: [Int; joint_count] | swing: [Int; joint_count] {
  hat             | "After a tip of the hat" | [6, 4, 4, -63, 60, 23]    | [0, 0, 4, 3, -8, -4]
  lap             | "Up from the lap"        | [6, 2, -8, -118, 50, -7]  | [2, 0, 6, 6, 12, 12]
  yawn            | "The end of a yawn"      | [8, 6, 12, -47, 22, 10]   | [-2, 2, 0, 5, -8, 10]
  heart           | "Hand on heart"          | [5, 5, -6, -122, 86, 28]  | [2, 1, 6, 8, -4, -4]
  chin            | "Deep in thought"        | [5, 5, 4, -103, 90, 33]   | [0, 0, -4, 6, 0, -6]
}

const at_the_teacup = Pose { angles: [-6, -6, -2, -71, 30, -10] }

// How many steps a joint's part in a gesture may vary by, either way. Joints near the hand have
// less leverage, so they get more.
table leeway(joint: Joint) -> Int {
  :waist or :chest   => 2
  :neck or :shoulder => 4
  :elbow or :wrist   => 6
}

// The fewest steps that a joint is knocked by. Nearer the hand, it takes more to make it miss.
table least_knock(joint: Joint) -> Int {
  :waist or :chest => 7
  :neck            => 0
  :shoulder        => 8
  :elbow           => 9
  :wrist           => 12
}

// A knock is up to this many steps larger than the least.
const knock_spread = 4

data Difficulty { suspects: List<Joint>, first_open: FrameIndex, jerk_limit: Int }

// The neck is never a suspect, since it can't move the hand.
const every_suspect: List<Joint> = [:waist, :chest, :shoulder, :elbow, :wrist]

table difficulty(number: ShotNumber) -> Difficulty {
  1     => Difficulty { suspects: [:shoulder], first_open: 10, jerk_limit: 2 }
  2     => Difficulty { suspects: [:chest, :elbow], first_open: 11, jerk_limit: 2 }
  3..=5 => Difficulty { suspects: every_suspect, first_open: 11, jerk_limit: 1 }
  6..=9 => Difficulty { suspects: every_suspect, first_open: 12, jerk_limit: 1 }
  else  => Difficulty { suspects: every_suspect, first_open: 13, jerk_limit: 1 }
}

// What a shot has on top of its difficulty.
data Twists { has_two_knocks: Bool = false, has_a_jam: Bool = false }

const first_hard_shot = 11

fn twists_of(number: ShotNumber) -> Twists {
  if number < first_hard_shot { return Twists {} }
  Twists { has_two_knocks: number % 3 == 0, has_a_jam: number % 2 == 1 }
}

// Before this frame the puppet has hardly moved, so there's no trail to break.
const earliest_knock = 3

// A knock can slide the hand along its arc, but the story is that it has drifted off, by at least
// this much in the last frame that was shot.
const min_drift_mm = 10

// A knock hardly moves a hand that's close to the knocked joint. It has to move it further than
// this, both when it happens and at the teacup.
const min_jump_mm = 13

// A knock's swerve has to be this many times as large as any waver.
const min_contrast = 2

pub data Shot { gesture: Gesture, puzzle: Puzzle }

// Whether a puzzle is as hard as NOTES.md and README.md say for this number. It doesn't read
// `difficulty` or `twists_of`, so that a slip in those can't change both.
pub spec fn is_set_for(made: Puzzle, number: Int) -> Bool {
  already_shot = match number {
    1 => 10
    2..=5 => 11
    6..=9 => 12
    else => 13
  }

  frame_count == 20
    and made.goal.first_open == already_shot
    and made.goal.jerk_limit == if number <= 2 { 2 } else { 1 }
    and made.knocks.size == if number >= 11 and number % 3 == 0 { 2 } else { 1 }
    and (made.jammed is not none) == (number >= 11 and number % 2 == 1)
}

pub fn Shot.new(number: ShotNumber) -> Shot {
  claim is_set_for(result.puzzle, number)

  make_up(number, twists_of(number))
}

fn make_up(number: ShotNumber, twists: Twists) -> Shot {
  var rng = random.new(number)
  level = difficulty(number)

  // These are chosen just once, or the joints that are easy to repair would come up most often.
  joint = rng.choice(level.suspects) else panic("every level has a suspect")
  later_joint = if twists.has_two_knocks {
    rng.choice(level.suspects.filter(other => other != joint))
  } else {
    none
  }

  loop {
    gesture = Gesture.all[rng.below(Gesture.all.size)]
    plan = choreograph(edit rng, gesture)
    knocks = random_knocks(edit rng, joint, later_joint, level.first_open - 2)
    made = Puzzle.of(plan, knocks, level.first_open, level.jerk_limit) else continue
    if not (moves_the_hand(made) and has_left_its_arc(made) and is_conspicuous(made)) { continue }
    if not twists.has_a_jam { return Shot { gesture, puzzle: made } }

    // The jam comes last, so that a number keeps the plan and the knock that it would have had.
    if made.with_jam() is some(jammed) { return Shot { gesture, puzzle: jammed } }
  }
}

fn random_knocks(edit rng: Rng, joint: Joint, later_joint: Joint?, latest: Int) -> List<Knock> {
  other = later_joint else return [random_knock(edit rng, joint, earliest_knock, latest)]
  earlier = random_knock(edit rng, joint, earliest_knock, latest - knock_spacing)
  [earlier, random_knock(edit rng, other, earlier.frame + knock_spacing, latest)]
}

fn random_knock(edit rng: Rng, joint: Joint, earliest: Int, latest: Int) -> Knock {
  size = least_knock(joint) + rng.between(0, knock_spread)
  Knock {
    joint,
    frame: rng.between(earliest, latest),
    steps: if rng.chance(0.5) { size } else { -size },
  }
}

fn moves_the_hand(made: Puzzle) -> Bool {
  made.knocked.poses[last_frame].hand().mm_to(made.goal.teacup) > min_jump_mm
    and made.knocks.all(knock => {
      pose = made.knocked.poses[knock.frame]
      pose.hand().mm_to(pose.turned(knock.joint, -knock.steps).hand()) > min_jump_mm
    })
}

fn has_left_its_arc(made: Puzzle) -> Bool {
  hand = made.knocked.poses[made.goal.first_open - 1].hand()
  arc = made.plan.poses.map(pose => pose.hand())
  for frame in 1..frame_count {
    if hand.mm_to(hand.nearest_between(arc[frame - 1], arc[frame])) <= min_drift_mm { return false }
  }

  true
}

// Every trail wavers a little, since the joints move in whole steps. A culprit's has to swerve
// `min_contrast` times as far at its knock as it wavers anywhere else. Nor may a trail that the
// knock missed look as if it broke, except where the other knock does break it.
fn is_conspicuous(made: Puzzle) -> Bool {
  shot = made.knocked.poses[..made.goal.first_open]
  for knock in made.knocks {
    jump_squared = min(
      swerve_squared(shot, knock.joint, knock.frame),
      swerve_squared(shot, knock.joint, knock.frame + 1),
    )

    for joint in Joint.all {
      if joint.is_beyond(knock.joint) { continue }
      for frame in 2..shot.size {
        if made.knocks.any(either => breaks_trail(either, joint, frame)) { continue }
        if min_contrast.pow(2) * swerve_squared(shot, joint, frame) > jump_squared { return false }
      }
    }
  }

  true
}

// A trail swerves as it jumps, and again as it takes up its course.
fn breaks_trail(knock: Knock, joint: Joint, frame: Int) -> Bool {
  (joint == knock.joint or joint.is_beyond(knock.joint)) and knock.frame <= frame <= knock.frame + 1
}

// The squared distance between a joint's trail and where it would be if it had kept its course.
fn swerve_squared(poses: [Pose], joint: Joint, frame: Int) -> Int {
  (older, last) = (poses[frame - 2].limb(joint).tip, poses[frame - 1].limb(joint).tip)
  on_course = Point { x: 2 * last.x - older.x, y: 2 * last.y - older.y }
  poses[frame].limb(joint).tip.distance_squared(on_course)
}

fn choreograph(edit rng: Rng, chosen: Gesture) -> Film {
  var plan = Film { poses: [Pose { angles: chosen.start }; frame_count] }
  for at, joint in Joint.all {
    play = leeway(joint)
    plan = plan.turned_from(0, joint, rng.between(-play, play))
    travel = at_the_teacup.angle(joint) + rng.between(-play, play) - plan.angle(joint, 0)
    swing = chosen.swing[at] + rng.between(-play, play)
    for frame in 1..frame_count {
      plan = plan.turned_from(frame, joint, eased_turn(travel, swing, frame))
    }
  }

  plan
}

// One frame's part of a move that eases in and out. Rounding the turns, and not the angles, keeps
// them from flickering between two sizes. The move then ends only near its mark, which is fine,
// since the teacup is put wherever the hand ends.
fn eased_turn(travel: Int, swing: Int, frame: FrameIndex) -> Int {
  rate = tau / F64(2 * frame_count)
  phase = rate * F64(frame)
  turn = rate * (F64(travel) / 2.0 * phase.sin() + F64(swing) * (2.0 * phase).sin())
  turn.round().to_int() else panic("a turn is finite")
}
