// Makes a puzzle's known repair, by choosing a pose to end in and spreading the turns that lead
// there over the open frames. That pose is the plan's own, unless a joint is jammed, and then
// `detour` searches for another. Puzzle checks what this module comes up with.
import ./film { Film, FrameIndex, frame_count, last_frame }
import ./goal { Goal }
import ./puppet { Joint, Pose }

// Nudges the open frames smoothly, so that the film ends in this pose. Returns none if it finds no
// smooth way there. What it returns may still hit something.
pub fn lead_to(ending: Pose, goal: Goal, knocked: Film) -> Film? {
  claim if result is some(repair) {
    every frame in 0..goal.first_open { repair.poses[frame] == knocked.poses[frame] }
  }

  var repair = knocked
  for joint in Joint.all {
    repair = try spread(goal, repair, joint, ending.angle(joint) - knocked.angle(joint, last_frame))
  }

  repair
}

// Turns a joint by `steps` in all, a step at a time. Each step goes in an open frame that stays
// smooth, and of those, in the one that has had the fewest. Returns none if they can't all be
// hidden.
fn spread(goal: Goal, film: Film, joint: Joint, steps: Int) -> Film? {
  claim if result is some(repair) {
    every frame in 0..goal.first_open { repair.poses[frame] == film.poses[frame] }
  }

  step = steps.sign()
  var repair = film
  for _ in 0..steps.abs() {
    var best: (FrameIndex, Int)? = none
    for frame in goal.first_open..frame_count {
      used = (repair.turn(joint, frame) - film.turn(joint, frame)).abs()
      if best is some((_, fewest)) and fewest <= used { continue }
      tried = repair.turned_from(frame, joint, step)
      if tried.first_jolt(goal.first_open, goal.jerk_limit) is none { best = (frame, used) }
    }

    (chosen, _) = try best
    repair = repair.turned_from(chosen, joint, step)
  }

  repair
}

// A detour nudges at most this many joints.
pub const max_joints = 3

// How far a detour tries turning each joint, which is as far as any is ever knocked.
const max_steps = 16

// Looks for a repair that does without the jammed joint. Of those that it tries, it returns one
// with the fewest joints, and then the fewest steps.
pub fn detour(goal: Goal, knocked: Film, jammed: Joint) -> Film? {
  // The neck can't move the hand.
  free = Joint.all.filter(joint => joint != jammed and joint is not :neck)
  missed = knocked.poses[last_frame]
  for count in 1..=max_joints {
    var endings = List<Pose>()
    add_endings(edit endings, goal, missed, free, count)
    for ending in endings.sorted_by(pose => steps_between(missed, pose)) {
      repair = lead_to(ending, goal, knocked) else continue
      if goal.flaw(repair) is none { return repair }
    }
  }

  none
}

// Adds each pose that reaches the teacup, and differs from this one in just `count` of the joints.
fn add_endings(edit endings: List<Pose>, goal: Goal, pose: Pose, joints: [Joint], count: Int) {
  if count == 0 {
    if goal.is_reached_in(pose) { endings.push(pose) }
    return
  }

  for at, joint in joints {
    for steps in -max_steps..=max_steps {
      if steps == 0 { continue }
      add_endings(edit endings, goal, pose.turned(joint, steps), joints[at + 1..], count - 1)
    }
  }
}

fn steps_between(from: Pose, to: Pose) -> Int {
  Joint.all.sum(joint => (to.angle(joint) - from.angle(joint)).abs())
}
