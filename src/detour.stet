// Looks for a repair that does without a jammed joint. Puzzle checks what it comes up with.
import ./film { Film, last_frame }
import ./puppet { Joint, Pose }
import ./puzzle { Goal }

pub const max_joints = 3

// How far it tries turning each joint, which is as far as any is ever knocked.
const max_steps = 16

// Of the repairs that it tries, returns one with the fewest joints, and then the fewest steps.
pub fn find(goal: Goal, knocked: Film, jammed: Joint) -> Film? {
  // The neck can't move the hand.
  free = Joint.all.filter(joint => joint != jammed and joint is not :neck)
  missed = knocked.poses[last_frame]
  for count in 1..=max_joints {
    var endings = List<Pose>()
    add_endings(edit endings, goal, missed, free, count)
    for ending in endings.sorted_by(pose => steps_between(missed, pose)) {
      repair = lead_to(ending, goal, knocked) else continue
      if goal.flaw(repair) is none { return repair }
    }
  }

  none
}

// Adds each pose that reaches the teacup, and differs from this one in just `count` of the joints.
fn add_endings(edit endings: List<Pose>, goal: Goal, pose: Pose, joints: [Joint], count: Int) {
  if count == 0 {
    if goal.is_reached_in(pose) { endings.push(pose) }
    return
  }

  for at, joint in joints {
    for steps in -max_steps..=max_steps {
      if steps == 0 { continue }
      add_endings(edit endings, goal, pose.turned(joint, steps), joints[at + 1..], count - 1)
    }
  }
}

fn steps_between(from: Pose, to: Pose) -> Int {
  Joint.all.sum(joint => (to.angle(joint) - from.angle(joint)).abs())
}

// Nudges the open frames smoothly, so that the film ends in this pose.
fn lead_to(ending: Pose, goal: Goal, knocked: Film) -> Film? {
  var repair = knocked
  for joint in Joint.all {
    repair = try goal.spread(repair, joint, ending.angle(joint) - knocked.angle(joint, last_frame))
  }

  repair
}
