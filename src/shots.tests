import ./model

fn model_gap(a: Pose, b: Pose) -> F64 { model.hand(a).distance(model.hand(b)) }

// How far the hand is from the planned arc, which is straight between frames.
fn model_drift(pose: Pose, plan: Film) -> F64 {
  hand = model.hand(pose)
  var least = F64.infinity()
  for frame in 1..frame_count {
    (from, to) = (model.hand(plan.poses[frame - 1]), model.hand(plan.poses[frame]))
    for step in 0..=50 {
      least = min(least, from.toward(to, F64(step) / 50.0).distance(hand))
    }
  }

  least
}

// Follows the game's advice, and sees only the trails of the shot frames. A trail jumps where it
// lands well off the course that it was on.
fn model_detective(shot: [Pose]) -> (Joint, Int)? {
  for joint in [Joint.waist, :chest, :shoulder, :elbow, :wrist] {
    trail = shot.map(pose => model.tip(pose, joint))
    surprises = List.filled_by(
      trail.size - 2,
      at => trail[at].toward(trail[at + 1], 2.0).distance(trail[at + 2]),
    )

    for at in 0..surprises.size - 1 {
      jump = min(surprises[at], surprises[at + 1])
      others = surprises[..at] + surprises[at + 2..]
      if jump >= 7.5 and others.all(other => other * 1.9 <= jump) { return (joint, at + 2) }
    }
  }

  none
}

fn check_shot(number: ShotNumber) {
  made = Shot.new(number).puzzle
  bump = made.bump
  (open, limit) = model.level(number)
  expect made.goal.first_open == open and made.goal.jerk_limit == limit
  end = made.plan.poses[last_frame]

  // The knock is the only jolt, before the repair and after it.
  knock: List<(Joint, Int)> = [(bump.joint, bump.frame), (bump.joint, bump.frame + 1)]
  expect model.jolts(made.knocked, limit) == knock
  expect model.jolts(made.known_repair, limit) == knock
  expect made.known_repair.poses[..open] == made.knocked.poses[..open]
  expect model_gap(made.known_repair.poses[last_frame], end) < 0.001

  expect model_detective(made.knocked.poses[..open]) == (bump.joint, bump.frame)

  // It's large enough to see, both as it happens and at the teacup. A dot on the smallest screen
  // is about 6 mm.
  expect model_gap(made.knocked.poses[bump.frame], made.plan.poses[bump.frame]) >= 12.0
  expect model_gap(made.knocked.poses[last_frame], end) >= 12.0
  expect model_drift(made.knocked.poses[open - 1], made.plan) >= 9.5
}

test "each of the first 1,000 shots is fair and can be repaired" {
  for number in 1..=1000 { check_shot(number) }
}

test "so is any other" (number: ShotNumber) { check_shot(number) }

test "a knock isn't hidden by a hand that's close to the joint" { check_shot(5115381907478227591) }

test "a number always gives the same puzzle" {
  expect Shot.new(7).puzzle.knocked == Shot.new(7).puzzle.knocked
  expect Shot.new(7).puzzle.knocked != Shot.new(11).puzzle.knocked
}

test "every suspect is the culprit about as often as the others" {
  culprits = List.filled_by(500, at => Shot.new(at + 10).puzzle.bump.joint)
  for joint in every_suspect {
    expect 70 <= culprits.count(culprit => culprit == joint) <= 130
  }
}

test "every gesture comes up" {
  gestures = List.filled_by(100, at => Shot.new(at + 1).gesture)
  expect Gesture.all.all(gesture => gestures.has(gesture))
}
