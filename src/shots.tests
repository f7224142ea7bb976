// The `model_` functions restate the rules plainly, with none of the game's own geometry.
fn model_hand(pose: Pose) -> (F64, F64) { model_tip(pose, 5) }

// The far end of a joint's limb, for any joint between the waist and the hand.
fn model_tip(pose: Pose, joint: Int) -> (F64, F64) {
  var x = 0.0, y = 0.0, degrees = 90.0
  for (at, length) in [(0, 60.0), (1, 50.0), (3, 90.0), (4, 80.0), (5, 50.0)] {
    degrees += 1.5 * F64(pose.angles[at])
    reach = if at == 1 and joint == 1 { 70.0 } else { length }  // The shoulder is partway up.
    x += reach * degrees.to_radians().cos()
    y += reach * degrees.to_radians().sin()
    if at == joint { break }
  }

  (x, y)
}

fn model_gap(a: Pose, b: Pose) -> F64 {
  (ax, ay) = model_hand(a)
  (bx, by) = model_hand(b)
  ((ax - bx).powi(2) + (ay - by).powi(2)).sqrt()
}

// How far the hand is from the planned arc, which is straight between frames.
fn model_drift(pose: Pose, plan: Film) -> F64 {
  (x, y) = model_hand(pose)
  var least = F64.infinity()
  for frame in 1..frame_count {
    (ax, ay) = model_hand(plan.poses[frame - 1])
    (bx, by) = model_hand(plan.poses[frame])
    for step in 0..=50 {
      part = F64(step) / 50.0
      least = min(
        least,
        ((ax + (bx - ax) * part - x).powi(2) + (ay + (by - ay) * part - y).powi(2)).sqrt(),
      )
    }
  }

  least
}

// The places where a joint's speed changes by more than `limit`, as (joint, frame).
fn model_jolts(film: Film, limit: Int) -> List<(Int, Int)> {
  var jolts = List<(Int, Int)>()
  for joint in 0..joint_count {
    var angle = film.poses[0].angles[joint], speed = 0
    for frame in 1..=frame_count {
      next = film.poses[min(frame, last_frame)].angles[joint]
      if (next - angle - speed).abs() > limit { jolts.push((joint, frame)) }
      (angle, speed) = (next, next - angle)
    }
  }

  jolts
}

// Follows the game's advice, and sees only the trails of the shot frames. A trail jumps where it
// lands well off the course that it was on.
fn model_detective(shot: [Pose]) -> (Int, Int)? {
  for joint in [0, 1, 3, 4, 5] {
    trail = shot.map(pose => model_tip(pose, joint))
    surprises = List.filled_by(trail.size - 2, at => {
      (a, b, c) = (trail[at], trail[at + 1], trail[at + 2])
      ((c.0 - 2.0 * b.0 + a.0).powi(2) + (c.1 - 2.0 * b.1 + a.1).powi(2)).sqrt()
    })

    for at in 0..surprises.size - 1 {
      jump = min(surprises[at], surprises[at + 1])
      others = surprises[..at] + surprises[at + 2..]
      if jump >= 7.5 and others.all(other => other * 1.9 <= jump) { return (joint, at + 2) }
    }
  }

  none
}

fn check_shot(number: ShotNumber) {
  made = Shot.new(number).puzzle
  bump = made.bump
  open = made.goal.first_open
  end = made.plan.poses[last_frame]

  // The knock is the only jolt, before the repair and after it.
  knock: List<(Int, Int)> = [(Int(bump.joint), bump.frame), (Int(bump.joint), bump.frame + 1)]
  expect model_jolts(made.knocked, made.goal.jerk_limit) == knock
  expect model_jolts(made.known_repair, made.goal.jerk_limit) == knock
  expect made.known_repair.poses[..open] == made.knocked.poses[..open]
  expect model_gap(made.known_repair.poses[last_frame], end) < 0.001

  expect model_detective(made.knocked.poses[..open]) == (Int(bump.joint), bump.frame)

  // It's large enough to see, both as it happens and at the teacup. A dot on the smallest screen
  // is about 6 mm.
  expect model_gap(made.knocked.poses[bump.frame], made.plan.poses[bump.frame]) >= 12.0
  expect model_gap(made.knocked.poses[last_frame], end) >= 12.0
  expect model_drift(made.knocked.poses[open - 1], made.plan) >= 9.5
}

test "each of the first 1,000 shots is fair and can be repaired" {
  for number in 1..=1000 { check_shot(number) }
}

test "so is any other" (number: ShotNumber) { check_shot(number) }

test "a knock isn't hidden by a hand that's close to the joint" { check_shot(5115381907478227591) }

test "a number always gives the same puzzle" {
  expect Shot.new(7).puzzle.knocked == Shot.new(7).puzzle.knocked
  expect Shot.new(7).puzzle.knocked != Shot.new(11).puzzle.knocked
}

test "every suspect is the culprit about as often as the others" {
  culprits = List.filled_by(500, at => Shot.new(at + 10).puzzle.bump.joint)
  for joint in every_suspect {
    expect 70 <= culprits.count(culprit => culprit == joint) <= 130
  }
}

test "every gesture comes up" {
  gestures = List.filled_by(100, at => Shot.new(at + 1).gesture)
  expect Gesture.all.all(gesture => gestures.has(gesture))
}
