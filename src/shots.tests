import codec
import sha256
import ./model
import ./model_set

fn model_gap(a: Pose, b: Pose) -> F64 { model.hand(a).distance(model.hand(b)) }

// How far the hand is from the planned arc, which is straight between frames.
fn model_drift(pose: Pose, plan: Film) -> F64 {
  hand = model.hand(pose)
  var least = F64.infinity()
  for frame in 1..frame_count {
    (from, to) = (model.hand(plan.poses[frame - 1]), model.hand(plan.poses[frame]))
    for step in 0..=50 {
      least = min(least, from.toward(to, F64(step) / 50.0).distance(hand))
    }
  }

  least
}

// Follows the game's advice, and sees only the trails of the shot frames. A trail jumps where it
// lands well off the course that it was on.
fn model_detective(shot: [Pose]) -> (Joint, Int)? {
  for joint in [Joint.waist, :chest, :shoulder, :elbow, :wrist] {
    trail = shot.map(pose => model.tip(pose, joint))
    surprises = List.filled_by(
      trail.size - 2,
      at => trail[at].toward(trail[at + 1], 2.0).distance(trail[at + 2]),
    )

    for at in 0..surprises.size - 1 {
      jump = min(surprises[at], surprises[at + 1])
      others = surprises[..at] + surprises[at + 2..]
      if jump >= 7.5 and others.all(other => other * 1.9 <= jump) { return (joint, at + 2) }
    }
  }

  none
}

fn check_shot(number: ShotNumber) {
  made = Shot.new(number).puzzle
  bump = made.bumps[0]
  (open, limit) = model.level(number)
  expect made.goal.first_open == open and made.goal.jerk_limit == limit
  end = made.plan.poses[last_frame]

  // The knock is the only jolt, before the repair and after it.
  knock: List<(Joint, Int)> = [(bump.joint, bump.frame), (bump.joint, bump.frame + 1)]
  expect model.jolts(made.knocked, limit) == knock
  expect model.jolts(made.known_repair, limit) == knock
  expect made.known_repair.poses[..open] == made.knocked.poses[..open]
  expect model_gap(made.known_repair.poses[last_frame], end) < 0.001

  // The sheet has room for one digit in a turn that's already shot, unless it's a knock's.
  for frame in 0..open {
    expect Joint.all.all(joint => made.plan.turn(joint, frame).abs() <= 9)
  }

  // The known repair begins with the shot frames.
  expect model_set.hits(made.plan, end.hand()) == []
  expect model_set.hits(made.known_repair, end.hand()) == []

  expect model_detective(made.knocked.poses[..open]) == (bump.joint, bump.frame)

  // It's large enough to see, both as it happens and at the teacup. A dot on the smallest screen
  // is about 6 mm.
  expect model_gap(made.knocked.poses[bump.frame], made.plan.poses[bump.frame]) >= 12.0
  expect model_gap(made.knocked.poses[last_frame], end) >= 12.0
  expect model_drift(made.knocked.poses[open - 1], made.plan) >= 9.5
}

test "each of the first 1,000 shots is fair and can be repaired" {
  for number in 1..=1000 { check_shot(number) }
}

test "so is any other" (number: ShotNumber) { check_shot(number) }

test "a knock isn't hidden by a hand that's close to the joint" { check_shot(5115381907478227591) }

// The gesture, and the knock's joint, frame and steps. Frames count from 0.
fn answer(number: ShotNumber) -> (Gesture, Joint, Int, Int) {
  shot = Shot.new(number)
  bump = shot.puzzle.bumps[0]
  (shot.gesture, bump.joint, bump.frame, bump.steps)
}

// A number has to give the same puzzle in every run and every version. If this test or the next one
// fails, players' shots have changed, so don't just copy in the new values.
test answer {
  1                   => (:lap, :shoulder, 6, 10)
  2                   => (:heart, :chest, 6, 7)
  3                   => (:heart, :elbow, 6, -12)
  4                   => (:chin, :chest, 3, -8)
  5                   => (:heart, :chest, 6, 8)
  6                   => (:heart, :elbow, 9, 11)
  7                   => (:lap, :elbow, 8, -9)
  8                   => (:lap, :wrist, 10, -16)
  9                   => (:lap, :waist, 7, 10)
  10                  => (:heart, :wrist, 11, 16)
  11                  => (:chin, :chest, 5, -9)
  12                  => (:chin, :chest, 9, 9)
  1000                => (:lap, :elbow, 9, -11)
  4294967297          => (:hat, :waist, 9, -10)
  9223372036854775807 => (:lap, :waist, 8, -9)
}

fn checksum(numbers: [Int]) -> Text {
  var hash = sha256.Sha256.new()
  for number in numbers {
    shot = Shot.new(number)
    made = shot.puzzle
    hash.add("{shot.gesture.title} {made.goal.teacup.x} {made.goal.teacup.y}\n")
    for film in [made.plan, made.knocked, made.known_repair] {
      for pose in film.poses {
        for angle in pose.angles { hash.add("{angle} ") }
      }
    }
  }

  codec.hex(hash.digest())
}

// The first puzzle that each of these would otherwise give has a hit.
const passed_over: List<Int> = [
  45, 60, 115, 122, 130, 143, 145, 155, 172, 207, 248, 251, 268, 298, 324, 328, 363, 375, 377, 394,
  425, 476, 498, 522, 528, 538, 540, 580, 581, 610, 612, 615, 616, 617, 618, 655, 657, 691, 692,
  702, 742, 750, 783, 789, 803, 805, 819, 831, 837, 868, 877, 910, 927, 942, 991,
]

test "no angle, teacup or known repair in the first 1,000 shots has changed" {
  others = List.filled_by(1000, at => at + 1).filter(number => not passed_over.has(number))
  expect checksum(others) == "dbb7b672037d2038160f3f8c0523b45e1734ba7f94d532b7235805e187900aaa"
  expect checksum(passed_over) == "3d02dbdd19ae0d937ac8c828fa842ef36320dbfd0713c9856781943d2b45f420"
}

test "a number always gives the same puzzle" {
  expect Shot.new(7).puzzle.knocked == Shot.new(7).puzzle.knocked
  expect Shot.new(7).puzzle.knocked != Shot.new(11).puzzle.knocked
}

test "every suspect is the culprit about as often as the others" {
  culprits = List.filled_by(500, at => Shot.new(at + 10).puzzle.bumps[0].joint)
  for joint in every_suspect {
    expect 70 <= culprits.count(culprit => culprit == joint) <= 130
  }
}

test "every gesture comes up" {
  gestures = List.filled_by(100, at => Shot.new(at + 1).gesture)
  expect Gesture.all.all(gesture => gestures.has(gesture))
}
