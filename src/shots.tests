import codec
import sha256
import ./goal { Flaw, Hit }
import ./model
import ./model_set

fn model_gap(a: Pose, b: Pose) -> F64 { model.hand(a).distance(model.hand(b)) }

// How far the hand is from the planned arc, which is straight between frames.
fn model_drift(pose: Pose, plan: Film) -> F64 {
  hand = model.hand(pose)
  var least = F64.infinity()
  for frame in 1..frame_count {
    (from, to) = (model.hand(plan.poses[frame - 1]), model.hand(plan.poses[frame]))
    for step in 0..=50 {
      least = min(least, from.toward(to, F64(step) / 50.0).distance(hand))
    }
  }

  least
}

// Follows the game's advice, and sees only the trails of the shot frames. A trail jumps where it
// lands well off the course that it was on. A jump that a trail nearer the waist has shown is
// explained, and she looks on until she has `count` of them.
fn model_detective(shot: [Pose], count: Int) -> List<(Joint, Int)> {
  var found = List<(Joint, Int)>()
  for joint in [Joint.waist, :chest, :shoulder, :elbow, :wrist] {
    trail = shot.map(pose => model.tip(pose, joint))
    var surprises = List.filled_by(
      trail.size - 2,
      at => trail[at].toward(trail[at + 1], 2.0).distance(trail[at + 2]),
    )

    for (_, frame) in found { (surprises[frame - 2], surprises[frame - 1]) = (0.0, 0.0) }
    for at in 0..surprises.size - 1 {
      jump = min(surprises[at], surprises[at + 1])
      others = surprises[..at] + surprises[at + 2..]
      if found.size < count and jump >= 7.5 and others.all(other => other * 1.9 <= jump) {
        found.push((joint, at + 2))
      }
    }
  }

  found.sorted_by(((_, frame)) => frame)
}

fn angles(film: Film, joint: Joint) -> List<Int> { film.poses.map(pose => pose.angles[Int(joint)]) }

fn check_shot(number: ShotNumber) {
  made = Shot.new(number).puzzle
  knocks = made.knocks
  (open, limit) = model.level(number)
  expect made.goal.first_open == open and made.goal.jerk_limit == limit
  expect knocks.size == model.knock_count(number)
  expect knocks.size == 1 or knocks[1].frame - knocks[0].frame >= 3
  end = made.plan.poses[last_frame]

  // The knocks are the only jolts, before the repair and after it.
  var jolts = List<(Joint, Int)>()
  for knock in knocks.sorted_by(knock => Int(knock.joint)) {
    jolts.append([(knock.joint, knock.frame), (knock.joint, knock.frame + 1)])
  }

  expect model.jolts(made.knocked, limit) == jolts
  expect model.jolts(made.known_repair, limit) == jolts
  expect made.known_repair.poses[..open] == made.knocked.poses[..open]
  gap = model_gap(made.known_repair.poses[last_frame], end)
  if model.has_a_jam(number) {
    nudged =
      Joint.all.filter(joint => angles(made.known_repair, joint) != angles(made.knocked, joint))
    expect made.jammed == knocks[0].joint and not nudged.has(knocks[0].joint) and nudged.size <= 3

    // The game's sines are rounded, so its hand may be up to half a millimeter from the model's.
    expect made.known_repair.poses[last_frame].hand().distance_squared(end.hand()) <= 3000 * 3000
    expect gap <= 3.5
  } else {
    expect made.jammed is none and gap < 0.001
  }

  // The sheet has room for one digit in a turn that's already shot, unless it's a knock's.
  for frame in 0..open {
    expect Joint.all.all(joint => made.plan.turn(joint, frame).abs() <= 9)
  }

  // The known repair begins with the shot frames.
  expect model_set.hits(made.plan, end.hand()) == []
  expect model_set.hits(made.known_repair, end.hand()) == []

  expect model_detective(made.knocked.poses[..open], model.knock_count(number))
    == knocks.map(knock => (knock.joint, Int(knock.frame)))

  // Each is large enough to see as it happens, and so is the miss at the teacup. A dot on the
  // smallest screen is about 6 mm.
  var unknocked = made.plan
  for knock in knocks {
    expect model_gap(made.knocked.poses[knock.frame], unknocked.poses[knock.frame]) >= 12.0
    unknocked = unknocked.turned_from(knock.frame, knock.joint, knock.steps)
  }

  expect model_gap(made.knocked.poses[last_frame], end) >= 12.0
  expect model_drift(made.knocked.poses[open - 1], made.plan) >= 9.5
}

test "each of the first 1,000 shots is fair and can be repaired" {
  for number in 1..=1000 { check_shot(number) }
}

test "a shot of any number is fair and can be repaired" (number: ShotNumber) { check_shot(number) }

test "a knock isn't hidden by a hand that's close to the joint" { check_shot(5115381907478227591) }

// The shot that a number would give with one knock and no jam. That's the player's own if the
// number has no twist, and it's where a jammed shot with one knock starts from.
fn plain_shot(number: ShotNumber) -> Shot { make_up(number, Twists {}) }

// The gesture, and each knock's joint, frame and steps. Frames count from 0.
type Answer = (Gesture, List<(Joint, Int, Int)>)

fn answer_to(shot: Shot) -> Answer {
  (shot.gesture, shot.puzzle.knocks.map(knock => (knock.joint, Int(knock.frame), knock.steps)))
}

fn answer(number: ShotNumber) -> Answer { answer_to(Shot.new(number)) }
fn plain_answer(number: ShotNumber) -> Answer { answer_to(plain_shot(number)) }

// A number has to give the same puzzle in every run and every version. If one of these answers or
// the checksums below is wrong, shots have changed, so don't just copy in the new values.
test answer {
  1                   => (:lap, [(:shoulder, 6, 10)])
  2                   => (:heart, [(:chest, 6, 7)])
  3                   => (:heart, [(:elbow, 6, -12)])
  4                   => (:chin, [(:chest, 3, -8)])
  5                   => (:heart, [(:chest, 6, 8)])
  6                   => (:heart, [(:elbow, 9, 11)])
  7                   => (:lap, [(:elbow, 8, -9)])
  8                   => (:lap, [(:wrist, 10, -16)])
  9                   => (:lap, [(:waist, 7, 10)])
  10                  => (:heart, [(:wrist, 11, 16)])
  11                  => (:chin, [(:chest, 5, -9)])
  12                  => (:heart, [(:chest, 5, 11), (:wrist, 9, -12)])
  1000                => (:lap, [(:elbow, 9, -11)])
  4294967297          => (:hat, [(:waist, 9, -10)])
  9223372036854775807 => (:lap, [(:waist, 8, -9)])
}

// These are the numbers above that have a twist.
test plain_answer {
  11                  => (:chin, [(:chest, 5, -9)])
  12                  => (:chin, [(:chest, 9, 9)])
  4294967297          => (:hat, [(:waist, 9, -10)])
  9223372036854775807 => (:lap, [(:waist, 8, -9)])
}

fn checksum(shots: [Shot]) -> Text {
  var hash = sha256.Sha256.new()
  for shot in shots {
    made = shot.puzzle
    hash.add("{shot.gesture.title} {made.goal.teacup.x} {made.goal.teacup.y}\n")
    for film in [made.plan, made.knocked, made.known_repair] {
      for pose in film.poses {
        for angle in pose.angles { hash.add("{angle} ") }
      }
    }
  }

  codec.hex(hash.digest())
}

const first_thousand = List.filled_by(1000, at => at + 1)

test "no angle, teacup or known repair in the first 1,000 plain shots has changed" {
  expect checksum(first_thousand.map(number => plain_shot(number)))
    == "dec17d90a63c27027abe7d3a3710c8679c7aad7cb35c2ff368707d0e4282a45d"
}

fn has_a_twist(number: Int) -> Bool { model.knock_count(number) == 2 or model.has_a_jam(number) }

test "a shot that has no twist is the plain one" {
  for number in first_thousand + [4294967296, Int.max_value() - 3] {
    if not has_a_twist(number) { expect Shot.new(number) == plain_shot(number) }
  }
}

test "no shot in the first 1,000 that has two knocks and no jam has changed" {
  numbers = first_thousand.filter(number => model.knock_count(number) == 2 and number % 2 == 0)
  expect checksum(numbers.map(number => Shot.new(number)))
    == "ca11ea13f665e6586fbc5c10eecfa7347bdd42dc883b04981cf7e87294bbb78b"
}

test "no shot in the first 1,000 that has a jam has changed" {
  numbers = first_thousand.filter(number => model.has_a_jam(number))
  expect checksum(numbers.map(number => Shot.new(number)))
    == "2ba75264b15571717282b5a71b205aae49c9c17bf68d306759c15f0cac368cae"
}

test "a jammed shot with one knock keeps its plan and its knock, if a repair is found for them" {
  for number in 11..1000 by 2 {
    if model.knock_count(number) == 2 { continue }
    (jammed, plain) = (Shot.new(number).puzzle, plain_shot(number).puzzle)
    is_kept = jammed.plan == plain.plan and jammed.knocks == plain.knocks
    expect is_kept == (plain.with_jam() is not none)
    expect is_kept or number > 25
  }
}

test "any joint but the neck can be jammed, with one knock or two" {
  (first, count) = each((11, 1), (15, 2))
  puzzles = List.filled_by(60, at => Shot.new(first + 6 * at).puzzle)
  expect puzzles.all(made => made.knocks.size == count)
  expect Joint.all.filter(joint => not puzzles.any(made => made.jammed == joint)) == [:neck]
}

// Each row turns the knock back smoothly in frames 14 to 20, and lists the frames that then hit, as
// the screen numbers them.
test "smooth repairs of plain shots 93 and 273 hit the table or the cup, or clear them" {
  (number, nudges, marked, flaw) = each<(ShotNumber, [Int; 7], List<Int>, Flaw?)>(
    (93, [0, 1, 2, 2, 3, 2, 1], [17, 18], :hit(Hit { solid: :table, frame: 16 })),
    (93, [1, 1, 2, 2, 2, 2, 1], [], none),
    (273, [0, 0, 1, 2, 2, 2, 1], [16, 17], :hit(Hit { solid: :cup, frame: 15 })),
  )

  made = plain_shot(number).puzzle
  var nudged = made.knocked
  for at, steps in nudges {
    nudged = nudged.turned_from(13 + at, made.knocks[0].joint, steps)
  }

  expect made.goal.flaw(nudged) == flaw
  frame_numbers = List.filled_by(frame_count, at => at + 1)
  expect frame_numbers.filter(shown => made.goal.hit_in(nudged, shown - 1) is not none) == marked
}

test "any two suspects can be knocked, in either order" {
  pairs =
    Set.of(List.filled_by(300, at => Shot.new(12 + 3 * at).puzzle.knocks.map(knock => knock.joint)))
  expect pairs.size == 5 * 4
}

test "a number always gives the same puzzle" {
  expect Shot.new(7).puzzle.knocked == Shot.new(7).puzzle.knocked
  expect Shot.new(7).puzzle.knocked != Shot.new(11).puzzle.knocked
}

test "every suspect is the culprit about as often as the others" {
  culprits = List.filled_by(500, at => Shot.new(at + 10).puzzle.knocks[0].joint)
  for joint in every_suspect {
    expect 70 <= culprits.count(culprit => culprit == joint) <= 130
  }
}

test "every gesture comes up" {
  gestures = List.filled_by(100, at => Shot.new(at + 1).gesture)
  expect Gesture.all.all(gesture => gestures.has(gesture))
}
