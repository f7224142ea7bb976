import ./film { Jolt }
import ./model
import ./model_set
import ./puppet { Pose, joint_count }
import ./retimings
import ./shots { Shot, ShotNumber }

// The puppet is holding still at the teacup when it's knocked.
fn round_with(knocks: [Knock]) -> Round {
  still = Film { poses: [Pose { angles: [0, 0, 0, -80, 0, 0] }; frame_count] }
  Round.new(Puzzle.of(still, knocks, 12, 1) else panic("there's no puzzle"))
}

const shoulder_knock = Knock { joint: :shoulder, frame: 5, steps: 4 }

fn new_round() -> Round { round_with([shoulder_knock]) }

fn twice_knocked(later: Joint) -> Round {
  round_with([shoulder_knock, Knock { joint: later, frame: 8, steps: 3 }])
}

fn solved_mystery() -> Round {
  var round = new_round()
  expect round.accuse(:shoulder, 5) == :found
  round
}

test "a wrong guess is counted, and told why it's wrong" {
  var round = new_round()
  expect round.accuse(:wrist, 5) == :carried and round.accuse(:elbow, 2) == :carried
  expect round.accuse(:chest, 5) == :unmoved and round.accuse(:neck, 5) == :unmoved
  expect round.accuse(:shoulder, 6) == :wrong_frame
  expect round.phase is :finding and round.wrong_guesses == 5 and round.last_visible() == 11
  expect round.accuse(:shoulder, 5) == :found
  expect round.phase is :repairing and round.wrong_guesses == 5 and round.last_visible() == 19
}

test "the repair opens only when both knocks are found, in either order" {
  var round = twice_knocked(:wrist)
  (first, second) =
    each(((Joint.shoulder, 5), (Joint.wrist, 8)), ((Joint.wrist, 8), (Joint.shoulder, 5)))
  expect round.accuse(first.0, first.1) == :found
  expect round.accuse(first.0, first.1) == :already_found
  expect round.phase is :finding and round.found.size == 1 and round.last_visible() == 11
  expect not round.nudge(first.0, 15, -1)
  expect round.accuse(second.0, second.1) == :found
  expect round.phase is :repairing and round.found.size == 2 and round.wrong_guesses == 0
}

test "with two knocks, a wrong guess is told the truth about both, whatever has been found" {
  (later, verdicts) = each(
    (Joint.wrist, [Verdict.unmoved, :unmoved, :unmoved, :wrong_frame, :carried, :wrong_frame]),
    (Joint.chest, [Verdict.unmoved, :wrong_frame, :carried, :wrong_frame, :carried, :carried]),
  )

  var round = twice_knocked(later)
  if each(false, true) { expect round.accuse(:shoulder, 5) == :found }
  for at, joint in Joint.all {
    expect round.accuse(joint, if joint is :shoulder { 8 } else { 5 }) == verdicts[at]
  }

  expect round.phase is :finding and round.wrong_guesses == 6
}

test "nothing can be nudged until the knock is found" {
  var round = new_round()
  expect not round.nudge(:shoulder, 15, -1) and round.film == round.puzzle.knocked
}

test "only the open frames can be nudged" {
  frame = each(0..frame_count)
  var round = solved_mystery()
  expect round.nudge(:shoulder, frame, -1) == (frame >= 12)
  expect round.nudge_at(:shoulder, frame) == if frame >= 12 { -1 } else { 0 }
}

fn jammed_round() -> Round {
  var round = Round.new(new_round().puzzle.with_jam() else panic("there's no repair"))
  expect round.known_jam() is none
  expect round.accuse(:shoulder, 5) == :found and round.known_jam() == :shoulder
  round
}

test "a jammed joint takes no nudge, and the others do" {
  var round = jammed_round()
  joint = each(Joint.all)
  expect round.nudge(joint, each(12..frame_count), -1) == (joint is not :shoulder)
  expect (round.film == round.puzzle.knocked) == (joint is :shoulder)
}

test "a correction made all at once is refused, and one that's spread out is shot" {
  var round = solved_mystery()
  expect round.shoot() == :miss
  expect round.nudge(:shoulder, 12, -4)
  expect round.shoot() == :jolt(Jolt { joint: :shoulder, beat: 12 })

  round.clear_nudges()
  for frame in 12..16 { expect round.nudge(:shoulder, frame, -1) }
  expect round.shoot() is none and round.phase is :wrapped

  finished = round.film
  round.clear_nudges()
  expect not round.nudge(:shoulder, 19, 1) and round.film == finished
}

test "a jerk is marked only if it's over the limit, and isn't already shot" {
  (frame, steps) = (each(12..frame_count), each(-2..=2))
  var round = solved_mystery()
  expect round.nudge(:elbow, frame, steps)
  for joint in Joint.all {
    for beat in 0..=frame_count {
      is_over = steps.abs() == 2 and joint == :elbow and frame <= beat <= frame + 1
      expect round.is_too_jerky(joint, beat) == is_over
    }
  }
}

test "the repair may use a joint that wasn't knocked" {
  var round = solved_mystery()
  for frame in 12..19 { expect round.nudge(:elbow, frame, -1) }
  expect round.shoot() is none
}

// The nudges are for the eight open frames.
fn with_nudges(joint: Joint, nudges: [Int]) -> Round {
  var round = solved_mystery()
  for at, steps in nudges { expect round.nudge(joint, 12 + at, steps) }
  round
}

fn slid(nudges: [Int; 8], slide: Slide) -> List<Int> {
  var round = with_nudges(:shoulder, nudges)
  expect round.slide(:shoulder, slide) is not :nothing_slid
  List.filled_by(8, at => round.nudge_at(:shoulder, 12 + at))
}

test "a slide moves each nudge by one frame" {
  expect slid([0, 1, -2, 0, 3, 0, 0, 4], :earlier) == [1, -2, 0, 3, 0, 0, 4, 0]
  expect slid([1, -2, 0, 3, 0, 0, 4, 0], :later) == [0, 1, -2, 0, 3, 0, 0, 4]
}

test "nudges add up in the last frame, and in the first open one" {
  expect slid([1, 2, 0, 0, 0, 0, 3, 4], :later) == [0, 1, 2, 0, 0, 0, 0, 7]
  expect slid([1, 2, 0, 0, 0, 0, 3, 4], :earlier) == [3, 0, 0, 0, 0, 3, 4, 0]
  expect slid([2, -2, 0, 0, 0, 0, 0, 0], :earlier) == [0, 0, 0, 0, 0, 0, 0, 0]
}

test "a knock doesn't slide, and nor does a wrapped shot's repair" {
  var wrapped = with_nudges(:shoulder, [0, -1, -1, -1, -1])
  expect wrapped.shoot() is none
  var round = each(new_round(), solved_mystery(), jammed_round(), wrapped)
  before = round.film
  expect round.slide(:shoulder, each(Slide.all)) is :nothing_slid and round.film == before
}

test "hints give away the frame, and then the joint" {
  var round = new_round()
  expect round.hint() == :the_frame(5) and round.hint() == :the_joint(:shoulder, 5)
  expect round.phase is :finding
}

test "the first hint for each knock gives only its frame" {
  var round = twice_knocked(:wrist)
  for _ in 0..each(0..4) { _ = round.hint() }
  expect round.accuse(:shoulder, 5) == :found
  expect round.hint() == :the_frame(8) and round.hint() == :the_joint(:wrist, 8)
}

test "hints stay with the earlier knock when the later one is found" {
  var round = twice_knocked(:wrist)
  expect round.hint() == :the_frame(5) and round.accuse(:wrist, 8) == :found
  expect round.hint() == :the_joint(:shoulder, 5) and round.hint() == :the_joint(:shoulder, 5)
}

fn solved_shot(number: ShotNumber) -> Round {
  var round = Round.new(Shot.new(number).puzzle)
  while round.next_knock() is some(knock) { _ = round.accuse(knock.joint, knock.frame) }
  round
}

// Each part is a nudge, which may be followed by a slide of the same joint.
type Mess = List<(Joint, FrameIndex, i8, Slide?)>

// Makes the mess, and takes hints until it's a wrap.
fn check_hints_mend(take round: Round, mess: Mess, open: FrameIndex, is_jammed: Bool) {
  for (joint, frame, steps, slide) in mess {
    _ = round.nudge(joint, frame, Int(steps))
    ending = round.film.poses[19]
    if slide is some(way) { _ = round.slide(joint, way) }
    expect round.film.poses[19] == ending
    expect_fixed_parts_kept(round, open, is_jammed)
  }

  while round.hint() is not :needless {
    expect round.hints <= joint_count * (frame_count - open)
    expect_fixed_parts_kept(round, open, is_jammed)
  }

  expect round.shoot() is none
  expect_fixed_parts_kept(round, open, is_jammed)
}

// The shot frames are as they were, and a jammed joint turns as planned in the others.
fn expect_fixed_parts_kept(round: Round, open: FrameIndex, is_jammed: Bool) {
  expect round.film.poses[..open] == round.puzzle.knocked.poses[..open]
  if not is_jammed { return }
  joint = round.puzzle.knocks[0].joint
  for frame in open..frame_count {
    expect round.film.turn(joint, frame) == round.puzzle.plan.turn(joint, frame)
  }
}

test "hints lead from any nudges and slides to a wrap, and none changes a shot frame or a jammed joint" (
  number: ShotNumber,
  mess: Mess,
) {
  check_hints_mend(solved_mystery(), mess, open: 12, is_jammed: false)
  check_hints_mend(jammed_round(), mess, open: 12, is_jammed: true)
  (open, _) = model.level(number)
  check_hints_mend(solved_shot(number), mess, open, model.has_a_jam(number))
}

// Returns whether each repair on a random walk was accepted.
fn check_repairs(number: ShotNumber, seed: Int) -> List<Bool> {
  var round = solved_shot(number), verdicts = List<Bool>()
  while round.hint() is not :needless {}
  for retiming in retimings.wander(round, seed, tries: 300) {
    for (frame, steps) in retiming.nudges { expect round.nudge(retiming.joint, frame, steps) }

    is_clear = model_set.hits(round.film, round.puzzle.goal.teacup).is_empty()
    var hinted = copy round, shot = copy round
    expect (hinted.hint() is :needless) == is_clear
    expect (shot.shoot() is none) == is_clear
    verdicts.push(is_clear)
  }

  verdicts
}

test "in shots 1 to 50, a smooth repair that reaches the teacup is accepted just when it hits nothing" {
  verdicts = List.filled_by(50, at => check_repairs(at + 1, at)).flat_map(some_of => some_of)
  expect verdicts.count(is_accepted => is_accepted) >= 100
  expect verdicts.count(is_accepted => not is_accepted) >= 100
}

test "in any shot, a smooth repair that reaches the teacup is accepted just when it hits nothing" (
  number: ShotNumber,
  seed: Int,
) {
  _ = check_repairs(number, seed)
}

test "wrong guesses cost one star, and so do hints that were needed" {
  (guesses, hints) = (each(0..3), each(0..3))
  var round = new_round()
  for _ in 0..guesses { _ = round.accuse(:wrist, 5) }
  for _ in 0..hints { _ = round.hint() }
  _ = round.accuse(:shoulder, 5)
  for frame in 12..16 { _ = round.nudge(:shoulder, frame, -1) }
  expect round.hint() == :needless and round.stars() == 0
  expect round.shoot() is none and round.stars() == 3 - min(guesses, 1) - min(hints, 1)
}
