import ./film { Jolt }
import ./goal { still }

// The last five frames are open, which at a limit of 1 can hide 1 + 2 + 3 + 2 + 1 steps.
fn knock_once(joint: Joint, frame: FrameIndex, steps: Int) -> Puzzle? {
  Puzzle.of(still, [Knock { joint, frame, steps }], 15, 1)
}

fn repair_turns(steps: Int) -> List<Int> {
  puzzle = knock_once(:shoulder, 5, steps) else panic("there's no puzzle")
  List.filled_by(5, offset => puzzle.known_repair.turn(:shoulder, 15 + offset))
}

test "the known repair is spread over the open frames" {
  expect repair_turns(5) == [-1, -1, -1, -1, -1]
  expect repair_turns(-9) == [1, 2, 3, 2, 1]
}

test "a knock that's too large to hide isn't a puzzle" {
  expect knock_once(:shoulder, 5, 10) is none
}

test "a knock that doesn't spoil the shot isn't a puzzle" {
  expect knock_once(:neck, 5, 6) is none
  expect knock_once(:shoulder, 5, 0) is none
}

test "the knock needs a shot frame on each side" {
  frame = each(0..frame_count)
  expect (knock_once(:elbow, frame, 6) is not none) == (1 <= frame <= 13)
}

fn knock_twice(joint: Joint, frame: FrameIndex) -> Puzzle? {
  knocks = [Knock { joint: :shoulder, frame: 5, steps: 4 }, Knock { joint, frame, steps: 6 }]
  Puzzle.of(still, knocks, 15, 1)
}

test "a second knock is on another joint but the neck, and at least three frames later" {
  (joint, frame) = (each(Joint.all), each(0..frame_count))
  expect (knock_twice(joint, frame) is not none)
    == (joint is not :shoulder and joint is not :neck and 8 <= frame <= 13)
}

test "the known repair turns both knocks back" {
  puzzle = knock_twice(:elbow, 8) else panic("there's no puzzle")
  expect puzzle.knocked.poses[7].angles == [0, 0, 0, -76, 0, 0]
  expect puzzle.knocked.poses[8].angles == [0, 0, 0, -76, 6, 0]
  expect puzzle.known_repair.poses[last_frame] == still.poses[last_frame]
}

test "two knocks that leave the hand at the teacup aren't a puzzle" {
  knocks = [
    Knock { joint: :elbow, frame: 5, steps: 2 },
    Knock { joint: :wrist, frame: 8, steps: -5 },
  ]
  expect knocks.all(knock => Puzzle.of(still, [knock], 15, 1) is not none)
  expect Puzzle.of(still, knocks, 15, 1) is none
}

test "a jammed joint is the earlier knock's, and the known repair does without it" {
  free = each(knock_once(:shoulder, 5, 4), knock_twice(:elbow, 8)) else panic("there's no puzzle")
  puzzle = free.with_jam() else panic("there's no repair")
  expect free.jammed is none and puzzle.jammed == :shoulder and puzzle.knocked == free.knocked
  expect puzzle.known_repair.poses[5..].all(pose => pose.angle(:shoulder) == -76)
  expect puzzle.goal.flaw(puzzle.known_repair) is none
}

// The waist leans back, the arm is already straight, and the chest has only five frames to bend in.
test "a jam that the other joints can't make up for isn't a puzzle" {
  free = knock_once(:waist, 5, 9) else panic("there's no puzzle")
  expect free.with_jam() is none
}

test "a plan that jerks isn't a puzzle" {
  plan = still.turned_from(2, :neck, 2)
  expect Puzzle.of(plan, [Knock { joint: :elbow, frame: 5, steps: 6 }], 15, 1) is none
}

test "a film that jolts or misses won't do" {
  puzzle = knock_once(:elbow, 5, 6) else panic("there's no puzzle")
  expect puzzle.goal.flaw(puzzle.knocked) == :miss
  expect puzzle.goal.flaw(puzzle.knocked.turned_from(17, :elbow, -6))
    == :jolt(Jolt { joint: :elbow, beat: 17 })
  expect puzzle.goal.flaw(puzzle.known_repair) is none
}
