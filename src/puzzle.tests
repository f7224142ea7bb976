import ./model_set
import ./puppet { Pose, offset }

// The arm is straight, and points 30 degrees down to the cup's handle.
const still = Film { poses: [Pose { angles: [0, 0, 0, -80, 0, 0] }; frame_count] }

// The last five frames are open, which at a limit of 1 can hide 1 + 2 + 3 + 2 + 1 steps.
fn knock_once(joint: Joint, frame: FrameIndex, steps: Int) -> Puzzle? {
  Puzzle.of(still, [Knock { joint, frame, steps }], 15, 1)
}

fn repair_turns(steps: Int) -> List<Int> {
  puzzle = knock_once(:shoulder, 5, steps) else panic("there's no puzzle")
  List.filled_by(5, offset => puzzle.known_repair.turn(:shoulder, 15 + offset))
}

test "the known repair is spread over the open frames" {
  expect repair_turns(5) == [-1, -1, -1, -1, -1]
  expect repair_turns(-9) == [1, 2, 3, 2, 1]
}

test "a knock that's too large to hide isn't a puzzle" {
  expect knock_once(:shoulder, 5, 10) is none
}

test "a knock that doesn't spoil the shot isn't a puzzle" {
  expect knock_once(:neck, 5, 6) is none
  expect knock_once(:shoulder, 5, 0) is none
}

test "the knock needs a shot frame on each side" {
  frame = each(0..frame_count)
  expect (knock_once(:elbow, frame, 6) is not none) == (1 <= frame <= 13)
}

fn knock_twice(joint: Joint, frame: FrameIndex) -> Puzzle? {
  knocks = [Knock { joint: :shoulder, frame: 5, steps: 4 }, Knock { joint, frame, steps: 6 }]
  Puzzle.of(still, knocks, 15, 1)
}

test "a second knock is on another joint but the neck, and at least three frames later" {
  (joint, frame) = (each(Joint.all), each(0..frame_count))
  expect (knock_twice(joint, frame) is not none)
    == (joint is not :shoulder and joint is not :neck and 8 <= frame <= 13)
}

test "the known repair turns both knocks back" {
  puzzle = knock_twice(:elbow, 8) else panic("there's no puzzle")
  expect puzzle.knocked.poses[7].angles == [0, 0, 0, -76, 0, 0]
  expect puzzle.knocked.poses[8].angles == [0, 0, 0, -76, 6, 0]
  expect puzzle.known_repair.poses[last_frame] == still.poses[last_frame]
}

test "two knocks that leave the hand at the teacup aren't a puzzle" {
  knocks = [
    Knock { joint: :elbow, frame: 5, steps: 2 },
    Knock { joint: :wrist, frame: 8, steps: -5 },
  ]
  expect knocks.all(knock => Puzzle.of(still, [knock], 15, 1) is not none)
  expect Puzzle.of(still, knocks, 15, 1) is none
}

test "a jammed joint is the earlier knock's, and the known repair does without it" {
  free = each(knock_once(:shoulder, 5, 4), knock_twice(:elbow, 8)) else panic("there's no puzzle")
  puzzle = free.with_jam() else panic("there's no repair")
  expect free.jammed is none and puzzle.jammed == :shoulder and puzzle.knocked == free.knocked
  expect puzzle.known_repair.poses[5..].all(pose => pose.angle(:shoulder) == -76)
  expect puzzle.goal.flaw(puzzle.known_repair) is none
}

// The waist leans back, the arm is already straight, and the chest has only five frames to bend in.
test "a jam that the other joints can't make up for isn't a puzzle" {
  free = knock_once(:waist, 5, 9) else panic("there's no puzzle")
  expect free.with_jam() is none
}

test "a plan that jerks isn't a puzzle" {
  plan = still.turned_from(2, :neck, 2)
  expect Puzzle.of(plan, [Knock { joint: :elbow, frame: 5, steps: 6 }], 15, 1) is none
}

test "a film that jolts or misses won't do" {
  puzzle = knock_once(:elbow, 5, 6) else panic("there's no puzzle")
  expect puzzle.goal.flaw(puzzle.knocked) == :miss
  expect puzzle.goal.flaw(puzzle.knocked.turned_from(17, :elbow, -6))
    == :jolt(Jolt { joint: :elbow, beat: 17 })
  expect puzzle.goal.flaw(puzzle.known_repair) is none
}

test "the fingertips may end 3 mm from the handle, and no further" {
  hand = still.poses[last_frame].hand()
  goal = Goal {
    first_open: 15,
    jerk_limit: 1,
    teacup: Point { x: hand.x + 1800, y: hand.y - 2400 },
  }

  expect goal.flaw(still) is none
  expect Goal { ..goal, teacup: Point { x: hand.x + 1801, y: hand.y - 2400 } }.flaw(still) == :miss
}

// That puts the table and the cup across each part of the arm, and across the body and the head.
test "wherever the set stands, the frames that hit are the model's" {
  film = still.turned_from(0, :elbow, 30).turned_from(1, :wrist, -50).turned_from(2, :shoulder, 25)
  for x in 0..400 by 10 {
    for y in 30..350 by 10 {
      goal = Goal { first_open: 15, jerk_limit: 1, teacup: offset(Point { x: 0, y: 0 }, x, y) }
      hits = model_set.hits(film, goal.teacup)
      expect goal.first_hit(film).map(hit => (hit.frame, Text(hit.solid.name))) == hits.first()
      for frame in 0..4 {
        expect (goal.hit_in(film, frame) is not none) == hits.any(((at, _)) => at == frame)
      }
    }
  }
}

test "a frame that hits both the cup and the table is said to hit the cup" {
  pose = still.poses[0]
  goal = Goal { first_open: 15, jerk_limit: 1, teacup: offset(pose.hand(), -70, 35) }
  expect Solid.all.all(solid => solid.is_hit(pose, pose, goal.teacup))
  expect goal.first_hit(still) == Hit { solid: :cup, frame: 0 }
}
