import ./model_set
import ./puppet { offset }

// The arm is straight, and points 30 degrees down to the cup's handle.
pub const still = Film { poses: [Pose { angles: [0, 0, 0, -80, 0, 0] }; frame_count] }

test "the fingertips may end 3 mm from the handle, and no further" {
  hand = still.poses[last_frame].hand()
  goal = Goal {
    first_open: 15,
    jerk_limit: 1,
    teacup: Point { x: hand.x + 1800, y: hand.y - 2400 },
  }

  expect goal.flaw(still) is none
  expect Goal { ..goal, teacup: Point { x: hand.x + 1801, y: hand.y - 2400 } }.flaw(still) == :miss
}

// That puts the table and the cup across each part of the arm, and across the body and the head.
test "wherever the set stands, the frames that hit are the model's" {
  film = still.turned_from(0, :elbow, 30).turned_from(1, :wrist, -50).turned_from(2, :shoulder, 25)
  for x in 0..400 by 10 {
    for y in 30..350 by 10 {
      goal = Goal { first_open: 15, jerk_limit: 1, teacup: offset(Point { x: 0, y: 0 }, x, y) }
      hits = model_set.hits(film, goal.teacup)
      expect goal.first_hit(film).map(hit => (hit.frame, Text(hit.solid.name))) == hits.first()
      for frame in 0..4 {
        expect (goal.hit_in(film, frame) is not none) == hits.any(((at, _)) => at == frame)
      }
    }
  }
}

test "a frame that hits both the cup and the table is said to hit the cup" {
  pose = still.poses[0]
  goal = Goal { first_open: 15, jerk_limit: 1, teacup: offset(pose.hand(), -70, 35) }
  expect Solid.all.all(solid => solid.is_hit(pose, pose, goal.teacup))
  expect goal.first_hit(still) == Hit { solid: :cup, frame: 0 }
}
