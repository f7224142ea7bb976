import ./puppet { joint_count }

const still = Film { poses: [Pose { angles: [0; joint_count] }; frame_count] }

// The elbow makes these turns in the frames from `first` on.
fn with_turns(first: Int, turns: [Int]) -> Film {
  var film = still
  for offset, steps in turns { film = film.turned_from(first + offset, :elbow, steps) }
  film
}

test "a turn stays in every later frame" {
  film = with_turns(5, [3])
  expect film.angle(:elbow, 4) == 0 and film.angle(:elbow, 5) == 3
  expect film.angle(:elbow, last_frame) == 3 and film.angle(:wrist, last_frame) == 0
  expect film.turn(:elbow, 5) == 3 and film.turn(:elbow, 6) == 0
}

test "a sudden turn jolts as it starts and as it stops" {
  film = with_turns(5, [-4])
  expect film.first_jolt(0, 3) == Jolt { joint: :elbow, beat: 5 }
  expect film.first_jolt(6, 3) == Jolt { joint: :elbow, beat: 6 }
  expect film.first_jolt(7, 3) is none
  expect film.first_jolt(0, 4) is none
}

test "the same turn is smooth when it's spread out" {
  expect with_turns(5, [-1, -2, -1]).first_jolt(0, 1) is none
}

test "a joint has to slow down before the shot ends" {
  expect with_turns(18, [1, 2]).first_jolt(0, 1) == Jolt { joint: :elbow, beat: frame_count }
  expect with_turns(17, [1, 2, 1]).first_jolt(0, 1) is none
}
