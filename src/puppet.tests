import ./model { Spot, spot_of }

const straight_up = Pose { angles: [0; joint_count] }

expect Joint.all.size == joint_count

test "with every angle at 0, the hand is straight above the seat" {
  expect straight_up.hand() == Point { x: seat.x, y: seat.y + 330_000 }
}

test "a quarter turn clockwise at the shoulder holds the arm out to the right" {
  pose = straight_up.turned(:shoulder, -60)
  expect pose.hand() == Point { x: seat.x + 220_000, y: seat.y + 110_000 }
  expect pose.limb(:neck) == straight_up.limb(:neck)
}

fn expect_near(point: Point, spot: Spot) {
  expect (spot_of(point).x - spot.x).abs() < 0.2 and (spot_of(point).y - spot.y).abs() < 0.2
}

fn check_limbs(pose: Pose) {
  for joint in Joint.all {
    (pivot, tip) = model.limb(pose, joint)
    expect_near(pose.limb(joint).pivot, pivot)
    expect_near(pose.limb(joint).tip, tip)
  }

  expect_near(pose.hand(), model.hand(pose))
}

test "every limb is where plain trigonometry puts it" (angles: [i16; joint_count]) {
  var pose = straight_up
  for at, joint in Joint.all { pose = pose.turned(joint, Int(angles[at])) }
  check_limbs(pose)
}

test "every limb is where trigonometry puts it at each step of a full turn, either way" {
  for joint in Joint.all {
    for steps in -240..=240 { check_limbs(straight_up.turned(joint, steps)) }
  }
}

test "a distance in millimeters is rounded up" {
  origin = Point { x: 0, y: 0 }
  expect origin.mm_to(origin) == 0 and origin.mm_to(Point { x: 1, y: 0 }) == 1
  expect origin.mm_to(Point { x: -3000, y: 0 }) == 3 and origin.mm_to(Point { x: 3000, y: 1 }) == 4
}

test nearest_mm {
  0     => 0
  499   => 0
  -499  => 0
  500   => 1
  -500  => -1
  2499  => 2
  -2501 => -3
}
