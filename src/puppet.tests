const straight_up = Pose { angles: [0; joint_count] }

expect Joint.all.size == joint_count

test "with every angle at 0, the hand is straight above the seat" {
  expect straight_up.hand() == Point { x: seat.x, y: seat.y + 330_000 }
}

test "a quarter turn clockwise at the shoulder holds the arm out to the right" {
  pose = straight_up.turned(:shoulder, -60)
  expect pose.hand() == Point { x: seat.x + 220_000, y: seat.y + 110_000 }
  expect pose.limb(:neck) == straight_up.limb(:neck)
}

test "the hand is where plain trigonometry puts it" (angles: [i16; joint_count]) {
  var pose = straight_up
  for at, joint in Joint.all { pose = pose.turned(joint, Int(angles[at])) }

  var x = 150.0, y = 65.0, degrees = 90.0
  for (joint, length) in [
    (Joint.waist, 60.0),
    (Joint.chest, 50.0),
    (Joint.shoulder, 90.0),
    (Joint.elbow, 80.0),
    (Joint.wrist, 50.0),
  ] {
    degrees += 1.5 * F64(pose.angle(joint))
    x += length * degrees.to_radians().cos()
    y += length * degrees.to_radians().sin()
  }

  expect (F64(pose.hand().x) / 1000.0 - x).abs() < 0.2
  expect (F64(pose.hand().y) / 1000.0 - y).abs() < 0.2
}

test "a distance in millimeters is rounded up" {
  origin = Point { x: 0, y: 0 }
  expect origin.mm_to(origin) == 0 and origin.mm_to(Point { x: 1, y: 0 }) == 1
  expect origin.mm_to(Point { x: -3000, y: 0 }) == 3 and origin.mm_to(Point { x: 3000, y: 1 }) == 4
}
