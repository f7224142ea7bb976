// The puppet's skeleton, and where a pose puts each part of it.
//
// A pose holds only angles. Lengths are in millimeters and positions in micrometers, with x to the
// right and y up from the floor.
import math { tau }

part puppet_proofs

// A joint turns in whole steps of 1.5 degrees. A positive step is counterclockwise.
pub const steps_per_turn = 240
pub const micrometers_per_mm = 1000

pub type Millimeters = Int where 0 <= it <= 1000

// Each joint swings a limb that's `length` long. It's mounted on its parent's limb, `mount` from
// the parent's pivot.
pub table Joint | parent: Joint? | mount: Millimeters | length: Millimeters {
  waist         | none           | 0                  | 60
  chest         | :waist         | 60                 | 70
  neck          | :chest         | 70                 | 40
  shoulder      | :chest         | 50                 | 90
  elbow         | :shoulder      | 90                 | 80
  wrist         | :elbow         | 80                 | 50
}

pub const joint_count = 6

// Whether this joint is attached beyond `other`, and so is carried along when that one turns.
pub fn Joint.is_beyond(self, other: Joint) -> Bool {
  match other {
    :waist => self is not :waist
    :chest => self is :neck | :shoulder | :elbow | :wrist
    :shoulder => self is :elbow | :wrist
    :elbow => self is :wrist
    :neck | :wrist => false
  }
}

pub data Point { x: Int, y: Int }

// The point that's `x` millimeters to the right of `origin`, and `y` above it.
pub fn offset(origin: Point, x: Int, y: Int) -> Point {
  Point { x: origin.x + x * micrometers_per_mm, y: origin.y + y * micrometers_per_mm }
}

pub fn Point.distance_squared(self, other: Point) -> Int {
  (@x - other.x) * (@x - other.x) + (@y - other.y) * (@y - other.y)
}

// Rounded up, so that a distance that's over a limit never reads as within it.
pub fn Point.mm_to(self, other: Point) -> Int {
  claim result >= 0 and @distance_squared(other) <= result * result * 1_000_000
  claim result == 0 or @distance_squared(other) > (result - 1) * (result - 1) * 1_000_000

  squared = @distance_squared(other)
  if squared == 0 { 0 } else { (squared - 1).isqrt() / micrometers_per_mm + 1 }
}

// A half goes away from 0, so that left and right round alike.
pub fn nearest_mm(micrometers: Int) -> Int {
  claim (1000 * result - micrometers).abs() <= 500
  claim (result == 0) == (micrometers.abs() < 500)

  (micrometers + micrometers.sign() * micrometers_per_mm / 2) / micrometers_per_mm
}

// The point on the line from `from` to `to` that's nearest to this one.
pub fn Point.nearest_between(self, from: Point, to: Point) -> Point {
  whole = from.distance_squared(to)
  if whole == 0 { return from }
  (across, up) = (to.x - from.x, to.y - from.y)
  part = ((@x - from.x) * across + (@y - from.y) * up).clamp(0, whole)
  Point { x: from.x + across * part / whole, y: from.y + up * part / whole }
}

// The waist is tied down here.
pub const seat = Point { x: 150_000, y: 65_000 }

// One millimeter along some heading, in micrometers.
type Direction { x: Int, y: Int }
  where -1000 <= x <= 1000 and -1000 <= y <= 1000 and 999 * 999 <= x * x + y * y <= 1001 * 1001

fn direction_of(heading: Int) -> Direction {
  radians = tau * F64(heading) / F64(steps_per_turn)
  Direction {
    x: (radians.cos() * 1000.0).round().to_int() else panic("a cosine is finite"),
    y: (radians.sin() * 1000.0).round().to_int() else panic("a sine is finite"),
  }
}

// The angle sum formulas, allowing for each direction's rounding.
fn is_sum(sum: Direction, a: Direction, b: Direction) -> Bool {
  (1000 * sum.x - (a.x * b.x - a.y * b.y)).abs() <= 2000
    and (1000 * sum.y - (a.x * b.y + a.y * b.x)).abs() <= 2000
}

// The direction of each heading. The build checks this rule, so that proofs can rely on it.
type Compass = List<Direction>
  where it.size == steps_per_turn and every a in 0..steps_per_turn {
    every b in 0..steps_per_turn { is_sum(it[(a + b) % steps_per_turn], it[a], it[b]) }
  }

const directions: Compass = List.filled_by(steps_per_turn, heading => direction_of(heading))

pub fn Point.moved(self, heading: Int, distance: Millimeters) -> Point {
  direction = directions[heading.floor_mod(steps_per_turn)]
  Point { x: @x + direction.x * distance, y: @y + direction.y * distance }
}

// A limb as it stands on the stage. Its heading is in steps, where 0 points to the right.
pub data Limb { pivot: Point, heading: Int, tip: Point }

fn Limb.new(joint: Joint, pivot: Point, heading: Int) -> Limb {
  Limb { pivot, heading, tip: pivot.moved(heading, joint.length) }
}

// Each joint's angle in steps, measured from its parent's limb. The waist's is from upright.
pub data Pose { angles: [Int; joint_count] }

pub fn Pose.angle(self, joint: Joint) -> Int { @angles[Int(joint)] }

pub fn Pose.turned(self, joint: Joint, steps: Int) -> Pose {
  var angles = @angles
  angles[Int(joint)] += steps
  Pose { angles }
}

pub fn Pose.limb(self, joint: Joint) -> Limb {
  waist = Limb.new(:waist, seat, steps_per_turn / 4 + @angle(:waist))
  chest = @attach(:chest, waist)
  match joint {
    :waist => waist
    :chest => chest
    :neck => @attach(:neck, chest)
    :shoulder => @attach(:shoulder, chest)
    :elbow => @attach(:elbow, @attach(:shoulder, chest))
    :wrist => @attach(:wrist, @attach(:elbow, @attach(:shoulder, chest)))
  }
}

fn Pose.attach(self, joint: Joint, parent: Limb) -> Limb {
  Limb.new(joint, parent.pivot.moved(parent.heading, joint.mount), parent.heading + @angle(joint))
}

// Where the fingertips are.
pub fn Pose.hand(self) -> Point { @limb(:wrist).tip }

// Whether two points are `length` apart, to one part in a thousand.
spec fn are_apart(a: Point, b: Point, length: Int) -> Bool {
  squared = (a.x - b.x) * (a.x - b.x) + (a.y - b.y) * (a.y - b.y)
  999 * 999 * length * length <= squared <= 1001 * 1001 * length * length
}

pub proof fn limbs_keep_their_lengths(pose: Pose, joint: Joint) {
  claim are_apart(pose.limb(joint).pivot, pose.limb(joint).tip, joint.length)
  claim if joint.parent is some(parent) {
    are_apart(pose.limb(parent).pivot, pose.limb(joint).pivot, joint.mount)
  }

  // A joint at the end of a limb never comes away from it.
  claim if joint.parent is some(parent) and joint.mount == parent.length {
    pose.limb(joint).pivot == pose.limb(parent).tip
  }
}

// A joint is on the line of its parent's limb, and exactly `mount` along it. That's what holds the
// shoulder to the chest, since it isn't at the chest's end.
pub proof fn joints_stay_on_their_limbs(pose: Pose, joint: Joint) {
  claim if joint.parent is some(parent) {
    (limb, pivot) = (pose.limb(parent), pose.limb(joint).pivot)
    0 < joint.mount <= parent.length
      and (pivot.x - limb.pivot.x) * parent.length == (limb.tip.x - limb.pivot.x) * joint.mount
      and (pivot.y - limb.pivot.y) * parent.length == (limb.tip.y - limb.pivot.y) * joint.mount
  }
}

pub proof fn a_turn_moves_only_what_is_beyond(pose: Pose, turned: Joint, steps: Int, other: Joint) {
  // The joint's own pivot stays put, and so does every limb that doesn't hang from it.
  claim pose.turned(turned, steps).limb(turned).pivot == pose.limb(turned).pivot
  claim if other == turned or other.is_beyond(turned) {
    pose.turned(turned, steps).limb(other).heading == pose.limb(other).heading + steps
  } else {
    pose.turned(turned, steps).limb(other) == pose.limb(other)
  }
}

// Whether `after` is where `before` goes when it swings about `center` by this many steps, to
// within `slack` micrometers in x and in y.
spec fn is_swung(before: Point, after: Point, center: Point, steps: Int, slack: Int) -> Bool {
  turn = directions[steps.floor_mod(steps_per_turn)]
  (x, y) = (before.x - center.x, before.y - center.y)
  (1000 * (after.x - center.x) - (x * turn.x - y * turn.y)).abs() <= 1000 * slack
    and (1000 * (after.y - center.y) - (x * turn.y + y * turn.x)).abs() <= 1000 * slack
}

// Everything that a joint carries swings about its pivot as one piece, to 0.7 mm.
pub proof fn what_is_beyond_swings_as_one(pose: Pose, turned: Joint, steps: Int, other: Joint) {
  require other == turned or other.is_beyond(turned)

  spec center = pose.limb(turned).pivot
  spec before = pose.limb(other)
  spec after = pose.turned(turned, steps).limb(other)
  claim is_swung(before.pivot, after.pivot, center, steps, 700)
  claim is_swung(before.tip, after.tip, center, steps, 700)

  pivot_swings(pose, turned, steps, other)
  a_turn_moves_only_what_is_beyond(pose, turned, steps, other)
  is_mounted(pose, other)
  is_mounted(pose.turned(turned, steps), other)
  limb_swings(before, after, center, steps, 2 * other.depth(), other.length)
  prove other.depth() + other.length <= 350
}

// `is_beyond` agrees with the table of parents.
claim every joint: Joint, other: Joint {
  joint.is_beyond(other)
    == (joint.parent is some(parent) and (parent == other or parent.is_beyond(other)))
}
