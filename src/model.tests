// The rules restated plainly, for tests to compare the game with. Nothing here calls the game's own
// geometry, or takes a number from its tables.
import ./film { Film }
import ./puppet { Joint, Point, Pose }

// A place on the stage, in millimeters.
pub data Spot { x: F64, y: F64 }

pub fn spot_of(point: Point) -> Spot { Spot { x: F64(point.x) / 1000.0, y: F64(point.y) / 1000.0 } }

pub fn Spot.distance(self, other: Spot) -> F64 {
  ((@x - other.x).powi(2) + (@y - other.y).powi(2)).sqrt()
}

// The spot that's this part of the way to the other.
pub fn Spot.toward(self, other: Spot, part: F64) -> Spot {
  Spot { x: @x + (other.x - @x) * part, y: @y + (other.y - @y) * part }
}

// Goes this far in a direction that's `steps` counterclockwise from straight up.
pub fn Spot.go(self, steps: Int, mm: F64) -> Spot {
  radians = (90.0 + 1.5 * F64(steps)).to_radians()
  Spot { x: @x + mm * radians.cos(), y: @y + mm * radians.sin() }
}

// Both ends of the limb that a joint swings.
pub fn limb(pose: Pose, joint: Joint) -> (Spot, Spot) {
  [waist, chest, neck, shoulder, elbow, wrist] = pose.angles
  seat = Spot { x: 150.0, y: 65.0 }
  ribs = seat.go(waist, 60.0)
  collar = ribs.go(waist + chest, 70.0)
  arm = ribs.go(waist + chest, 50.0)
  forearm = arm.go(waist + chest + shoulder, 90.0)
  palm = forearm.go(waist + chest + shoulder + elbow, 80.0)
  match joint {
    :waist => (seat, ribs)
    :chest => (ribs, collar)
    :neck => (collar, collar.go(waist + chest + neck, 40.0))
    :shoulder => (arm, forearm)
    :elbow => (forearm, palm)
    :wrist => (palm, palm.go(waist + chest + shoulder + elbow + wrist, 50.0))
  }
}

pub fn tip(pose: Pose, joint: Joint) -> Spot { limb(pose, joint).1 }
pub fn hand(pose: Pose) -> Spot { tip(pose, :wrist) }

// How many frames are already shot, and the limit on jerkiness, from NOTES.md.
pub table level(number: Int) -> (Int, Int) {
  1     => (10, 2)
  2     => (11, 2)
  3..=5 => (11, 1)
  6..=9 => (12, 1)
  else  => (13, 1)
}

// From README.md.
pub fn knock_count(number: Int) -> Int {
  if number > 10 and number % 3 == 0 { 2 } else { 1 }
}

pub fn has_a_jam(number: Int) -> Bool { number > 10 and number % 2 != 0 }

// The places where a joint's speed changes by more than `limit`. Frame 20 is the stop at the end.
pub fn jolts(film: Film, limit: Int) -> List<(Joint, Int)> {
  var found = List<(Joint, Int)>()
  for at, joint in Joint.all {
    var angle = film.poses[0].angles[at], speed = 0
    for frame in 1..=20 {
      next = film.poses[min(frame, 19)].angles[at]
      if (next - angle - speed).abs() > limit { found.push((joint, frame)) }
      (angle, speed) = (next, next - angle)
    }
  }

  found
}
