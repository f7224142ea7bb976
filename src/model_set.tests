// The table and the cup restated plainly, for tests to compare the picture and the rules with. From
// the real game it takes only the positions of limbs, which puppet.tests checks. Its arithmetic is
// exact, so it agrees with the game even about a graze.
import ./film { Film }
import ./puppet { Joint, Point }

pub type Line = (Point, Point)

// The point that's this many millimeters to the right of another, and above it.
pub fn beside(origin: Point, x: Int, y: Int) -> Point {
  Point { x: origin.x + 1000 * x, y: origin.y + 1000 * y }
}

fn joined(origin: Point, corners: [(Int, Int)]) -> List<Line> {
  points = corners.map(((x, y)) => beside(origin, x, y))
  List.filled_by(points.size - 1, at => (points[at], points[at + 1]))
}

fn under_the_stem(teacup: Point) -> Point { Point { x: teacup.x + 36_000, y: 0 } }

pub fn top_and_stem(teacup: Point) -> List<Line> {
  joined(teacup, [(-12, -25), (84, -25)]) + [(beside(teacup, 36, -25), under_the_stem(teacup))]
}

pub fn bowl(teacup: Point) -> List<Line> {
  joined(teacup, [(14, 16), (16, -6), (26, -22), (48, -22), (58, -6), (60, 16), (14, 16)])
}

pub fn foot(teacup: Point) -> List<Line> {
  joined(under_the_stem(teacup), [(-28, 0), (0, 16), (28, 0)])
}

pub fn handle(teacup: Point) -> List<Line> {
  joined(teacup, [(14, 9), (4, 9), (0, 0), (6, -8), (16, -10)])
}

fn step(from: Point, to: Point) -> (Int, Int) { (to.x - from.x, to.y - from.y) }
fn cross(a: (Int, Int), b: (Int, Int)) -> Int { a.0 * b.1 - a.1 * b.0 }

fn is_on(point: Point, line: Line) -> Bool {
  (a, b) = (step(point, line.0), step(point, line.1))
  cross(a, b) == 0 and a.0 * b.0 + a.1 * b.1 <= 0
}

// Solves for how far along each line they meet, as a part of `whole`.
fn meet(a: Line, b: Line) -> Bool {
  whole = cross(step(a.0, a.1), step(b.0, b.1))
  if whole == 0 {
    return is_on(a.0, b) or is_on(a.1, b) or is_on(b.0, a) or is_on(b.1, a)
  }

  [a, b].all(line => {
    part = cross(step(a.0, b.0), step(line.0, line.1))
    0 <= part * whole.sign() <= whole.abs()
  })
}

// The bowl's sides go counterclockwise, so its inside is on the left of each.
fn is_in_the_bowl(point: Point, teacup: Point) -> Bool {
  bowl(teacup).all(((from, to)) => cross(step(from, to), step(from, point)) > 0)
}

pub fn touches_the_cup(line: Line, teacup: Point) -> Bool {
  is_in_the_bowl(line.0, teacup) or bowl(teacup).any(side => meet(line, side))
}

pub fn touches_the_table(line: Line, teacup: Point) -> Bool {
  top_and_stem(teacup).any(part => meet(line, part))
}

// Each frame that hits, counting from 0, and whether it's "cup" or "table" that it's said to hit.
pub fn hits(film: Film, teacup: Point) -> List<(Int, Text)> {
  var found = List<(Int, Text)>()
  for frame, pose in film.poses {
    var lines = List<Line>()
    for joint in [Joint.shoulder, :elbow, :wrist] {
      lines.push((pose.limb(joint).pivot, pose.limb(joint).tip))
    }

    if frame > 0 {
      lines.push((film.poses[frame - 1].limb(:wrist).tip, pose.limb(:wrist).tip))
    }

    if lines.any(line => touches_the_cup(line, teacup)) {
      found.push((frame, "cup"))
    } else if lines.any(line => touches_the_table(line, teacup)) {
      found.push((frame, "table"))
    }
  }

  found
}
