// The table and the cup restated plainly, for tests to compare the picture and the rules with.
import ./puppet { Point }

pub type Line = (Point, Point)

// The point that's this many millimeters to the right of another, and above it.
pub fn beside(origin: Point, x: Int, y: Int) -> Point {
  Point { x: origin.x + 1000 * x, y: origin.y + 1000 * y }
}

fn joined(origin: Point, corners: [(Int, Int)]) -> List<Line> {
  points = corners.map(((x, y)) => beside(origin, x, y))
  List.filled_by(points.size - 1, at => (points[at], points[at + 1]))
}

fn under_the_stem(teacup: Point) -> Point { Point { x: teacup.x + 36_000, y: 0 } }

pub fn top_and_stem(teacup: Point) -> List<Line> {
  joined(teacup, [(-12, -25), (84, -25)]) + [(beside(teacup, 36, -25), under_the_stem(teacup))]
}

pub fn bowl(teacup: Point) -> List<Line> {
  joined(teacup, [(14, 16), (16, -6), (26, -22), (48, -22), (58, -6), (60, 16), (14, 16)])
}

pub fn foot(teacup: Point) -> List<Line> {
  joined(under_the_stem(teacup), [(-28, 0), (0, 16), (28, 0)])
}

pub fn handle(teacup: Point) -> List<Line> {
  joined(teacup, [(14, 9), (4, 9), (0, 0), (6, -8), (16, -10)])
}
