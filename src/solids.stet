// The parts of the set that the puppet can hit. The stage draws these same outlines.
import ./puppet { Joint, Point, Pose, offset }

part solids_proofs

pub type Solid = cup | table

// The set is placed by `teacup`, which is the edge of the cup's handle.
fn stem_top(teacup: Point) -> Point { offset(teacup, 36, -25) }

pub fn table_top(teacup: Point) -> [Point; 2] {
  [offset(stem_top(teacup), -48, 0), offset(stem_top(teacup), 48, 0)]
}

// It runs down to the floor.
pub fn stem(teacup: Point) -> [Point; 2] {
  [stem_top(teacup), Point { x: stem_top(teacup).x, y: 0 }]
}

// `touches` needs these corners to be convex, and in clockwise order.
pub fn bowl(teacup: Point) -> [Point; 6] {
  [
    offset(teacup, 14, 16),
    offset(teacup, 60, 16),
    offset(teacup, 58, -6),
    offset(teacup, 48, -22),
    offset(teacup, 26, -22),
    offset(teacup, 16, -6),
  ]
}

fn is_left_of(point: Point, from: Point, to: Point) -> Bool {
  (to.x - from.x) * (point.y - from.y) > (to.y - from.y) * (point.x - from.x)
}

// Whether a line has any point in a convex shape or on its edge. Two corners make a shape with no
// inside. They're apart just when there's a gap across, up, along the line or along an edge.
fn touches(from: Point, to: Point, corners: [Point]) -> Bool {
  if corners.all(corner => corner.x < min(from.x, to.x))
      or corners.all(corner => corner.x > max(from.x, to.x))
      or corners.all(corner => corner.y < min(from.y, to.y))
      or corners.all(corner => corner.y > max(from.y, to.y))
      or corners.all(corner => is_left_of(corner, from, to))
      or corners.all(corner => is_left_of(corner, to, from)) {
    return false
  }

  for at, corner in corners {
    next = corners[(at + 1) % corners.size]
    if is_left_of(from, corner, next) and is_left_of(to, corner, next) { return false }
  }

  true
}

fn Solid.is_touched(self, from: Point, to: Point, teacup: Point) -> Bool {
  match self {
    :cup => touches(from, to, bowl(teacup))
    :table => touches(from, to, table_top(teacup)) or touches(from, to, stem(teacup))
  }
}

const arm: [Joint; 3] = [:shoulder, :elbow, :wrist]

// Whether the arm touches this in `pose`, or the fingertips do on their way there from `before`.
pub fn Solid.is_hit(self, before: Pose, pose: Pose, teacup: Point) -> Bool {
  @is_touched(before.hand(), pose.hand(), teacup) or arm.any(joint => {
    limb = pose.limb(joint)
    @is_touched(limb.pivot, limb.tip, teacup)
  })
}
