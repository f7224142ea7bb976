// How the puppet and its set look.
import extra/tui { Style }
import ./camera { Camera }
import ./dots { Picture, Stroke }
import ./palette
import ./puppet { Joint, Limb, Millimeters, Point, Pose, offset, seat, steps_per_turn }
import ./solids

// A picture, and the camera that it's seen through.
pub data Scene { picture: Picture, camera: Camera }

// Joins the points with a thin line.
pub fn Scene.path(edit self, points: [Point], style: Style, stroke: Stroke = :unbroken) {
  for at in 1..points.size {
    @picture.line(@camera.dot(points[at - 1]), @camera.dot(points[at]), style, stroke)
  }
}

// However far off the camera is, a bar is thick enough to have no gaps.
fn Scene.bar(edit self, from: Point, to: Point, radius: Millimeters, style: Style) {
  @picture.bar(@camera.dot(from), @camera.dot(to), max(@camera.span(radius), 0.75), style)
}

// An outline whose corners are given in millimeters from `origin`.
fn Scene.outline(edit self, origin: Point, corners: [(Int, Int)], style: Style) {
  @path(corners.map(((x, y)) => offset(origin, x, y)), style)
}

// A point on the head, measured up the neck and then toward the face.
fn on_head(neck: Limb, up: Millimeters, forward: Int) -> Point {
  side = neck.heading - forward.sign() * steps_per_turn / 4
  neck.pivot.moved(neck.heading, up).moved(side, forward.abs())
}

// The points that a camera has to take in to show the whole set.
pub fn set_extent(teacup: Point) -> List<Point> { [offset(seat, -35, -35), offset(teacup, 85, 0)] }

pub fn puppet_extent(pose: Pose) -> List<Point> {
  neck = pose.limb(:neck)
  hat = [on_head(neck, 88, -18), on_head(neck, 88, 18), on_head(neck, 56, -34)]
  Joint.all.map(joint => pose.limb(joint).tip) + hat
}

// Draws the stool, the table and the cup. `teacup` is the edge of the handle.
pub fn Scene.set(edit self, teacup: Point) {
  @picture.start_layer()
  @outline(seat, [(-30, -65), (-22, -16), (22, -16), (30, -65)], palette.furniture)
  @outline(seat, [(-32, -16), (32, -16)], palette.furniture)

  [stem_top, foot] = solids.stem(teacup)
  @path(solids.table_top(teacup), palette.furniture)
  @path([stem_top, foot], palette.furniture)
  @outline(foot, [(-28, 0), (0, 16), (28, 0)], palette.furniture)

  @outline(teacup, [(14, 9), (4, 9), (0, 0), (6, -8), (16, -10)], palette.china)
  bowl = solids.bowl(teacup)
  @path(bowl[..] + [bowl[0]], palette.china)
}

// Two wisps, whose curls rise a little in each frame.
pub fn Scene.steam(edit self, teacup: Point, frame: Int) {
  sway = [0, 4, 4, 0, -3]
  for x in [28, 47] {
    wisp = List.filled_by(6, at => (x + sway[(at - frame).floor_mod(sway.size)], 30 + 9 * at))
    @outline(teacup, wisp, palette.chalk)
  }
}

table thickness(joint: Joint) -> Millimeters {
  :waist or :chest    => 12
  :shoulder or :elbow => 6
  :neck or :wrist     => 4
}

// Draws the puppet, and picks out the limb that `chosen` swings.
pub fn Scene.puppet(edit self, pose: Pose, chosen: Joint?) {
  @picture.start_layer()
  @legs()
  for joint in Joint.all {
    limb = pose.limb(joint)
    usual = if joint is :waist | :chest { palette.coat } else { palette.wood }
    style = if chosen == joint { palette.chosen } else { usual }
    match joint {
      :neck => @head(limb, style)
      :wrist => @hand(limb, style)
      else => @bar(limb.pivot, limb.tip, thickness(joint), style)
    }
  }
}

// The legs are tied down, and never move.
fn Scene.legs(edit self) {
  knee = offset(seat, 72, -4)
  @bar(seat, knee, 9, palette.coat)
  @bar(knee, offset(seat, 84, -58), 7, palette.coat)
  @bar(offset(seat, 84, -60), offset(seat, 108, -60), 5, palette.coat)
}

fn Scene.hand(edit self, wrist: Limb, style: Style) {
  palm = wrist.pivot.moved(wrist.heading, 16)
  @bar(wrist.pivot, palm, thickness(:elbow), style)
  @bar(palm, wrist.tip, thickness(:wrist), style)
  @path([palm, palm.moved(wrist.heading + steps_per_turn / 7, 22)], style)
}

fn Scene.head(edit self, neck: Limb, style: Style) {
  @bar(neck.pivot, on_head(neck, 10, 0), thickness(:neck), style)
  (center, radius) = (@camera.dot(on_head(neck, 36, 0)), @camera.span(24))
  @picture.wipe(center, radius)
  @picture.ring(center, radius, style)
  @picture.dot(@camera.dot(on_head(neck, 38, 10)), style)
  @path([on_head(neck, 34, 24), on_head(neck, 32, 42)], style)

  @path([on_head(neck, 56, -34), on_head(neck, 56, 34)], palette.coat)
  for up in 60..=84 by 4 {
    @bar(on_head(neck, up, -14), on_head(neck, up, 14), 4, palette.coat)
  }
}

// Draws the puppet in thin lines, for a ghost or a close-up.
pub fn Scene.wire(edit self, pose: Pose, style: Style, stroke: Stroke = :unbroken) {
  @picture.start_layer()
  for joint in Joint.all {
    limb = pose.limb(joint)
    @path([limb.pivot, limb.tip], style, stroke)
  }
}

// Marks each point with a bead, so that the gaps show how far it moved in each frame.
pub fn Scene.beads(edit self, points: [Point], style: Style) {
  @picture.start_layer()
  for point in points { @bar(point, point, 3, style) }
}
