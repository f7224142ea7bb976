import extra/tui { Frame }
import ./ink { Ink, along, along_all }
import ./model { Spot, spot_of }
import ./model_set
import ./puppet { joint_count }

// A dot is about 2 mm, and the picture has room for any pose.
fn empty_scene() -> Scene {
  picture = Picture.new(180, 90)
  corners = [offset(seat, -350, -350), offset(seat, 350, 350)]
  Scene { camera: Camera.fitting(corners, 10, picture), picture }
}

fn Scene.ink(self) -> Ink {
  var frame = Frame.new((@picture.columns, @picture.rows))
  @picture.paint(edit frame)
  Ink(frame, @camera)
}

fn pose_of(angles: [i8; joint_count]) -> Pose {
  var pose = Pose { angles: [0; joint_count] }
  for at, joint in Joint.all { pose = pose.turned(joint, Int(angles[at])) }
  pose
}

test "each limb is drawn from end to end, and the chosen one is picked out" (
  angles: [i8; joint_count],
  chosen: Joint,
) {
  pose = pose_of(angles)
  var scene = empty_scene()
  scene.puppet(pose, chosen)
  drawn = scene.ink()
  for joint in [Joint.waist, :chest, :shoulder, :elbow, :wrist] {
    expect drawn.covers(along(model.limb(pose, joint)), 1.5)
  }

  // The head is a ring of 24 mm, whose middle is 36 mm up the neck.
  (collar, top) = model.limb(pose, :neck)
  head = collar.toward(top, 36.0 / 40.0)
  ring = List.filled_by(24, at => head.go(10 * at, 24.0))
  expect drawn.covers(ring, 2.5)

  // The nose and the thumb stick out furthest. A cell, which has one color, is 7 mm across. Another
  // limb may hide this one, so it's stage.tests that checks that the color shows.
  (shape, reach) = match chosen {
    :neck => (along((collar, head)), 43.0)
    :wrist => (along(model.limb(pose, chosen)), 18.0)
    :waist | :chest => (along(model.limb(pose, chosen)), 12.0)
    :shoulder | :elbow => (along(model.limb(pose, chosen)), 6.0)
  }

  expect drawn.only(palette.chosen).keeps_to(shape, reach + 7.0)
}

test "a wire puppet is the limbs and nothing else" (angles: [i8; joint_count]) {
  pose = pose_of(angles)
  var scene = empty_scene()
  scene.wire(pose, palette.wood)
  limbs = Joint.all.flat_map(joint => along(model.limb(pose, joint)))
  expect scene.ink().covers(limbs, 2.5) and scene.ink().keeps_to(limbs, 2.5)
}

test "the point that the hand has to reach is the near edge of the cup's handle" {
  teacup = offset(seat, 200, 80)
  var scene = empty_scene()
  scene.set(teacup)
  china = scene.ink().only(palette.china)
  expect china.touches(spot_of(teacup), 1.5)
  expect not china.touches(spot_of(offset(teacup, -10, 0)), 8.0)
}

// Where a teacup may be, in millimeters. Each is clear of the stool.
type Across = Int where 250 <= it <= 400
type Height = Int where 50 <= it <= 300

test "the table and the cup are drawn to the millimeter, wherever the teacup is" (
  x: Across,
  y: Height,
) {
  teacup = model_set.beside(Point { x: 0, y: 0 }, x, y)

  // A dot is at most 0.6 mm, so the bowl never shares a cell with the table.
  picture = Picture.new(150, 150)
  corners = [Point { x: teacup.x - 20_000, y: 0 }, offset(teacup, 90, 20)]
  var scene = Scene { camera: Camera.fitting(corners, 10, picture), picture }
  scene.set(teacup)
  drawn = scene.ink().right_of(200.0)
  for (style, lines) in [
    (palette.furniture, model_set.top_and_stem(teacup) + model_set.foot(teacup)),
    (palette.china, model_set.bowl(teacup) + model_set.handle(teacup)),
  ] {
    expect drawn.only(style).covers(along_all(lines), 0.5)
    expect drawn.only(style).keeps_to(along_all(lines), 1.2)
  }
}
