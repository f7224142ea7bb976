import extra/tui { Style }
import ./film { frame_count }
import ./ink { Ink, along, along_all, dots_per_cell, has_every_dot, without_color }
import ./model { Spot, spot_of }
import ./model_set
import ./puppet { Joint, Pose }
import ./shots { Shot, ShotNumber }

// This is the stage in a terminal of 80 by 24, once the sheet is showing.
pub const smallest_stage = (55, 16)

// On a stage of this size a dot is about 1.5 mm, and a cell is 3 by 6.
const stage_size = (160, 50)

// What's drawn on top wipes whole cells, so a line that's under it may have gaps this wide.
const cell_mm = 7.0

fn drawn(state: App, size: (Int, Int) = stage_size) -> Frame {
  var frame = Frame.new(size)
  draw(edit frame, state)
  frame
}

fn blank() -> Picture { Picture.new(stage_size.0, stage_size.1) }
fn wide_ink(state: App) -> Ink { Ink(drawn(state), wide_camera(state.round, blank())) }

fn camera_of(state: App, size: (Int, Int)) -> Camera {
  picture = Picture.new(size.0, size.1)
  if state.is_close_up { close_camera(state, picture) } else { wide_camera(state.round, picture) }
}

fn App.go_to(edit self, joint: Joint, frame: Int) {
  @make(:choose_joint(Int(joint) - Int(@joint)))
  @make(:flip(frame - @frame))
}

fn solved_mystery(number: ShotNumber) -> App {
  var state = App.new(number)
  while state.round.next_knock() is some(knock) {
    state.go_to(knock.joint, knock.frame)
    state.make(:accuse)
  }

  state
}

// Every open frame is far from the plan, the knocked film and the known repair.
fn half_repaired(number: ShotNumber) -> App {
  var state = solved_mystery(number)
  for (joint, steps) in [(Joint.waist, -2), (Joint.neck, -12), (Joint.elbow, 25)] {
    state.go_to(joint, state.round.puzzle.goal.first_open)
    state.make(:nudge(steps))
  }

  state
}

fn body(pose: Pose) -> List<Spot> {
  [Joint.waist, :chest, :shoulder, :elbow, :wrist].flat_map(joint => along(model.limb(pose, joint)))
}

fn skeleton(pose: Pose) -> List<Spot> { body(pose) + along(model.limb(pose, :neck)) }

fn trail_of(state: App, joint: Joint) -> List<Spot> {
  seen = if state.round.phase is :finding { model.level(state.number).0 } else { frame_count }
  state.round.film.poses[..seen].map(pose => model.tip(pose, joint))
}

fn joined(spots: [Spot]) -> List<Spot> {
  List.filled_by(spots.size - 1, at => along((spots[at], spots[at + 1]))).flat_map(part => part)
}

// The style shows on this thin line, and nowhere else.
fn expect_line(ink: Ink, style: Style, line: [Spot]) {
  own = ink.only(style)
  expect line.any(spot => own.touches(spot, 1.5)) and own.keeps_to(line, 2.0)
}

test "the puppet on the stage follows the player's nudges" {
  var state = half_repaired(each(1, 10))
  state.go_to(each(Joint.chest, :elbow), each(0, 9, 13, 19))
  pose = state.round.film.poses[state.frame]
  ink = wide_ink(state)
  expect ink.covers(body(pose), cell_mm)

  (pivot, tip) = model.limb(pose, state.joint)
  expect ink.only(palette.chosen).touches(pivot.toward(tip, 0.5), cell_mm)
  expect ink.only(palette.chosen).keeps_to(along((pivot, tip)), 12.0 + cell_mm)
}

test "the ghosts are the frames on each side, in their own colors" {
  var state = half_repaired(each(1, 10))
  state.go_to(:waist, each(5, 14))
  state.make(:cycle_ghosts)
  (ink, poses, at) = (wide_ink(state), state.round.film.poses, state.frame)
  for (style, side) in [(palette.earlier, -1), (palette.later, 1)] {
    ghosts = [poses[at + side], poses[at + 2 * side]]
    expect_line(ink, style, ghosts.flat_map(pose => skeleton(pose)))
    expect ink.covers(ghosts.flat_map(pose => body(pose)), cell_mm)
  }
}

test "a trail has a bead for each frame that there is to see, and no others" {
  number = each(1, 10)
  var state = if each(false, true) { half_repaired(number) } else { App.new(number) }
  state.go_to(:wrist, 0)
  if not state.pinned.has(:wrist) { state.make(:toggle_pin) }
  state.go_to(each(Joint.neck, :shoulder), 0)
  ink = wide_ink(state)
  figure = Ink(puppet_alone(state, stage_size), camera_of(state, stage_size))
  for (joint, style) in [(state.joint, palette.trail), (Joint.wrist, palette.pinned_trail)] {
    expect ink.only(style).covers(trail_of(state, joint), 1.5)
    expect ink.only(style).apart_from(figure).keeps_to(trail_of(state, joint), 3.5)

    // The puppet's own dots have a bead's color where they share its cell.
    expect ink.only(style).keeps_to(trail_of(state, joint), 3.5 + cell_mm)
  }
}

test "the chalk arc is the plan's, and ends at the cup's handle" {
  var state = App.new(each(1..=4))
  state.go_to(:waist, 0)
  (ink, plan) = (wide_ink(state), state.round.puzzle.plan)
  arc = joined(plan.poses.map(pose => model.hand(pose)))
  expect_line(ink, palette.chalk, arc)
  expect ink.covers(arc, cell_mm)
  expect ink.only(palette.china).touches(model.hand(plan.poses[19]), 1.5)
}

test "the table and the cup stand at the plan's end, in the wide view and the close-up" {
  number = each(1..=4)
  var state = solved_mystery(number)
  state.go_to(:wrist, 19)

  // In shots 1 and 2 the hand ends high, so its close-up needn't take in the table.
  if number > 2 and each(false, true) { state.make(:toggle_close_up) }

  // The stool ends 182 mm from the left.
  ink = Ink(drawn(state), camera_of(state, stage_size)).right_of(190.0)
  teacup = state.round.puzzle.plan.poses[19].hand()
  furniture = along_all(model_set.top_and_stem(teacup) + model_set.foot(teacup))
  cup = along_all(model_set.bowl(teacup) + model_set.handle(teacup))
  expect_line(ink, palette.furniture, furniture)

  // The wide view doesn't have to take in the last 30 mm above the floor.
  expect state.is_close_up or ink.covers((furniture + cup).filter(spot => spot.y >= 30.0), cell_mm)

  // Where the bowl shares a cell with the table's top, both have the bowl's color.
  under_the_bowl = (model_set.beside(teacup, 20, -25), model_set.beside(teacup, 54, -25))
  expect_line(ink, palette.china, cup + along_all([under_the_bowl]))
}

test "a close-up shows the nudged pose and trail, and puts the frame's number on it" {
  var state = half_repaired(each(1, 10))
  state.go_to(each(Joint.chest, :shoulder), each(4, 16))
  state.make(:toggle_close_up)
  camera = close_camera(state, blank())
  (frame, pose) = (drawn(state), state.round.film.poses[state.frame])
  ink = Ink(frame, camera)
  expect_line(ink, palette.wood, skeleton(pose))
  expect_line(ink, palette.trail_line, joined(trail_of(state, state.joint)))

  (column, row) = camera.dot(pose.limb(state.joint).tip).cell()
  expect frame.text()
    .lines()[row]
    .char_list()[column..]
    .starts_with("{state.frame + 1}".char_list())
}

// A number on the stage, and the cells that it takes.
data Label { text: Text, column: Int, row: Int }

fn labels(frame: Frame) -> List<Label> {
  var found = List<Label>()
  for row, line in frame.text().lines() {
    var digits = ""
    for column, c in "{line} ".char_list() {
      if c.is_digit() {
        digits.push_char(c)
      } else if not digits.is_empty() {
        found.push(Label { column: column - digits.size, row, text: replace(edit digits, "") })
      }
    }
  }

  found
}

test "frame 13 isn't numbered 1 at the edge of a close-up" {
  var state = solved_mystery(3)
  state.go_to(:shoulder, 0)
  state.make(:toggle_close_up)
  expect labels(drawn(state, smallest_stage)).count(label => label.text == "1") == 1
}

type Nudges = List<(Joint, FrameIndex, i8)> where it.size <= 6

fn after_nudges(number: ShotNumber, nudges: Nudges) -> App {
  var state = solved_mystery(number)
  for (joint, frame, steps) in nudges {
    state.go_to(joint, max(frame, state.round.puzzle.goal.first_open))
    state.make(:nudge(Int(steps)))
  }

  state
}

// How many more columns or rows a stage has than the smallest.
type Spare = Int where 0 <= it <= 60

fn stage_sizes(spare: (Spare, Spare)) -> List<(Int, Int)> {
  [smallest_stage, (smallest_stage.0 + spare.0, smallest_stage.1 + spare.1)]
}

// Each joint's close-up, in this frame and at both ends of the shot.
fn close_ups(take state: App, frame: FrameIndex) -> List<App> {
  var views = List<App>()
  state.make(:toggle_close_up)
  for joint in Joint.all {
    for at in [0, frame, frame_count - 1] {
      state.go_to(joint, at)
      views.push(state)
    }
  }

  views
}

fn check_labels(state: App, size: (Int, Int)) {
  camera = close_camera(state, Picture.new(size.0, size.1))
  for label in labels(drawn(state, size)) {
    shown = label.text.to_int() else panic("a label is a number")
    expect 1 <= shown <= frame_count
    (column, row) = camera.dot(state.round.film.poses[shown - 1].limb(state.joint).tip).cell()
    expect row == label.row and label.column <= column < label.column + label.text.size
  }
}

test "every number in a close-up is on its own frame's point of the trail" (
  number: ShotNumber,
  nudges: Nudges,
  frame: FrameIndex,
  spare: (Spare, Spare),
) {
  for state in close_ups(after_nudges(number, nudges), frame) {
    for size in stage_sizes(spare) { check_labels(state, size) }
  }
}

test "a close-up keeps a trail that four smooth nudges have lifted" {
  var state = after_nudges(1, [(:chest, 10, 1), (:chest, 11, 1), (:chest, 12, 1), (:chest, 13, 1)])
  state.go_to(:shoulder, 14)
  state.make(:toggle_close_up)
  expect labels(drawn(state, smallest_stage)).any(label => label.text == "15")
}

test "however the puppet is nudged, a close-up shows the current frame" (
  number: ShotNumber,
  nudges: Nudges,
  frame: FrameIndex,
  spare: (Spare, Spare),
) {
  for state in close_ups(after_nudges(number, nudges), frame) {
    for size in stage_sizes(spare) {
      expect labels(drawn(state, size)).any(label => label.text == "{state.frame + 1}")
    }
  }
}

// In the round's wide view, each of these poses has every limb and the top of the hat on the stage.
fn expect_on_stage(poses: [Pose], round: Round, size: (Int, Int)) {
  camera = wide_camera(round, Picture.new(size.0, size.1))
  for pose in poses {
    neck = pose.limb(:neck)
    hat = neck.pivot.moved(neck.heading, 84)
    for point in Joint.all.map(joint => pose.limb(joint).tip) + [hat] {
      (column, row) = camera.dot(point).cell()
      expect 0 <= column < size.0 and 0 <= row < size.1
    }
  }
}

test "the puppet's limbs and hat stay on the smallest stage, knocked or repaired" {
  for number in 1..=300 {
    puzzle = Shot.new(number).puzzle
    for film in [puzzle.knocked, puzzle.known_repair] {
      expect_on_stage(film.poses, Round.new(puzzle), smallest_stage)
    }
  }
}

test "the stage keeps a hand that smooth nudges have lowered" {
  var state = solved_mystery(4)
  for at, steps in [1, 2, 2, 2, 2, 2, 1] {
    state.go_to(:waist, 11 + at)
    state.make(:nudge(-steps))
  }

  expect state.round.puzzle.goal.flaw(state.round.film) == :miss
  expect_on_stage([state.pose()], state.round, smallest_stage)
}

test "however the puppet is nudged, its limbs and its hat stay on the stage" (
  number: ShotNumber,
  nudges: Nudges,
  spare: (Spare, Spare),
) {
  state = after_nudges(number, nudges)
  for size in stage_sizes(spare) { expect_on_stage(state.round.film.poses, state.round, size) }
}

// The puppet as the stage would show it with nothing else there.
fn puppet_alone(state: App, size: (Int, Int)) -> Frame {
  var scene = Scene { camera: camera_of(state, size), picture: Picture.new(size.0, size.1) }
  if state.is_close_up {
    scene.wire(state.pose(), palette.wood)
  } else {
    scene.puppet(state.pose(), none)
  }

  var frame = Frame.new(size)
  scene.picture.paint(edit frame)
  frame
}

test "the arm and the body are whole in shot 1, just after the shoulder is accused" {
  state = solved_mystery(1)
  expect has_every_dot(drawn(state, smallest_stage), puppet_alone(state, smallest_stage))
}

test "no trail cuts a hole in the puppet, in any view" (
  number: ShotNumber,
  nudges: Nudges,
  pinned: Joint,
  chosen: Joint,
  frame: FrameIndex,
  is_close_up: Bool,
  spare: (Spare, Spare),
) {
  var state = after_nudges(number, nudges)
  state.go_to(pinned, frame)
  state.make(:toggle_pin)
  state.go_to(chosen, frame)
  if is_close_up { state.make(:toggle_close_up) }
  for size in stage_sizes(spare) {
    expect has_every_dot(drawn(state, size), puppet_alone(state, size))
  }
}

test "a trail that's inside the body still shows, even without color" {
  var state = App.new(1)
  state.go_to(:waist, 5)
  expect not dots_per_cell(drawn(state, smallest_stage), palette.trail).is_empty()
  expect without_color(palette.trail) != without_color(palette.coat)
}

// The puppet may hide all but a dot of a ghost, so single dots have to differ too.
expect without_color(palette.earlier) != without_color(palette.later)

test "a later ghost is dotted, in any view" (
  number: ShotNumber,
  nudges: Nudges,
  joint: Joint,
  frame: FrameIndex,
  is_close_up: Bool,
  has_two_ghosts: Bool,
  spare: (Spare, Spare),
) {
  var state = after_nudges(number, nudges)
  state.go_to(joint, frame)
  if is_close_up { state.make(:toggle_close_up) }
  if has_two_ghosts { state.make(:cycle_ghosts) }
  for size in stage_sizes(spare) {
    expect dots_per_cell(drawn(state, size), palette.later).all(dots => dots == 1)
  }
}

test "an earlier ghost is an unbroken line, in the wide view and the close-up" {
  var state = App.new(1)
  state.go_to(:wrist, 6)
  if each(false, true) { state.make(:toggle_close_up) }
  frame = drawn(state, each(smallest_stage, stage_size))
  earlier = dots_per_cell(frame, palette.earlier)

  // A line clips the corners of some cells, which leaves them one dot.
  expect 2 * earlier.count(dots => dots > 1) > earlier.size
  expect not dots_per_cell(frame, palette.later).is_empty()
}

test "nudges that stay in view move neither camera" {
  var state = solved_mystery(each(1..=12))
  var unnudged = copy state
  while state.notice != :hint(:needless) {
    state.make(:ask_for_hint)

    // A hint may choose another joint, which has a close-up of its own.
    unnudged.go_to(state.joint, state.frame)
    expect wide_camera(state.round, blank()) == wide_camera(unnudged.round, blank())
    expect close_camera(state, blank()) == close_camera(unnudged, blank())
  }
}

test "in the finished film, the puppet goes through every frame and ends at the cup's handle" {
  var state = solved_mystery(each(1..=12))
  handle = spot_of(state.round.puzzle.goal.teacup)
  while state.notice != :hint(:needless) { state.make(:ask_for_hint) }
  state.make(:shoot)
  for frame in 0..frame_count {
    expect state.is_playing and state.frame == frame
    ink = wide_ink(state)
    expect ink.covers(body(state.round.film.poses[frame]), 1.5)
    if frame == frame_count - 1 {
      expect ink.only(palette.wood).touches(handle, 1.5)
        and ink.only(palette.china).touches(handle, 12.0)
    }

    state.make(:play_next_frame)
  }

  expect state.frame == 0
}
