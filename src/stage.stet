// Draws the frame that the player is looking at.
import extra/tui { Frame }
import ./app { App }
import ./camera { Camera }
import ./dots { Picture }
import ./film { FrameIndex }
import ./palette
import ./puppet { Millimeters, Point }
import ./round { Round }
import ./scenery { Scene }

// Frames the `usual` points, so that a nudge moves the puppet and not the camera. It takes in the
// `nudged` ones as well only if some of them would be out of view.
fn steady_camera(usual: [Point], nudged: [Point], margin: Millimeters, picture: Picture) -> Camera {
  still = Camera.fitting(usual, margin, picture)
  if nudged.all(point => picture.has(still.dot(point))) { return still }
  Camera.fitting(usual + nudged, margin, picture)
}

// The camera is locked for the whole shot, so that only the puppet moves as the frames are flipped.
fn wide_camera(round: Round, picture: Picture) -> Camera {
  puzzle = round.puzzle
  var usual = scenery.set_extent(puzzle.goal.teacup)
  for pose in puzzle.plan.poses { usual.append(scenery.puppet_extent(pose)) }
  for pose in puzzle.knocked.poses { usual.append(scenery.puppet_extent(pose)) }
  steady_camera(usual, round.film.poses.flat_map(scenery.puppet_extent), 6, picture)
}

// Takes in the chosen trail's shot frames, or its open ones when the player is in those.
fn close_camera(state: App, picture: Picture) -> Camera {
  (puzzle, trail, margin) = (state.round.puzzle, state.trail(state.joint), 7)
  open = puzzle.goal.first_open
  if state.frame < open { return Camera.fitting(trail[..open], margin, picture) }

  poses = puzzle.knocked.poses[open - 1..] + puzzle.plan.poses[open - 1..]
  steady_camera(poses.map(pose => pose.limb(state.joint).tip), trail[open..], margin, picture)
}

pub fn draw(edit frame: Frame, state: App) {
  // The puppet is drawn in the pose that the rules judge, and the cup where they look for the hand.
  claim before Scene.puppet(_, pose, _) { pose == state.round.film.poses[state.frame] }
  claim before Scene.set(_, teacup) { teacup == state.round.puzzle.goal.teacup }
  claim Scene.set called
  claim if not state.is_close_up { Scene.puppet called }

  // A close-up draws the puppet in wire, and any other wire is a ghost of a frame of the same film.
  claim if state.is_close_up {
    last Scene.wire(_, pose, _, _) returned _ and pose == state.round.film.poses[state.frame]
  }

  claim before Scene.wire(_, pose, _, _) {
    any at in 0..state.round.last_visible() + 1 { pose == state.round.film.poses[at] }
  }

  if state.is_close_up {
    draw_close_up(edit frame, state)
  } else if state.is_playing and state.round.phase is :wrapped {
    draw_screening(edit frame, state)
  } else {
    draw_wide(edit frame, state)
  }
}

// The finished film as an audience would see it, with none of the animator's marks.
fn draw_screening(edit frame: Frame, state: App) {
  puzzle = state.round.puzzle
  picture = Picture.new(frame.columns, frame.rows)
  var scene = Scene { camera: wide_camera(state.round, picture), picture }
  scene.steam(puzzle.goal.teacup, state.frame)
  scene.set(puzzle.goal.teacup)
  scene.puppet(state.pose(), none)
  scene.picture.paint(edit frame)
}

fn draw_background(edit scene: Scene, state: App) {
  puzzle = state.round.puzzle
  scene.path(puzzle.plan.poses.map(pose => pose.hand()), palette.chalk)
  scene.set(puzzle.goal.teacup)
  for ghost in state.ghosts() {
    pose = state.round.film.poses[ghost]
    if ghost < state.frame {
      scene.wire(pose, palette.earlier)
    } else {
      scene.wire(pose, palette.later, :dotted)
    }
  }
}

fn draw_wide(edit frame: Frame, state: App) {
  picture = Picture.new(frame.columns, frame.rows)
  var scene = Scene { camera: wide_camera(state.round, picture), picture }
  draw_background(edit scene, state)
  scene.puppet(state.pose(), state.joint)
  scene.picture.keep_layer()
  for joint in state.pinned { scene.beads(state.trail(joint), palette.pinned_trail) }
  scene.beads(state.trail(state.joint), palette.trail)
  scene.picture.paint(edit frame)
}

// Fills the stage with the chosen joint's trail, and numbers its frames.
fn draw_close_up(edit frame: Frame, state: App) {
  trail = state.trail(state.joint)
  picture = Picture.new(frame.columns, frame.rows)
  var scene = Scene { camera: close_camera(state, picture), picture }
  draw_background(edit scene, state)
  scene.wire(state.pose(), palette.wood)
  scene.picture.keep_layer()
  scene.picture.start_layer()
  for joint in state.pinned { scene.path(state.trail(joint), palette.pinned_trail) }
  scene.path(trail, palette.trail_line)
  scene.path(trail[max(state.frame - 1, 0)..state.frame + 1], palette.trail)
  scene.picture.paint(edit frame)
  number_frames(edit frame, trail.map(point => scene.camera.dot(point).cell()), state.frame)
}

// A number is left out if it would run into another. The current frame's always shows.
fn number_frames(edit frame: Frame, cells: [(Int, Int)], current: FrameIndex) {
  var taken = Set<(Int, Int)>()
  for index in List.filled_by(cells.size, at => at).sorted_by(at => (at - current).abs()) {
    (column, row) = cells[index]
    if not 0 <= column < frame.columns { continue }

    // A number that lost a digit over the edge would read as another frame's.
    number = "{index + 1}"
    start = min(column, frame.columns - number.size)
    wanted = List.filled_by(number.size, at => (start + at, row))
    if wanted.any(cell => taken.has(cell)) { continue }
    for at in -1..=number.size { taken.add((start + at, row)) }
    frame.put(start, row, number, if index == current { palette.cursor } else { palette.trail })
  }
}
