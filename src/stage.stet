// Draws the frame that the player is looking at.
import extra/tui { Frame }
import ./app { App }
import ./camera { Camera }
import ./dots { Picture }
import ./palette
import ./puzzle { Puzzle }
import ./scenery { Scene }

// The camera is locked for the whole shot, so that only the puppet moves as the frames are flipped.
fn wide_camera(puzzle: Puzzle, picture: Picture) -> Camera {
  var points = scenery.set_extent(puzzle.goal.teacup)
  for pose in puzzle.plan.poses { points.append(scenery.puppet_extent(pose)) }
  for pose in puzzle.knocked.poses { points.append(scenery.puppet_extent(pose)) }
  Camera.fitting(points, 6, picture)
}

pub fn draw(edit frame: Frame, state: App) {
  puzzle = state.round.puzzle
  picture = Picture.new(frame.columns, frame.rows)
  var scene = Scene { camera: wide_camera(puzzle, picture), picture }
  scene.path(puzzle.plan.poses.map(pose => pose.hand()), palette.chalk)
  scene.set(puzzle.goal.teacup)
  scene.puppet(state.pose(), state.joint)
  scene.picture.paint(edit frame)
}
