// What the player is looking at, and what she can do. This module knows nothing about the screen.
import ./film { FrameIndex }
import ./puppet { Joint, Pose, joint_count }
import ./round { Round }
import ./shots { ShotNumber }

pub type App {
  pub readonly number: ShotNumber,
  pub readonly round: Round,
  pub readonly frame: FrameIndex,
  pub readonly joint: Joint = :wrist,
  pub readonly is_playing: Bool = false,
}

pub fn App.new(number: ShotNumber) -> App {
  round = Round.new(shots.puzzle_for(number))
  App { number, frame: round.last_visible(), round }
}

pub fn App.pose(self) -> Pose { @round.film.poses[@frame] }

// Flipping stops at the first frame and at the last one that there is to see.
pub fn App.flip(edit self, frames: Int) {
  @is_playing = false
  @frame = (@frame + frames).clamp(0, @round.last_visible())
}

pub fn App.choose_joint(edit self, offset: Int) {
  @joint = Joint.all[(Int(@joint) + offset).floor_mod(joint_count)]
}

pub fn App.toggle_playback(edit self) { @is_playing = not @is_playing }

pub fn App.play_next_frame(edit self) {
  @frame = if @frame == @round.last_visible() { 0 } else { @frame + 1 }
}
