// A shot as one pose for each frame, and how jerky its motion is.
import ./puppet { Joint, Pose }

pub const frame_count = 20

// Frames count from 0 here, and from 1 on the screen.
pub type FrameIndex = Int where 0 <= it < frame_count
pub const last_frame = frame_count - 1

// The puppet holds still before the first frame and after the last. So its motion is measured at
// one more beat than there are frames: the stop at the end.
pub type Beat = Int where 0 <= it <= frame_count

pub data Film { poses: [Pose; frame_count] }

pub fn Film.angle(self, joint: Joint, frame: FrameIndex) -> Int { @poses[frame].angle(joint) }

// How many steps the joint has moved since the frame before.
pub fn Film.turn(self, joint: Joint, beat: Beat) -> Int {
  if beat == 0 or beat == frame_count { return 0 }
  @angle(joint, beat) - @angle(joint, beat - 1)
}

// How much the joint's turn differs from the one before.
pub fn Film.jerk(self, joint: Joint, beat: Beat) -> Int {
  claim result == @second_difference(joint, beat).abs()

  if beat == 0 { return 0 }
  (@turn(joint, beat) - @turn(joint, beat - 1)).abs()
}

// Whether the joint has the same angle in both films, in every frame.
pub fn Film.moves_like(self, other: Film, joint: Joint) -> Bool {
  claim result == every frame in 0..frame_count {
    @poses[frame].angles[Int(joint)] == other.poses[frame].angles[Int(joint)]
  }

  for frame in 0..frame_count {
    if @angle(joint, frame) != other.angle(joint, frame) { return false }
  }

  true
}

// A joint stays where it's put, so turning it in one frame turns it in all the later ones too.
pub fn Film.turned_from(self, first: FrameIndex, joint: Joint, steps: Int) -> Film {
  claim every frame in 0..frame_count {
    result.poses[frame]
      == if frame < first { @poses[frame] } else { @poses[frame].turned(joint, steps) }
  }

  claim every frame in 0..frame_count {
    every other: Joint {
      result.poses[frame].angles[Int(other)]
        == @poses[frame].angles[Int(other)]
          + if other == joint and frame >= first { steps } else { 0 }
    }
  }

  var poses = @poses
  for frame in first..frame_count { poses[frame] = poses[frame].turned(joint, steps) }
  Film { poses }
}

// A nudge changes just one of the film's turns, which is why the sheet can show it in one cell.
pub proof fn only_one_turn_changes(
  film: Film,
  first: FrameIndex,
  joint: Joint,
  steps: Int,
  other: Joint,
  at: FrameIndex,
) {
  require first > 0
  claim film.turned_from(first, joint, steps).turn(other, at)
    == film.turn(other, at) + if other == joint and at == first { steps } else { 0 }
}

// A jerk that's over the limit.
pub data Jolt { joint: Joint, beat: Beat }

// Returns the earliest jolt at or after the beat `first`.
pub fn Film.first_jolt(self, first: Beat, limit: Int) -> Jolt? {
  claim (result is none) == @is_smooth_from(first, limit)
  claim if result is some(jolt) {
    jolt.beat >= first
      and @is_jolt(jolt.joint, jolt.beat, limit)
      and every beat in first..jolt.beat { @is_smooth_at(beat, limit) }
  }

  for beat in first..frame_count + 1 {
    for at, joint in Joint.all {
      invariant every done: Joint {
        if Int(done) < at { @second_difference(done, beat).abs() <= limit }
      }

      if @jerk(joint, beat) > limit { return Jolt { joint, beat } }
    }
  }

  none
}

spec fn Film.held_angle(self, joint: Joint, frame: Int) -> Int {
  @poses[frame.clamp(0, last_frame)].angles[Int(joint)]
}

spec fn Film.second_difference(self, joint: Joint, beat: Int) -> Int {
  @held_angle(joint, beat) - 2 * @held_angle(joint, beat - 1) + @held_angle(joint, beat - 2)
}

pub spec fn Film.is_jolt(self, joint: Joint, beat: Int, limit: Int) -> Bool {
  @second_difference(joint, beat).abs() > limit
}

spec fn Film.is_smooth_at(self, beat: Int, limit: Int) -> Bool {
  every joint: Joint { @second_difference(joint, beat).abs() <= limit }
}

// The limit on jerkiness, stated on the angles themselves.
pub spec fn Film.is_smooth_from(self, first: Int, limit: Int) -> Bool {
  every beat in first..frame_count + 1 { @is_smooth_at(beat, limit) }
}
