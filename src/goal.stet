// Judges a film: whether it's smooth, reaches the teacup and hits nothing.
import ./film { Film, FrameIndex, Jolt, frame_count, last_frame }
import ./puppet { Point, Pose, micrometers_per_mm }
import ./solids { Solid }

// The hand has reached the teacup if its fingertips end this close to the handle.
pub const reach_mm = 3

// What the finished film has to do.
pub data Goal {
  // The frames before this one are already shot.
  first_open: FrameIndex,
  jerk_limit: Int,
  teacup: Point,
}

pub data Hit { solid: Solid, frame: FrameIndex }

pub type Flaw = jolt(Jolt) | miss | hit(Hit)

pub fn Goal.is_reached_by(self, film: Film) -> Bool {
  claim result == @ends_at_the_teacup(film)

  @is_reached_in(film.poses[last_frame])
}

pub fn Goal.is_reached_in(self, pose: Pose) -> Bool {
  reach = reach_mm * micrometers_per_mm
  pose.hand().distance_squared(@teacup) <= reach * reach
}

// What this frame hits. If it hits both, that's the cup.
pub fn Goal.hit_in(self, film: Film, frame: FrameIndex) -> Solid? {
  claim (result is none) == @is_clear_in(film, frame)
  claim if result is some(solid) { @is_told_to_hit(film, frame, solid) }

  (before, pose) = (film.poses[max(frame - 1, 0)], film.poses[frame])
  if Solid.cup.is_hit(before, pose, @teacup) { return :cup }
  if Solid.table.is_hit(before, pose, @teacup) { :table } else { none }
}

pub fn Goal.first_hit(self, film: Film) -> Hit? {
  claim (result is none) == @is_clear_until(film, frame_count)
  claim if result is some(hit) { @is_first_hit(film, hit) }

  for frame in 0..frame_count {
    if @hit_in(film, frame) is some(solid) { return Hit { solid, frame } }
  }

  none
}

// Returns why the film won't do, or none if it will.
pub fn Goal.flaw(self, film: Film) -> Flaw? {
  claim (result is none) == @is_met_by(film)
  claim if result is some(:miss) { not @ends_at_the_teacup(film) }
  claim if result is some(:jolt(jolt)) {
    jolt.beat >= @first_open and film.is_jolt(jolt.joint, jolt.beat, @jerk_limit)
  }

  claim if result is some(:hit(hit)) { @is_first_hit(film, hit) }

  // A jerk is told of before a miss, and a miss before a hit.
  claim if result is some(:miss | :hit(_)) { film.is_smooth_from(@first_open, @jerk_limit) }
  claim if result is some(:hit(_)) { @ends_at_the_teacup(film) }

  if film.first_jolt(@first_open, @jerk_limit) is some(jolt) { return :jolt(jolt) }
  if not @is_reached_by(film) { return :miss }
  :hit(try @first_hit(film))
}

pub spec fn Goal.ends_at_the_teacup(self, film: Film) -> Bool {
  hand = film.poses[frame_count - 1].hand()
  (hand.x - @teacup.x) * (hand.x - @teacup.x) + (hand.y - @teacup.y) * (hand.y - @teacup.y)
    <= 3000 * 3000
}

// The fingertips are still before the first frame.
spec fn Goal.hits(self, film: Film, frame: FrameIndex, solid: Solid) -> Bool {
  solid.is_hit(film.poses[max(frame - 1, 0)], film.poses[frame], @teacup)
}

pub spec fn Goal.is_clear_in(self, film: Film, frame: FrameIndex) -> Bool {
  not @hits(film, frame, :cup) and not @hits(film, frame, :table)
}

pub spec fn Goal.is_clear_until(self, film: Film, end: Int) -> Bool {
  every frame in 0..frame_count {
    if frame < end { @is_clear_in(film, frame) }
  }
}

spec fn Goal.is_told_to_hit(self, film: Film, frame: FrameIndex, solid: Solid) -> Bool {
  @hits(film, frame, solid) and (solid is :cup or not @hits(film, frame, :cup))
}

pub spec fn Goal.is_first_hit(self, film: Film, hit: Hit) -> Bool {
  @is_clear_until(film, hit.frame) and @is_told_to_hit(film, hit.frame, hit.solid)
}

pub spec fn Goal.is_met_by(self, film: Film) -> Bool {
  film.is_smooth_from(@first_open, @jerk_limit)
    and @ends_at_the_teacup(film)
    and @is_clear_until(film, frame_count)
}
