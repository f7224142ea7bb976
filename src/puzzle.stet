// A shot that was knocked partway through, and what counts as repairing it.
import ./film { Film, FrameIndex, Jolt, frame_count, last_frame }
import ./puppet { Joint, Point, Pose, micrometers_per_mm }
import ./repairs
import ./solids { Solid }

// The hand has reached the teacup if its fingertips end this close to the handle.
pub const reach_mm = 3

// The knock first shows in `frame`.
pub data Knock { joint: Joint, frame: FrameIndex, steps: Int }

// Two knocks are at least this many frames apart, so that a trail is back on course between them.
pub const knock_spacing = 3

// How far this knock has put a joint from its planned angle.
spec fn Knock.steps_in(self, joint: Joint, frame: FrameIndex) -> Int {
  if joint == @joint and frame >= @frame { @steps } else { 0 }
}

// What the finished film has to do.
pub data Goal {
  // The frames before this one are already shot.
  first_open: FrameIndex,
  jerk_limit: Int,
  teacup: Point,
}

pub data Hit { solid: Solid, frame: FrameIndex }

pub type Flaw = jolt(Jolt) | miss | hit(Hit)

pub fn Goal.is_reached_by(self, film: Film) -> Bool {
  claim result == @ends_at_the_teacup(film)

  @is_reached_in(film.poses[last_frame])
}

pub fn Goal.is_reached_in(self, pose: Pose) -> Bool {
  reach = reach_mm * micrometers_per_mm
  pose.hand().distance_squared(@teacup) <= reach * reach
}

// What this frame hits. If it hits both, that's the cup.
pub fn Goal.hit_in(self, film: Film, frame: FrameIndex) -> Solid? {
  claim (result is none) == @is_clear_in(film, frame)
  claim if result is some(solid) { @is_told_to_hit(film, frame, solid) }

  (before, pose) = (film.poses[max(frame - 1, 0)], film.poses[frame])
  if Solid.cup.is_hit(before, pose, @teacup) { return :cup }
  if Solid.table.is_hit(before, pose, @teacup) { :table } else { none }
}

pub fn Goal.first_hit(self, film: Film) -> Hit? {
  claim (result is none) == @is_clear_until(film, frame_count)
  claim if result is some(hit) { @is_first_hit(film, hit) }

  for frame in 0..frame_count {
    if @hit_in(film, frame) is some(solid) { return Hit { solid, frame } }
  }

  none
}

// Returns why the film won't do, or none if it will.
pub fn Goal.flaw(self, film: Film) -> Flaw? {
  claim (result is none) == @is_met_by(film)
  claim if result is some(:miss) { not @ends_at_the_teacup(film) }
  claim if result is some(:jolt(jolt)) {
    jolt.beat >= @first_open and film.is_jolt(jolt.joint, jolt.beat, @jerk_limit)
  }

  claim if result is some(:hit(hit)) { @is_first_hit(film, hit) }

  // A jerk is told of before a miss, and a miss before a hit.
  claim if result is some(:miss | :hit(_)) { film.is_smooth_from(@first_open, @jerk_limit) }
  claim if result is some(:hit(_)) { @ends_at_the_teacup(film) }

  if film.first_jolt(@first_open, @jerk_limit) is some(jolt) { return :jolt(jolt) }
  if not @is_reached_by(film) { return :miss }
  :hit(try @first_hit(film))
}

pub spec fn Goal.ends_at_the_teacup(self, film: Film) -> Bool {
  hand = film.poses[frame_count - 1].hand()
  (hand.x - @teacup.x) * (hand.x - @teacup.x) + (hand.y - @teacup.y) * (hand.y - @teacup.y)
    <= 3000 * 3000
}

// The fingertips are still before the first frame.
spec fn Goal.hits(self, film: Film, frame: FrameIndex, solid: Solid) -> Bool {
  solid.is_hit(film.poses[max(frame - 1, 0)], film.poses[frame], @teacup)
}

pub spec fn Goal.is_clear_in(self, film: Film, frame: FrameIndex) -> Bool {
  not @hits(film, frame, :cup) and not @hits(film, frame, :table)
}

pub spec fn Goal.is_clear_until(self, film: Film, end: Int) -> Bool {
  every frame in 0..frame_count {
    if frame < end { @is_clear_in(film, frame) }
  }
}

spec fn Goal.is_told_to_hit(self, film: Film, frame: FrameIndex, solid: Solid) -> Bool {
  @hits(film, frame, solid) and (solid is :cup or not @hits(film, frame, :cup))
}

pub spec fn Goal.is_first_hit(self, film: Film, hit: Hit) -> Bool {
  @is_clear_until(film, hit.frame) and @is_told_to_hit(film, hit.frame, hit.solid)
}

pub spec fn Goal.is_met_by(self, film: Film) -> Bool {
  film.is_smooth_from(@first_open, @jerk_limit)
    and @ends_at_the_teacup(film)
    and @is_clear_until(film, frame_count)
}

pub type Puzzle {
  // The animator's intent, whose hand follows the graceful arc.
  pub readonly plan: Film,
  // The earlier one is first.
  pub readonly knocks: List<Knock>,
  // What's been shot, followed by what will be if nobody repairs it.
  pub readonly knocked: Film,
  pub readonly goal: Goal,
  pub readonly known_repair: Film,
  // This joint takes no nudge.
  pub readonly jammed: Joint? = none,
}
  // The known repair leaves the shot frames alone, is smooth, reaches the teacup and hits nothing.
  claim every frame in 0..@goal.first_open { @known_repair.poses[frame] == @knocked.poses[frame] }
  claim @goal.is_met_by(@known_repair)

  // Nor does the plan hit anything, or a frame that's already shot.
  claim @goal.is_clear_until(@plan, frame_count)
    and @goal.is_clear_until(@knocked, @goal.first_open)

  // The plan was good, and the knocks spoiled it.
  claim @plan.is_smooth_from(0, @goal.jerk_limit) and not @goal.ends_at_the_teacup(@knocked)
  claim @goal.teacup == @plan.poses[last_frame].hand()
  claim every frame in 0..frame_count {
    every joint: Joint {
      @knocked.poses[frame].angles[Int(joint)]
        == @plan.poses[frame].angles[Int(joint)]
          + @knocks.sum(knock => knock.steps_in(joint, frame))
    }
  }

  // There's one knock, or two on different joints and at least three frames apart.
  claim @knocks.size == 1
    or (@knocks.size == 2
      and @knocks[0].joint != @knocks[1].joint
      and @knocks[0].frame + 3 <= @knocks[1].frame)

  // Each has a shot frame on both sides, and isn't one that couldn't move the hand.
  claim every knock in @knocks {
    1 <= knock.frame < @goal.first_open - 1 and knock.steps != 0 and knock.joint is not :neck
  }

  // It's the earlier knock that jams its joint. The known repair leaves that one alone, and nudges
  // at most three others.
  claim if @jammed is some(joint) {
    joint == @knocks[0].joint
      and @known_repair.moves_like(@knocked, joint)
      and Joint.all.count(other => not @known_repair.moves_like(@knocked, other)) <= 3
  }

// A joint that's told "its trail never jumps" is just where the plan has it, in every frame. So is
// every joint until a knock reaches it.
pub proof fn the_knocks_leave_the_rest_alone(puzzle: Puzzle, joint: Joint, frame: FrameIndex) {
  require every knock in puzzle.knocks {
    frame < knock.frame or not (joint == knock.joint or joint.is_beyond(knock.joint))
  }

  claim puzzle.knocked.poses[frame].limb(joint) == puzzle.plan.poses[frame].limb(joint)

  // None of the joints that place this limb has been knocked.
  prove every other: Joint {
    if other == joint or joint.is_beyond(other) {
      puzzle.knocked.poses[frame].angles[Int(other)] == puzzle.plan.poses[frame].angles[Int(other)]
    }
  }
}

// Puts the teacup where the plan ends, and knocks the puppet. Returns none if that doesn't make a
// fair puzzle.
pub fn Puzzle.of(plan: Film, knocks: [Knock], first_open: FrameIndex, jerk_limit: Int) -> Puzzle? {
  claim if result is some(made) {
    made.plan == plan
      and made.knocks == knocks
      and made.jammed is none
      and made.goal.first_open == first_open
      and made.goal.jerk_limit == jerk_limit
  }

  if not are_fair(knocks, first_open) { return none }
  if plan.first_jolt(0, jerk_limit) is not none { return none }

  goal = Goal { first_open, jerk_limit, teacup: plan.poses[last_frame].hand() }
  var knocked = plan
  for knock in knocks {
    knocked = knocked.turned_from(knock.frame, knock.joint, knock.steps)
  }

  if goal.is_reached_by(knocked) { return none }

  known_repair = try repairs.lead_to(plan.poses[last_frame], goal, knocked)
  if goal.flaw(known_repair) is not none or goal.first_hit(plan) is not none { return none }
  Puzzle { plan, knocks, knocked, goal, known_repair }
}

// The same puzzle, with the joint of its earlier knock jammed. Returns none if no repair is found
// that does without it.
pub fn Puzzle.with_jam(self) -> Puzzle? {
  claim if result is some(made) {
    made.jammed is not none and made.plan == @plan and made.knocks == @knocks and made.goal == @goal
  }

  (joint, open) = (@knocks[0].joint, @goal.first_open)
  repair = try repairs.detour(@goal, @knocked, joint)
  is_fair = repair.poses[..open] == @knocked.poses[..open]
    and repair.moves_like(@knocked, joint)
    and Joint.all.count(other => not repair.moves_like(@knocked, other)) <= repairs.max_joints
    and @goal.flaw(repair) is none
  if is_fair { Puzzle { ..self, known_repair: repair, jammed: joint } } else { none }
}

fn are_fair(knocks: [Knock], first_open: FrameIndex) -> Bool {
  are_distinct = match knocks {
    [_] => true
    [earlier, later] =>
      earlier.joint != later.joint and earlier.frame + knock_spacing <= later.frame
    else => false
  }

  are_distinct
    and knocks.all(
      knock => 1 <= knock.frame < first_open - 1 and knock.steps != 0 and knock.joint is not :neck
    )
}
