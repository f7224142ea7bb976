// A shot that was knocked partway through, and what makes it a fair puzzle.
import ./film { Film, FrameIndex, frame_count, last_frame }
import ./goal { Goal }
import ./puppet { Joint }
import ./repairs

// The knock first shows in `frame`.
pub data Knock { joint: Joint, frame: FrameIndex, steps: Int }

// Two knocks are at least this many frames apart, so that a trail is back on course between them.
pub const knock_spacing = 3

// How far this knock has put a joint from its planned angle.
spec fn Knock.steps_in(self, joint: Joint, frame: FrameIndex) -> Int {
  if joint == @joint and frame >= @frame { @steps } else { 0 }
}

pub type Puzzle {
  // The animator's intent, whose hand follows the graceful arc.
  pub readonly plan: Film,
  // The earlier one is first.
  pub readonly knocks: List<Knock>,
  // What's been shot, followed by what will be if nobody repairs it.
  pub readonly knocked: Film,
  pub readonly goal: Goal,
  pub readonly known_repair: Film,
  // This joint takes no nudge.
  pub readonly jammed: Joint? = none,
}
  // The known repair leaves the shot frames alone, is smooth, reaches the teacup and hits nothing.
  claim every frame in 0..@goal.first_open { @known_repair.poses[frame] == @knocked.poses[frame] }
  claim @goal.is_met_by(@known_repair)

  // Nor does the plan hit anything, or a frame that's already shot.
  claim @goal.is_clear_until(@plan, frame_count)
    and @goal.is_clear_until(@knocked, @goal.first_open)

  // The plan was good, and the knocks spoiled it.
  claim @plan.is_smooth_from(0, @goal.jerk_limit) and not @goal.ends_at_the_teacup(@knocked)
  claim @goal.teacup == @plan.poses[last_frame].hand()
  claim every frame in 0..frame_count {
    every joint: Joint {
      @knocked.poses[frame].angles[Int(joint)]
        == @plan.poses[frame].angles[Int(joint)]
          + @knocks.sum(knock => knock.steps_in(joint, frame))
    }
  }

  // There's one knock, or two on different joints and at least three frames apart.
  claim @knocks.size == 1
    or (@knocks.size == 2
      and @knocks[0].joint != @knocks[1].joint
      and @knocks[0].frame + 3 <= @knocks[1].frame)

  // Each has a shot frame on both sides, and isn't one that couldn't move the hand.
  claim every knock in @knocks {
    1 <= knock.frame < @goal.first_open - 1 and knock.steps != 0 and knock.joint is not :neck
  }

  // It's the earlier knock that jams its joint. The known repair leaves that one alone, and nudges
  // at most three others.
  claim if @jammed is some(joint) {
    joint == @knocks[0].joint
      and @known_repair.moves_like(@knocked, joint)
      and Joint.all.count(other => not @known_repair.moves_like(@knocked, other)) <= 3
  }

// A joint that's told "its trail never jumps" is just where the plan has it, in every frame. So is
// every joint until a knock reaches it.
pub proof fn the_knocks_leave_the_rest_alone(puzzle: Puzzle, joint: Joint, frame: FrameIndex) {
  require every knock in puzzle.knocks {
    frame < knock.frame or not (joint == knock.joint or joint.is_beyond(knock.joint))
  }

  claim puzzle.knocked.poses[frame].limb(joint) == puzzle.plan.poses[frame].limb(joint)

  // None of the joints that place this limb has been knocked.
  prove every other: Joint {
    if other == joint or joint.is_beyond(other) {
      puzzle.knocked.poses[frame].angles[Int(other)] == puzzle.plan.poses[frame].angles[Int(other)]
    }
  }
}

// Puts the teacup where the plan ends, and knocks the puppet. Returns none if that doesn't make a
// fair puzzle.
pub fn Puzzle.of(plan: Film, knocks: [Knock], first_open: FrameIndex, jerk_limit: Int) -> Puzzle? {
  claim if result is some(made) {
    made.plan == plan
      and made.knocks == knocks
      and made.jammed is none
      and made.goal.first_open == first_open
      and made.goal.jerk_limit == jerk_limit
  }

  if not are_fair(knocks, first_open) { return none }
  if plan.first_jolt(0, jerk_limit) is not none { return none }

  goal = Goal { first_open, jerk_limit, teacup: plan.poses[last_frame].hand() }
  var knocked = plan
  for knock in knocks {
    knocked = knocked.turned_from(knock.frame, knock.joint, knock.steps)
  }

  if goal.is_reached_by(knocked) { return none }

  known_repair = try repairs.lead_to(plan.poses[last_frame], goal, knocked)
  if goal.flaw(known_repair) is not none or goal.first_hit(plan) is not none { return none }
  Puzzle { plan, knocks, knocked, goal, known_repair }
}

// The same puzzle, with the joint of its earlier knock jammed. Returns none if no repair is found
// that does without it.
pub fn Puzzle.with_jam(self) -> Puzzle? {
  claim if result is some(made) {
    made.jammed is not none and made.plan == @plan and made.knocks == @knocks and made.goal == @goal
  }

  (joint, open) = (@knocks[0].joint, @goal.first_open)
  repair = try repairs.detour(@goal, @knocked, joint)
  is_fair = repair.poses[..open] == @knocked.poses[..open]
    and repair.moves_like(@knocked, joint)
    and Joint.all.count(other => not repair.moves_like(@knocked, other)) <= repairs.max_joints
    and @goal.flaw(repair) is none
  if is_fair { Puzzle { ..self, known_repair: repair, jammed: joint } } else { none }
}

fn are_fair(knocks: [Knock], first_open: FrameIndex) -> Bool {
  are_distinct = match knocks {
    [_] => true
    [earlier, later] =>
      earlier.joint != later.joint and earlier.frame + knock_spacing <= later.frame
    else => false
  }

  are_distinct
    and knocks.all(
      knock => 1 <= knock.frame < first_open - 1 and knock.steps != 0 and knock.joint is not :neck
    )
}
