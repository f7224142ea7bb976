// One puzzle as it's played: find the knocks, repair the open frames, and shoot them.
//
// Claims here write the last frame as 19 on purpose. If they read `last_frame`, as the code does, a
// slip in that constant would change both.
import ./film { Beat, Film, FrameIndex, frame_count, last_frame }
import ./goal { Flaw }
import ./puppet { Joint, nearest_mm }
import ./puzzle { Knock, Puzzle }

pub type Phase = finding | repairing | wrapped

pub type Round {
  pub readonly puzzle: Puzzle,
  pub readonly film: Film,
  pub readonly phase: Phase = :finding,
  // The knocks that the player has named, in the order that she did.
  pub readonly found: List<Knock> = [],
  // The latest knock whose frame a hint has given.
  pub readonly hinted: Knock? = none,
  pub readonly wrong_guesses: Int = 0,
  pub readonly hints: Int = 0,
}
  // Frames that are already shot never change. Once the round is wrapped, that's all of them.
  claim every frame in 0..@puzzle.goal.first_open {
    @film.poses[frame] == @puzzle.knocked.poses[frame]
  }
  claim every method {
    identical(@puzzle, old @puzzle)
      and if old @phase is :wrapped { @phase is :wrapped and @film == old @film }
  }

  // A jammed joint stays where the knock left it, apart from its planned turns.
  claim if @puzzle.jammed is some(joint) {
    every frame in 0..frame_count {
      @film.poses[frame].angles[Int(joint)] == @puzzle.knocked.poses[frame].angles[Int(joint)]
    }
  }

  // Only a film that's smooth, reaches the teacup and hits nothing is ever wrapped.
  claim if @phase is :wrapped { @puzzle.goal.is_met_by(@film) }

  // The repair is open just when every knock has been named, and none is counted twice.
  claim (@phase is not :finding) == every knock in @puzzle.knocks { @found.has(knock) }
  claim every knock in @found {
    @puzzle.knocks.has(knock) and @found.count(other => other == knock) == 1
  }

  // The mystery stays as it was set until accusations solve it, and only shooting wraps a round.
  claim if @phase is :finding { @film == @puzzle.knocked }
  claim every method except [accuse, shoot] { @phase == old @phase }
  claim every method except [accuse] {
    @found == old @found and @wrong_guesses == old @wrong_guesses
  }
  claim every method except [hint] { @hints == old @hints and @hinted == old @hinted }

pub fn Round.new(take puzzle: Puzzle) -> Round {
  claim identical(result.puzzle, old puzzle) and result.phase is :finding
  claim result.found.is_empty() and result.hinted is none
  claim result.wrong_guesses == 0 and result.hints == 0

  Round { film: puzzle.knocked, puzzle }
}

pub fn Round.is_shot(self, frame: FrameIndex) -> Bool {
  frame < @puzzle.goal.first_open or @phase is :wrapped
}

// There's nothing to see of the open frames until the player starts to pose them.
pub fn Round.last_visible(self) -> FrameIndex {
  if @phase is :finding { @puzzle.goal.first_open - 1 } else { last_frame }
}

// The earliest knock that the player hasn't named.
pub fn Round.next_knock(self) -> Knock? {
  claim (result is none) == (@phase is not :finding)
  claim if result is some(next) {
    @puzzle.knocks.has(next)
      and not @found.has(next)
      and every knock in @puzzle.knocks { @found.has(knock) or next.frame <= knock.frame }
  }

  @puzzle.knocks.first_where(knock => not @found.has(knock))
}

// A joint that was `carried` is beyond one that was knocked. An `unmoved` one wasn't disturbed.
pub type Verdict = found | already_found | wrong_frame | carried | unmoved

// Whether this is so of a guess. Only one kind of verdict is, apart from the two for a right guess.
pub spec fn Verdict.is_true_of(self, knocks: [Knock], joint: Joint, frame: FrameIndex) -> Bool {
  is_right = any knock in knocks { knock.joint == joint and knock.frame == frame }
  was_knocked = any knock in knocks { knock.joint == joint }
  was_carried = any knock in knocks { joint.is_beyond(knock.joint) }
  match self {
    :found | :already_found => is_right
    :wrong_frame => was_knocked and not is_right
    :carried => was_carried and not was_knocked
    :unmoved => not was_carried and not was_knocked
  }
}

pub spec fn Round.has_found(self, joint: Joint, frame: FrameIndex) -> Bool {
  any knock in @found { knock.joint == joint and knock.frame == frame }
}

pub fn Round.accuse(edit self, joint: Joint, frame: FrameIndex) -> Verdict {
  require @phase is :finding
  claim result.is_true_of(@puzzle.knocks, joint, frame)
  claim (result is :already_found) == (old self).has_found(joint, frame)
  claim every knock in @puzzle.knocks {
    @found.has(knock)
      == ((old @found).has(knock) or (knock.joint == joint and knock.frame == frame))
  }

  claim @phase is not :wrapped and @film == old @film
  claim @wrong_guesses == old @wrong_guesses + if result is :found | :already_found { 0 } else { 1 }

  own = @puzzle.knocks.first_where(knock => knock.joint == joint)
  if own is some(knock) and knock.frame == frame {
    if @found.has(knock) { return :already_found }
    @found.push(knock)
    if @puzzle.knocks.all(other => @found.has(other)) { @phase = :repairing }
    return :found
  }

  @wrong_guesses += 1
  if own is not none {
    :wrong_frame
  } else if @puzzle.knocks.any(knock => joint.is_beyond(knock.joint)) {
    :carried
  } else {
    :unmoved
  }
}

// The jammed joint, once the player may know of it.
pub fn Round.known_jam(self) -> Joint? {
  claim result == if @phase is :finding { none } else { @puzzle.jammed }

  if @phase is :finding { none } else { @puzzle.jammed }
}

pub proof fn a_jammed_joint_turns_as_planned(round: Round, joint: Joint, frame: FrameIndex) {
  require round.puzzle.jammed == joint, frame >= round.puzzle.goal.first_open
  claim round.film.turn(joint, frame) == round.puzzle.plan.turn(joint, frame)
}

// The player's correction to this joint in this frame.
pub fn Round.nudge_at(self, joint: Joint, frame: FrameIndex) -> Int {
  @film.turn(joint, frame) - @puzzle.knocked.turn(joint, frame)
}

pub fn Round.total_nudge(self, joint: Joint) -> Int {
  @film.angle(joint, last_frame) - @puzzle.knocked.angle(joint, last_frame)
}

// A knock's own jerk doesn't count, since it's already shot.
pub fn Round.is_too_jerky(self, joint: Joint, beat: Beat) -> Bool {
  claim result
    == (beat >= @puzzle.goal.first_open and @film.is_jolt(joint, beat, @puzzle.goal.jerk_limit))

  beat >= @puzzle.goal.first_open and @film.jerk(joint, beat) > @puzzle.goal.jerk_limit
}

// How far the hand ends from the teacup.
pub fn Round.gap_mm(self) -> Int {
  claim (result <= 3) == @puzzle.goal.ends_at_the_teacup(@film)

  @film.poses[last_frame].hand().mm_to(@puzzle.goal.teacup)
}

// How far the hand ends to the right of the teacup, and how far above it.
pub fn Round.miss_mm(self) -> (Int, Int) {
  claim (@puzzle.goal.teacup.x + 1000 * result.0 - @film.poses[19].hand().x).abs() <= 500
  claim (@puzzle.goal.teacup.y + 1000 * result.1 - @film.poses[19].hand().y).abs() <= 500

  (hand, teacup) = (@film.poses[last_frame].hand(), @puzzle.goal.teacup)
  (nearest_mm(hand.x - teacup.x), nearest_mm(hand.y - teacup.y))
}

// A repair that would be accepted has no mark against it, and one that wouldn't shows why.
pub proof fn the_marks_agree_with_the_verdict(round: Round, joint: Joint, beat: Beat) {
  claim match round.puzzle.goal.flaw(round.film) {
    none => round.gap_mm() <= 3 and not round.is_too_jerky(joint, beat)
    some(:jolt(jolt)) => round.is_too_jerky(jolt.joint, jolt.beat)
    some(:miss) => round.gap_mm() > 3
    some(:hit(hit)) => round.puzzle.goal.first_hit(round.film) == hit
  }
}

// Turns a joint in this frame and those after it. Returns false if the frame can't be changed, or
// the joint is jammed.
pub fn Round.nudge(edit self, joint: Joint, frame: FrameIndex, steps: Int) -> Bool {
  claim result
    == (@phase is :repairing and frame >= @puzzle.goal.first_open and @puzzle.jammed != joint)
  claim @film == if result { (old @film).turned_from(frame, joint, steps) } else { old @film }

  if @phase is not :repairing or @is_shot(frame) or @puzzle.jammed == joint { return false }
  @film = @film.turned_from(frame, joint, steps)
  true
}

// Nudges that add up to 0 still count.
pub fn Round.has_nudges(self, joint: Joint) -> Bool {
  claim result == any frame in 0..frame_count { @nudge_at(joint, frame) != 0 }

  not @film.moves_like(@puzzle.knocked, joint)
}

pub fn Round.has_any_nudges(self) -> Bool {
  claim result == any joint: Joint { @has_nudges(joint) }

  @film != @puzzle.knocked
}

pub type Slide = earlier | later

// If a slide `added` two nudges together, this has the frame where it did.
pub type SlideOutcome = nothing_slid | slid | added(FrameIndex)

// Whether each open frame has the nudge that its neighbor had in `before`, along with its own if
// that had nowhere to go.
pub spec fn Round.has_slid(self, before: Round, joint: Joint, slide: Slide) -> Bool {
  open = @puzzle.goal.first_open
  every frame in open..frame_count {
    own = before.nudge_at(joint, frame)
    previous = if frame > open { before.nudge_at(joint, frame - 1) } else { 0 }
    next = if frame < 19 { before.nudge_at(joint, frame + 1) } else { 0 }
    @nudge_at(joint, frame) == match slide {
      :earlier => next + if frame == open { own } else { 0 }
      :later => previous + if frame == 19 { own } else { 0 }
    }
  }
}

// Whether this slide would take two of the joint's nudges, neither of them 0, to this frame.
pub spec fn Round.two_land_in(self, frame: FrameIndex, joint: Joint, slide: Slide) -> Bool {
  (open, step) = (@puzzle.goal.first_open, if slide is :earlier { -1 } else { 1 })
  any first in open..19 {
    every from in first..first + 2 {
      @nudge_at(joint, from) != 0 and (from + step).clamp(open, 19) == frame
    }
  }
}

// The frame in which this slide would add two nudges together, if there's one.
fn Round.adding_frame(self, joint: Joint, slide: Slide) -> FrameIndex? {
  claim every frame: FrameIndex { (result == frame) == @two_land_in(frame, joint, slide) }

  (end, neighbor) = match slide {
    :earlier => (@puzzle.goal.first_open, @puzzle.goal.first_open + 1)
    :later => (last_frame, last_frame - 1)
  }

  if @nudge_at(joint, end) != 0 and @nudge_at(joint, neighbor) != 0 { end } else { none }
}

// Moves each of a joint's nudges by one frame. One that would leave the open frames stays, and its
// neighbor is added to it. Nothing slides if the repair isn't open, or the joint has no nudges.
pub fn Round.slide(edit self, joint: Joint, slide: Slide) -> SlideOutcome {
  claim (result is not :nothing_slid) == (@phase is :repairing and (old self).has_nudges(joint))
  claim if result is :nothing_slid {
    @film == old @film
  } else {
    @has_slid(old self, joint, slide) and every frame: FrameIndex {
      (result == :added(frame)) == (old self).two_land_in(frame, joint, slide)
    }
  }

  claim @total_nudge(joint) == (old self).total_nudge(joint)
  claim @film.poses[19].hand() == (old @film).poses[19].hand()
  claim every other: Joint {
    every beat: Beat {
      other == joint or @film.turn(other, beat) == (old @film).turn(other, beat)
    }
  }

  if @phase is not :repairing or not @has_nudges(joint) { return :nothing_slid }

  // This has to come first, since two nudges can't be told from one once they're added.
  added_in = @adding_frame(joint, slide)

  // A pose holds every nudge up to its frame, so it gains the next frame's or loses its own. The
  // last pose holds them all either way.
  var poses = @film.poses
  for frame in @puzzle.goal.first_open..last_frame {
    steps = match slide {
      :earlier => @nudge_at(joint, frame + 1)
      :later => -@nudge_at(joint, frame)
    }

    poses[frame] = poses[frame].turned(joint, steps)
  }

  @film = Film { poses }
  if added_in is some(frame) { :added(frame) } else { :slid }
}

pub fn Round.clear_nudges(edit self) {
  claim @film == if @phase is :repairing { @puzzle.knocked } else { old @film }

  if @phase is :repairing { @film = @puzzle.knocked }
}

// Shoots the open frames, unless there's a flaw, which it returns.
pub fn Round.shoot(edit self) -> Flaw? {
  require @phase is :repairing
  claim (result is none) == @puzzle.goal.is_met_by(@film)
  claim result == @puzzle.goal.flaw(@film)
  claim @phase == if result is none { Phase.wrapped } else { Phase.repairing }
  claim @film == old @film

  flaw = @puzzle.goal.flaw(@film)
  if flaw is none { @phase = :wrapped }
  flaw
}

pub type Hint =
  | the_frame(FrameIndex)
  | the_joint(Joint, FrameIndex)
  | nudged(Joint, FrameIndex)
  | needless

// While a knock is being looked for, this gives away the earliest one's frame and then its joint.
// After that, it sets the first nudge that differs from the known repair's.
pub fn Round.hint(edit self) -> Hint {
  claim @hints == old @hints + if result is :needless { 0 } else { 1 }
  claim (result is :needless) == (@phase is not :finding and @puzzle.goal.is_met_by(old @film))
  claim match result {
    :the_frame(frame) =>
      @next_knock() is some(knock) and old @hinted != knock and frame == knock.frame
    :the_joint(joint, frame) => @next_knock() is some(knock)
      and old @hinted == knock
      and joint == knock.joint
      and frame == knock.frame
    :nudged(joint, frame) =>
      @phase is :repairing and @puzzle.jammed != joint and @has_mended(old @film, joint, frame)
    :needless => @film == old @film
  }

  claim if @phase is :finding { @hinted == @next_knock() }

  if @next_knock() is some(knock) {
    @hints += 1
    if @hinted == knock { return :the_joint(knock.joint, knock.frame) }
    @hinted = knock
    return :the_frame(knock.frame)
  }

  if @phase is :wrapped or @puzzle.goal.flaw(@film) is none { return :needless }
  for frame in @puzzle.goal.first_open..frame_count {
    for joint in Joint.all {
      steps = @puzzle.known_repair.turn(joint, frame) - @film.turn(joint, frame)
      if steps == 0 { continue }
      @film = @film.turned_from(frame, joint, steps)
      @hints += 1
      return :nudged(joint, frame)
    }
  }

  panic("a film that has a flaw differs from the known repair")
}

// Whether this turn differed from the known repair's in `before`, and is the same now, with every
// other turn left alone.
pub spec fn Round.has_mended(self, before: Film, joint: Joint, frame: FrameIndex) -> Bool {
  wanted = @puzzle.known_repair.turn(joint, frame)
  before.turn(joint, frame) != wanted and every at in 0..frame_count {
    every other: Joint {
      @film.turn(other, at)
        == if other == joint and at == frame { wanted } else { before.turn(other, at) }
    }
  }
}

pub const max_stars = 3

// A wrapped shot earns one star, another if no guess was wrong, and another if it took no hints.
pub fn Round.stars(self) -> Size {
  if @phase is not :wrapped { return 0 }
  1 + (if @wrong_guesses == 0 { 1 } else { 0 }) + (if @hints == 0 { 1 } else { 0 })
}
