// What the player is looking at, and what she can do. This module knows nothing about the screen.
//
// Claims here write the last frame as 19 on purpose. If they read `last_frame`, as the code does, a
// slip in that constant would change both.
import ./film { FrameIndex, frame_count, last_frame }
import ./goal { Flaw }
import ./puppet { Joint, Point, Pose, joint_count }
import ./round { Hint, Round, Slide, Verdict }
import ./shots { Gesture, Shot, ShotNumber }

// How many frames on each side of the current one show as ghosts.
pub type GhostDepth = Int where 0 <= it <= 2

pub type HelpPage = basics | details

// What came of the player's last move.
pub type Notice =
  | verdict(Verdict, Joint, FrameIndex)
  | already_shot(FrameIndex)
  | jammed(Joint)
  | nothing_to_slide(Joint)
  | added(Joint, FrameIndex)
  | asking_to_clear
  | refused(Flaw)
  | hint(Hint)

spec fn Notice.is_true_of(self, round: Round) -> Bool {
  goal = round.puzzle.goal
  match self {
    :verdict(verdict, joint, frame) => verdict.is_true_of(round.puzzle.knocks, joint, frame)
      and (verdict is :found | :already_found) == round.has_found(joint, frame)
    :already_shot(frame) => frame < goal.first_open
    :jammed(joint) => round.phase is not :finding and round.puzzle.jammed == joint
    :nothing_to_slide(joint) => not round.has_nudges(joint)
    :added(_, frame) => frame == goal.first_open or frame == 19
    :asking_to_clear => round.phase is :repairing and round.has_any_nudges()
    :refused(:miss) => not goal.ends_at_the_teacup(round.film)
    :refused(:jolt(jolt)) =>
      jolt.beat >= goal.first_open and round.film.is_jolt(jolt.joint, jolt.beat, goal.jerk_limit)
    :refused(:hit(hit)) => goal.is_first_hit(round.film, hit)
    :hint(:the_frame(frame)) => round.next_knock() is some(knock) and frame == knock.frame
    :hint(:the_joint(joint, frame)) =>
      round.next_knock() is some(knock) and joint == knock.joint and frame == knock.frame
    :hint(:nudged(joint, frame)) => frame >= goal.first_open and round.puzzle.jammed != joint
    :hint(:needless) => goal.is_met_by(round.film)
  }
}

pub type App {
  pub readonly number: ShotNumber,
  pub readonly gesture: Gesture,
  pub readonly round: Round,
  pub readonly frame: FrameIndex,
  pub readonly joint: Joint = :wrist,
  pub readonly is_playing: Bool = false,
  pub readonly ghost_depth: GhostDepth = 1,
  // These joints show their trails even when another is chosen.
  pub readonly pinned: Set<Joint> = Set(),
  pub readonly is_close_up: Bool = false,
  pub readonly notice: Notice? = none,
  pub readonly help: HelpPage? = none,
  earlier_stars: Int = 0,
}
  // The puzzle is the one that its number gives, and the player is never at a frame that's hidden.
  claim identical(@round.puzzle, Shot.new(@number).puzzle)
  claim if @round.phase is :finding { @frame < @round.puzzle.goal.first_open }

  // What the player is told is true for as long as it shows.
  claim if @notice is some(notice) { notice.is_true_of(@round) }

  // A hint about the mystery shows only while the player is where it points, so she can act on it.
  claim match @notice {
    some(:hint(:the_frame(frame))) => @frame == frame
    some(:hint(:the_joint(joint, frame))) => @frame == frame and @joint == joint
    else => true
  }

  // A Round protects its shot frames, and this keeps a move from getting past that with a new
  // Round.
  claim every method except [next_shot] {
    @number == old @number
      and if old @round.phase is :wrapped {
        @round.phase is :wrapped and @round.film == old @round.film
      }
  }

  // No other move accuses or shoots for the player.
  claim every method except [accuse, next_shot] { @round.found == old @round.found }
  claim every method except [accuse, shoot, next_shot] { @round.phase == old @round.phase }

  // Nothing that the player does during playback counts as a guess, right or wrong.
  claim every method except [next_shot] {
    if old @is_playing {
      @round.found == old @round.found and @round.wrong_guesses == old @round.wrong_guesses
    }
  }

  // The player loses no nudge to a clearing that she wasn't just asked about. The question
  // pauses the film, and any other move withdraws it.
  claim every method except [nudge, slide, ask_for_hint, next_shot] {
    @round.film == old @round.film or old @notice == :asking_to_clear
  }
  claim if @notice == :asking_to_clear { not @is_playing }
  claim every method except [clear_nudges] { @notice != :asking_to_clear }

  // Looking at the shot never changes it.
  claim every method except [accuse, nudge, slide, clear_nudges, shoot, ask_for_hint, next_shot] {
    identical(@round, old @round)
  }

pub fn App.new(number: ShotNumber) -> App {
  claim result.number == number and result.round.phase is :finding and result.round.found.is_empty()

  shot = Shot.new(number)
  round = Round.new(shot.puzzle)
  App { number, gesture: shot.gesture, frame: round.last_visible(), round }
}

pub fn App.pose(self) -> Pose { @round.film.poses[@frame] }

// Unlike the other notices, the question about clearing doesn't outlast a change of view.
pub fn App.withdraw_question(edit self) {
  if @notice == :asking_to_clear { @notice = none }
}

// Flipping stops at the first frame and at the last one that there is to see.
pub fn App.flip(edit self, frames: Int) {
  (@is_playing, @notice) = (false, none)
  @frame = (@frame + frames).clamp(0, @round.last_visible())
}

pub fn App.choose_joint(edit self, offset: Int) {
  @notice = none
  @joint = Joint.all[(Int(@joint) + offset).floor_mod(joint_count)]
}

pub fn App.toggle_playback(edit self) {
  @withdraw_question()
  @is_playing = not @is_playing
}

pub fn App.play_next_frame(edit self) {
  @notice = none
  @frame = if @frame == @round.last_visible() { 0 } else { @frame + 1 }
}

pub fn App.cycle_ghosts(edit self) {
  @withdraw_question()
  @ghost_depth = (@ghost_depth + 1) % 3
}

// The neighboring frames that show as ghosts, with the furthest first.
pub fn App.ghosts(self) -> List<FrameIndex> {
  claim every frame: FrameIndex {
    result.has(frame)
      == (1 <= (frame - @frame).abs() <= @ghost_depth
        and (@round.phase is not :finding or frame < @round.puzzle.goal.first_open))
  }

  var frames = List<FrameIndex>()
  for distance in reverse 1..=@ghost_depth {
    if @frame - distance >= 0 { frames.push(@frame - distance) }
    if @frame + distance <= @round.last_visible() { frames.push(@frame + distance) }
  }

  frames
}

// A joint's trail follows the far end of the limb that it swings, since a knock doesn't move its
// own pivot. So the culprit is the joint nearest the waist whose trail is broken.
pub fn App.trail(self, joint: Joint) -> List<Point> {
  claim result.size
    == if @round.phase is :finding { @round.puzzle.goal.first_open } else { frame_count }
  claim every frame, point in result { point == @round.film.poses[frame].limb(joint).tip }

  @round.film.poses[..@round.last_visible() + 1].map(pose => pose.limb(joint).tip)
}

pub fn App.toggle_pin(edit self) {
  @withdraw_question()
  if @pinned.has(@joint) { _ = @pinned.swap_remove(@joint) } else { @pinned.add(@joint) }
}

pub fn App.open_help(edit self, page: HelpPage) {
  @withdraw_question()
  @help = page
}

pub fn App.close_help(edit self) {
  @withdraw_question()
  @help = none
}

pub fn App.toggle_close_up(edit self) {
  @withdraw_question()
  @is_close_up = not @is_close_up
}

// Blames the chosen joint in the current frame. If that was the last knock to be found, it goes to
// the first open frame. During playback it only pauses, since the frame that she meant has gone by.
pub fn App.accuse(edit self) {
  require @round.phase is :finding
  claim every knock in @round.puzzle.knocks {
    @round.found.has(knock)
      == ((old @round.found).has(knock)
        or (not old @is_playing and knock.joint == old @joint and knock.frame == old @frame))
  }

  claim @round.phase is not :wrapped
  claim @round.film == old @round.film
  claim if old @is_playing {
    identical(self, App { ..old self, is_playing: false })
  } else {
    @notice is some(:verdict(_, joint, frame)) and joint == old @joint and frame == old @frame
  }

  if @is_playing {
    @is_playing = false
    return
  }

  verdict = @round.accuse(@joint, @frame)
  @notice = :verdict(verdict, @joint, @frame)
  if @round.phase is :repairing {
    (@frame, @is_close_up) = (@round.puzzle.goal.first_open, false)
    @pinned.add(:wrist)  // The repair is all about where the hand's trail ends.
  }
}

// Pauses the film, and returns whether the chosen joint's nudges may change. They may not if it's
// jammed, or if the film was playing, since the player can't see what she'd change.
fn App.pause_to_edit(edit self) -> Bool {
  @withdraw_question()
  was_playing = replace(edit @is_playing, false)
  if @round.known_jam() == @joint {
    @notice = :jammed(@joint)
    return false
  }

  not was_playing
}

pub fn App.nudge(edit self, steps: Int) {
  require @round.phase is :repairing
  claim @round.film
    == if old @is_playing
        or old @frame < @round.puzzle.goal.first_open
        or @round.puzzle.jammed == old @joint {
          old @round.film
        } else {
          (old @round.film).turned_from(old @frame, old @joint, steps)
        }

  claim if @round.puzzle.jammed == old @joint { @notice == :jammed(old @joint) }

  if not @pause_to_edit() { return }
  @notice = if @round.nudge(@joint, @frame, steps) { none } else { :already_shot(@frame) }
}

pub fn App.slide(edit self, slide: Slide) {
  require @round.phase is :repairing
  claim @frame == old @frame and @joint == old @joint and not @is_playing
  claim @round.hints == old @round.hints and @round.wrong_guesses == old @round.wrong_guesses
  claim if @round.puzzle.jammed == @joint {
    @round.film == old @round.film and @notice == :jammed(@joint)
  } else if old @is_playing {
    @round.film == old @round.film and @notice == old @notice
  } else if (old @round).has_nudges(@joint) {
    @round.has_slid(old @round, @joint, slide)
      and (@notice is none or (@notice is some(:added(joint, _)) and joint == @joint))
      and every frame: FrameIndex {
        (@notice == :added(@joint, frame)) == (old @round).two_land_in(frame, @joint, slide)
      }
  } else {
    @round.film == old @round.film and @notice == :nothing_to_slide(@joint)
  }

  claim @round.film.poses[19] == (old @round.film).poses[19]
  claim every other: Joint {
    other == @joint or @round.film.moves_like(old @round.film, other)
  }

  if not @pause_to_edit() { return }
  @notice = match @round.slide(@joint, slide) {
    :nothing_slid => :nothing_to_slide(@joint)
    :slid => none
    :added(frame) => :added(@joint, frame)
  }
}

// If there are nudges to lose, the first call only asks.
pub fn App.clear_nudges(edit self) {
  require @round.phase is :repairing
  claim if old @notice == :asking_to_clear or not (old @round).has_any_nudges() {
    @round.film == @round.puzzle.knocked and @notice is none
  } else {
    @round.film == old @round.film and @notice == :asking_to_clear
  }

  if @notice != :asking_to_clear and @round.has_any_nudges() {
    (@is_playing, @notice) = (false, :asking_to_clear)
    return
  }

  @round.clear_nudges()
  @notice = none
}

// Plays the finished film, or goes to what's wrong with it.
pub fn App.shoot(edit self) {
  require @round.phase is :repairing
  claim (@round.phase is :wrapped) == @round.puzzle.goal.is_met_by(old @round.film)
  claim @round.film == old @round.film
  claim if @round.puzzle.goal.flaw(@round.film) is some(flaw) {
    @notice == :refused(flaw) and if flaw is :hit(hit) { @frame == hit.frame }
  }

  flaw = @round.shoot() else {
    (@frame, @is_playing, @is_close_up, @notice) = (0, true, false, none)
    return
  }

  (@is_playing, @notice) = (false, :refused(flaw))
  match flaw {
    :jolt(jolt) => (@joint, @frame) = (jolt.joint, min(jolt.beat, last_frame))
    :miss => @frame = last_frame
    :hit(hit) => @frame = hit.frame
  }
}

pub fn App.ask_for_hint(edit self) {
  claim @round.hints
    == old @round.hints + if @round.puzzle.goal.is_met_by(old @round.film) { 0 } else { 1 }
  claim match @notice {
    some(:hint(:the_frame(_) | :the_joint(_, _))) => @round.phase is :finding
    some(:hint(:nudged(joint, frame))) => @round.has_mended(old @round.film, joint, frame)
    some(:hint(:needless)) => @round.film == old @round.film
    else => false
  }

  hint = @round.hint()
  (@is_playing, @notice) = (false, :hint(hint))
  match hint {
    :the_frame(frame) => @frame = frame
    :the_joint(joint, frame) | :nudged(joint, frame) => (@joint, @frame) = (joint, frame)
    :needless => {}
  }
}

pub fn App.stars(self) -> Int { @earlier_stars + @round.stars() }

// After the highest number that there is, the shots start again from 1.
pub fn App.next_shot(edit self) {
  require @round.phase is :wrapped
  claim @round.phase is :finding and @round.found.is_empty()
  claim @number == if old @number == Int.max_value() { 1 } else { old @number + 1 }

  next = App.new(@number.checked_add(1) else 1)
  self = App { ..next, earlier_stars: @stars(), ghost_depth: @ghost_depth }
}
