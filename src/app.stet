// What the player is looking at, and what she can do. This module knows nothing about the screen.
//
// Claims here write the last frame as 19 on purpose. If they read `last_frame`, as the code does, a
// slip in that constant would change both.
import ./film { FrameIndex, frame_count, last_frame }
import ./goal { Flaw }
import ./puppet { Joint, Point, Pose, joint_count }
import ./round { Hint, Phase, Round, Slide, Verdict }
import ./shots { Gesture, Shot, ShotNumber }

// How many frames on each side of the current one show as ghosts.
pub type GhostDepth = Int where 0 <= it <= 2

pub type HelpPage = basics | details

// All that can happen to an App. Playback makes `play_next_frame`, and the player makes the rest.
pub type Move =
  | flip(frames: Int)
  | choose_joint(offset: Int)
  | play_next_frame
  | toggle_playback
  | cycle_ghosts
  | toggle_pin
  | toggle_close_up
  | open_help(HelpPage)
  | close_help
  | accuse
  | nudge(steps: Int)
  | slide(Slide)
  | clear_nudges
  | shoot
  | ask_for_hint
  | next_shot

fn Move.is_allowed_in(self, phase: Phase) -> Bool {
  match self {
    :accuse => phase is :finding
    :nudge(_) | :slide(_) | :clear_nudges | :shoot => phase is :repairing
    :ask_for_hint => phase is not :wrapped
    :next_shot => phase is :wrapped
    else => true
  }
}

// Whether this move takes away the notice that's showing. It may then give one of its own.
fn Move.ends_notice(self, is_playing: Bool) -> Bool {
  match self {
    // A notice is about the frame and the joint that the player is at, however she views them.
    :flip(_) | :choose_joint(_) | :play_next_frame => true
    :toggle_playback | :cycle_ghosts | :toggle_pin | :toggle_close_up => false
    :open_help(_) | :close_help => false
    // During playback, these only pause the film.
    :accuse | :nudge(_) | :slide(_) => not is_playing
    :clear_nudges | :shoot | :ask_for_hint | :next_shot => true
  }
}

// What came of the player's last move.
pub type Notice =
  | verdict(Verdict, Joint, FrameIndex)
  | already_shot(FrameIndex)
  | jammed(Joint)
  | nothing_to_slide(Joint)
  | added(Joint, FrameIndex)
  | refused(Flaw)
  | hint(Hint)

spec fn Notice.is_true_of(self, round: Round) -> Bool {
  goal = round.puzzle.goal
  match self {
    :verdict(verdict, joint, frame) => verdict.is_true_of(round.puzzle.knocks, joint, frame)
      and (verdict is :found | :already_found) == round.has_found(joint, frame)
    :already_shot(frame) => frame < goal.first_open
    :jammed(joint) => round.phase is not :finding and round.puzzle.jammed == joint
    :nothing_to_slide(joint) => not round.has_nudges(joint)
    :added(_, frame) => frame == goal.first_open or frame == 19
    :refused(:miss) => not goal.ends_at_the_teacup(round.film)
    :refused(:jolt(jolt)) =>
      jolt.beat >= goal.first_open and round.film.is_jolt(jolt.joint, jolt.beat, goal.jerk_limit)
    :refused(:hit(hit)) => goal.is_first_hit(round.film, hit)
    :hint(:the_frame(frame)) => round.next_knock() is some(knock) and frame == knock.frame
    :hint(:the_joint(joint, frame)) =>
      round.next_knock() is some(knock) and joint == knock.joint and frame == knock.frame
    :hint(:nudged(joint, frame)) => frame >= goal.first_open and round.puzzle.jammed != joint
    :hint(:needless) => goal.is_met_by(round.film)
  }
}

pub type App {
  pub readonly number: ShotNumber,
  pub readonly gesture: Gesture,
  pub readonly round: Round,
  pub readonly frame: FrameIndex,
  pub readonly joint: Joint = :wrist,
  pub readonly is_playing: Bool = false,
  pub readonly ghost_depth: GhostDepth = 1,
  // These joints show their trails even when another is chosen.
  pub readonly pinned: Set<Joint> = Set(),
  pub readonly is_close_up: Bool = false,
  pub readonly notice: Notice? = none,
  pub readonly is_asking_to_clear: Bool = false,
  pub readonly help: HelpPage? = none,
  earlier_stars: Int = 0,
}
  // The puzzle is the one that its number gives, and the player is never at a frame that's hidden.
  claim identical(@round.puzzle, Shot.new(@number).puzzle)
  claim if @round.phase is :finding { @frame < @round.puzzle.goal.first_open }

  // What the player is told is true for as long as it shows.
  claim if @notice is some(notice) { notice.is_true_of(@round) }

  // A hint about the mystery shows only while the player is where it points, so she can act on it.
  claim match @notice {
    some(:hint(:the_frame(frame))) => @frame == frame
    some(:hint(:the_joint(joint, frame))) => @frame == frame and @joint == joint
    else => true
  }

  // The question about clearing never outlasts a move. It's asked only if there are nudges, with
  // the film paused and no notice showing.
  claim every pub method {
    if @is_asking_to_clear {
      not old @is_asking_to_clear
        and @round.phase is :repairing
        and @round.has_any_nudges()
        and not @is_playing
        and @notice is none
    }
  }

  // Only `make` and its moves can change the shot, and its claims say which move changes what.
  claim every method except [
    make,
    accuse,
    nudge,
    slide,
    clear_nudges,
    shoot,
    ask_for_hint,
    next_shot,
  ] { @number == old @number and identical(@round, old @round) }

pub fn App.new(number: ShotNumber) -> App {
  claim result.number == number and result.round.phase is :finding and result.round.found.is_empty()
  claim not result.is_asking_to_clear

  shot = Shot.new(number)
  round = Round.new(shot.puzzle)
  App { number, gesture: shot.gesture, frame: round.last_visible(), round }
}

pub fn App.pose(self) -> Pose { @round.film.poses[@frame] }

// The neighboring frames that show as ghosts, with the furthest first.
pub fn App.ghosts(self) -> List<FrameIndex> {
  claim every frame: FrameIndex {
    result.has(frame)
      == (1 <= (frame - @frame).abs() <= @ghost_depth
        and (@round.phase is not :finding or frame < @round.puzzle.goal.first_open))
  }

  var frames = List<FrameIndex>()
  for distance in reverse 1..=@ghost_depth {
    if @frame - distance >= 0 { frames.push(@frame - distance) }
    if @frame + distance <= @round.last_visible() { frames.push(@frame + distance) }
  }

  frames
}

// A joint's trail follows the far end of the limb that it swings, since a knock doesn't move its
// own pivot. So the culprit is the joint nearest the waist whose trail is broken.
pub fn App.trail(self, joint: Joint) -> List<Point> {
  claim result.size
    == if @round.phase is :finding { @round.puzzle.goal.first_open } else { frame_count }
  claim every frame, point in result { point == @round.film.poses[frame].limb(joint).tip }

  @round.film.poses[..@round.last_visible() + 1].map(pose => pose.limb(joint).tip)
}

pub fn App.stars(self) -> Int { @earlier_stars + @round.stars() }

// This is where a message goes away. The question about clearing lasts until the next move, even
// one that isn't allowed and does nothing else. A notice lasts until an allowed move `ends_notice`.
pub fn App.make(edit self, move: Move) {
  // A Round protects its shot frames, and this keeps a move from getting past that with a new
  // Round.
  claim if move is not :next_shot {
    @number == old @number
      and if old @round.phase is :wrapped {
        @round.phase is :wrapped and @round.film == old @round.film
      }
  }

  // Looking at the shot never changes it, and no other move accuses or shoots for the player.
  claim identical(@round, old @round)
    or move is :accuse | :nudge(_) | :slide(_) | :clear_nudges | :shoot | :ask_for_hint | :next_shot
  claim @round.found == old @round.found or move is :accuse | :next_shot
  claim @round.phase == old @round.phase or move is :accuse | :shoot | :next_shot

  // Nothing that the player does during playback counts as a guess, right or wrong.
  claim if old @is_playing and move is not :next_shot {
    @round.found == old @round.found and @round.wrong_guesses == old @round.wrong_guesses
  }

  // A move that only pauses the film leaves the notice showing.
  claim if old @is_playing and move is :accuse | :nudge(_) | :slide(_) {
    @notice == old @notice or @round.known_jam() == @joint
  }

  // The player loses no nudge to a clearing that she wasn't just asked about.
  claim @round.film == old @round.film
    or move is :nudge(_) | :slide(_) | :ask_for_hint | :next_shot
    or (move is :clear_nudges and old @is_asking_to_clear)
  claim if @is_asking_to_clear { move is :clear_nudges }

  // Clearing asks first if there are nudges, and clears them all if it has just asked.
  claim if move is :clear_nudges and @round.phase is :repairing {
    @notice is none
      and @is_asking_to_clear == ((old @round).has_any_nudges() and not old @is_asking_to_clear)
      and (@is_asking_to_clear or not @round.has_any_nudges())
  }

  was_asking = replace(edit @is_asking_to_clear, false)
  if not move.is_allowed_in(@round.phase) { return }
  if move.ends_notice(@is_playing) { @notice = none }

  // Flipping stops at the last frame that there is to see, and playback starts again after it.
  last = @round.last_visible()
  match move {
    :flip(frames) => (@frame, @is_playing) = ((@frame + frames).clamp(0, last), false)
    :choose_joint(offset) => @joint = Joint.all[(Int(@joint) + offset).floor_mod(joint_count)]
    :play_next_frame => @frame = if @frame == last { 0 } else { @frame + 1 }
    :toggle_playback => @is_playing = not @is_playing
    :cycle_ghosts => @ghost_depth = (@ghost_depth + 1) % 3
    :toggle_pin => @toggle_pin()
    :toggle_close_up => @is_close_up = not @is_close_up
    :open_help(page) => @help = page
    :close_help => @help = none
    :accuse => @accuse()
    :nudge(steps) => @nudge(steps)
    :slide(slide) => @slide(slide)
    :clear_nudges => @clear_nudges(is_confirmed: was_asking)
    :shoot => @shoot()
    :ask_for_hint => @ask_for_hint()
    :next_shot => @next_shot()
  }
}

fn App.toggle_pin(edit self) {
  if @pinned.has(@joint) { _ = @pinned.swap_remove(@joint) } else { @pinned.add(@joint) }
}

// Blames the chosen joint in the current frame. If that was the last knock to be found, it goes to
// the first open frame. During playback it only pauses, since the frame that she meant has gone by.
fn App.accuse(edit self) {
  require @round.phase is :finding
  claim every knock in @round.puzzle.knocks {
    @round.found.has(knock)
      == ((old @round.found).has(knock)
        or (not old @is_playing and knock.joint == old @joint and knock.frame == old @frame))
  }

  claim @round.phase is not :wrapped
  claim @round.film == old @round.film
  claim if old @is_playing {
    identical(self, App { ..old self, is_playing: false })
  } else {
    @notice is some(:verdict(_, joint, frame)) and joint == old @joint and frame == old @frame
  }

  if @is_playing {
    @is_playing = false
    return
  }

  verdict = @round.accuse(@joint, @frame)
  @notice = :verdict(verdict, @joint, @frame)
  if @round.phase is :repairing {
    (@frame, @is_close_up) = (@round.puzzle.goal.first_open, false)
    @pinned.add(:wrist)  // The repair is all about where the hand's trail ends.
  }
}

// Pauses the film, and returns whether the chosen joint's nudges may change. They may not if it's
// jammed, or if the film was playing, since the player can't see what she'd change.
fn App.pause_to_edit(edit self) -> Bool {
  was_playing = replace(edit @is_playing, false)
  if @round.known_jam() == @joint {
    @notice = :jammed(@joint)
    return false
  }

  not was_playing
}

fn App.nudge(edit self, steps: Int) {
  require @round.phase is :repairing
  claim @round.film
    == if old @is_playing
        or old @frame < @round.puzzle.goal.first_open
        or @round.puzzle.jammed == old @joint {
          old @round.film
        } else {
          (old @round.film).turned_from(old @frame, old @joint, steps)
        }

  claim if @round.puzzle.jammed == old @joint { @notice == :jammed(old @joint) }

  if not @pause_to_edit() { return }
  @notice = if @round.nudge(@joint, @frame, steps) { none } else { :already_shot(@frame) }
}

fn App.slide(edit self, slide: Slide) {
  require @round.phase is :repairing
  claim @frame == old @frame and @joint == old @joint and not @is_playing
  claim @round.hints == old @round.hints and @round.wrong_guesses == old @round.wrong_guesses
  claim if @round.puzzle.jammed == @joint {
    @round.film == old @round.film and @notice == :jammed(@joint)
  } else if old @is_playing {
    @round.film == old @round.film and @notice == old @notice
  } else if (old @round).has_nudges(@joint) {
    @round.has_slid(old @round, @joint, slide)
      and (@notice is none or (@notice is some(:added(joint, _)) and joint == @joint))
      and every frame: FrameIndex {
        (@notice == :added(@joint, frame)) == (old @round).two_land_in(frame, @joint, slide)
      }
  } else {
    @round.film == old @round.film and @notice == :nothing_to_slide(@joint)
  }

  claim @round.film.poses[19] == (old @round.film).poses[19]
  claim every other: Joint {
    other == @joint or @round.film.moves_like(old @round.film, other)
  }

  if not @pause_to_edit() { return }
  @notice = match @round.slide(@joint, slide) {
    :nothing_slid => :nothing_to_slide(@joint)
    :slid => none
    :added(frame) => :added(@joint, frame)
  }
}

// Unless the player has confirmed it, this only asks, and only if there are nudges to lose.
fn App.clear_nudges(edit self, is_confirmed: Bool) {
  require @round.phase is :repairing, @notice is none

  if is_confirmed {
    @round.clear_nudges()
  } else if @round.has_any_nudges() {
    (@is_playing, @is_asking_to_clear) = (false, true)
  }
}

// Plays the finished film, or goes to what's wrong with it.
fn App.shoot(edit self) {
  require @round.phase is :repairing, @notice is none
  claim (@round.phase is :wrapped) == @round.puzzle.goal.is_met_by(old @round.film)
  claim @round.film == old @round.film
  claim if @round.puzzle.goal.flaw(@round.film) is some(flaw) {
    @notice == :refused(flaw) and if flaw is :hit(hit) { @frame == hit.frame }
  }

  flaw = @round.shoot() else {
    (@frame, @is_playing, @is_close_up) = (0, true, false)
    return
  }

  (@is_playing, @notice) = (false, :refused(flaw))
  match flaw {
    :jolt(jolt) => (@joint, @frame) = (jolt.joint, min(jolt.beat, last_frame))
    :miss => @frame = last_frame
    :hit(hit) => @frame = hit.frame
  }
}

fn App.ask_for_hint(edit self) {
  claim @round.hints
    == old @round.hints + if @round.puzzle.goal.is_met_by(old @round.film) { 0 } else { 1 }
  claim match @notice {
    some(:hint(:the_frame(_) | :the_joint(_, _))) => @round.phase is :finding
    some(:hint(:nudged(joint, frame))) => @round.has_mended(old @round.film, joint, frame)
    some(:hint(:needless)) => @round.film == old @round.film
    else => false
  }

  hint = @round.hint()
  (@is_playing, @notice) = (false, :hint(hint))
  match hint {
    :the_frame(frame) => @frame = frame
    :the_joint(joint, frame) | :nudged(joint, frame) => (@joint, @frame) = (joint, frame)
    :needless => {}
  }
}

// After the highest number that there is, the shots start again from 1.
fn App.next_shot(edit self) {
  require @round.phase is :wrapped
  claim @round.phase is :finding and @round.found.is_empty()
  claim @number == if old @number == Int.max_value() { 1 } else { old @number + 1 }

  next = App.new(@number.checked_add(1) else 1)
  self = App { ..next, earlier_stars: @stars(), ghost_depth: @ghost_depth }
}
