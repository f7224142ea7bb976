// The game as README.md and NOTES.md describe it, a key at a time. It keeps the player's nudges in
// a table, and works the film out from those. From the real game it takes only the puzzles, and the
// positions of limbs, which puppet.tests checks.
import ./film { Film }
import ./model
import ./model_set
import ./puppet { Joint, Point }
import ./puzzle { Knock, Puzzle }
import ./round { Phase }
import ./shots { Shot, ShotNumber }

pub data ModelGame {
  number: ShotNumber,
  puzzle: Puzzle,
  open: Int,
  limit: Int,
  frame: Int,
  joint: Joint = :wrist,
  phase: Phase = :finding,
  is_playing: Bool = false,
  is_asking_to_clear: Bool = false,
  // The frame where a slide added two nudges, for as long as the player is told so.
  added_in: Int? = none,
  nudges: [[Int; 20]; 6] = [[0; 20]; 6],
  // Whether each joint's knock has been named, and how many hints there have been about it.
  is_named: [Bool; 6] = [false; 6],
  hints_about: [Int; 6] = [0; 6],
  wrong_guesses: Int = 0,
  hints: Int = 0,
  stars: Int = 0,
}

pub fn ModelGame.new(number: ShotNumber) -> ModelGame {
  (open, limit) = model.level(number)
  ModelGame { number, puzzle: Shot.new(number).puzzle, open, limit, frame: open - 1 }
}

pub fn ModelGame.film(self) -> Film {
  var poses = @puzzle.knocked.poses
  for frame in 0..20 {
    for joint in 0..6 { poses[frame].angles[joint] += @nudges[joint][..=frame].sum() }
  }

  Film { poses }
}

// How far a joint moves into this frame. It's still before the shot and after it.
pub fn turn(film: Film, joint: Joint, frame: Int) -> Int {
  if not 1 <= frame <= 19 { return 0 }
  film.poses[frame].angles[Int(joint)] - film.poses[frame - 1].angles[Int(joint)]
}

// The jerks that are over the limit and not yet shot, with the earliest first.
pub fn ModelGame.jolts(self) -> List<(Joint, Int)> {
  model.jolts(@film(), @limit)
    .filter(((_, frame)) => frame >= @open)
    .sorted_by(((_, frame)) => frame)
}

// Rounded up.
pub fn whole_mm(a: Point, b: Point) -> Int {
  var mm = 0
  while (1000 * mm).pow(2) < (a.x - b.x).pow(2) + (a.y - b.y).pow(2) { mm += 1 }
  mm
}

pub fn ModelGame.gap_mm(self) -> Int {
  whole_mm(@film().poses[19].hand(), @puzzle.plan.poses[19].hand())
}

// Which way the fingertips miss the handle, as the player should read it.
pub fn ModelGame.direction(self) -> Text {
  (hand, handle) = (@film().poses[19].hand(), @puzzle.plan.poses[19].hand())
  sides: List<(Text, Int)> = [
    ("left", handle.x - hand.x),
    ("right", hand.x - handle.x),
    ("low", handle.y - hand.y),
    ("high", hand.y - handle.y),
  ]

  sides
    .filter(((_, far)) => far >= 500)
    .map(((side, far)) => "{(far + 500) / 1000} {side}")
    .join(", ")
}

pub fn ModelGame.hits(self) -> List<(Int, Text)> {
  model_set.hits(@film(), @puzzle.plan.poses[19].hand())
}

pub fn ModelGame.is_repaired(self) -> Bool {
  @jolts().is_empty() and @gap_mm() <= 3 and @hits().is_empty()
}

pub fn ModelGame.last_frame(self) -> Int {
  if @phase is :finding { @open - 1 } else { 19 }
}

// Each of the game's keys but x does this, whatever else it does.
pub fn ModelGame.withdraw(edit self) { @is_asking_to_clear = false }

pub fn ModelGame.flip_to(edit self, frame: Int) {
  @withdraw()
  (@frame, @is_playing, @added_in) = (frame.clamp(0, @last_frame()), false, none)
}

// An eighth of a second goes by.
pub fn ModelGame.tick(edit self) {
  if @is_playing {
    (@frame, @added_in) = ((@frame + 1) % (@last_frame() + 1), none)
  }
}

pub fn ModelGame.is_jammed(self, joint: Joint) -> Bool {
  model.has_a_jam(@number) and @puzzle.knocks.min_by(knock => knock.frame)?.joint == joint
}

pub fn ModelGame.nudge(edit self, steps: Int) {
  @withdraw()
  if @phase is not :repairing { return }
  if not @is_playing { @added_in = none }
  if not @is_playing and @frame >= @open and not @is_jammed(@joint) {
    @nudges[Int(@joint)][@frame] += steps
  }

  @is_playing = false
}

// Each nudge goes `frames` on, or as near to there as the open frames allow.
pub fn ModelGame.slide(edit self, frames: Int) {
  @withdraw()
  if @phase is not :repairing { return }
  if not @is_playing and not @is_jammed(@joint) {
    var slid = [0; 20]
    @added_in = none
    for frame, steps in @nudges[Int(@joint)] {
      to = (frame + frames).clamp(@open, 19)
      if steps != 0 and slid[to] != 0 { @added_in = to }
      slid[to] += steps
    }

    @nudges[Int(@joint)] = slid
  }

  @is_playing = false
}

pub fn ModelGame.clear(edit self) {
  @added_in = none
  if @phase is not :repairing or @nudges == [[0; 20]; 6] { return }
  if @is_asking_to_clear { @nudges = [[0; 20]; 6] }
  (@is_asking_to_clear, @is_playing) = (not @is_asking_to_clear, false)
}

pub fn ModelGame.enter(edit self) {
  @withdraw()
  match @phase {
    :finding if @is_playing => @is_playing = false
    :finding => @accuse()
    :repairing => @shoot()
    :wrapped => {}
  }
}

// The earlier one is first.
pub fn ModelGame.unnamed(self) -> List<Knock> {
  @puzzle.knocks.filter(knock => not @is_named[Int(knock.joint)]).sorted_by(knock => knock.frame)
}

fn ModelGame.accuse(edit self) {
  if @puzzle.knocks.any(knock => knock.joint == @joint and knock.frame == @frame) {
    @is_named[Int(@joint)] = true
  } else {
    @wrong_guesses += 1
  }

  if @unnamed().is_empty() { (@phase, @frame) = (:repairing, @open) }
}

fn ModelGame.shoot(edit self) {
  @added_in = none
  if @is_repaired() {
    (@phase, @frame, @is_playing) = (:wrapped, 0, true)
    @stars += 3 - min(@wrong_guesses, 1) - min(@hints, 1)
  } else if @jolts().first() is some((joint, frame)) {
    @joint = joint
    @flip_to(frame)
  } else if @gap_mm() > 3 {
    @flip_to(19)
  } else {
    @flip_to(@hits()[0].0)
  }
}

pub fn ModelGame.hint(edit self) {
  @withdraw()
  if @phase is :wrapped { return }
  (@is_playing, @added_in) = (false, none)
  if @phase is :finding {
    @hints += 1
    knock = @unnamed()[0]
    @hints_about[Int(knock.joint)] += 1
    @frame = knock.frame
    if @hints_about[Int(knock.joint)] > 1 { @joint = knock.joint }
  } else if not @is_repaired() {
    @hints += 1
    @mend_first_nudge()
  }
}

fn ModelGame.mend_first_nudge(edit self) {
  for frame in @open..20 {
    for at, joint in Joint.all {
      known = turn(@puzzle.known_repair, joint, frame) - turn(@puzzle.knocked, joint, frame)
      if @nudges[at][frame] == known { continue }
      @nudges[at][frame] = known
      (@joint, @frame) = (joint, frame)
      return
    }
  }
}

pub fn ModelGame.next_shot(edit self) {
  @withdraw()
  if @phase is not :wrapped { return }
  number = if @number == Int.max_value() { 1 } else { @number + 1 }
  self = ModelGame { ..ModelGame(number), stars: @stars }
}
