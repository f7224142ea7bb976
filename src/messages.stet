// What the game says to the player, under the stage. Each message fits in two rows.
import extra/tui { Run }
import ./app { App }
import ./film { FrameIndex, frame_count }
import ./goal { Flaw, reach_mm }
import ./palette
import ./puppet { Joint }
import ./round { Hint, Round, Verdict, max_stars }

fn plain(take text: Text) -> Run { Run { text, style: palette.plain } }
fn good(take text: Text) -> Run { Run { text, style: palette.good } }
fn bad(take text: Text) -> Run { Run { text, style: palette.bad } }

// Both are always offered, since some totals hit however they're timed.
const ways_out_of_a_hit =
  "move nudges with [ and ], or change the joints' totals or use other joints."

const question_about_clearing =
  "Clear every joint's nudges? Press x again to clear them all, or carry on to keep them."

pub fn signed(steps: Int) -> Text {
  if steps > 0 { "+{steps}" } else { "{steps}" }
}

// Which way the fingertips miss the handle. It's empty if both parts are 0.
pub fn direction(miss_mm: (Int, Int)) -> Text {
  (right, high) = miss_mm
  var parts = List<Text>()
  if right != 0 {
    parts.push("{right.abs()} {if right > 0 { "right" } else { "left" }}")
  }

  if high != 0 {
    parts.push("{high.abs()} {if high > 0 { "high" } else { "low" }}")
  }

  parts.join(", ")
}

test direction {
  (-3, -50) => "3 left, 50 low"
  (2, 53)   => "2 right, 53 high"
  (0, -1)   => "1 low"
  (7, 0)    => "7 right"
  (0, 0)    => ""
}

pub fn current(state: App) -> Run {
  if state.is_asking_to_clear { return bad(question_about_clearing) }

  round = state.round
  notice = state.notice else return task(round)
  match notice {
    :verdict(verdict, joint, frame) => about_verdict(verdict, joint, frame, round)
    :already_shot(frame) => bad("Frame {frame + 1} is already shot, so it can't be changed.")
    :jammed(joint) =>
      bad("The {joint.name} is jammed, so it takes no nudge. Choose another joint with ↑ and ↓.")
    :nothing_to_slide(joint) => bad("The {joint.name} has no nudges, so there's nothing to slide.")
    :added(joint, frame) => plain(
      "Two of the {joint.name}'s nudges were added together in frame {frame + 1}. "
        + "Sliding back won't part them."
    )
    :refused(flaw) => about_flaw(flaw, round)
    :hint(hint) => about_hint(hint, round)
  }
}

fn task(round: Round) -> Run {
  goal = round.puzzle.goal
  match round.phase {
    :finding if round.puzzle.knocks.size > 1 => plain(
      "There were two knocks. For each, find where the hand's trail jumps or stalls, then the "
        + "joint nearest the waist whose trail does either there, and press Enter."
    )
    :finding => plain(
      "The hand has left its chalk arc. Find the frame where its trail jumps or stalls, then the "
        + "joint nearest the waist whose own trail does either, and press Enter."
    )
    :repairing if goal.flaw(round.film) is none =>
      good("It's smooth, and the hand reaches the teacup. Press Enter to shoot it.")
    :repairing if goal.flaw(round.film) is some(:hit(hit)) => plain(
      "It's smooth, and the hand reaches the teacup, but frame {hit.frame + 1} hits the "
        + "{hit.solid.name}. You can {ways_out_of_a_hit}"
    )
    :repairing if round.known_jam() is some(joint) => plain(
      "The {joint.name} is jammed. Nudge other joints in frames {goal.first_open + 1} to {frame_count} "
        + "until the hand reaches the teacup. A turn may differ from the one before by {goal.jerk_limit} at most."
    )
    :repairing => plain(
      "Spread nudges over frames {goal.first_open + 1} to {frame_count} until the hand reaches "
        + "the teacup. A joint's turn may differ from its turn in the frame before by {goal.jerk_limit} at most."
    )
    :wrapped => review(round)
  }
}

fn review(round: Round) -> Run {
  stars = "★".repeat(round.stars()) + "☆".repeat(max_stars - round.stars())
  guesses = round.wrong_guesses.with_noun("wrong guess", "wrong guesses")
  remark = if round.stars() == max_stars {
    "Nobody will ever know."
  } else {
    "It took {guesses} and {round.hints.with_noun("hint", "hints")}."
  }

  good("That's a wrap, and the tea is still warm! {stars}\n{remark}")
}

fn about_hint(hint: Hint, round: Round) -> Run {
  match hint {
    :the_frame(frame) =>
      plain("Hint: it happened just before frame {frame + 1}. Try each joint's trail here.")
    :the_joint(joint, frame) =>
      plain("Hint: it was the {joint.name}, in frame {frame + 1}. Press Enter.")
    :nudged(joint, frame) => plain(
      "Hint: the {joint.name}'s nudge in frame {frame + 1} is now {signed(round.nudge_at(joint, frame))}, as in a repair that's known to work."
    )
    :needless => task(round)
  }
}

fn about_flaw(flaw: Flaw, round: Round) -> Run {
  match flaw {
    :miss => bad(
      "Not yet: the hand ends {round.gap_mm()} mm from the teacup, and has to come within {reach_mm}."
    )
    :jolt(jolt) => {
      place = if jolt.beat == frame_count { "as it stops" } else { "in frame {jolt.beat + 1}" }
      jerk = round.film.jerk(jolt.joint, jolt.beat)
      bad(
        "Not yet: the {jolt.joint.name} has a jerk of {jerk} {place}, and the limit is "
          + "{round.puzzle.goal.jerk_limit}. Share the change with the frames beside it."
      )
    }
    :hit(hit) => bad(
      "Not yet: frame {hit.frame + 1} hits the {hit.solid.name}. Keep the arm and the "
        + "fingertips' path clear: {ways_out_of_a_hit}"
    )
  }
}

fn about_verdict(verdict: Verdict, joint: Joint, frame: FrameIndex, round: Round) -> Run {
  match verdict {
    :found => {
      knock = round.found.last() else panic("a knock has just been found")
      good(
        "Found it! The {joint.name} was knocked by {signed(knock.steps)} steps in frame {frame + 1}. "
          + next_step(round)
      )
    }
    :already_found => plain(
      "The {joint.name}'s knock in frame {frame + 1} is already found. Look for the other one."
    )
    // With two knocks, the first frame that's out of place may be the other's.
    :wrong_frame if round.puzzle.knocks.size > 1 => bad(
      "It was the {joint.name}, but not in frame {frame + 1}. Its knock is in the frame where it's "
        + "the joint nearest the waist whose trail jumps or stalls."
    )
    :wrong_frame => bad(
      "It was the {joint.name}, but not in frame {frame + 1}. Look for the first frame that's out of place."
    )
    :carried =>
      bad("The {joint.name} is innocent. It was only carried along by a joint nearer the waist.")
    :unmoved => bad("The {joint.name} is innocent. Its trail never jumps.")
  }
}

// What to do once a knock is found.
fn next_step(round: Round) -> Text {
  if round.phase is :finding { return "That's one of two. The other is on another joint." }
  if round.known_jam() is some(joint) {
    return "The {joint.name} is jammed, so make up the miss with + and - on the other joints."
  }

  which = if round.puzzle.knocks.size > 1 { "both joints" } else { "it" }
  "Now turn {which} back with + and -, a little in each of the frames still to be shot."
}
