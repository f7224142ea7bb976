// What the game says to the player, under the stage. Each message fits in two rows.
import extra/tui { Run }
import ./app { App }
import ./film { FrameIndex }
import ./palette
import ./puppet { Joint }
import ./puzzle { Bump }
import ./round { Round, Verdict }

fn plain(take text: Text) -> Run { Run { text, style: palette.plain } }
fn good(take text: Text) -> Run { Run { text, style: palette.good } }
fn bad(take text: Text) -> Run { Run { text, style: palette.bad } }

pub fn current(state: App) -> Run {
  notice = state.notice else return task(state.round)
  match notice {
    :verdict(verdict, joint, frame) => about_verdict(verdict, joint, frame, state.round.puzzle.bump)
  }
}

fn task(_round: Round) -> Run {
  plain(
    "The hand has left its chalk arc. Find the frame where its trail jumps, then the joint "
      + "nearest the waist whose own trail jumps too, and press Enter."
  )
}

fn signed(steps: Int) -> Text {
  if steps > 0 { "+{steps}" } else { "{steps}" }
}

fn about_verdict(verdict: Verdict, joint: Joint, frame: FrameIndex, bump: Bump) -> Run {
  match verdict {
    :found => good(
      "Found it! The {joint.name} was knocked by {signed(bump.steps)} steps in frame {frame + 1}."
    )
    :wrong_frame => bad(
      "It was the {joint.name}, but not in frame {frame + 1}. Look for the first frame that's out of place."
    )
    :carried =>
      bad("The {joint.name} is innocent. It was only carried along by a joint nearer the waist.")
    :unmoved => bad("The {joint.name} is innocent. Its trail never jumps.")
  }
}
