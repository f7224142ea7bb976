// The exposure sheet under the stage, which has a column for each frame.
import extra/tui { Frame, Style }
import ./app { App }
import ./film { Beat, FrameIndex, frame_count }
import ./messages { signed }
import ./palette
import ./round { Round }

const label_width = 7
const cell_width = 3

// A number that's too wide for its column shows as ###.
fn put_cell(edit frame: Frame, beat: Beat, row: Int, text: Str, style: Style) {
  shown = if text.char_count() > cell_width { "###" } else { text.pad_start(cell_width) }
  frame.put(label_width + beat * cell_width, row, shown, style)
}

// The numbers would give the bump away, so they show only once it's found.
pub fn height(state: App) -> Size {
  if state.round.phase is :finding { 1 } else { 4 }
}

pub fn draw(edit frame: Frame, state: App) {
  draw_frame_numbers(edit frame, state)
  if state.round.phase is not :finding { draw_motion(edit frame, state) }
}

fn draw_frame_numbers(edit frame: Frame, state: App) {
  frame.put(0, 0, "frame", palette.muted)
  for index in 0..frame_count {
    (text, usual) = heading(state.round, index)
    put_cell(edit frame, index, 0, text, if index == state.frame { palette.cursor } else { usual })
  }
}

// A hit is marked in the text, so that it shows under the cursor and without color.
fn heading(round: Round, index: FrameIndex) -> (Text, Style) {
  if index > round.last_visible() { return ("·", palette.plain) }
  if round.puzzle.goal.hit_in(round.film, index) is not none {
    return ("✗{index + 1}", palette.bad)
  }

  ("{index + 1}", if round.is_shot(index) { palette.shot } else { palette.plain })
}

// The chosen joint's rows. They have one more column, for the stop after the last frame.
fn draw_motion(edit frame: Frame, state: App) {
  (round, joint) = (state.round, state.joint)
  for row, label in ["nudge", "turn", "jerk"] { frame.put(0, row + 1, label, palette.muted) }
  frame.put(label_width + frame_count * cell_width + 1, 0, "stop", palette.muted)

  for beat in 0..=frame_count {
    is_open = beat < frame_count and not round.is_shot(beat)
    style = if is_open { palette.plain } else { palette.muted }
    if round.puzzle.goal.first_open <= beat < frame_count {
      nudge = round.nudge_at(joint, beat)
      put_cell(edit frame, beat, 1, if nudge == 0 { "·" } else { signed(nudge) }, palette.chosen)
    }

    put_cell(edit frame, beat, 2, signed(round.film.turn(joint, beat)), style)
    jerk = round.film.jerk(joint, beat)
    if round.is_too_jerky(joint, beat) {
      put_cell(edit frame, beat, 3, "{jerk}", palette.alarm)
    } else {
      put_cell(edit frame, beat, 3, "{jerk}", style)
    }
  }
}
