// The exposure sheet under the stage, which has a column for each frame.
import extra/tui { Frame, Style }
import ./app { App }
import ./film { Beat, FrameIndex, frame_count }
import ./messages { signed }
import ./palette
import ./round { Round }

const label_width = 5
const max_characters = 3
const stop_heading = " stop"

// How wide a column is, with the blank that parts it from the one before. There's no room for three
// characters in all of them, so that's kept for the ones that can need it: a knock's frame, and the
// open frames, which can have a ✗ or any nudge.
fn column_width(round: Round, beat: Beat) -> Size {
  if beat == 0 { return 2 }
  if beat == frame_count { return stop_heading.size }

  // A wider column would give the knock away.
  if round.phase is :finding { return 3 }
  has_a_knock = round.puzzle.knocks.any(knock => knock.frame == beat)
  if has_a_knock or beat >= round.puzzle.goal.first_open { 4 } else { 3 }
}

fn column_start(round: Round, beat: Beat) -> Int {
  var start = label_width
  for before in 0..beat { start += column_width(round, before) }
  start
}

// A number that's too wide for its column shows as ###.
fn put_cell(edit frame: Frame, round: Round, beat: Beat, row: Int, text: Str, style: Style) {
  shown = if text.char_count() > max_characters { "###" } else { text }
  frame.put(column_start(round, beat), row, shown.pad_start(column_width(round, beat)), style)
}

// The numbers would give a knock away, so they show only once every one is found.
pub fn height(state: App) -> Size {
  if state.round.phase is :finding { 1 } else { 4 }
}

pub fn draw(edit frame: Frame, state: App) {
  draw_frame_numbers(edit frame, state)
  if state.round.phase is not :finding { draw_motion(edit frame, state) }
}

fn draw_frame_numbers(edit frame: Frame, state: App) {
  frame.put(0, 0, "frame", palette.muted)
  for index in 0..frame_count {
    (text, usual) = heading(state.round, index)
    style = if index == state.frame { palette.cursor } else { usual }
    put_cell(edit frame, state.round, index, 0, text, style)
  }
}

// A hit is marked in the text, so that it shows under the cursor and without color.
fn heading(round: Round, index: FrameIndex) -> (Text, Style) {
  if index > round.last_visible() { return ("·", palette.plain) }
  if round.puzzle.goal.hit_in(round.film, index) is not none {
    return ("✗{index + 1}", palette.bad)
  }

  ("{index + 1}", if round.is_shot(index) { palette.shot } else { palette.plain })
}

// The chosen joint's rows. They have one more column, for the stop after the last frame.
fn draw_motion(edit frame: Frame, state: App) {
  (round, joint) = (state.round, state.joint)
  for row, label in ["nudge", "turn", "jerk"] { frame.put(0, row + 1, label, palette.muted) }
  frame.put(column_start(round, frame_count), 0, stop_heading, palette.muted)

  for beat in 0..=frame_count {
    is_open = beat < frame_count and not round.is_shot(beat)
    style = if is_open { palette.plain } else { palette.muted }
    if round.puzzle.goal.first_open <= beat < frame_count {
      nudge = round.nudge_at(joint, beat)
      put_cell(
        edit frame,
        round,
        beat,
        1,
        if nudge == 0 { "·" } else { signed(nudge) },
        palette.chosen,
      )
    }

    put_cell(edit frame, round, beat, 2, signed(round.film.turn(joint, beat)), style)
    jerk = round.film.jerk(joint, beat)
    if round.is_too_jerky(joint, beat) {
      put_cell(edit frame, round, beat, 3, "{jerk}", palette.alarm)
    } else {
      put_cell(edit frame, round, beat, 3, "{jerk}", style)
    }
  }
}
