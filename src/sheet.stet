// The exposure sheet under the stage, which has a column for each frame.
import extra/tui { Frame, Style }
import ./app { App }
import ./film { Beat, frame_count }
import ./palette

const label_width = 7
const cell_width = 3

fn put_cell(edit frame: Frame, beat: Beat, row: Int, text: Str, style: Style) {
  frame.put(label_width + beat * cell_width, row, text.pad_start(cell_width), style)
}

pub fn draw(edit frame: Frame, state: App) {
  frame.put(0, 0, "frame", palette.muted)
  for index in 0..frame_count {
    style = if index == state.frame {
      palette.cursor
    } else if state.round.is_shot(index) {
      palette.plain
    } else {
      palette.muted
    }

    put_cell(
      edit frame,
      index,
      0,
      if index <= state.round.last_visible() { "{index + 1}" } else { "·" },
      style,
    )
  }
}
