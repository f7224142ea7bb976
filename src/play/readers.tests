// Each of these reads one thing from a screen of 80 by 24.
import extra/tui { Frame, Style }

// The two rows under the sheet, as one line.
pub fn message(screen: Str) -> Text {
  Text(screen.lines()[21..23].map(row => Text(row.trim())).join(" ").trim())
}

pub fn asks_to_clear(screen: Str) -> Bool {
  message(screen).contains("Press x again to clear them all")
}

// The frame's number, if the message says that a slide added two nudges there.
pub fn added_in(screen: Str) -> Int? {
  (_, rest) = message(screen).cut_text("nudges were added together in frame ")
  (number, warning) = (try rest).cut('.')
  expect warning == " Sliding back won't part them."
  number.to_int()
}

// Whether the message says what's hit, and gives both ways out, down to its last word.
pub fn gives_both_ways_out(screen: Str, frame_number: Int, solid: Str) -> Bool {
  said = message(screen)
  said.contains("frame {frame_number} hits the {solid}.")
    and ["[ and ]", "totals", "other joints"].all(way => said.contains(way))
    and said.ends_with(".")
}

// "Its trail never jumps" isn't advice. It can't add "or stalls", since a trail may stop as
// planned.
pub fn allows_for_stalls(text: Str) -> Bool {
  text.count("jump") == text.count("jumps or stalls") + text.count("never jumps.")
}

// The sidebar's line under the distance to the cup.
pub fn direction_shown(screen: Str) -> Text {
  lines = screen.lines()
  at = lines.find_where(line => line.contains("mm from the cup")) else panic("there's no distance")
  Text(lines[at + 1].pad_end(80).char_list()[56..].map(c => "{c}").join("").trim())
}

// The numbers that follow a ✗ in the sheet's first row.
pub fn marked_frames(screen: Str) -> List<Int> {
  screen.lines()[17]
    .split_text("✗")
    .list()[1..]
    .map(rest => rest[..2].to_int() else panic("a frame"))
}

// The chosen joint's nudges in the open frames, as the sheet shows them.
pub fn nudges_shown(screen: Str) -> Text { screen.lines()[18].words().list()[1..].join(" ") }

// The text and the style of the sheet's cell for a frame. Frame 20 is the stop. A cell ends where
// its heading does, and has to start with a blank.
pub fn sheet_cell(screen: Frame, top: Int, row: Int, frame: Int) -> (Text, Style) {
  headings = "{screen.text().lines()[top]} ".char_list()
  ends = List
    .filled_by(headings.size - 1, at => at + 1)
    .filter(at => headings[at - 1] != ' ' and headings[at] == ' ')
  cells =
    screen.runs()[top + row].flat_map(run => run.text.char_list().map(c => ("{c}", run.style)))
  own = cells[ends[frame]..ends[frame + 1]]
  expect own[0].0 == " "
  (Text(own.map(cell => cell.0).join("").trim()), own[own.size - 1].1)
}

pub fn keys_offered(screen: Str) -> Text { Text(screen.lines()[23].trim()) }
