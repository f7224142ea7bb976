// Plays the first shot in the built program, PROGRAM, on the smallest terminal and on a huge one,
// and checks a refusal and the answers in some later shots.
import exec
import net
import settings
import tasks
import extra/tui

const up = "\x1b[A"
const right = "\x1b[C"
const left = "\x1b[D"
const home = "\x1b[H"

// Plays the program's output on `screen`, which is a terminal emulator, until that shows `text`.
fn wait_for(terminal: net.Conn, edit screen: tui.Pane, text: Str) {
  while not screen.frame(0).text().contains(text) {
    output = tasks.limit_waits(10s, () => terminal.next()) catch _ { none }
    _ = screen.push(output else panic("it didn't show {text}, but {screen.frame(0).text()}"))
  }
}

fn program() -> exec.Command { settings.program("PROGRAM") else panic("PROGRAM isn't set") }

// Each move is the keys to press, and what the screen should then show.
fn play(
  command: exec.Command,
  shot: Int,
  columns: tui.Dimension,
  rows: tui.Dimension,
  moves: [(Text, Text)],
) {
  options = exec.Start {
    input: :terminal,
    output: :terminal,
    rows,
    columns,
    input_permit: exec.any_input(),
  }

  :started(child) = exec.start(command, options) else panic("it didn't start")
  terminal = Exec.stream(child, :input) else panic("it has no terminal")
  var screen = tui.Pane.new(columns, rows, 0)
  wait_for(terminal, edit screen, "Shot {shot}:")
  for (keys, reply) in moves {
    terminal.add(keys.bytes)
    wait_for(terminal, edit screen, reply)
  }

  terminal.add("q".bytes)

  // Read to the end, since it can't end while the terminal's buffer is full.
  while tasks.limit_waits(10s, () => terminal.next()) is not none {}
  if not exec.wait_for_end(child) is :exited(0) { panic("it didn't end cleanly") }
}

// This is the first game in README.md, so keep the two alike.
fn play_the_first_shot(columns: tui.Dimension, rows: tui.Dimension) {
  play(program(), 1, columns, rows, [
    (
      up.repeat(2) + left.repeat(3) + "\r",
      "Found it! The shoulder was knocked by +10 steps in frame 7.",
    ),
    (("-" + right).repeat(10), "✓ 0 mm from the cup"),
    ("\r", "That's a wrap, and the tea is still warm! ★★★"),
    ("n", "Shot 2"),
  ])
}

// The first repair takes the fingertips through the table, and the second clears it.
fn mind_the_table() {
  play("{program()} 4600", 4600, 80, 24, [
    ("hh\r", "Found it!"),
    (raise([0, 1, 2, 2, 3, 2, 1]) + "\r", "Not yet: frame 17 hits the table."),
    ("x", "Press x again"),
    ("x" + left.repeat(3) + raise([1, 1, 2, 2, 2, 2, 1]), "Press Enter to shoot it."),
    ("\r", "That's a wrap"),
  ])
}

// The keys that nudge a joint up by this much in each frame, from the current one.
fn raise(nudges: [Size]) -> Text { nudges.map(steps => "+".repeat(steps) + right).join("") }

// The optimized build has to make the same puzzles as the tests' build, floats and all.
fn check_answer(shot: Int, knock: Str, gap_mm: Int) {
  play("{program()} {shot}", shot, 80, 24, [
    ("hh\r", "Found it! {knock}."),
    ("", "✗ {gap_mm} mm from the cup"),
  ])
}

fn find_two_knocks() {
  play("{program()} 12", 12, 80, 24, [
    ("hh\r", "The chest was knocked by +11 steps in frame 6. That's one of two."),
    ("hh\r", "The wrist was knocked by -12 steps in frame 10."),
    ("h".repeat(14) + "\r", "That's a wrap"),
  ])
}

// Of the first 300,000 shots, this one took the longest to make up.
fn open_the_slowest_shot() {
  start = Clock.monotonic()
  play("{program()} 2367", 2367, 80, 24, [])
  if Clock.monotonic() - start > 1s { panic("it took over a second to open") }
}

fn work_around_a_jam() {
  play("{program()} 19", 19, 80, 24, [
    ("hh\r+", "The elbow is jammed, so it takes no nudge."),
    (up.repeat(4) + ("-" + right).repeat(7), "2 right, 2 low"),
    ("\r", "That's a wrap"),
  ])
}

// The shoulder's nudges start two frames too late.
fn slide_clear_of_the_table() {
  play("{program()} 11", 11, 80, 24, [
    ("hh\r" + up.repeat(3) + raise([0, 1, 1, 1, 2, 2, 2]), "elbow +9"),
    (up + left.repeat(3) + raise([1, 1, 1, 1]), "with [ and ]"),
    ("[[", "✓ nothing is hit"),
    ("\r", "That's a wrap"),
  ])
}

// Enter during playback, a slip on x and a slide that adds all leave three stars to be had.
fn recover_from_slips() {
  play("{program()} 14", 14, 80, 24, [
    (up + " \r" + home + right.repeat(4) + "\r", "Found it!"),
    ([1, 3, 2, 3, 2, 1, 1].map(steps => "-".repeat(steps) + right).join(""), "to shoot it."),
    ("x", "Press x again"),
    ("z", "to shoot it."),
    ("x", "Press x again"),
    ("[", "added together in frame 14."),
    ("]" + left.repeat(6) + "-" + right + "+", "to shoot it."),
    ("\r", "★★★"),
  ])
}

fn main() {
  play_the_first_shot(80, 24)
  play_the_first_shot(400, 120)
  mind_the_table()
  find_two_knocks()
  work_around_a_jam()
  slide_clear_of_the_table()
  recover_from_slips()
  open_the_slowest_shot()
  check_answer(2, "The chest was knocked by +7 steps in frame 7", 40)
  check_answer(6, "The elbow was knocked by +11 steps in frame 10", 37)
  check_answer(Int.max_value(), "The waist was knocked by -9 steps in frame 9", 58)
}
