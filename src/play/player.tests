// Plays the game by its keys, with no terminal. Frames count from 0 here, and from 1 on the screen.
import extra/term_ui as ui
import extra/tui { Frame, Style }
import ../app { App }
import ../film { frame_count }
import ../puppet { Joint }
import ../shots { ShotNumber }
import ../view

pub const up = "\x1b[A"
pub const down = "\x1b[B"
pub const right = "\x1b[C"
pub const left = "\x1b[D"
pub const home = "\x1b[H"
pub const end = "\x1b[F"
pub const escape = "\x1b"

// Each of the game's keys but q, which ends it.
pub const every_key: List<Text> =
  [up, down, left, right, home, end, escape] + "\r gtz+=-_[]xhn?".char_list().map(key => "{key}")

pub data Player { state: App, session: ui.Session }

pub fn Player.new(number: ShotNumber) -> Player {
  Player { state: App.new(number), session: ui.Session.new((80, 24)) }
}

pub fn Player.look(edit self) -> Frame {
  edit state = @state
  @session.render((edit provider) => with ui.View = edit provider { view.show(edit state) })
}

// Types the keys, and returns the text on the screen.
pub fn Player.press(edit self, keys: Str) -> Text {
  _ = @look()
  @session.send_keys(keys)
  @look().text()
}

// Waits for as long as playback shows one frame.
pub fn Player.wait_a_frame(edit self) {
  @session.advance(125ms)
  _ = @look()
}

// Whether anything on the stage is drawn in this style.
pub fn Player.sees(edit self, style: Style) -> Bool {
  @look()
    .runs()
    .any(row => row.any(run => run.style == style and run.text.chars.any(c => c is '⠁'..='⣿')))
}

// Moves to the joint and the frame, with the keys that a player would use.
pub fn Player.go_to(edit self, joint: Joint, frame: Int) {
  _ = @press(home + right.repeat(frame))
  while @state.joint != joint { _ = @press(down) }
}

pub fn Player.accuse(edit self, joint: Joint, frame: Int) -> Text {
  @go_to(joint, frame)
  @press("\r")
}

pub fn Player.find_the_knocks(edit self) -> Text {
  while @state.round.next_knock() is some(knock) { _ = @accuse(knock.joint, knock.frame) }
  @press("")
}

// Nudges the joint in each open frame, and returns the text on the screen.
pub fn Player.nudge_joint(edit self, joint: Joint, nudges: [Int]) -> Text {
  @go_to(joint, @state.round.puzzle.goal.first_open)
  for steps in nudges {
    _ = @press((if steps > 0 { "+" } else { "-" }).repeat(steps.abs()) + right)
  }

  @press("")
}

pub fn Player.finish_by_hints(edit self) -> Text {
  _ = @press("hh\r".repeat(@state.round.puzzle.knocks.size))
  @press("h".repeat(3 * frame_count) + "\r")
}

// This repair is ready to shoot.
pub fn repaired_shot_14() -> Player {
  var player = Player.new(14)
  _ = player.accuse(:elbow, 4)
  _ = player.nudge_joint(:elbow, [-1, -3, -2, -3, -2, -1, -1])
  player
}
