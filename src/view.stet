// What the screen shows, and what each key does.
import extra/term_ui as ui
import extra/tui { Run }
import ./app { App }
import ./film { frame_count }
import ./messages
import ./palette
import ./puppet { Joint }
import ./sheet
import ./shots
import ./stage

const min_columns = 80
const min_rows = 24
const sidebar_width = 20
const frame_time = 125ms

// This runs again after every key or timer, so change the state only inside a handler.
pub fn show(edit state: App) {
  ui.with_size((columns, rows) => {
    if columns < min_columns or rows < min_rows {
      ui.text(
        "The stage needs a terminal of {min_columns} by {min_rows}. Make this one larger, or press q to quit."
      )
    } else {
      screen(state)
      handle_keys(edit state)
    }
  })

  if ui.is_pressed(:char('q')) { ui.quit() }
}

fn handle_keys(edit state: App) {
  if ui.is_pressed(:left) { state.flip(-1) }
  if ui.is_pressed(:right) { state.flip(1) }
  if ui.is_pressed(:home) { state.flip(-frame_count) }
  if ui.is_pressed(:end) { state.flip(frame_count) }
  if ui.is_pressed(:up) { state.choose_joint(-1) }
  if ui.is_pressed(:down) { state.choose_joint(1) }
  if ui.is_pressed(:char(' ')) { state.toggle_playback() }
  if ui.is_pressed(:char('g')) { state.cycle_ghosts() }
  if ui.is_pressed(:char('t')) { state.toggle_pin() }
  if ui.is_pressed(:char('z')) { state.toggle_close_up() }
  if state.round.phase is :finding and ui.is_pressed(:enter) { state.accuse() }
  if state.is_playing and ui.every("playback", frame_time) { state.play_next_frame() }
}

fn screen(state: App) {
  ui.column(height: :fill, padding: (1, 0), style: palette.plain, () => {
    header(state)
    ui.row(height: :fill, gap: 1, () => {
      ui.canvas((edit frame) => stage.draw(edit frame, state))
      ui.column(width: :fixed(sidebar_width), () => sidebar(state))
    })

    ui.canvas(height: :fixed(1), (edit frame) => sheet.draw(edit frame, state))
    ui.column(height: :fixed(2), () => ui.styled_text([messages.current(state)]))
    ui.label(
      "←→ frame  ↑↓ joint  g ghosts  t pin  z zoom  Enter accuse  q quit",
      style: palette.muted,
    )
  })
}

fn header(state: App) {
  ui.row(gap: 2, () => {
    ui.label("Somebody Bumped the Puppet", style: palette.heading)
    ui.label("Shot {state.number}: {shots.gesture(state.number).title}")
  })
}

// The joints are listed as a tree, to show what hangs from what.
table branch(joint: Joint) -> Str {
  :waist    => ""
  :chest    => "└ "
  :neck     => "  ├ "
  :shoulder => "  └ "
  :elbow    => "    └ "
  :wrist    => "      └ "
}

fn sidebar(state: App) {
  ui.label("")
  for joint in Joint.all { joint_row(state, joint) }
  ui.label("")
  gauge(state)
  ghost_legend(state)
}

fn joint_row(state: App, joint: Joint) {
  is_chosen = joint == state.joint
  name_style = if is_chosen { palette.chosen } else { palette.plain }
  ui.styled_text(
    runs: [
      Run { text: if is_chosen { "▸ " } else { "  " }, style: palette.chosen },
      Run { text: branch(joint), style: palette.muted },
      Run { text: joint.name, style: name_style },
      Run { text: if state.pinned.has(joint) { " ∴" } else { "" }, style: palette.pinned_trail },
    ],
    wraps: false,
  )
}

// How far the chosen trail has come since the frame before.
fn gauge(state: App) {
  trail = state.trail(state.joint)
  moved = trail[state.frame].mm_to(trail[max(state.frame - 1, 0)])
  ui.label("trail moved {moved} mm", style: palette.trail)
}

fn ghost_legend(state: App) {
  if state.ghost_depth == 0 { return ui.label("no ghosts", style: palette.muted) }
  ui.row(gap: 2, () => {
    ui.label("{state.ghost_depth} before", style: palette.earlier)
    ui.label("{state.ghost_depth} after", style: palette.later)
  })
}
