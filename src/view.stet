// What the screen shows, and what each key does.
import extra/term_ui as ui
import extra/tui { Key, Run }
import ./app { App, Move }
import ./film { frame_count }
import ./help
import ./messages { signed }
import ./palette
import ./puppet { Joint }
import ./round { Phase, Round }
import ./sheet
import ./stage

const min_columns = 80
const min_rows = 24
const sidebar_width = 24
const frame_time = 125ms

// This runs again after every key or timer, so change the state only inside a handler.
pub fn show(edit state: App) {
  ui.with_size((columns, rows) => {
    if columns < min_columns or rows < min_rows {
      ui.text(
        "The stage needs a terminal of {min_columns} by {min_rows}. Make this one larger, or press q to quit."
      )
    } else if state.help is some(page) {
      help.show(page)
      if ui.is_pressed(:left) { state.make(:open_help(:basics)) }
      if ui.is_pressed(:right) { state.make(:open_help(:details)) }
      if ui.is_pressed(:char('?')) or ui.is_pressed(:escape) or ui.is_pressed(:enter) {
        state.make(:close_help)
      }
    } else {
      screen(state)
      handle_keys(edit state)
    }
  })

  if ui.is_pressed(:char('q')) { ui.quit() }
}

// + shares its key with =, and - with _, so Shift doesn't matter.
const key_moves: List<(Key, Move)> = [
  (:left, :flip(-1)),
  (:right, :flip(1)),
  (:home, :flip(-frame_count)),
  (:end, :flip(frame_count)),
  (:up, :choose_joint(-1)),
  (:down, :choose_joint(1)),
  (:char(' '), :toggle_playback),
  (:char('g'), :cycle_ghosts),
  (:char('t'), :toggle_pin),
  (:char('z'), :toggle_close_up),
  (:char('?'), :open_help(:basics)),
  (:escape, :close_help),
  (:char('+'), :nudge(1)),
  (:char('='), :nudge(1)),
  (:char('-'), :nudge(-1)),
  (:char('_'), :nudge(-1)),
  (:char('['), :slide(:earlier)),
  (:char(']'), :slide(:later)),
  (:char('x'), :clear_nudges),
  (:char('h'), :ask_for_hint),
  (:char('n'), :next_shot),
]

fn handle_keys(edit state: App) {
  for (key, move) in key_moves {
    if ui.is_pressed(key) { state.make(move) }
  }

  if ui.is_pressed(:enter) {
    state.make(if state.round.phase is :finding { :accuse } else { :shoot })
  }

  if state.is_playing and ui.every("playback", frame_time) { state.make(:play_next_frame) }
}

// Each key, and what it does in this phase.
fn key_summary(phase: Phase) -> List<(Text, Text)> {
  looking: List<(Text, Text)> = [("←→↑↓", "move"), ("Space", "play"), ("t", "pin")]
  acting: List<(Text, Text)> = match phase {
    :finding => [("z", "zoom"), ("g", "ghosts"), ("h", "hint"), ("Enter", "accuse")]
    :repairing => [("+ -", "nudge"), ("x", "clear"), ("h", "hint"), ("Enter", "shoot")]
    :wrapped => [("n", "next shot")]
  }

  looking + acting + [("?", "help"), ("q", "quit")]
}

// There's room for just one blank between the entries, so the keys are bold to set them apart.
fn key_line(phase: Phase) {
  ui.row(
    gap: 1,
    () => for (key, action) in key_summary(phase) {
      ui.label(key, style: palette.heading)
      ui.label(action, style: palette.muted)
    },
  )
}

// There are no margins, since shot 1's sheet needs all 80 columns.
fn screen(state: App) {
  ui.column(height: :fill, style: palette.plain, () => {
    header(state)
    ui.row(height: :fill, gap: 1, () => {
      ui.canvas((edit frame) => stage.draw(edit frame, state))
      ui.with_size(width: :fixed(sidebar_width), (_, rows) => sidebar(state, rows))
    })

    ui.canvas(height: :fixed(sheet.height(state)), (edit frame) => sheet.draw(edit frame, state))
    ui.column(height: :fixed(2), () => ui.styled_text([messages.current(state)]))
    key_line(state.round.phase)
  })
}

fn header(state: App) {
  ui.row(gap: 2, () => {
    ui.label("Somebody Bumped the Puppet", style: palette.heading)
    ui.label("Shot {state.number}: {state.gesture.title}", width: :fill)
    ui.label("★ {state.stars()}", style: palette.chosen)
  })
}

// The joints are listed as a tree, to show what hangs from what.
table branch(joint: Joint) -> Str {
  :waist    => ""
  :chest    => "└ "
  :neck     => "  ├ "
  :shoulder => "  └ "
  :elbow    => "    └ "
  :wrist    => "      └ "
}

// What the sidebar takes in the repair of two knocks, with a blank row between its parts.
const tallest_sidebar = 18

fn sidebar(state: App, rows: Size) {
  is_crowded = state.round.puzzle.knocks.size > 1 and rows < tallest_sidebar
  ui.column(gap: if is_crowded { 0 } else { 1 }, () => {
    ui.column(() => for joint in Joint.all { joint_row(state, joint) })
    ui.column(() => {
      gauge(state)
      ghost_legend(state)
    })

    ui.column(() => {
      findings(state.round)
      if state.round.phase is not :finding { repair_status(state.round) }
    })
  })
}

fn joint_row(state: App, joint: Joint) {
  is_chosen = joint == state.joint
  name_style = if is_chosen { palette.chosen } else { palette.plain }
  nudged = state.round.total_nudge(joint)
  ui.styled_text(
    runs: [
      Run { text: if is_chosen { "▸ " } else { "  " }, style: palette.chosen },
      Run { text: branch(joint), style: palette.muted },
      Run { text: joint.name, style: name_style },
      Run { text: if state.pinned.has(joint) { " ∴" } else { "" }, style: palette.pinned_trail },
      Run {
        text: if state.round.known_jam() == joint { " jammed" } else { "" },
        style: palette.bad,
      },
      Run { text: if nudged == 0 { "" } else { " {signed(nudged)}" }, style: palette.chosen },
    ],
    wraps: false,
  )
}

// How far the chosen trail has come since the frame before.
fn gauge(state: App) {
  trail = state.trail(state.joint)
  moved = trail[state.frame].mm_to(trail[max(state.frame - 1, 0)])
  ui.label("trail moved {moved} mm", style: palette.trail)
}

fn ghost_legend(state: App) {
  ui.column(height: :fixed(2), () => {
    if state.ghost_depth == 0 { return ui.label("no ghosts", style: palette.muted) }
    ui.label("─── {state.ghost_depth} before", style: palette.earlier)
    ui.label("··· {state.ghost_depth} after", style: palette.later)
  })
}

fn findings(round: Round) {
  count = round.puzzle.knocks.size
  if count > 1 {
    ui.label("{round.found.size} of {count} knocks found", style: palette.heading)
  }

  for knock in round.found { ui.label("{knock.joint.name} knocked {signed(knock.steps)}") }
}

fn repair_status(round: Round) {
  goal = round.puzzle.goal
  requirement(goal.is_reached_by(round.film), "{round.gap_mm()} mm from the cup")
  ui.label("  {messages.direction(round.miss_mm())}")
  if round.film.first_jolt(goal.first_open, goal.jerk_limit) is some(jolt) {
    requirement(false, "{jolt.joint.name} jerk over {goal.jerk_limit}")
  } else {
    requirement(true, "no jerk over {goal.jerk_limit}")
  }

  if goal.first_hit(round.film) is some(hit) {
    requirement(false, "frame {hit.frame + 1} hits {hit.solid.name}")
  } else {
    requirement(true, "nothing is hit")
  }
}

fn requirement(is_met: Bool, text: Str) {
  if is_met {
    ui.label("✓ {text}", style: palette.good)
  } else {
    ui.label("✗ {text}", style: palette.bad)
  }
}
