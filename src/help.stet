// The pages that explain the game.
import extra/term_ui as ui
import ./app { HelpPage }
import ./palette

const find = "Somebody knocked one joint between two frames. A knock carries everything beyond it, "
  + "so the hand always looks guilty. A joint's trail follows the far end of its limb, and the "
  + "culprit is the joint nearest the waist whose trail jumps or stalls. A knock against the "
  + "motion can make a trail stall. Accuse the culprit in the first frame that's out of place."

const hide = "Then nudge the frames still to be shot, until the hand ends at the teacup. A nudge "
  + "is one step of 1.5°, and stays in every later frame. A joint's turn is how far it moves in a "
  + "frame, and its jerk is how much the turn changes. Keep every jerk within the limit. The "
  + "table's top and stem and the cup's bowl are solid: the arm mustn't touch them, nor the "
  + "fingertips on their straight way between frames. ✗ marks a frame that hits."

const aiming =
  "Aiming. Under the distance to the cup, the sidebar says which way the fingertips miss "
    + "the handle in the last frame, to the nearest millimeter, as in \"3 left, 50 low\"."

const jams =
  "A jammed joint. From shot 11 on, in each odd-numbered shot, the knock jams its joint. If "
    + "there are two knocks, the earlier one does. You're told which joint when the repair opens. It "
    + "still makes its planned turns, but takes no nudge, so make up the miss with other joints. Three "
    + "of them are always enough."

const two_knocks =
  "Two knocks. From shot 11 on, each multiple of three has two, on different joints and "
    + "at least three frames apart. In its own frame, each is on the joint nearest the waist whose "
    + "trail jumps or stalls. Accuse them one at a time, in either order, and the repair opens when "
    + "both are found. Hints give the frame and then the joint of the earliest one that isn't found."

const slips = "Slips. If there are nudges, x pauses and asks, and only a second x clears them. "
  + "Until the repair opens, Enter during playback only pauses the film, and costs nothing. In the "
  + "repair it shoots, playing or not."

const key_rows: List<[Text; 4]> = [
  ["← →", "flip frames (also Home, End)", "Enter", "accuse when paused, or shoot"],
  ["↑ ↓", "choose a joint", "+ -", "nudge (+ is counterclockwise)"],
  ["Space", "play or pause", "[", "slide a joint's nudges earlier"],
  ["g", "one, two or no ghosts", "]", "slide a joint's nudges later"],
  ["t", "pin the joint's trail", "x", "clear every nudge (asks first)"],
  ["z", "zoom in on the trail", "h", "hint, which costs a star"],
  ["q", "quit", "n", "next shot, after a wrap"],
]

// The first page takes all 24 rows, which leaves no room for a margin above and below it.
pub fn show(page: HelpPage) {
  ui.column(height: :fill, gap: 1, padding: (2, 0), style: palette.plain, () => match page {
    :basics => basics()
    :details => details()
  })
}

fn basics() {
  ui.label("How to play", style: palette.heading)
  ui.text(find)
  ui.text(hide)
  ui.column(
    () => for [key, action, other_key, other_action] in key_rows {
      ui.row(() => {
        ui.label(key, style: palette.chosen, width: :fixed(7))
        ui.label(action, width: :fixed(32))
        ui.label(other_key, style: palette.chosen, width: :fixed(7))
        ui.label(other_action)
      })
    }
  )

  ui.label(
    "Press → for aiming, harder days and slips, or ?, Esc or Enter to go back.",
    style: palette.muted,
  )
}

fn details() {
  ui.label("Aiming, harder days and slips", style: palette.heading)
  for paragraph in [aiming, jams, two_knocks, slips] { ui.text(paragraph) }
  ui.label("Press ← for the first page, or ?, Esc or Enter to go back.", style: palette.muted)
}
