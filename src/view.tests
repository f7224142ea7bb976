// The parts of the screen, and that they fit. The tests of what each key does are in play/.
import extra/tui { Frame }
import ./shots { ShotNumber }
import ./play/player { Player, end, every_key, home, left, right }
import ./play/readers { direction_shown, keys_offered, message }

test "the screen's stage is the picture that stage.tests measures" {
  var player = Player.new(1)
  rows = player.press("hh\r" + "-".repeat(5)).lines()
  var picture = Frame.new(stage.smallest_stage)
  stage.draw(edit picture, player.state)
  for row, line in picture.text().lines() { expect rows[row + 1].starts_with(line.trim_end()) }
}

test "the sidebar says which way the fingertips miss in the last frame, until they don't" {
  var player = Player.new(1)
  expect direction_shown(player.find_the_knocks()) == "2 left, 53 high"
  expect direction_shown(player.press(home)) == "2 left, 53 high"
  screen = player.press(right.repeat(10) + ("-" + right).repeat(10))
  expect direction_shown(screen) == "" and screen.count("✓") == 3
}

test "the sheet shows a joint's nudges, turns and jerks under their frames" {
  var player = Player.new(1)
  _ = player.find_the_knocks()
  rows = player.press("---" + right + "=").lines()
  expect rows[17..21].map(row => Text(row.trim())) == [
    "frame 1  2  3  4  5  6   7  8  9 10  11  12  13  14  15  16  17  18  19  20 stop",
    "nudge                                -3  +1   ·   ·   ·   ·   ·   ·   ·   ·",
    "turn  0 +1 +2 +2 +3 +3 +14 +4 +4 +4  +1  +5  +3  +3  +3  +2  +2  +1  +1   0    0",
    "jerk  0  1  1  0  1  0  11 10  0  0   3   4   2   0   0   1   0   1   0   1    0",
  ]
}

test "the sheet's columns stay apart when every open frame is as wide as can be" {
  var player = Player.new(each(1, 2, 6, 10))
  _ = player.find_the_knocks()
  open = player.state.round.puzzle.goal.first_open
  rows = player.press(("-".repeat(20) + right).repeat(frame_count - open)).lines()[17..21]
  expect rows.map(row => row.words().count()) == [22, 1 + frame_count - open, 22, 22]
  expect rows[0].trim_end().ends_with(" stop") and rows[1].count(" -20") == frame_count - open
}

test "the key line offers t and Space in every phase" {
  var player = Player.new(1)
  expect keys_offered(player.press(""))
    == "←→↑↓ move Space play t pin z zoom g ghosts h hint Enter accuse ? help q quit"
  _ = player.find_the_knocks()
  expect keys_offered(player.press(""))
    == "←→↑↓ move Space play t pin + - nudge x clear h hint Enter shoot ? help q quit"
  _ = player.press("h".repeat(frame_count) + "\r")
  expect keys_offered(player.press("")) == "←→↑↓ move Space play t pin n next shot ? help q quit"
}

test "the longest messages and the fullest sidebar fit, with the jammed joint's trail pinned" {
  for number in 11..100 by 2 {
    var player = Player.new(number), screens = List<Text>()
    for knock in player.state.round.puzzle.knocks.reversed() {
      screens.push(player.accuse(knock.joint, 0))
      screens.push(player.accuse(knock.joint, knock.frame))
    }

    if not player.state.pinned.has(player.state.joint) { _ = player.press("t") }
    for keys in ["+", end] { screens.push(player.press(keys)) }
    for screen in screens {
      expect message(screen).ends_with(".") and not screen.contains("…")
    }

    expect player.press("").contains("{player.state.joint.name} ∴ jammed")
  }
}

test "a joint that's nudged absurdly far is still drawn" {
  var player = Player.new(1)
  _ = player.press("hh\r" + each("", "z"))
  screen = player.press("+".repeat(130) + "\r")
  expect screen.contains("###") and screen.contains("shoulder +130") and not screen.contains("…")
}

test "no keys change a shot frame, or overflow the screen" (
  number: ShotNumber,
  skips_ahead: Bool,
  choices: List<u8>,
) {
  set_time_limit(120s)
  var player = Player.new(number)
  if skips_ahead { _ = player.find_the_knocks() }

  // → comes up twice as often as ←, so that the player tends to stay in the open frames.
  keys = every_key + [right]
  for choice in choices {
    before = player.state
    player.session.advance(50ms)
    screen = player.press(keys[Int(choice) % keys.size])
    if player.state.number != before.number { continue }

    for frame in 0..frame_count {
      if before.round.is_shot(frame) {
        expect player.state.round.film.poses[frame] == before.round.film.poses[frame]
      }
    }

    // A long shot number may be cut short in the header.
    expect player.state.frame <= player.state.round.last_visible()
    expect not screen.lines()[1..].any(line => line.contains("…"))
  }
}

test "a small terminal is asked to grow, and takes only q" {
  var player = Player.new(1)
  player.session.resize(each((60, 20), (79, 24), (80, 23)))
  expect player.press(left).contains("80 by 24") and player.state.frame == 9
  _ = player.press("q")
  expect player.session.has_quit()
}

test "playback waits while the terminal is too small" {
  var player = Player.new(1)
  _ = player.press(home + " ")
  player.session.resize((60, 20))
  _ = player.look()
  player.session.advance(1s)
  expect player.press("").contains("80 by 24") and player.state.frame == 0
}
