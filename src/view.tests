import extra/tui { Frame }
import ./model_set
import ./shots { ShotNumber }
import ./play/player { Player, down, end, every_key, home, left, repaired_shot_14, right, up }
import ./play/readers {
  added_in, asks_to_clear, direction_shown, marked_frames, message, nudges_shown, sheet_cell,
}

test "a small terminal is asked to grow, and takes only q" {
  var player = Player.new(1)
  player.session.resize(each((60, 20), (79, 24), (80, 23)))
  expect player.press(left).contains("80 by 24") and player.state.frame == 9
  _ = player.press("q")
  expect player.session.has_quit()
}

test "playback waits while the terminal is too small" {
  var player = Player.new(1)
  _ = player.press(home + " ")
  player.session.resize((60, 20))
  _ = player.look()
  player.session.advance(1s)
  expect player.press("").contains("80 by 24") and player.state.frame == 0
}

test "the sidebar says which way the fingertips miss in the last frame, until they don't" {
  var player = Player.new(1)
  expect direction_shown(player.find_the_knocks()) == "2 left, 53 high"
  expect direction_shown(player.press(home)) == "2 left, 53 high"
  screen = player.press(right.repeat(10) + ("-" + right).repeat(10))
  expect direction_shown(screen) == "" and screen.count("✓") == 3
}

test "the sheet shows a joint's nudges, turns and jerks under their frames" {
  var player = Player.new(1)
  _ = player.find_the_knocks()
  rows = player.press("---" + right + "=").lines()
  expect rows[17..21].map(row => Text(row.trim())) == [
    "frame 1  2  3  4  5  6   7  8  9 10  11  12  13  14  15  16  17  18  19  20 stop",
    "nudge                                -3  +1   ·   ·   ·   ·   ·   ·   ·   ·",
    "turn  0 +1 +2 +2 +3 +3 +14 +4 +4 +4  +1  +5  +3  +3  +3  +2  +2  +1  +1   0    0",
    "jerk  0  1  1  0  1  0  11 10  0  0   3   4   2   0   0   1   0   1   0   1    0",
  ]
}

test "the sheet's columns stay apart when every open frame is as wide as can be" {
  var player = Player.new(each(1, 2, 6, 10))
  _ = player.find_the_knocks()
  open = player.state.round.puzzle.goal.first_open
  rows = player.press(("-".repeat(20) + right).repeat(frame_count - open)).lines()[17..21]
  expect rows.map(row => row.words().count()) == [22, 1 + frame_count - open, 22, 22]
  expect rows[0].trim_end().ends_with(" stop") and rows[1].count(" -20") == frame_count - open
}

test "hints lead through a whole shot, and its stars are kept for the next" {
  var player = Player.new(1)
  expect player.press("n").contains("Shot 1:") and player.press("").contains("★ 0")
  expect player.press("h").contains("just before frame 7") and player.state.frame == 6
  screen = player.finish_by_hints()
  expect screen.contains("★★☆") and screen.contains("0 wrong guesses")

  screen_after = player.press("n")
  expect screen_after.contains("Shot 2:") and screen_after.contains("★ 2")
  expect player.state.round.phase is :finding and player.state.pinned.is_empty()
  expect player.finish_by_hints().contains("★ 4")
}

test "hints don't lead the hand through the table or into the cup" {
  var player = Player.new(each(45, 60, 115, 122, 130, 172))
  expect player.finish_by_hints().contains("That's a wrap")
  round = player.state.round
  expect model_set.hits(round.film, round.puzzle.goal.teacup) == []
}

test "a hint isn't free while a frame hits" {
  var player = Player.new(2014)
  _ = player.find_the_knocks()
  _ = player.nudge_joint(:waist, [0, 0, 1, 2, 2, 2, 1])
  expect player.press("\rh").contains("Hint: the waist's nudge in frame 14 is now +1")
  expect player.press("h".repeat(frame_count) + "\r").contains("still warm! ★★☆")
}

test "hints undo other nudges in shot 23, and leave its jammed shoulder alone" {
  var player = Player.new(23)
  _ = player.accuse(:shoulder, 3)
  _ = player.nudge_joint(:neck, [0, 2, 0, 0, 0, 0, 0])
  _ = player.nudge_joint(:wrist, [0, 0, 0, 0, 0, 0, -3])
  while not player.press("h").contains("Press Enter to shoot it.") {
    expect player.state.joint != :shoulder and player.state.round.hints <= 7 * 5
  }

  expect player.press("\r").contains("That's a wrap")
}

test "the longest messages and the fullest sidebar fit, with the jammed joint's trail pinned" {
  for number in 11..100 by 2 {
    var player = Player.new(number), screens = List<Text>()
    for knock in player.state.round.puzzle.knocks.reversed() {
      screens.push(player.accuse(knock.joint, 0))
      screens.push(player.accuse(knock.joint, knock.frame))
    }

    if not player.state.pinned.has(player.state.joint) { _ = player.press("t") }
    for keys in ["+", end] { screens.push(player.press(keys)) }
    for screen in screens {
      expect message(screen).ends_with(".") and not screen.contains("…")
    }

    expect player.press("").contains("{player.state.joint.name} ∴ jammed")
  }
}

// This repair of shot 11 is smooth and reaches the teacup, but the shoulder's nudges come too late.
fn late_shoulder() -> Player {
  var player = Player.new(11)
  _ = player.accuse(:chest, 5)
  _ = player.nudge_joint(:elbow, [0, 1, 1, 1, 2, 2, 2])
  _ = player.nudge_joint(:shoulder, [0, 0, 0, 1, 1, 1, 1])
  player
}

test "sliding the shoulder's nudges earlier clears the table, and costs nothing" {
  var player = late_shoulder()
  late = player.press("")
  expect marked_frames(late) == [16, 18] and late.contains("✗ frame 16 hits table")
  expect message(late)
    .ends_with("move nudges with [ and ], or change the joints' totals or use other joints.")

  once = player.press("[")
  expect nudges_shown(once) == "· · +1 +1 +1 +1 ·" and marked_frames(once) == []
  expect once.contains("✓ nothing is hit") and once.contains("✗ shoulder jerk over 1")
  expect sheet_cell(player.look(), 17, 3, 19) == ("2", palette.alarm)

  expect nudges_shown(player.press("[")) == "· +1 +1 +1 +1 · ·"
  expect nudges_shown(player.press(down)) == "· +1 +1 +1 +2 +2 +2"
  wrapped = player.press("\r")
  expect wrapped.contains("still warm! ★★★")
  for key in ["[", "]"] {
    expect player.press(key) == wrapped and player.state.is_playing
  }
}

test "a slide adds to frame 20's nudge, may make a jerk, and takes a refusal away" {
  var player = repaired_shot_14()
  later = player.press("]")
  expect nudges_shown(later) == "· -1 -3 -2 -3 -2 -2" and later.contains("✓ 0 mm from the cup")
  expect player.press("\r").contains("Not yet: the elbow has a jerk of 2 in frame 16,")

  earlier = player.press("[")
  expect nudges_shown(earlier) == "-1 -3 -2 -3 -2 -2 ·"
  expect not earlier.contains("Not yet") and player.state.frame == 15
  screen = player.look()
  expect sheet_cell(screen, 17, 3, 19).0 == "3"
  for beat in 0..=20 {
    expect (sheet_cell(screen, 17, 3, beat).1 == palette.alarm) == (beat == 19)
  }
}

test "nudges slide from any frame once the repair is open, and the miss stays the same" {
  var player = Player.new(1)
  opening = player.press("")
  expect player.press("[") == opening and player.press("]") == opening

  _ = player.accuse(:shoulder, 6)
  frame = each(19, 0)
  _ = player.press(right.repeat(2) + "--" + right.repeat(2) + "-")
  player.go_to(:shoulder, frame)
  (before, after) = (player.press(""), player.press("["))
  expect nudges_shown(before) == "· · -2 · -1 · · · · ·" and direction_shown(before) == "37 high"
  expect nudges_shown(after) == "· -2 · -1 · · · · · ·" and direction_shown(after) == "37 high"
  expect player.state.frame == frame and player.state.joint == :shoulder
}

test "a jammed joint doesn't slide, and nudges that cancel leave nothing to slide" {
  var player = Player.new(19)
  _ = player.accuse(:elbow, 8)
  jammed = player.press(each("[", "]"))
  expect message(jammed).starts_with("The elbow is jammed, so it takes no nudge.")

  _ = player.nudge_joint(:wrist, [0, 0, 0, 0, 0, 2, -2])
  (once, twice) = (player.press("]"), player.press("]"))
  expect nudges_shown(once) == "· · · · · · ·" and not once.contains("nothing to slide")
  expect message(twice) == "The wrist has no nudges, so there's nothing to slide."
  for screen in [jammed, once, twice] { expect direction_shown(screen) == "21 left, 38 high" }
  expect not player.press("+").contains("nothing to slide")
}

test "a slide during playback only pauses it, and x clears nudges that have slid" {
  var player = late_shoulder()
  expect nudges_shown(player.press(" ]")) == "· · · +1 +1 +1 +1" and not player.state.is_playing
  expect nudges_shown(player.press("]")) == "· · · · +1 +1 +2"
  expect nudges_shown(player.press("xx")) == "· · · · · · ·"
  expect player.state.round.film == player.state.round.puzzle.knocked
}

test "nudges slide no earlier than the first open frame" {
  var player = late_shoulder()
  expect nudges_shown(player.press("[[[[")) == "+2 +1 +1 · · · ·"
  expect nudges_shown(player.press("[[[[")) == "+4 · · · · · ·"
  expect player.state.round.film.poses[..13] == player.state.round.puzzle.knocked.poses[..13]
}

test "a nudge that a hint set slides too, and the hint goes away" {
  var player = Player.new(14)
  _ = player.find_the_knocks()
  (hinted, slid) = (player.press("h"), player.press("]"))
  expect nudges_shown(hinted) == "-1 · · · · · ·" and hinted.contains("Hint:")
  expect nudges_shown(slid) == "· -1 · · · · ·" and not slid.contains("Hint:")
}

test "the screen after a slide is the one that the same nudges give when they're typed" {
  var slid = late_shoulder(), typed = late_shoulder()
  _ = typed.nudge_joint(:shoulder, [0, 0, 1, 0, 0, 0, -1])
  looking = left.repeat(3) + each("", "z")
  expect slid.press(looking + "[") == typed.press(looking)
}

test "x asks before it clears a repair, and asks afresh after another key" {
  var player = repaired_shot_14()
  asked = player.press("x")
  expect nudges_shown(asked) == "-1 -3 -2 -3 -2 -1 -1" and asks_to_clear(asked)
  expect not asks_to_clear(player.press("z")) and player.state.is_close_up
  expect asks_to_clear(player.press("x"))

  _ = player.press("?")
  _ = player.press("\x1b")
  again = player.press("x")
  expect nudges_shown(again) == "-1 -3 -2 -3 -2 -1 -1" and asks_to_clear(again)
  expect player.press("\r").contains("still warm! ★★★")
}

test "x pauses the film to ask, and a second x clears every nudge" {
  var player = repaired_shot_14()
  expect asks_to_clear(player.press(" x")) and not player.state.is_playing
  player.session.advance(1s)
  expect not asks_to_clear(player.press("x"))
  expect player.state.round.film == player.state.round.puzzle.knocked
}

test "with no nudges, x asks nothing" {
  var player = Player.new(14)
  _ = player.accuse(:elbow, 4)
  expect not asks_to_clear(player.press(each("", "+-") + "x"))
}

test "a slide that adds two nudges says so, at either end, until the next move" {
  var player = repaired_shot_14()
  earlier = player.press("[")
  expect nudges_shown(earlier) == "-4 -2 -3 -2 -1 -1 ·" and added_in(earlier) == 14
  back = player.press("]")
  expect nudges_shown(back) == "· -4 -2 -3 -2 -1 -1" and added_in(back) is none
  later = player.press("]")
  expect nudges_shown(later) == "· · -4 -2 -3 -2 -2" and added_in(later) == 20
  expect added_in(player.press(left)) is none
}

test "two nudges that cancel are said to be added" {
  var player = Player.new(19)
  _ = player.accuse(:elbow, 8)
  _ = player.nudge_joint(:wrist, [0, 0, 0, 0, 0, 2, -2])
  screen = player.press("]")
  expect nudges_shown(screen) == "· · · · · · ·" and added_in(screen) == 20
}

test "a nudge that stays in the first open frame alone isn't said to be added" {
  var player = Player.new(1)
  _ = player.accuse(:shoulder, 6)
  (before, after) = (player.press("-"), player.press("["))
  expect nudges_shown(after) == "-1 · · · · · · · · ·" and after == before
}

test "the second hint names the joint and the frame as the sheet numbers it" {
  var player = Player.new(1)
  expect player.press("hh").contains("it was the shoulder, in frame 7.")
}

test "a hint doesn't say to press Enter once playback has left its frame" {
  var player = Player.new(1)
  expect player.press("hh").contains("in frame 7. Press Enter.")
  _ = player.press(" ")
  player.session.advance(frame_time)
  screen = player.press(" ")
  expect player.state.frame == 7 and not screen.contains("in frame 7. Press Enter.")
}

test "the screen's stage is the picture that stage.tests measures" {
  var player = Player.new(1)
  rows = player.press("hh\r" + "-".repeat(5)).lines()
  var picture = Frame.new((55, 16))
  stage.draw(edit picture, player.state)
  for row, line in picture.text().lines() { expect rows[row + 1].starts_with(line.trim_end()) }
}

fn Player.key_line(edit self) -> Text { Text(@press("").lines()[23].trim()) }

test "the key line offers t and Space in every phase" {
  var player = Player.new(1)
  expect player.key_line()
    == "←→↑↓ move Space play t pin z zoom g ghosts h hint Enter accuse ? help q quit"
  _ = player.find_the_knocks()
  expect player.key_line()
    == "←→↑↓ move Space play t pin + - nudge x clear h hint Enter shoot ? help q quit"
  _ = player.press("h".repeat(frame_count) + "\r")
  expect player.key_line() == "←→↑↓ move Space play t pin n next shot ? help q quit"
}

test "any other of the game's keys withdraws x's question, and does its usual job" {
  var asked = repaired_shot_14(), unasked = repaired_shot_14()
  key = each(every_key.filter(key => key != "x") + ["=", "_", "\x1b"])
  expect asks_to_clear(asked.press("x")) and asked.press(key) == unasked.press(key)
  expect asked.press("x") == unasked.press("x")
}

test "x asks about any nudge, on any joint, even one that a hint set or another cancels" {
  var player = Player.new(14)
  _ = player.find_the_knocks()
  _ = player.press(each("h", "+" + right + "-", "+" + up, end + "-" + home))
  nudged = player.state.round.film
  expect asks_to_clear(player.press("x")) and player.state.round.film == nudged
}

test "x clears nothing while the terminal is too small to show its question" {
  var player = repaired_shot_14()
  asked = player.press("x")
  player.session.resize((60, 20))
  _ = player.press("x")
  player.session.resize((80, 24))
  expect asks_to_clear(asked) and player.press("") == asked
}

test "the message about added nudges stays and goes just as a hint's does" {
  var slid = repaired_shot_14(), hinted = repaired_shot_14()
  expect added_in(slid.press("]")) == 20 and hinted.press("+h").contains("Hint:")
  keys = each("", " ") + each(every_key.filter(key => not ["h", "[", "]"].has(key)))
  expect (added_in(slid.press(keys)) == 20) == hinted.press(keys).contains("Hint:")
}

test "no keys change a shot frame, or overflow the screen" (
  number: ShotNumber,
  skips_ahead: Bool,
  choices: List<u8>,
) {
  set_time_limit(120s)
  var player = Player.new(number)
  if skips_ahead { _ = player.find_the_knocks() }
  for choice in choices {
    before = player.state
    player.session.advance(50ms)
    screen = player.press(every_key[Int(choice) % every_key.size])
    if player.state.number != before.number { continue }

    for frame in 0..frame_count {
      if before.round.is_shot(frame) {
        expect player.state.round.film.poses[frame] == before.round.film.poses[frame]
      }
    }

    // A long shot number may be cut short in the header.
    expect player.state.frame <= player.state.round.last_visible()
    expect not screen.lines()[1..].any(line => line.contains("…"))
  }
}

test "a joint that's nudged absurdly far is still drawn" {
  var player = Player.new(1)
  _ = player.press("hh\r" + each("", "z"))
  screen = player.press("+".repeat(130) + "\r")
  expect screen.contains("###") and screen.contains("shoulder +130") and not screen.contains("…")
}
