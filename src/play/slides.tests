// Sliding a joint's nudges with [ and ], and the message that two were added.
import ../palette
import ./player { Player, down, every_key, left, repaired_shot_14, right }
import ./readers {
  added_in, direction_shown, gives_both_ways_out, marked_frames, message, nudges_shown, sheet_cell,
}

// This repair of shot 11 is smooth and reaches the teacup, but the shoulder's nudges come too late.
fn late_shoulder() -> Player {
  var player = Player.new(11)
  _ = player.accuse(:chest, 5)
  _ = player.nudge_joint(:elbow, [0, 1, 1, 1, 2, 2, 2])
  _ = player.nudge_joint(:shoulder, [0, 0, 0, 1, 1, 1, 1])
  player
}

test "sliding the shoulder's nudges earlier clears the table, and costs nothing" {
  var player = late_shoulder()
  late = player.press("")
  expect marked_frames(late) == [16, 18] and late.contains("✗ frame 16 hits table")
  expect message(late)
    .ends_with("move nudges with [ and ], or change the joints' totals or use other joints.")

  once = player.press("[")
  expect nudges_shown(once) == "· · +1 +1 +1 +1 ·" and marked_frames(once) == []
  expect once.contains("✓ nothing is hit") and once.contains("✗ shoulder jerk over 1")
  expect sheet_cell(player.look(), 17, 3, 19) == ("2", palette.alarm)

  expect nudges_shown(player.press("[")) == "· +1 +1 +1 +1 · ·"
  expect nudges_shown(player.press(down)) == "· +1 +1 +1 +2 +2 +2"
  wrapped = player.press("\r")
  expect wrapped.contains("still warm! ★★★")
  for key in ["[", "]"] {
    expect player.press(key) == wrapped and player.state.is_playing
  }
}

test "nudges slide from any frame once the repair is open, and the miss stays the same" {
  var player = Player.new(1)
  opening = player.press("")
  expect player.press("[") == opening and player.press("]") == opening

  _ = player.accuse(:shoulder, 6)
  frame = each(19, 0)
  _ = player.press(right.repeat(2) + "--" + right.repeat(2) + "-")
  player.go_to(:shoulder, frame)
  (before, after) = (player.press(""), player.press("["))
  expect nudges_shown(before) == "· · -2 · -1 · · · · ·" and direction_shown(before) == "37 high"
  expect nudges_shown(after) == "· -2 · -1 · · · · · ·" and direction_shown(after) == "37 high"
  expect player.state.frame == frame and player.state.joint == :shoulder
}

test "the screen after a slide is the one that the same nudges give when they're typed" {
  var slid = late_shoulder(), typed = late_shoulder()
  _ = typed.nudge_joint(:shoulder, [0, 0, 1, 0, 0, 0, -1])
  looking = left.repeat(3) + each("", "z")
  expect slid.press(looking + "[") == typed.press(looking)
}

test "a nudge that a hint set slides too, and the hint goes away" {
  var player = Player.new(14)
  _ = player.find_the_knocks()
  (hinted, slid) = (player.press("h"), player.press("]"))
  expect nudges_shown(hinted) == "-1 · · · · · ·" and hinted.contains("Hint:")
  expect nudges_shown(slid) == "· -1 · · · · ·" and not slid.contains("Hint:")
}

test "a slide during playback only pauses it, and x clears nudges that have slid" {
  var player = late_shoulder()
  expect nudges_shown(player.press(" ]")) == "· · · +1 +1 +1 +1" and not player.state.is_playing
  expect nudges_shown(player.press("]")) == "· · · · +1 +1 +2"
  expect nudges_shown(player.press("xx")) == "· · · · · · ·"
  expect player.state.round.film == player.state.round.puzzle.knocked
}

test "a jammed joint doesn't slide, and nudges that cancel leave nothing to slide" {
  var player = Player.new(19)
  _ = player.accuse(:elbow, 8)
  jammed = player.press(each("[", "]"))
  expect message(jammed).starts_with("The elbow is jammed, so it takes no nudge.")

  _ = player.nudge_joint(:wrist, [0, 0, 0, 0, 0, 2, -2])
  (once, twice) = (player.press("]"), player.press("]"))
  expect nudges_shown(once) == "· · · · · · ·" and not once.contains("nothing to slide")
  expect message(twice) == "The wrist has no nudges, so there's nothing to slide."
  for screen in [jammed, once, twice] { expect direction_shown(screen) == "21 left, 38 high" }
  expect not player.press("+").contains("nothing to slide")
}

test "nudges slide no earlier than the first open frame" {
  var player = late_shoulder()
  expect nudges_shown(player.press("[[[[")) == "+2 +1 +1 · · · ·"
  expect nudges_shown(player.press("[[[[")) == "+4 · · · · · ·"
  expect player.state.round.film.poses[..13] == player.state.round.puzzle.knocked.poses[..13]
}

test "a slide adds to frame 20's nudge, may make a jerk, and takes a refusal away" {
  var player = repaired_shot_14()
  later = player.press("]")
  expect nudges_shown(later) == "· -1 -3 -2 -3 -2 -2" and later.contains("✓ 0 mm from the cup")
  expect player.press("\r").contains("Not yet: the elbow has a jerk of 2 in frame 16,")

  earlier = player.press("[")
  expect nudges_shown(earlier) == "-1 -3 -2 -3 -2 -2 ·"
  expect not earlier.contains("Not yet") and player.state.frame == 15
  screen = player.look()
  expect sheet_cell(screen, 17, 3, 19).0 == "3"
  for beat in 0..=20 {
    expect (sheet_cell(screen, 17, 3, beat).1 == palette.alarm) == (beat == 19)
  }
}

test "a slide that adds two nudges says so, at either end, until the next move" {
  var player = repaired_shot_14()
  earlier = player.press("[")
  expect nudges_shown(earlier) == "-4 -2 -3 -2 -1 -1 ·" and added_in(earlier) == 14
  back = player.press("]")
  expect nudges_shown(back) == "· -4 -2 -3 -2 -1 -1" and added_in(back) is none
  later = player.press("]")
  expect nudges_shown(later) == "· · -4 -2 -3 -2 -2" and added_in(later) == 20
  expect added_in(player.press(left)) is none
}

test "two nudges that cancel are said to be added" {
  var player = Player.new(19)
  _ = player.accuse(:elbow, 8)
  _ = player.nudge_joint(:wrist, [0, 0, 0, 0, 0, 2, -2])
  screen = player.press("]")
  expect nudges_shown(screen) == "· · · · · · ·" and added_in(screen) == 20
}

test "a nudge that stays in the first open frame alone isn't said to be added" {
  var player = Player.new(1)
  _ = player.accuse(:shoulder, 6)
  (before, after) = (player.press("-"), player.press("["))
  expect nudges_shown(after) == "-1 · · · · · · · · ·" and after == before
}

test "the message about added nudges hides the advice about a hit, until the player flips" {
  var player = Player.new(11)
  _ = player.accuse(:chest, 5)
  _ = player.nudge_joint(:elbow, [0, 1, 1, 1, 2, 2, 2])
  _ = player.nudge_joint(:shoulder, [0, 0, 1, 1, 1, 2, -1])
  slid = player.press("]")
  expect nudges_shown(slid) == "· · · +1 +1 +1 +1" and added_in(slid) == 20
  expect slid.contains("✗ frame 16 hits table") and message(player.press("g")) == message(slid)
  expect gives_both_ways_out(player.press(left), 16, "table")
}

test "the message about added nudges stays and goes just as a hint's does" {
  var slid = repaired_shot_14(), hinted = repaired_shot_14()
  expect added_in(slid.press("]")) == 20 and hinted.press("+h").contains("Hint:")
  keys = each("", " ") + each(every_key.filter(key => not ["h", "[", "]"].has(key)))
  expect (added_in(slid.press(keys)) == 20) == hinted.press(keys).contains("Hint:")
}
