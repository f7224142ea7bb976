// Clearing the nudges with x, and the question that it asks first.
import ./player { Player, end, escape, every_key, home, repaired_shot_14, right, up }
import ./readers { asks_to_clear, message, nudges_shown }

test "x pauses the film to ask, and a second x clears every nudge" {
  var player = repaired_shot_14()
  expect asks_to_clear(player.press(" x")) and not player.state.is_playing
  player.session.advance(1s)
  expect not asks_to_clear(player.press("x"))
  expect player.state.round.film == player.state.round.puzzle.knocked
}

test "x asks about any nudge, on any joint, even one that a hint set or another cancels" {
  var player = Player.new(14)
  _ = player.find_the_knocks()
  _ = player.press(each("h", "+" + right + "-", "+" + up, end + "-" + home))
  nudged = player.state.round.film
  expect asks_to_clear(player.press("x")) and player.state.round.film == nudged
}

test "with no nudges, x asks nothing" {
  var player = Player.new(14)
  _ = player.accuse(:elbow, 4)
  expect not asks_to_clear(player.press(each("", "+-") + "x"))
}

test "with no nudges, x takes a refusal away, and lets the film play on" {
  var player = Player.new(14)
  _ = player.accuse(:elbow, 4)
  expect message(player.press("\r")).starts_with("Not yet")
  expect message(player.press("x")).starts_with("Spread nudges over frames 14 to 20")
  expect not asks_to_clear(player.press(" x")) and player.state.frame == 19
  player.wait_a_frame()
  expect player.state.is_playing and player.state.frame == 0
}

test "x asks before it clears a repair, and asks afresh after another key" {
  var player = repaired_shot_14()
  asked = player.press("x")
  expect nudges_shown(asked) == "-1 -3 -2 -3 -2 -1 -1" and asks_to_clear(asked)
  expect not asks_to_clear(player.press("z")) and player.state.is_close_up
  expect asks_to_clear(player.press("x"))

  _ = player.press("?")
  _ = player.press(escape)
  again = player.press("x")
  expect nudges_shown(again) == "-1 -3 -2 -3 -2 -1 -1" and asks_to_clear(again)
  expect player.press("\r").contains("still warm! ★★★")
}

test "any other of the game's keys withdraws x's question, and does its usual job" {
  var asked = repaired_shot_14(), unasked = repaired_shot_14()
  key = each(every_key.filter(key => key != "x"))
  expect asks_to_clear(asked.press("x")) and asked.press(key) == unasked.press(key)
  expect asked.press("x") == unasked.press("x")
}

test "a key that the game never uses leaves x's question standing" {
  var player = repaired_shot_14()
  asked = player.press("x")
  expect asks_to_clear(asked) and player.press("k") == asked and player.press("\t") == asked
  cleared = player.press("x")
  expect nudges_shown(cleared) == "· · · · · · ·" and not asks_to_clear(cleared)
}

test "x clears nothing while the terminal is too small to show its question" {
  var player = repaired_shot_14()
  asked = player.press("x")
  player.session.resize((60, 20))
  _ = player.press("x")
  player.session.resize((80, 24))
  expect asks_to_clear(asked) and player.press("") == asked
}
