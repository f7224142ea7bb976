// Shots in which the knock jams its joint.
import ../puppet { Joint }
import ./player { Player, home }
import ./readers { direction_shown, message }

test "shot 11's chest is jammed once it's found, and the miss is made up with the arm" {
  var player = Player.new(11)
  expect not player.press("+").contains("jam")
  found = player.accuse(:chest, 5)
  expect message(found).contains("The chest is jammed") and not found.contains("back")
  expect found.contains("└ chest jammed") and found.contains("✗ 50 mm from the cup")
  expect direction_shown(found) == "3 left, 50 low" and player.state.frame == 13

  // Only the message changes.
  pressed = player.press(each("+", "-"))
  expect message(pressed).contains("The chest is jammed, so it takes no nudge.")
  expect pressed.lines()[..21] == found.lines()[..21]

  _ = player.nudge_joint(:elbow, [0, 1, 1, 1, 2, 2, 2])
  close = player.nudge_joint(:shoulder, [0, 0, 0, 1, 1, 1, 1])
  expect close.contains("✓ 1 mm from the cup") and direction_shown(close) == ""
  expect player.press("\r").contains("Not yet: frame 16 hits the table.")
  _ = player.nudge_joint(:shoulder, [1, 1, 1, 0, -1, -1, -1])
  expect player.press("\r").contains("still warm! ★★★")
}

test "a jammed joint says so in a shot frame too, and during playback" {
  var player = Player.new(11)
  _ = player.find_the_knocks()
  expect player.press(each(home, " ") + each("+", "[", "]"))
    .contains("The chest is jammed, so it takes no nudge.")
  expect not player.state.is_playing
    and player.state.round.film == player.state.round.puzzle.knocked
}

test "shot 19's jammed elbow is made up for by the waist alone" {
  var player = Player.new(19)
  found = player.accuse(:elbow, 8)
  expect found.contains("└ elbow jammed") and direction_shown(found) == "21 left, 38 high"
  screen = player.nudge_joint(:waist, [-1; 7])
  expect direction_shown(screen) == "2 right, 2 low" and screen.count("✓") == 3
  expect player.press("\r").contains("That's a wrap")
}

test "shot 23 takes the player's own repair too" {
  var player = Player.new(23)
  _ = player.accuse(:shoulder, 3)
  _ = player.nudge_joint(:waist, [-1; 7])
  _ = player.nudge_joint(:chest, [1, 2, 3, 3, 3, 2, 1])
  expect player.press("\r").contains("still warm! ★★★")
}

test "in shot 15 the earlier knock's joint is jammed, which shows only when both are found" {
  var player = Player.new(15)
  [earlier, later] = player.state.round.puzzle.knocks else panic("there are two knocks")
  expect not player.accuse(earlier.joint, earlier.frame).contains("jam")
  screen = player.accuse(later.joint, later.frame)
  expect message(screen).contains("The {earlier.joint.name} is jammed")
  expect screen.count("jammed") == 2 and screen.contains("{earlier.joint.name} jammed")
  expect player.press("+").contains("{later.joint.name} +1")

  expect player.press("h".repeat(7 * 4) + "\r").contains("That's a wrap")
  round = player.state.round
  expect Joint.all.count(joint => not round.film.moves_like(round.puzzle.knocked, joint)) <= 3
}
