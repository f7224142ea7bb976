// Hints, in the mystery and in the repair.
import ../film { frame_count }
import ../model_set
import ./player { Player }

test "the second hint names the joint and the frame as the sheet numbers it" {
  var player = Player.new(1)
  expect player.press("hh").contains("it was the shoulder, in frame 7.")
}

test "a hint doesn't say to press Enter once playback has left its frame" {
  var player = Player.new(1)
  expect player.press("hh").contains("in frame 7. Press Enter.")
  _ = player.press(" ")
  player.wait_a_frame()
  screen = player.press(" ")
  expect player.state.frame == 7 and not screen.contains("in frame 7. Press Enter.")
}

test "a hint isn't free while a frame hits" {
  var player = Player.new(2014)
  _ = player.find_the_knocks()
  _ = player.nudge_joint(:waist, [0, 0, 1, 2, 2, 2, 1])
  expect player.press("\rh").contains("Hint: the waist's nudge in frame 14 is now +1")
  expect player.press("h".repeat(frame_count) + "\r").contains("still warm! ★★☆")
}

test "hints undo other nudges in shot 23, and leave its jammed shoulder alone" {
  var player = Player.new(23)
  _ = player.accuse(:shoulder, 3)
  _ = player.nudge_joint(:neck, [0, 2, 0, 0, 0, 0, 0])
  _ = player.nudge_joint(:wrist, [0, 0, 0, 0, 0, 0, -3])
  while not player.press("h").contains("Press Enter to shoot it.") {
    expect player.state.joint != :shoulder and player.state.round.hints <= 7 * 5
  }

  expect player.press("\r").contains("That's a wrap")
}

// The first puzzle that's made up for each of these numbers has a hit, so the game has to pass it
// over.
test "hints don't lead the hand through the table or into the cup" {
  var player = Player.new(each(45, 60, 115, 122, 130, 172))
  expect player.finish_by_hints().contains("That's a wrap")
  round = player.state.round
  expect model_set.hits(round.film, round.puzzle.goal.teacup) == []
}

test "hints lead through a whole shot, and its stars are kept for the next" {
  var player = Player.new(1)
  expect player.press("n").contains("Shot 1:") and player.press("").contains("★ 0")
  expect player.press("h").contains("just before frame 7") and player.state.frame == 6
  screen = player.finish_by_hints()
  expect screen.contains("★★☆") and screen.contains("0 wrong guesses")

  screen_after = player.press("n")
  expect screen_after.contains("Shot 2:") and screen_after.contains("★ 2")
  expect player.state.round.phase is :finding and player.state.pinned.is_empty()
  expect player.finish_by_hints().contains("★ 4")
}
