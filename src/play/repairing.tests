// Nudging, being refused for a jerk or a miss, and shooting.
import ../film { frame_count }
import ../puppet { Joint }
import ./player { Player, end, home, left, repaired_shot_14, up }
import ./readers { message }

test "a frame that's already shot refuses a nudge" {
  var player = Player.new(1)
  _ = player.find_the_knocks()
  expect player.press(left + each("+", "-")).contains("Frame 10 is already shot")
  expect player.state.round.film == player.state.round.puzzle.knocked
}

test "a nudge during playback only pauses it" {
  var player = Player.new(1)
  _ = player.find_the_knocks()
  _ = player.press(" +")
  expect not player.state.is_playing and player.state.round.total_nudge(:shoulder) == 0
}

test "a miss or a jerk is refused, and the cursor goes to it" {
  var player = Player.new(1)
  _ = player.find_the_knocks()
  expect player.press("\r").contains("Not yet: the hand ends") and player.state.frame == 19

  screen = player.press(left.repeat(5) + "-".repeat(10) + up + home + "\r")
  expect screen.contains("✓ 0 mm from the cup") and screen.contains("✗ shoulder jerk over 2")
  expect screen.contains("in frame 15, and the limit is 2.") and screen.contains("shoulder -10")
  expect player.state.frame == 14 and player.state.joint == :shoulder

  expect player.press("xx").contains("✓ no jerk over 2")
  expect player.press(end + "+++\r").contains("has a jerk of 3 as it stops")
}

test "the known repair of each of the first shots can be typed in and shot" {
  var player = Player.new(each(1..=12))
  _ = player.find_the_knocks()
  puzzle = player.state.round.puzzle
  for joint in Joint.all {
    var nudges = List<Int>()
    for frame in puzzle.goal.first_open..frame_count {
      nudges.push(puzzle.known_repair.turn(joint, frame) - puzzle.knocked.turn(joint, frame))
    }

    _ = player.nudge_joint(joint, nudges)
  }

  expect player.press("").contains("Press Enter to shoot it.")
  expect player.press("\r").contains("still warm! ★★★") and player.state.is_playing
}

test "in the repair, Enter shoots during playback too" {
  var player = repaired_shot_14()
  expect player.press(" \r").contains("still warm! ★★★")
}

test "the next shot keeps only the stars and the number of ghosts" {
  var player = Player.new(1), fresh = Player.new(2)
  _ = player.press("g\rh")
  _ = player.accuse(:shoulder, 6)
  _ = player.nudge_joint(:shoulder, [-1; 10])
  wrapped = message(player.press("\r"))
  expect wrapped.contains("★☆☆") and wrapped.ends_with("It took 1 wrong guess and 1 hint.")

  (next, state) = (player.press(" zn"), player.state)
  expect next.contains("Shot 2:") and not state.is_playing and not state.is_close_up
  expect state.joint == :wrist and state.pinned.is_empty() and next.contains("2 before")
  expect next == fresh.press("g").replace("★ 0", "★ 1")
}

test "the highest shot is followed by the first" {
  var player = Player.new(Int.max_value())
  expect player.finish_by_hints().contains("★ 2") and player.press("n").contains("Shot 1:")
}
