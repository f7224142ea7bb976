// Accusing a joint, with one knock or two, and the advice on what to look for.
import ../film { FrameIndex }
import ../model
import ../puppet { Joint }
import ../shots { ShotNumber }
import ./player { Player, down, end, every_key, repaired_shot_14 }
import ./readers { allows_for_stalls, message }

test "each wrong guess is explained, and the right one opens the rest of the shot" {
  var player = Player.new(1)
  expect player.press("\r").contains("The wrist is innocent. It was only carried")
  expect player.press(down + "\r").contains("The waist is innocent. Its trail never jumps.")
  player.go_to(:shoulder, 0)
  expect player.press("\r").contains("It was the shoulder, but not in frame 1.")

  screen = player.find_the_knocks()
  expect screen.contains("Found it! The shoulder was knocked by +10 steps in frame 7.")
  expect screen.contains("19  20") and player.state.frame == 10
}

test "shot 14 has one knock, which is turned back" {
  var player = Player.new(14)
  expect not player.press("").contains("knocks")
    and player.accuse(:elbow, 4).contains("turn it back")

  player = repaired_shot_14()
  expect player.press("\r").contains("still warm! ★★★")
}

// In shot 12, the chest is knocked by +11 in frame 6, and the wrist by -12 in frame 10.
test "two knocks are announced, found one at a time and both turned back" {
  var player = Player.new(12)
  opening = player.press("")
  expect opening.contains("There were two knocks.") and opening.contains("0 of 2 knocks found")
  expect player.accuse(:wrist, 9).contains("-12 steps in frame 10. That's one of two.")
  one_found = player.press(end)
  expect one_found.contains("1 of 2 knocks found") and one_found.contains("wrist knocked -12")
  expect player.state.frame == 12 and one_found.contains("13  ·") and not one_found.contains("jerk")
  expect player.accuse(:wrist, 9).contains("in frame 10 is already found")

  both = player.accuse(:chest, 5)
  expect message(both).contains("Now turn both joints back")
    and both.contains("2 of 2 knocks found")
  expect both.contains("wrist knocked -12") and both.contains("chest knocked +11")
  expect both.contains("no jerk over 1") and both.lines()[16].contains("hit")
  _ = player.nudge_joint(:chest, [-1, -1, -2, -2, -2, -2, -1])
  _ = player.nudge_joint(:wrist, [1, 2, 2, 2, 2, 2, 1])
  expect player.press("\r").contains("still warm! ★★★")
}

test "the later knock's joint isn't called innocent, and hints take the knocks in turn" {
  var player = Player.new(12)
  wrong = player.accuse(:wrist, 5)
  expect wrong.contains("It was the wrist, but not in frame 6.") and not wrong.contains("innocent")
  expect not wrong.contains("first frame") and player.state.round.wrong_guesses == 1

  player.go_to(:neck, 0)
  expect player.press("h").contains("just before frame 6.") and player.state.joint == :neck
  expect player.press("h").contains("it was the chest, in frame 6.")
  expect player.press("\rh").contains("just before frame 10.") and player.state.joint == :chest
  expect player.press("h").contains("it was the wrist, in frame 10.")
}

test "only finding the last knock ends a close-up and pins the wrist's trail" {
  var zoomed = Player.new(12), wide = Player.new(12)
  zoomed.go_to(:chest, 5)
  expect zoomed.press("z\r").contains("1 of 2 knocks found")
  expect zoomed.state.is_close_up and zoomed.state.pinned.is_empty()

  both = zoomed.accuse(:wrist, 9)
  expect not zoomed.state.is_close_up and zoomed.state.frame == 13 and both.contains("wrist ∴")
  _ = wide.accuse(:chest, 5)
  expect both == wide.accuse(:wrist, 9)
}

test "Enter during playback only pauses the film, whichever frame is showing" {
  var player = Player.new(1)
  frame = each(0..10)
  player.go_to(:shoulder, 9)
  opening = message(player.press(" "))
  for _ in 0..=frame { player.wait_a_frame() }

  expect message(player.press("\r")) == opening
  expect not player.state.is_playing and player.state.frame == frame
  expect player.accuse(:shoulder, 6).contains("Found it!") and player.state.round.wrong_guesses == 0
}

test "no key during playback counts as a guess, on a knock or off it" {
  var player = Player.new(each(1, 12))
  knock = player.state.round.puzzle.knocks[0]
  player.go_to(knock.joint, knock.frame + each(0, 1))
  _ = player.press(" " + each(every_key))
  expect player.state.round.found.is_empty() and player.state.round.wrong_guesses == 0
}

// The wrist's trail moves 15, 2 and 18 mm in frames 4 to 6.
test "shot 497's knock is a stall, which its opening message allows for just as shot 1's does" {
  var player = Player.new(497), first = Player.new(1)
  opening = message(player.press(""))
  expect opening.contains("jumps or stalls") and opening == message(first.press(""))
  expect player.accuse(:wrist, 5).contains("It was the wrist, but not in frame 6.")
  player.go_to(:wrist, 4)
  expect player.press("").contains("trail moved 2 mm") and player.press("\r").contains("Found it!")
}

test "with shot 78's two knocks, the opening message and a wrong frame's verdict allow for a stall" {
  var player = Player.new(78)
  expect message(player.press("")).contains("jumps or stalls")
  wrong = message(player.accuse(:wrist, 7))
  expect wrong.contains("but not in frame 8.") and wrong.ends_with("jumps or stalls.")
  expect player.accuse(:wrist, 6).contains("Found it!")
}

type Guesses = List<(Joint, FrameIndex)> where it.size <= 8

test "in any shot, whatever says to look for a jump says that a stall counts too" (
  number: ShotNumber,
  guesses: Guesses,
) {
  set_time_limit(120s)
  var player = Player.new(number)
  var usual = Player.new(if model.knock_count(number) == 1 { 1 } else { 12 })
  opening = message(player.press(""))
  expect allows_for_stalls(opening) and opening.ends_with("press Enter.")
  expect opening == message(usual.press(""))

  for (joint, frame) in guesses {
    for said in [message(player.accuse(joint, frame)), message(player.press("h"))] {
      expect allows_for_stalls(said)
    }
  }
}
