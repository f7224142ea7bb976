// Repairs that hit the table or the cup, and the advice about them.
import ../messages
import ../model_set
import ../retimings
import ../shots { ShotNumber }
import ./player { Player, left }
import ./readers { gives_both_ways_out, marked_frames }

test "a smooth repair that ends at the teacup is refused if it goes through the set" {
  (number, nudges, marked, solid) = each(
    (4600, [0, 1, 2, 2, 3, 2, 1], [17, 18], "table"),
    (442, [-1, 0, 1, 1, 2, 3, 1], [17], "table"),
    (2014, [0, 0, 1, 2, 2, 2, 1], [16, 17], "cup"),
  )

  var player = Player.new(number)
  _ = player.find_the_knocks()
  screen = player.nudge_joint(player.state.joint, nudges)
  expect screen.contains("✓ 0 mm from the cup") and screen.contains("✓ no jerk over 1")
  first = marked[0]
  expect screen.contains("✗ frame {first} hits {solid}") and marked_frames(screen) == marked
  expect screen.contains("but frame {first} hits the {solid}.") and not screen.contains("…")

  refused = player.press("\r")
  expect refused.contains("Not yet: frame {first} hits the {solid}.")
  expect refused.contains("Keep the arm and the fingertips' path clear:")
  expect gives_both_ways_out(refused, first, solid) and marked_frames(refused) == marked
  expect player.state.round.phase is :repairing and player.state.frame + 1 == first
}

test "a hand that clears the table is a wrap, and a refusal before it costs nothing" {
  var player = Player.new(4600)
  expect player.find_the_knocks().contains("The waist was knocked by -11 steps in frame 4.")
  _ = player.nudge_joint(:waist, [0, 1, 2, 2, 3, 2, 1])
  expect player.press("\r").contains("Not yet")
  _ = player.press("xx")
  screen = player.nudge_joint(:waist, [1, 1, 2, 2, 2, 2, 1])
  expect screen.count("✓") == 3 and not screen.contains("✗")
  expect player.press("\r").contains("still warm! ★★★")
}

test "a jerk or a miss is told of before a hit" {
  var player = Player.new(3)
  expect player.find_the_knocks().contains("The elbow was knocked by -12 steps in frame 7.")
  missed = player.press("\r")
  expect missed.contains("Not yet: the hand ends 41 mm from the teacup")
  jerked = player.press("--\r")
  expect jerked.contains("Not yet: the elbow has a jerk")
  expect missed.contains("hits table") and jerked.contains("hits table")
}

// No smooth timing of these totals is clear of the table.
test "the advice about shot 21's hit offers other joints, and they make a wrap" {
  var player = Player.new(21)
  _ = player.accuse(:waist, 7)
  _ = player.accuse(:wrist, 11)
  _ = player.nudge_joint(:elbow, [0, 1, 1, 2, 2, 2, 1])
  expect gives_both_ways_out(player.nudge_joint(:wrist, [0, 1, 2, 2, 3, 2, 1]), 14, "table")

  _ = player.press("xx")
  _ = player.nudge_joint(:chest, [1, 2, 3, 3, 3, 3, 1])
  _ = player.nudge_joint(:shoulder, [0, -1, -1, -2, -2, -2, -1])
  expect player.press("\r").contains("still warm! ★★★")
}

test "both ways out of a hit are given in shots 546 and 941, where timing isn't enough" {
  var player = Player.new(546)
  _ = player.accuse(:elbow, 3)
  _ = player.accuse(:chest, 10)
  expect gives_both_ways_out(player.nudge_joint(:chest, [1, 2, 3, 4, 3, 2, 1]), 16, "table")

  player = Player.new(941)
  _ = player.accuse(:chest, 6)
  _ = player.nudge_joint(:waist, [0, 1, 1, 1, 1, 1, 0])
  expect gives_both_ways_out(player.nudge_joint(:shoulder, [1, 1, 1, 1, 1, 1, 0]), 14, "cup")
}

// Returns how many of the repairs on a random walk hit something.
fn check_advice(number: ShotNumber, seed: Int) -> Int {
  var player = Player.new(number), hit_count = 0
  _ = player.find_the_knocks()
  while player.state.notice != :hint(:needless) { player.state.make(:ask_for_hint) }
  for retiming in retimings.wander(player.state.round, seed, tries: 200) {
    // These skip the keys, since drawing a screen for each would be slow.
    player.state.make(:choose_joint(Int(retiming.joint) - Int(player.state.joint)))
    for (at, steps) in retiming.nudges {
      player.state.make(:flip(at - player.state.frame))
      player.state.make(:nudge(steps))
    }

    (film, teacup) = (player.state.round.film, player.state.round.puzzle.goal.teacup)
    (frame, solid) = model_set.hits(film, teacup).first() else {
      expect messages.current(player.state).text.ends_with("Press Enter to shoot it.")
      continue
    }

    for keys in [left, "\r"] {
      expect gives_both_ways_out(player.press(keys), frame + 1, solid)
    }

    hit_count += 1
  }

  hit_count
}

test "a repair whose only flaw is a hit is given both ways out, before it's refused and after" {
  expect List.filled_by(30, at => check_advice(at + 1, at)).sum() >= 50
}

test "in any shot, a repair whose only flaw is a hit is given both ways out" (
  number: ShotNumber,
  seed: Int,
) {
  set_time_limit(120s)
  _ = check_advice(number, seed)
}
