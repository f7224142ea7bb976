// Looking through a shot: flipping, playback, ghosts, trails and close-ups.
import ../ink
import ../palette
import ./player { Player, down, end, home, left, right, up }

test "a shot opens on the last frame that was shot" {
  var player = Player.new(1)
  expect player.press("").contains("Shot 1: Up from the lap")
  expect player.press("").contains("  9 10  ·  ·")
  expect player.state.frame == 9
}

test "flipping moves the puppet, and stops at each end of what's shot" {
  var player = Player.new(1)
  last = player.press("")
  expect player.press(right) == last and player.press(left) != last
  _ = player.press(home + left)
  expect player.state.frame == 0 and player.press(end) == last
}

test "the arrows go around the joints" {
  var player = Player.new(1)
  expect player.press(up).contains("▸     └ elbow")
  expect player.press(down + down).contains("▸ waist")
}

test "Space plays the shot in a loop, until a frame is flipped" {
  var player = Player.new(1)
  _ = player.press(" ")
  for frame in [0, 1, 2] {
    player.wait_a_frame()
    expect player.state.frame == frame
  }

  _ = player.press(right)
  expect not player.state.is_playing and player.state.frame == 3
}

test "g goes through one ghost on each side, two and none" {
  var player = Player.new(1)
  _ = player.press(left.repeat(3))
  expect player.state.ghosts() == [5, 7]
  expect player.sees(palette.earlier) and player.sees(palette.later)
  expect player.press("g").contains("2 before") and player.state.ghosts() == [4, 8, 5, 7]
  expect player.press("g").contains("no ghosts")
  expect not player.sees(palette.earlier) and not player.sees(palette.later)
}

test "without color, frame 8's ghost doesn't look like frame 10's, and the legend tells them apart" {
  var player = Player.new(1)
  _ = player.press(left + each("z", ""))
  expect player.sees(palette.earlier) and player.sees(palette.later)
  expect ink.without_color(palette.earlier) != ink.without_color(palette.later)

  runs = player.look().runs().flat_map(row => row)
  expect runs.any(run => run.text.trim() == "─── 1 before" and run.style == palette.earlier)
  expect runs.any(run => run.text.trim() == "··· 1 after" and run.style == palette.later)
}

test "ghosts and trails don't give away frames that aren't shot" {
  var player = Player.new(1)
  expect player.state.ghosts() == [8] and player.state.trail(:wrist).size == 10
  _ = player.press(home)
  expect player.state.ghosts() == [1]
}

test "a pinned trail stays when another joint is chosen" {
  var player = Player.new(1)
  expect player.press("t" + up).contains("wrist ∴")
  expect player.sees(palette.trail) and player.sees(palette.pinned_trail)
  expect not player.press(down + "t" + up).contains("∴") and not player.sees(palette.pinned_trail)
}

test "a close-up of any trail numbers the current frame" {
  var player = Player.new(each(1..=4))
  _ = player.press("z" + home + right.repeat(6) + up.repeat(each(0..6)))
  stage_rows = player.look().runs()[1..18]
  expect stage_rows.any(row => row.any(run => run.style == palette.cursor and run.text == "7"))
}

test "the finished film plays without ghosts or trails, until it's paused" {
  var player = Player.new(1)
  _ = player.finish_by_hints()
  expect player.sees(palette.wood)
    and not player.sees(palette.trail)
    and not player.sees(palette.later)
  _ = player.press(" ")
  expect player.sees(palette.trail) and player.sees(palette.pinned_trail)
}
