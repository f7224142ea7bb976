// The help's two pages, and the keys that work in them.
import ./player { Player, escape, home, left, right }
import ./readers { allows_for_stalls }

test "the help fits the smallest screen, and keeps keys from the game" {
  var player = Player.new(1)
  game = player.press("")
  page = player.press("?" + left + "h")
  expect page.contains("How to play") and page.contains("to go back.") and not page.contains("…")
  expect page.contains("solid: the arm") and page.contains("a frame that hits.")
  expect page.contains("[      slide a joint's nudges earlier")
  expect page.contains("]      slide a joint's nudges later") and page.contains("q      quit")
  expect page.contains("x      clear every nudge (asks first)")
  expect page.contains("Enter  accuse when paused, or shoot")
  expect player.press(each("?", "\r", escape)) == game
}

test "the help's second page has aiming, jams and two knocks, and fits too" {
  var player = Player.new(1)
  game = player.press(home)
  first = player.press("?")
  page = player.press(right)
  expect [
    "3 left, 50 low", "A jammed joint.", "Two knocks.", "a second x", "only pauses", "to go back.",
  ].all(text => page.contains(text))
  expect first.contains("Press →") and not page.contains("…") and player.press(left) == first
  expect player.press(right + each("?", "\r", escape)) == game and player.press("?") == first
}

test "the help allows for stalls on both pages, and says where they come from" {
  var player = Player.new(1)
  pages = ["?", right].map(key => player.press(key).words().list().join(" "))
  expect pages.all(page => allows_for_stalls(page))
  expect pages[0].contains("A knock against the motion can make a trail stall.")
}

test "playback waits for the help, and the Enter that closes it isn't a guess" {
  var player = Player.new(1)
  player.go_to(:wrist, 2)
  game = player.press("")
  _ = player.press(" ?")
  player.session.advance(1s)
  expect player.press("\r") == game and player.state.frame == 2
  player.wait_a_frame()
  expect player.state.is_playing and player.state.frame == 3
}

test "q quits from the help too" {
  var player = Player.new(1)
  _ = player.press("?" + each("", right) + "q")
  expect player.session.has_quit()
}
