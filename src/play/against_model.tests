// Plays the game and a ModelGame side by side, and compares them and the screen after every move.
import extra/tui { Frame }
import ../film { FrameIndex }
import ../model
import ../model_game { ModelGame }
import ../palette
import ../puppet { Joint }
import ../shots { ShotNumber }
import ./player { Player, left, right }
import ./readers { added_in, asks_to_clear, direction_shown, message, sheet_cell }

// The last four are runs of keys, which get a random player through the mystery and the repair.
type Action =
  | go_to(Joint, FrameIndex)
  | flip_back
  | flip_on
  | play
  | wait
  | nudge(Bool)
  | shifted_nudge(Bool)
  | slide(Bool)
  | clear
  | hint
  | enter
  | next_shot
  | look_closer
  | go_to_the_knock
  | accuse_the_last_knock
  | hint_until_repaired
  | shoot_by_hints

type Actions = List<Action> where it.size <= 24

// Takes the action in both games.
fn Player.act(edit self, edit game: ModelGame, action: Action) {
  match action {
    :go_to(joint, frame) => {
      @go_to(joint, frame)
      game.joint = joint
      game.flip_to(frame)
    }
    :flip_back => {
      _ = @press(left)
      game.flip_to(game.frame - 1)
    }
    :flip_on => {
      _ = @press(right)
      game.flip_to(game.frame + 1)
    }
    :play => {
      _ = @press(" ")
      game.is_playing = not game.is_playing
      game.withdraw()
    }
    :wait => {
      @wait_a_frame()
      game.tick()
    }
    :nudge(is_up) => {
      _ = @press(if is_up { "=" } else { "-" })
      game.nudge(if is_up { 1 } else { -1 })
    }
    :shifted_nudge(is_up) => {
      _ = @press(if is_up { "+" } else { "_" })
      game.nudge(if is_up { 1 } else { -1 })
    }
    :slide(is_later) => {
      _ = @press(if is_later { "]" } else { "[" })
      game.slide(if is_later { 1 } else { -1 })
    }
    :clear => {
      _ = @press("x")
      game.clear()
    }
    :hint => {
      _ = @press("h")
      game.hint()
    }
    :enter => {
      _ = @press("\r")
      game.enter()
    }
    :next_shot => {
      _ = @press("n")
      game.next_shot()
    }
    :look_closer => {
      _ = @press("zgt")
      game.withdraw()
    }
    :go_to_the_knock =>
      @act(edit game, :go_to(game.puzzle.knocks[0].joint, game.puzzle.knocks[0].frame))
    :accuse_the_last_knock => if game.unnamed().last() is some(knock) {
      for part in [Action.go_to(knock.joint, knock.frame), :enter] { @act(edit game, part) }
    }
    :hint_until_repaired => while game.phase is :repairing and not game.is_repaired() {
      @act(edit game, :hint)
    }
    :shoot_by_hints => for part in [Action.hint_until_repaired, :enter] { @act(edit game, part) }
  }
}

fn check_actions(number: ShotNumber, actions: [Action]) {
  var player = Player.new(number), game = ModelGame(number)
  for action in actions {
    player.act(edit game, action)
    (state, round) = (player.state, player.state.round)
    expect (state.number, state.joint, state.frame) == (game.number, game.joint, game.frame)
    expect (round.phase, state.is_playing) == (game.phase, game.is_playing)
    expect (round.wrong_guesses, round.hints) == (game.wrong_guesses, game.hints)
    expect round.film == game.film() and state.stars() == game.stars

    screen = player.look()
    check_sheet(screen, game)
    check_readouts(screen.text(), game)
  }
}

fn with_sign(steps: Int) -> Text {
  (if steps > 0 { "+" } else { "" }) + "{steps}"
}

// A cell has room for three characters.
fn fitted(take number: Text) -> Text {
  if number.size > 3 { "###" } else { number }
}

fn check_sheet(screen: Frame, game: ModelGame) {
  top = if game.phase is :finding { 20 } else { 17 }
  hits = game.hits()
  for frame in 0..20 {
    is_shot = frame < game.open or game.phase is :wrapped
    is_marked = game.phase is not :finding and hits.any(((at, _)) => at == frame)
    usual = if is_marked { palette.bad } else if is_shot { palette.shot } else { palette.plain }
    (number, style) = sheet_cell(screen, top, 0, frame)
    mark = if is_marked { "✗" } else { "" }
    expect number == if frame <= game.last_frame() { "{mark}{frame + 1}" } else { "·" }
    expect style == if frame == game.frame { palette.cursor } else { usual }
  }

  if game.phase is :finding { return }
  (film, joint, jolts) = (game.film(), game.joint, game.jolts())
  for frame in 0..=20 {
    if game.open <= frame < 20 {
      nudge = game.nudges[Int(joint)][frame]
      expect sheet_cell(screen, top, 1, frame).0
        == if nudge == 0 { "·" } else { fitted(with_sign(nudge)) }
    }

    turn = model_game.turn(film, joint, frame)
    expect sheet_cell(screen, top, 2, frame).0 == fitted(with_sign(turn))
    (jerk, style) = sheet_cell(screen, top, 3, frame)
    expect jerk == fitted("{(turn - model_game.turn(film, joint, frame - 1)).abs()}")
    expect (style == palette.alarm) == jolts.has((joint, frame))
  }
}

fn check_readouts(screen: Str, game: ModelGame) {
  poses = game.film().poses
  (now, before) =
    (poses[game.frame].limb(game.joint), poses[max(game.frame - 1, 0)].limb(game.joint))
  expect screen.contains("trail moved {model_game.whole_mm(now.tip, before.tip)} mm")
  expect screen.contains("★ {game.stars}")
  expect asks_to_clear(screen) == game.is_asking_to_clear
  expect added_in(screen) == game.added_in.map(frame => frame + 1)
  named = game.puzzle.knocks.filter(knock => game.is_named[Int(knock.joint)])
  expect screen.contains("{named.size} of 2 knocks found") == (model.knock_count(game.number) == 2)
  expect named.all(knock => screen.contains("{knock.joint.name} knocked {with_sign(knock.steps)}"))
  if game.phase is :finding {
    expect game.unnamed().all(knock => not screen.contains("{knock.joint.name} knocked"))
    expect not named.is_empty() or not screen.contains("knocked")
    for giveaway in ["from the cup", "jerk", "nudge", "hits", "✗", "jam"] {
      expect not screen.contains(giveaway)
    }

    return
  }

  for at, joint in Joint.all {
    expect screen.lines()[1 + at].contains("jammed") == game.is_jammed(joint)
  }

  // Nudges may be slid back, but a jammed knock can't be turned back.
  said = message(screen).replace("Sliding back", "")
  expect not (model.has_a_jam(game.number) and said.contains(" back"))
  gap = game.gap_mm()
  expect screen.contains("{if gap <= 3 { "✓" } else { "✗" }} {gap} mm from the cup")
  expect direction_shown(screen) == game.direction()
  verdict = if game.jolts().first() is some((joint, _)) { "✗ {joint.name}" } else { "✓ no" }
  expect screen.contains("{verdict} jerk over {game.limit}")
  expect screen.contains(match game.hits().first() {
    some((frame, solid)) => "✗ frame {frame + 1} hits {solid}"
    none => "✓ nothing is hit"
  })

  expect game.is_repaired() or not screen.contains("Press Enter to shoot it.")
}

test "the keys do what the model says" (number: ShotNumber, skips_ahead: Bool, actions: Actions) {
  set_time_limit(120s)
  opening: List<Action> = if skips_ahead {
    [:accuse_the_last_knock, :accuse_the_last_knock]
  } else {
    []
  }

  check_actions(number, opening + actions)
}

test "it takes a second Enter to accuse the frame that playback has reached" {
  stop_and_accuse: List<Action> = [:play, :wait, :enter, :enter]
  check_actions(1, [:go_to(:shoulder, 4)] + stop_and_accuse + stop_and_accuse + [:nudge(true)])
}

test "the hits that the open frames start with are hidden until the knock is found" {
  check_actions(3, [:flip_on, :go_to_the_knock, :enter, :enter])
}

test "the screen shows a jerk at the limit as fine, and one that's over it as too large" {
  (number, frame, is_up) = (each(1, 3), each(11, 15, 19), each(false, true))
  nudges = List.filled(4, Action.nudge(is_up))
  check_actions(number, [:go_to_the_knock, :enter, :go_to(:neck, frame)] + nudges)
}

test "a hand that's at the cup isn't enough, and nor is one that's a step short of it" {
  check_actions(1, [:go_to_the_knock, :enter] + List.filled(11, Action.nudge(false)))
}

test "the marks follow a hit as it's made, refused and mended" {
  nudges = List.filled_by(7, at => at).flat_map(at => {
    List.filled(1, Action.go_to(:waist, 13 + at))
      + List.filled([0, 0, 1, 2, 2, 2, 1][at], Action.nudge(true))
  })

  check_actions(2014, [:go_to_the_knock, :enter] + nudges + [:play, :enter, :hint, :shoot_by_hints])
}

test "slides follow the model to each end of the open frames, however many there are" {
  (number, is_later) = (each(1, 2, 6, 15), each(false, true))
  opening: List<Action> = [:accuse_the_last_knock, :accuse_the_last_knock, :hint_until_repaired]
  slides = List.filled(10, Action.slide(is_later)) + [:slide(not is_later)]
  playing: List<Action> = [:play, :wait, :slide(is_later)]
  check_actions(number, playing + opening + playing + slides + [:shoot_by_hints] + playing)
}

test "a whole game with mistakes, playback and a second shot follows the model" {
  check_actions(each(1, 2, 5, 9, 11, 25, Int.max_value()), [
    :enter,
    :hint,
    :hint,
    :hint,
    :hint,
    :enter,
    :go_to(:neck, 15),
    :nudge(true),
    :shifted_nudge(true),
    :shifted_nudge(true),
    :enter,
    :go_to(:wrist, 18),
    :shifted_nudge(false),
    :play,
    :wait,
    :wait,
    :nudge(false),
    :clear,
    :look_closer,
    :clear,
    :clear,
    :nudge(false),
    :shoot_by_hints,
    :nudge(true),
    :clear,
    :hint,
    :enter,
    :next_shot,
    :go_to_the_knock,
    :enter,
    :shoot_by_hints,
  ])
}

test "a game with two knocks follows the model, whichever is found first" {
  finding: List<Action> = each(
    [:hint, :accuse_the_last_knock, :enter, :go_to(:neck, 19), :enter, :hint, :enter],
    [:hint, :hint, :hint, :enter, :enter, :hint, :play, :wait, :hint, :enter],
  )

  check_actions(each(12, 15, 18, 21), finding + [:nudge(true), :enter, :shoot_by_hints, :next_shot])
}
