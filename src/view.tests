// What has to hold on every screen. The tests of each subject are in src/view/.
import ./testing/keys { up }
import ./testing/moves { go_to }
import ./testing/player { Player }

test "a screen of any size can be drawn" (columns: u8, rows: u8, is_close_up: Bool) {
  var player = Player.new()
  player.session.resize((Int(columns), Int(rows) % 60))
  if is_close_up { player.press("z") }
  expect player.screen().lines().size <= rows % 60
}

test "no keys break the game's rules, or win it without a call that meets the target" (
  choices: List<u8>,
  level: u8,
  begins_with_solution: Bool,
) {
  set_time_limit(120s)
  var player = Player.new(level % levels.all.size)
  if begins_with_solution { player.call(player.game.level().solution) }
  for choice in choices.first_items(60) {
    had_won = player.game.has_won()
    level_before = player.game.level_index
    events = player.session.active_events()
    player.session.send_event(events[choice % events.size])
    player.wait(1)
    if player.session.has_quit() { return }

    player.check()
    if player.game.level_index == level_before and player.game.has_won() and not had_won {
      expect player.game.run().call is not none and player.game.verdict() == :dissolved
    }
  }
}

test "the whole story of each level fits on a narrow screen" {
  var player = Player.new(each(0..levels.all.size))
  links = player.trace_from(player.game.cursor)
  for link in links {
    go_to(edit player.game, link)
    expect words.story(player.game).char_count() < 80
  }

  player.check()
  expect player.game.progress().has_found_cause
}

test "no dialog or mode hides that the game isn't saving" {
  var player = Player.new(each(0..levels.all.size))
  for keys in ["np", "\r?", "\rhhh", "\rl", "\rr", "{up}\r", "\r"] {
    player.press(keys)
    expect player.screen().contains("not saving")
  }
}
