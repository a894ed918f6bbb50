// Drafting a call, replaying it, and winning by it.
import /src/causes { Spot }
import /src/levels
import /src/testing/keys { down, end, escape, home, page_down, page_up, up }
import /src/testing/moves { call_to, spot }
import /src/testing/player { Player }
import /src/traffic { Call }

test "the radio's keys work without Shift" {
  var player = Player.new()
  player.press("r=..,")
  expect player.sees(`Radio: "#24 Opal, at 1:48 ease off to 45 mph for 25 seconds." Cost 250.`)
  expect player.sees("The blue line is your plan. Start early, and hold it till the wave is gone.")
}

test "the radio shows the cost of the draft" {
  var player = Player.new(4)
  player.press("r{end}")
  expect player.screen().contains("40 mph for 20 seconds.\" Cost 300.")
  player.press("-".repeat(6) + ">".repeat(20))
  expect player.screen().contains("at 14:20 ease off to 10 mph for 120 seconds.\" Cost 5400.")
}

test "a driver with no radio can't be called, and the arrows skip such drivers" {
  var player = Player.new(1)
  player.press("r\r")
  expect player.screen().contains("This driver has no radio") and player.game.draft is not none
  player.press(up.repeat(5))
  expect player.game.cursor.driver == 10
}

test "while drafting, Page Up and Page Down stop at the first and last drivers with radios" {
  var player = Player.new(1)
  player.press("r{page_up}")
  expect player.screen().contains(`Radio: "#11 Earl,`)
  player.press(page_down)
  expect player.screen().contains(`Radio: "#29 Kofi,`)
}

test "nobody can be called while the radio is out of range" {
  var player = Player.new(3)
  player.call(Call { ..levels.all[3].solution, start: 29 })
  expect player.screen().contains("out of range until 0:30") and player.game.draft is not none
}

test "a replay plays from the start, and only then gives its result" {
  var player = Player.new()
  player.call(levels.all[0].solution)
  player.wait(10)
  expect player.game.cursor == Spot { driver: 3, second: 20 } and not player.game.has_won()
  expect player.screen().contains("\"#4 Dolly, at 0:10 ease off to 40 mph for 45 seconds.\"")
  player.wait(115)
  expect player.screen().contains("Replay: slowest 27 mph, all over the summit by 2:28")
  expect player.game.has_won()
}

test "commands do nothing during a replay, and Space skips to its result" {
  var player = Player.new()
  player.press("r=..,\r")
  before = copy player.game
  for key in ["x", "n", "t", "r", "?", "h"] {
    player.press(key)
    expect player.game == before and player.screen().contains("Replay: on its way…")
  }

  player.press(" ")
  expect player.sees("Replay: 11 brought to a stop, all over the summit by 3:47")
  expect player.game.cursor == spot(14, "1:26")
}

test "a call that fails shows where, and can be changed or withdrawn" {
  var player = Player.new()
  late = Call { ..levels.all[0].solution, start: 60 }
  player.call(late)
  player.press("\r")
  expect player.game.state().speed == 0 and player.screen().contains("Someone got too slow")
  expect not player.game.has_won()

  player.press("r")
  expect player.game.drafted_call() == late and player.game.run().call is none
  player.press(escape)
  expect player.game.run().call == late
  player.press("x")
  expect player.screen().contains("No call: 11 brought to a stop, all over the summit by 3:47")
}

test "canceling a changed call doesn't leave the original's trail on the replay" {
  var player = Player.new()
  player.call(Call { ..levels.all[0].solution, start: 60 })
  player.press("\rttr{escape}")
  player.check()
}

test "making everyone crawl doesn't win" {
  var player = Player.new()
  player.call(call_to(3, "0:00", 10, 120))
  player.press("\r")
  expect not player.game.has_won()
}

test "every level can be won from the keyboard" {
  set_time_limit(120s)
  var player = Player.new()
  for level in levels.all {
    expect player.screen().contains("[ ] jam dissolved") and not player.game.has_won_every_level()
    player.call(level.solution)
    player.press("\r")
    expect player.screen().contains("[x] jam dissolved")
    expect player.screen().contains("Everyone keeps rolling")
    player.press("n\r")
  }

  expect player.game.has_won_every_level()
}

test "the README's walkthrough earns both marks on the first level, and none on the next" {
  var player = Player.new()
  expect player.screen().contains("#24 Opal") and player.screen().contains("Standing still")
  player.press("t")
  expect player.screen().contains("because #23 Luis had slowed ahead")
  player.press("T")
  player.wait(100)
  expect player.screen().contains("Found it!") and player.screen().contains("egg truck")
  player.press("r{home}{down}{down}>>>>>>")
  expect player.screen().contains("#4 Dolly, at 0:00 ease off to 40 mph for 50 seconds")
  player.press("\r\r")
  expect player.screen().contains("Everyone keeps rolling!")
  expect player.score_line().starts_with("Cost 750, one star.")
  expect player.screen().contains("[x] cause found [x] jam dissolved")
  player.press("n\r")
  expect player.screen().contains("[ ] cause found [ ] jam dissolved")
}
