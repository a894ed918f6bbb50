// Reading the logbook, and putting an entry back on the chart.
import /src/causes { Spot }
import /src/testing/keys { down, escape, page_down, page_up, right, up }
import /src/testing/moves { call_to }
import /src/testing/player { Player }

test "an empty logbook says so, and gives the result with no call and the costs for stars" {
  var player = Player.new()
  before = copy player.game
  player.press("l{down}{page_down}")
  expect player.screen().contains("The logbook is empty")
  expect player.screen().contains("│ No call: 11 brought to a stop, all over the summit by 3:47")
  expect player.screen().contains("costs 450 or less, and three for 250 or less.")
  player.press(each(escape, "\r"))
  expect player.game == before
}

test "the logbook opens on the best call, and Esc changes nothing" {
  var player = Player.new()
  player.try_call(call_to(4, "0:51", 25, 5))
  player.try_call(call_to(3, "0:00", 40, 30))
  player.try_call(call_to(4, "0:10", 40, 45))
  player.press("t")
  before = copy player.game

  player.press("l")
  expect player.screen().contains("No call: 11 brought to a stop")
  expect player.selection() == "2 #3 Otis 0:00 40 mph 30 s 450 slowest 30 mph 2:26 ★★☆ best"
  player.press(down.repeat(3))
  expect player.selection() == "3 #4 Dolly 0:10 40 mph 45 s 675 slowest 27 mph 2:28 ★☆☆"
  player.press(up.repeat(3))
  expect player.selection() == "1 #4 Dolly 0:51 25 mph 5 s 150 11 stopped 3:47 ☆☆☆"
  player.press(escape)
  expect player.game == before
}

test "a long logbook scrolls, with nothing cut off" {
  var player = Player.new()
  player.try_call(call_to(3, "0:00", 50, 50))
  player.press("r{right}\r\r".repeat(39) + "l")
  expect player.selection().starts_with("1 #3 Otis 0:00")
  player.press(page_down)
  expect player.selection().starts_with("12 #3 Otis 0:11")
  player.press(page_down.repeat(3))
  expect player.selection().starts_with("40 #3 Otis 0:39") and not player.screen().contains("best")
  player.press(page_up.repeat(4))
  expect player.selection().ends_with("★★★ best") and not player.screen().contains("…")
}

test "Enter puts an entry on the chart, to be traced or changed" {
  var player = Player.new()
  player.try_call(call_to(4, "0:51", 25, 5))
  player.try_call(call_to(3, "0:00", 50, 50))
  player.press(each("", "t", "x", " ", "np\r") + "l{up}\r")
  expect player.screen().contains("Replay: 11 brought to a stop")
  expect player.score_line() == "Cost 150, no stars. Entry 2 stays best."
  expect player.game.cursor == Spot { driver: 13, second: 86 }
  expect player.game.trail is none and player.game.motion == :paused

  player.press("T")
  player.wait(100)
  expect player.screen().contains("This wave began at the bump, and your call added to it.")
  player.press("r")
  expect player.screen().contains("#4 Dolly, at 0:51 ease off to 25 mph for 5 seconds")
  expect player.heading().contains("★★★") and player.game.logbook().entries.size == 2
}

test "l does nothing while drafting, replaying or in another dialog" {
  var player = Player.new()
  player.press(each("r", "r\r", "?", "h", "n"))
  before = copy player.game
  player.press("l")
  expect player.game == before
}
