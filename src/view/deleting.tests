// Deleting entries from the logbook.
import /src/score
import /src/testing/keys { down, escape, up }
import /src/testing/moves { call_to }
import /src/testing/player { Player }

fn Player.costs(self) -> List<Int> { @game.logbook().entries.map(entry => score.cost(entry.call)) }

// Opens the logbook on the entry with this number.
fn Player.select(edit self, number: Size) {
  @press("l{up.repeat(@game.logbook().entries.size)}{down.repeat(number - 1)}")
  expect @selection().starts_with("{number} #")
}

// The third of these calls is the best, and the fifth is on the chart.
fn Player.with_five_calls() -> Player {
  var player = Player.new()
  player.try_call(call_to(4, "0:51", 25, 5))
  player.try_call(call_to(4, "0:10", 40, 45))
  player.try_call(call_to(3, "0:00", 50, 50))
  player.try_call(call_to(3, "0:00", 40, 30))
  player.try_call(call_to(3, "0:00", 50, 55))
  player
}

test "d does nothing in an empty logbook" {
  var player = Player.new()
  player.press("l")
  before = copy player.game
  player.press("d")
  expect player.game == before and player.screen().contains("The logbook is empty")
}

test "d does nothing outside the logbook" {
  var player = Player.with_five_calls()
  player.press(each("", "l{down}{escape}", "r", "r\r", "?", "h", "np"))
  before = copy player.game
  player.press("d")
  expect player.game == before and player.costs() == [150, 675, 250, 450, 275]
}

test "d deletes the selected entry and renumbers the rest, and a deleted call can be sent again" {
  var player = Player.with_five_calls()
  expect player.score_line().contains("Entry 3 stays best.")

  player.select(1)
  expect player.screen().contains("choose  enter put it on the chart  d delete  esc close")
  player.press("d")
  expect player.costs() == [675, 250, 450, 275]
  expect player.selection() == "1 #4 Dolly 0:10 40 mph 45 s 675 slowest 27 mph 2:28 ★☆☆"
  player.press(escape)
  expect player.score_line() == "Cost 275, two stars. Entry 2 stays best."
  expect player.screen().contains("2:26  ·  #24 Opal")

  player.select(4)
  player.press("d")
  expect player.costs() == [675, 250, 450] and player.selection().starts_with("3 #3 Otis")
  player.press(escape)
  expect player.screen().contains("No call: 11 brought to a stop, all over the summit by 3:47")

  player.try_call(call_to(4, "0:51", 25, 5))
  player.select(4)
  expect player.selection() == "4 #4 Dolly 0:51 25 mph 5 s 150 11 stopped 3:47 ☆☆☆"
}

test "deleting the call on the chart is like x, and deleting another leaves the chart alone" {
  var player = Player.with_five_calls(), twin = Player.with_five_calls()
  keys = each("", "tt", " ")
  player.press(keys)
  twin.press(keys)

  number = each(1, 5)
  player.select(number)
  player.press("d")
  player.press(escape)
  if number == 5 { twin.press("x") }
  expect player.game.run() == twin.game.run() and player.game.cursor == twin.game.cursor
  expect player.game.trail == twin.game.trail and player.game.motion == twin.game.motion
}

test "after a deletion, Enter puts the newly selected entry on the chart" {
  var player = Player.with_five_calls()
  player.select(1)
  player.press("d\r")
  expect player.score_line() == "Cost 675, one star. Entry 2 stays best."
  expect player.costs() == [675, 250, 450, 275]
}

test "a new best is still one after another entry is deleted" {
  var player = Player.new()
  player.try_call(call_to(4, "0:51", 25, 5))
  player.try_call(call_to(3, "0:00", 50, 50))
  player.press("l{up}d")
  player.press(escape)
  expect player.costs() == [250] and player.score_line() == "Cost 250, three stars. A new best!"
}

test "d keeps the best call, and says why until the selection moves" {
  var player = Player.with_five_calls()
  player.press(each("", "l\r"))
  before = copy player.game
  player.press("ldd")
  expect player.screen().contains("Your best call can't be deleted until another is as good.")
  expect player.selection().starts_with("3 #3 Otis")
  player.press(down)
  expect not player.screen().contains("can't be deleted")
  player.press(escape)
  expect player.game == before
}

test "holding d down leaves the best call, with its stars and its mark" {
  var player = Player.with_five_calls()
  player.select(1)
  player.press("dddd{down}dddd")
  expect player.costs() == [250]
  expect player.heading().contains("★★★") and player.heading().contains("[x] jam dissolved")
}

test "when the best call is deleted, the one that tied with it is best" {
  var player = Player.new()
  player.try_call(call_to(3, "0:00", 40, 30))
  player.try_call(call_to(4, "0:10", 40, 45))
  player.try_call(call_to(3, "0:00", 45, 45))
  player.press("ld")
  player.press(escape)
  expect player.costs() == [675, 450] and player.heading().contains("★★☆")
  expect player.score_line().starts_with("Cost 450, two stars. Entry 2 stays best.")
}
