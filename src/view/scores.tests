// The cost and stars of each call.
import /src/levels
import /src/testing/keys { escape }
import /src/testing/moves { call_to }
import /src/testing/player { Player }

test "each replay gives its cost and stars, and the heading has those of the best" {
  var player = Player.new()
  player.try_call(call_to(4, "0:51", 25, 5))
  expect player.score_line() == "Cost 150, no stars. A new best! The next star takes a win."
  expect player.heading().contains("☆☆☆")
  player.try_call(call_to(4, "0:10", 40, 45))
  expect player.score_line() == "Cost 675, one star. A new best! The next star takes 450 or less."
  player.try_call(call_to(3, "0:00", 40, 30))
  expect player.score_line() == "Cost 450, two stars. A new best! The next star takes 250 or less."
  player.try_call(call_to(3, "0:00", 45, 45))
  expect player.score_line().starts_with("Cost 450, two stars. Entry 3 stays best.")

  player.try_call(call_to(4, "0:10", 40, 45))
  player.press("r>{escape}")
  expect player.score_line()
    == "Cost 675, one star. Entry 3 stays best. The next star takes 250 or less."
  expect player.game.logbook().entries.size == 4 and player.heading().contains("★★☆")

  player.try_call(call_to(3, "0:00", 50, 55))
  expect player.score_line().starts_with("Cost 275, two stars. A new best!")
  player.try_call(call_to(3, "0:00", 50, 50))
  expect player.score_line() == "Cost 250, three stars. A new best!"
  player.try_call(call_to(3, "0:00", 50, 50))
  expect player.score_line() == "Cost 250, three stars. Entry 6 stays best."

  player.press("n")
  expect player.heading().contains("☆☆☆") and player.game.logbook().entries.is_empty()
  player.press("p")
  expect player.heading().contains("★★★") and player.game.logbook().entries.size == 6
}

test "a call is only entered once its replay finishes" {
  var player = Player.new()
  player.call(levels.all[0].solution)
  player.wait(124)
  expect player.game.logbook().entries.is_empty() and player.score_line() == "Cost 675."
  player.wait(1)
  expect player.game.logbook().entries.size == 1 and player.heading().contains("★☆☆")
}

test "a result says so if someone never reaches the summit" {
  var player = Player.new()
  player.try_call(call_to(24, "3:00", 10, 120))
  expect player.sees("Replay: 11 brought to a stop, still on the climb at 4:10")
  expect player.score_line() == "Cost 5400, no stars. A new best! The next star takes a win."
}

test "every level has a three-star call that can be made from the keyboard" {
  level_index = each(0..levels.all.size)
  (call, cost) = [
    (call_to(3, "0:00", 50, 50), 250),
    (call_to(11, "0:35", 45, 50), 500),
    (call_to(12, "0:40", 50, 50), 250),
    (call_to(8, "0:35", 35, 25), 500),
    (call_to(11, "0:45", 40, 50), 750),
  ][level_index]
  var player = Player.new(level_index)
  player.try_call(call)
  expect player.score_line() == "Cost {cost}, three stars. A new best!"
  expect player.heading().contains("★★★")
}
