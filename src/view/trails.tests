// Following a trail, first with no call and then in a replay.
import /src/causes { Spot }
import /src/testing/keys { home, right, up }
import /src/testing/moves { call_to, spot }
import /src/testing/player { Player }
import /src/words

fn Player.sees_bump(edit self) -> Bool { @screen().lines().any(row => row.ends_with("bump")) }
fn Player.has_found_cause(edit self) -> Bool { @heading().contains("[x] cause found") }

const own_call = "This wave began with your own call. Press r to change it."
const added_to = "This wave began at the bump, and your call added to it. Press r to change it."
const changed = "This trail ends at the bump, but your call changed the wave. Press r to retry."
const in_spite = "This wave began at the bump, in spite of your call. Press r to change it."

test "t follows the braking one driver at a time, and b goes back" {
  var player = Player.new()
  player.press("t")
  expect player.game.cursor == Spot { driver: 23, second: 106 }
  expect player.screen()
    .contains("Slowed from 55 mph to a stop, because #23 Luis had slowed ahead.")
  player.press("tt")
  expect player.game.cursor == Spot { driver: 21, second: 102 } and player.screen().contains("◆")
  player.press("b")
  expect player.game.cursor == Spot { driver: 22, second: 104 }
  player.press("{home}b")
  expect player.game.cursor == Spot { driver: 22, second: 104 }
}

test "T follows the whole chain" {
  var player = Player.new()
  player.press("T")
  player.wait(100)
  expect player.game.cursor == Spot { driver: 1, second: 45 } and player.game.motion == :paused
}

test "a driver who hasn't braked has nothing to trace" {
  var player = Player.new()
  player.press("{home}tTb")
  expect player.game.cursor == Spot { driver: 23, second: 0 } and player.game.trail is none
  expect player.screen().contains("nothing to trace")
}

test "the bump is hidden until the trail reaches it" {
  var player = Player.new()
  player.press("t".repeat(22))
  expect not player.screen().contains("bump") and player.screen().contains("[ ] cause found")
  player.press("tt")
  expect player.screen().contains("┄bump") and player.screen().contains("[x] cause found")
  expect player.screen().contains("Found it! This stopped #24 Opal, 0.3 miles back, 1:01 later.")
  player.press("np")
  expect player.screen().contains("[x] cause found")
}

test "off the end of the trail that found the cause, the player is told to use the radio" {
  var player = Player.new()
  _ = player.trace_from(player.game.cursor)
  player.press(right)
  expect player.screen().contains("0:46  ·  #2 Marge,")
  expect player.sees("Off the brakes, but still looking for a gear.")
  expect player.sees("Press r to radio a driver. One who eases off early leaves room for the wave.")
}

test "a wave that stopped nobody isn't the cause" {
  var player = Player.new(2)
  player.press(up.repeat(26) + "t".repeat(10))
  expect player.game.state().cause == :bump and not player.game.progress().has_found_cause
  expect player.screen().contains("nobody on your trail stopped")
}

test "a trail from a driver who is about to stop doesn't say that nobody on it stopped" {
  var player = Player.new()
  expect player.game.state().speed == 0
  player.press("[[T")
  player.wait(100)
  expect player.game.state().cause == :bump and not player.game.progress().has_found_cause
  expect words.coaching(player.game)
    == "This wave began here. To tie it to the jam, trace from a standstill."
}

test "a bump that did almost nothing is one more link, and isn't revealed" {
  var player = Player.new(3)
  player.try_call(call_to(5, "0:30", 20, 45))
  expect player.game.cursor == spot(30, "2:08") and player.game.state().speed == 0

  player.press("t".repeat(23))
  expect player.game.cursor == spot(7, "1:16")
  expect player.sees("Slowed a little, to nurse the load over a speed bump.")
  expect player.sees("Link 24. Press t to see why they were slow already, or T to follow it all.")

  for link in [spot(7, "1:15"), spot(6, "1:14"), spot(5, "1:13")] {
    player.press("t")
    expect player.game.cursor == link
  }

  expect player.sees(own_call) and not player.sees_bump() and not player.has_found_cause()
}

test "a trail passes a bump that only finished what the call began" {
  var player = Player.new(2)
  player.try_call(call_to(11, "0:52", 30, 120))
  links = player.trace_from(spot(31, "2:13"))
  expect links.last_items(2) == [spot(11, "1:28"), spot(11, "1:27")]
  expect player.sees(own_call) and not player.sees_bump() and not player.has_found_cause()
}

test "a trail passes one truck at the bump, to end at another that began the wave" {
  var player = Player.new(3)
  player.try_call(call_to(7, "0:42", 40, 120))
  links = player.trace_from(spot(17, "1:41"))
  expect links.has(spot(7, "1:12")) and links.last() == spot(2, "0:51")
  expect player.sees(changed) and player.sees_bump() and not player.has_found_cause()
}

test "a trail passes a bump that took off 2.5 of 30 mph" {
  var player = Player.new(3)
  player.try_call(call_to(6, "0:33", 25, 95))
  links = player.trace_from(spot(30, "2:08"))
  expect links.has(spot(7, "1:16")) and links.last() == spot(6, "1:13")
  expect player.sees(own_call) and not player.sees_bump() and not player.has_found_cause()
}

test "a trail ends at a bump that took off 3.9 of 25 mph" {
  var player = Player.new()
  player.try_call(call_to(1, "0:15", 25, 70))
  expect player.trace_from(spot(14, "1:24")).last() == spot(2, "0:49")
  expect player.sees(changed) and player.sees_bump() and not player.has_found_cause()
}

test "of two jams in one replay, only the one that the call left alone finds the cause" {
  var player = Player.new()
  player.try_call(call_to(12, "1:30", 15, 95))
  expect player.trace_from(spot(22, "3:03")).last() == spot(2, "0:45")
  expect player.sees(changed) and player.sees_bump() and not player.has_found_cause()

  expect player.trace_from(spot(14, "1:26")).last() == spot(2, "0:45")
  expect player.sees(in_spite) and player.has_found_cause()
}

test "a second jam, behind a driver whom the call holds back, isn't in spite of the call" {
  set_time_limit(120s)
  (level_index, call, stop, origin) = each(
    (2, call_to(20, "1:58", 10, 55), spot(27, "3:10"), spot(11, "1:21")),
    (3, call_to(11, "1:12", 20, 95), spot(28, "3:58"), spot(2, "0:51")),
    (3, call_to(13, "1:42", 20, 80), spot(27, "3:49"), spot(2, "0:51")),
    (4, call_to(40, "3:30", 25, 120), spot(73, "6:32"), spot(7, "1:14")),
  )
  var player = Player.new(level_index)
  player.try_call(call)
  expect player.trace_from(stop).last() == origin
  expect player.sees(changed) and player.sees_bump() and not player.has_found_cause()
}

test "a wave can come in spite of a call, be added to by it, or begin with it" {
  (level_index, call, line) = each(
    (0, call_to(4, "1:00", 40, 45), in_spite),
    (0, call_to(4, "0:51", 25, 5), added_to),
    (1, call_to(11, "0:58", 20, 120), own_call),
  )
  var player = Player.new(level_index)
  player.try_call(call)
  _ = player.trace_from(player.game.cursor)
  expect player.sees(line)
  expect player.sees_bump() == (line != own_call) and player.has_found_cause() == (line == in_spite)
}
