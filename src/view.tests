// A Session runs the view with no terminal.
import ./testing/keys { down, end, escape, home, left, page_down, page_up, right, up }
import ./testing/moves { call_to, go_to, spot }
import ./testing/player { Player }
import ./traffic { Call }

test "a level opens with its briefing, on a truck that's standing still" {
  var player = Player.at_briefing()
  expect player.screen().contains("the patrol reports")
  player.press("\r")
  expect not player.screen().contains("the patrol reports")
  expect player.screen()
    .contains("1:48  ·  #24 Opal, loaded truck, radio on  ·  mile 12.3  ·  0 mph")
}

test "the arrows rewind and change driver, and stop at the ends" {
  var player = Player.new()
  player.press("{left}{left}{right}[{up}{up}{down}")
  expect player.game.cursor == Spot { driver: 22, second: 97 }
  player.press("{home}{left}{up.repeat(30)}")
  expect player.game.cursor == Spot { driver: 0, second: 0 }
  player.press("{end}]{down.repeat(30)}")
  expect player.game.cursor == Spot { driver: 23, second: 250 }
}

test "space plays and pauses, and starts again from the end" {
  var player = Player.new()
  player.press("{end} ")
  player.wait(5)
  player.press(" ")
  player.wait(5)
  expect player.game.cursor.second == 5
}

test "z shows a close-up around the cursor" {
  var player = Player.new()
  expect player.screen().contains("0:00")
  player.press("z")
  expect player.screen().contains("1:50") and not player.screen().contains("0:00")
}

test "n and p go around the levels" {
  var player = Player.new()
  player.press("p")
  expect player.screen().contains("Level 5 of 5: Miles Back")
  player.press("nn")
  expect player.screen().contains("Level 2 of 5: Three Radios")
}

test "t follows the braking one driver at a time, and b goes back" {
  var player = Player.new()
  player.press("t")
  expect player.game.cursor == Spot { driver: 23, second: 106 }
  expect player.screen()
    .contains("Slowed from 55 mph to a stop, because #23 Luis had slowed ahead.")
  player.press("tt")
  expect player.game.cursor == Spot { driver: 21, second: 102 } and player.screen().contains("◆")
  player.press("b")
  expect player.game.cursor == Spot { driver: 22, second: 104 }
  player.press("{home}b")
  expect player.game.cursor == Spot { driver: 22, second: 104 }
}

test "the bump is hidden until the trail reaches it" {
  var player = Player.new()
  player.press("t".repeat(22))
  expect not player.screen().contains("bump") and player.screen().contains("[ ] cause found")
  player.press("tt")
  expect player.screen().contains("┄bump") and player.screen().contains("[x] cause found")
  expect player.screen().contains("Found it! This stopped #24 Opal, 0.3 miles back, 1:01 later.")
  player.press("np")
  expect player.screen().contains("[x] cause found")
}

test "T follows the whole chain" {
  var player = Player.new()
  player.press("T")
  player.wait(100)
  expect player.game.cursor == Spot { driver: 1, second: 45 } and player.game.motion == :paused
}

test "a wave that stopped nobody isn't the cause" {
  var player = Player.new(2)
  player.press(up.repeat(26) + "t".repeat(10))
  expect player.game.state().cause == :bump and not player.game.progress().has_found_cause
  expect player.screen().contains("nobody on your trail stopped")
}

test "a driver who hasn't braked has nothing to trace" {
  var player = Player.new()
  player.press("{home}tTb")
  expect player.game.cursor == Spot { driver: 23, second: 0 } and player.game.trail is none
  expect player.screen().contains("nothing to trace")
}

test "every level can be won from the keyboard" {
  set_time_limit(120s)
  var player = Player.new()
  for level in levels.all {
    expect player.screen().contains("[ ] jam dissolved") and not player.game.has_won_every_level()
    player.call(level.solution)
    player.press("\r")
    expect player.screen().contains("[x] jam dissolved")
    expect player.screen().contains("Everyone keeps rolling")
    player.press("n\r")
  }

  expect player.game.has_won_every_level()
}

test "the README's walkthrough earns both marks on the first level, and none on the next" {
  var player = Player.new()
  player.press("T")
  player.wait(100)
  player.press("r{home}{down}{down}>>>>>>")
  expect player.screen().contains("#4 Dolly, at 0:00 ease off to 40 mph for 50 seconds")
  player.press("\r\r")
  expect player.screen().contains("[x] cause found [x] jam dissolved")
  player.press("n\r")
  expect player.screen().contains("[ ] cause found [ ] jam dissolved")
}

test "a replay plays from the start, and only then gives its result" {
  var player = Player.new()
  player.call(levels.all[0].solution)
  player.wait(10)
  expect player.game.cursor == Spot { driver: 3, second: 20 } and not player.game.has_won()
  expect player.screen().contains("\"#4 Dolly, at 0:10 ease off to 40 mph for 45 seconds.\"")
  player.wait(115)
  expect player.screen().contains("Replay: slowest 27 mph, all over the summit by 2:28")
  expect player.game.has_won()
}

test "a call that fails shows where, and can be changed or withdrawn" {
  var player = Player.new()
  late = Call { ..levels.all[0].solution, start: 60 }
  player.call(late)
  player.press("\r")
  expect player.game.state().speed == 0 and player.screen().contains("Someone got too slow")
  expect not player.game.has_won()

  player.press("r")
  expect player.game.drafted_call() == late and player.game.run().call is none
  player.press(escape)
  expect player.game.run().call == late
  player.press("x")
  expect player.screen().contains("No call: 11 brought to a stop, all over the summit by 3:47")
}

test "making everyone crawl doesn't win" {
  var player = Player.new()
  player.call(call_to(3, "0:00", 10, 120))
  player.press("\r")
  expect not player.game.has_won()
}

test "a driver with no radio can't be called, and the arrows skip such drivers" {
  var player = Player.new(1)
  player.press("r\r")
  expect player.screen().contains("This driver has no radio") and player.game.draft is not none
  player.press(up.repeat(5))
  expect player.game.cursor.driver == 10
}

test "nobody can be called while the radio is out of range" {
  var player = Player.new(3)
  player.call(Call { ..levels.all[3].solution, start: 29 })
  expect player.screen().contains("out of range until 0:30") and player.game.draft is not none
}

test "hints give away a winning call a piece at a time" {
  var player = Player.new()
  player.press("h\rh")
  expect player.screen().contains("Try #4 Dolly") and not player.screen().contains("at 0:10")
  player.press("hhh")
  expect player.screen().contains("at 0:10") and player.screen().contains("40 mph, for 45 seconds")
}

test "? lists the keys" {
  var player = Player.new()
  player.press("?")
  expect player.screen().contains("↑ ↓        pick the driver ahead or behind")
  expect player.screen().contains("l          open the logbook")
  player.press(escape)
  expect player.game.dialog is none
}

test "a screen of any size can be drawn" (columns: u8, rows: u8, is_close_up: Bool) {
  var player = Player.new()
  player.session.resize((Int(columns), Int(rows) % 60))
  if is_close_up { player.press("z") }
  expect player.screen().lines().size <= rows % 60
}

// Checks what has to hold on every screen, whatever was pressed to get there.
fn Player.check(edit self) {
  (level, run) = (@game.level(), @game.run())
  if run.call is some(call) {
    expect level.refusal(call.driver, call.start) is none
    expect levels.slowest_call <= call.speed <= levels.fastest_call
    expect levels.shortest_call <= call.seconds <= levels.longest_call
    expect words.score_line(@game, call).char_count() < 80
  }

  // A trail belongs to the run that's on the chart.
  if @game.trail is some(trail) { expect causes.chain_from(run, trail.links[0]) == trail.links }
  for line in [
    words.status(@game),
    words.story(@game),
    words.coaching(@game),
    words.outcome(@game),
  ] {
    expect line.char_count() < 80
  }
}

test "no keys break the game's rules, or win it without a call that meets the target" (
  choices: List<u8>,
  level: u8,
  begins_with_solution: Bool,
) {
  set_time_limit(120s)
  var player = Player.new(level % levels.all.size)
  if begins_with_solution { player.call(player.game.level().solution) }
  for choice in choices.first_items(60) {
    had_won = player.game.has_won()
    level_before = player.game.level_index
    events = player.session.active_events()
    player.session.send_event(events[choice % events.size])
    player.wait(1)
    if player.session.has_quit() { return }

    player.check()
    if player.game.level_index == level_before and player.game.has_won() and not had_won {
      expect player.game.run().call is not none and player.game.verdict() == :dissolved
    }
  }
}

test "the whole story of each level fits on a narrow screen" {
  var player = Player.new(each(0..levels.all.size))
  links = player.trace_from(player.game.cursor)
  for link in links {
    go_to(edit player.game, link)
    expect words.story(player.game).char_count() < 80
  }

  player.check()
  expect player.game.progress().has_found_cause
}

test "canceling a changed call doesn't leave the original's trail on the replay" {
  var player = Player.new()
  player.call(Call { ..levels.all[0].solution, start: 60 })
  player.press("\rttr{escape}")
  player.check()
}

test "a trail from a driver who is about to stop doesn't say that nobody on it stopped" {
  var player = Player.new()
  expect player.game.state().speed == 0
  player.press("[[T")
  player.wait(100)
  expect player.game.state().cause == :bump and not player.game.progress().has_found_cause
  expect words.coaching(player.game)
    == "This wave began here. To tie it to the jam, trace from a standstill."
}

test "the radio shows the cost of the draft" {
  var player = Player.new(4)
  player.press("r{end}")
  expect player.screen().contains("40 mph for 20 seconds.\" Cost 300.")
  player.press("-".repeat(6) + ">".repeat(20))
  expect player.screen().contains("at 14:20 ease off to 10 mph for 120 seconds.\" Cost 5400.")
}

test "no dialog or mode hides that the game isn't saving" {
  var player = Player.new(each(0..levels.all.size))
  for keys in ["np", "\r?", "\rhhh", "\rl", "\rr", "{up}\r", "\r"] {
    player.press(keys)
    expect player.screen().contains("not saving")
  }
}

fn Player.sees_bump(edit self) -> Bool { @screen().lines().any(row => row.ends_with("bump")) }
fn Player.has_found_cause(edit self) -> Bool { @heading().contains("[x] cause found") }

const own_call = "This wave began with your own call. Press r to change it."
const added_to = "This wave began at the bump, and your call added to it. Press r to change it."
const changed = "This trail ends at the bump, but your call changed the wave. Press r to retry."
const in_spite = "This wave began at the bump, in spite of your call. Press r to change it."

test "a bump that did almost nothing is one more link, and isn't revealed" {
  var player = Player.new(3)
  player.try_call(call_to(5, "0:30", 20, 45))
  expect player.game.cursor == spot(30, "2:08") and player.game.state().speed == 0

  player.press("t".repeat(23))
  expect player.game.cursor == spot(7, "1:16")
  expect player.sees("Slowed a little, to nurse the load over a speed bump.")
  expect player.sees("Link 24. Press t to see why they were slow already, or T to follow it all.")

  for link in [spot(7, "1:15"), spot(6, "1:14"), spot(5, "1:13")] {
    player.press("t")
    expect player.game.cursor == link
  }

  expect player.sees(own_call) and not player.sees_bump() and not player.has_found_cause()
}

test "a trail passes a bump that only finished what the call began" {
  var player = Player.new(2)
  player.try_call(call_to(11, "0:52", 30, 120))
  links = player.trace_from(spot(31, "2:13"))
  expect links.last_items(2) == [spot(11, "1:28"), spot(11, "1:27")]
  expect player.sees(own_call) and not player.sees_bump() and not player.has_found_cause()
}

test "a trail passes one truck at the bump, to end at another that began the wave" {
  var player = Player.new(3)
  player.try_call(call_to(7, "0:42", 40, 120))
  links = player.trace_from(spot(17, "1:41"))
  expect links.has(spot(7, "1:12")) and links.last() == spot(2, "0:51")
  expect player.sees(changed) and player.sees_bump() and not player.has_found_cause()
}

test "a trail passes a bump that took off 2.5 of 30 mph" {
  var player = Player.new(3)
  player.try_call(call_to(6, "0:33", 25, 95))
  links = player.trace_from(spot(30, "2:08"))
  expect links.has(spot(7, "1:16")) and links.last() == spot(6, "1:13")
  expect player.sees(own_call) and not player.sees_bump() and not player.has_found_cause()
}

test "a trail ends at a bump that took off 3.9 of 25 mph" {
  var player = Player.new()
  player.try_call(call_to(1, "0:15", 25, 70))
  expect player.trace_from(spot(14, "1:24")).last() == spot(2, "0:49")
  expect player.sees(changed) and player.sees_bump() and not player.has_found_cause()
}

test "of two jams in one replay, only the one that the call left alone finds the cause" {
  var player = Player.new()
  player.try_call(call_to(12, "1:30", 15, 95))
  expect player.trace_from(spot(22, "3:03")).last() == spot(2, "0:45")
  expect player.sees(changed) and player.sees_bump() and not player.has_found_cause()

  expect player.trace_from(spot(14, "1:26")).last() == spot(2, "0:45")
  expect player.sees(in_spite) and player.has_found_cause()
}

test "a second jam, behind a driver whom the call holds back, isn't in spite of the call" {
  set_time_limit(120s)
  (level_index, call, stop, origin) = each(
    (2, call_to(20, "1:58", 10, 55), spot(27, "3:10"), spot(11, "1:21")),
    (3, call_to(11, "1:12", 20, 95), spot(28, "3:58"), spot(2, "0:51")),
    (3, call_to(13, "1:42", 20, 80), spot(27, "3:49"), spot(2, "0:51")),
    (4, call_to(40, "3:30", 25, 120), spot(73, "6:32"), spot(7, "1:14")),
  )
  var player = Player.new(level_index)
  player.try_call(call)
  expect player.trace_from(stop).last() == origin
  expect player.sees(changed) and player.sees_bump() and not player.has_found_cause()
}

test "a wave can come in spite of a call, be added to by it, or begin with it" {
  (level_index, call, line) = each(
    (0, call_to(4, "1:00", 40, 45), in_spite),
    (0, call_to(4, "0:51", 25, 5), added_to),
    (1, call_to(11, "0:58", 20, 120), own_call),
  )
  var player = Player.new(level_index)
  player.try_call(call)
  _ = player.trace_from(player.game.cursor)
  expect player.sees(line)
  expect player.sees_bump() == (line != own_call) and player.has_found_cause() == (line == in_spite)
}

test "Page Up and Page Down move by ten drivers, and each is told as they are" {
  var player = Player.at_briefing()
  for (keys, driver, story) in [
    (" ", "#24 Opal", "Standing still, with no crash and no roadworks ahead."),
    (page_up, "#14 Pearl", "Regaining speed. This empty truck needs 9 seconds for each 10 mph."),
    (page_up.repeat(2), "#1 Walt", "Cruising."),
    (page_down, "#11 Earl", "Regaining speed. This loaded truck needs 20 seconds for each 10 mph."),
  ] {
    player.press(keys)
    expect player.screen().contains("1:48  ·  {driver},") and player.sees(story)
  }
}

test "the radio's keys work without Shift" {
  var player = Player.new()
  player.press("r=..,")
  expect player.sees(`Radio: "#24 Opal, at 1:48 ease off to 45 mph for 25 seconds." Cost 250.`)
  expect player.sees("The blue line is your plan. Start early, and hold it till the wave is gone.")
}

test "commands do nothing during a replay, and Space skips to its result" {
  var player = Player.new()
  player.press("r=..,\r")
  before = copy player.game
  for key in ["x", "n", "t", "r", "?", "h"] {
    player.press(key)
    expect player.game == before and player.screen().contains("Replay: on its way…")
  }

  player.press(" ")
  expect player.sees("Replay: 11 brought to a stop, all over the summit by 3:47")
  expect player.game.cursor == spot(14, "1:26")
}

test "off the end of the trail that found the cause, the player is told to use the radio" {
  var player = Player.new()
  _ = player.trace_from(player.game.cursor)
  player.press(right)
  expect player.screen().contains("0:46  ·  #2 Marge,")
  expect player.sees("Off the brakes, but still looking for a gear.")
  expect player.sees("Press r to radio a driver. One who eases off early leaves room for the wave.")
}

test "while drafting, Page Up and Page Down stop at the first and last drivers with radios" {
  var player = Player.new(1)
  player.press("r{page_up}")
  expect player.screen().contains(`Radio: "#11 Earl,`)
  player.press(page_down)
  expect player.screen().contains(`Radio: "#29 Kofi,`)
}
