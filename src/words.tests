import ./causes { Spot }
import ./driving { mph }
import ./levels
import ./testing/moves { after_replay, call_to, go_to, spot, trace_all }
import ./traffic { Run }

test "every braking step is told with its own cause, and no other step is" {
  var game = after_replay(call_to(4, "0:10", 40, 5))
  var told = Set<Cause>()
  for driver, track in copy game.run().tracks {
    for second, state in track {
      go_to(edit game, Spot { driver, second })
      line = story(game)
      expect line.starts_with("Slowed") == (second > 0 and state.speed < track[second - 1].speed)

      cause = state.cause else continue
      told.add(cause)

      // Drivers are numbered from 1 on the screen, so this is the number of the one ahead.
      expect line.contains("because #{driver} ") == (cause == :vehicle_ahead)
      expect line.contains("speed bump") == (cause == :bump)
      expect line.contains("on the radio") == (cause == :call)
    }
  }

  expect told == Set.of(Cause.all)
}

test "a call that's too heavy misses the deadline, and its wave is traced to it" {
  var game = after_replay(call_to(3, "0:00", 10, 120))
  expect outcome(game) == "Replay: slowest 6 mph, all over the summit by 4:00"
  expect coaching(game)
    == "Everyone kept rolling, but missed the deadline. Press r to change your call."

  trace_all(edit game)
  expect story(game) == "Slowed from 55 mph to 10 mph, as you asked on the radio."
  expect coaching(game) == "This wave began with your own call. Press r to change it."
  expect game.known_bump() is none and not game.progress().has_found_cause
}

test "a call that's too late leaves the jam, whose cause can be found on the replay" {
  var game = after_replay(call_to(4, "1:00", 40, 45))
  expect outcome(game) == "Replay: 11 brought to a stop, all over the summit by 3:47"

  trace_all(edit game)
  expect story(game) == "Slowed from 55 mph to 30 mph, to nurse the load over a speed bump."
  expect coaching(game).starts_with("This wave began at the bump, in spite of your call.")
  expect game.progress().has_found_cause
}

test "a replay that's a second past the deadline on the screen doesn't win" {
  game = after_replay(call_to(1, "0:00", 20, 120))
  expect target_line(game.level().target) == "nobody under 5 mph, all over the summit by 3:30"
  expect outcome(game) == "Replay: slowest 5 mph, all over the summit by 3:31"
  expect not game.has_won()
}

// The wave has already brought #4 down to 25.1 mph when this call takes off the last tenth.
const slight_call = call_to(4, "0:51", 25, 5)

test "a call isn't credited with the braking that came just before it" {
  var game = after_replay(slight_call)
  go_to(edit game, spot(4, "0:52"))
  expect story(game) == "Slowed from 55 mph to 25 mph, because #3 Otis had slowed ahead."
  go_to(edit game, spot(4, "0:53"))
  expect story(game) == "Slowed a little, as you asked on the radio."
}

// Picks any call that's made within 20 seconds of the wave reaching its driver, on any level.
data CloseCall { level: u8, driver: u8, start: u8, speed: u8, seconds: u8 }

fn CloseCall.replayed(self) -> Game {
  level_index = @level % levels.all.size
  original = Game.new(level_index)
  vehicles = original.level().road.vehicles
  radios = List.filled_by(vehicles.size, at => at).filter(at => vehicles[at].has_radio)
  driver = radios[@driver % radios.size]
  wave = original.run().tracks[driver].find_where(state => state.cause is not none) else 20
  call = Call {
    driver,
    start: max(wave - 20 + Int(@start) % 41, original.level().radio_from),
    speed: (10 + Int(@speed) % 9 * 5) * mph,
    seconds: 5 + Int(@seconds) % 24 * 5,
  }

  after_replay(call, level_index)
}

test "the speed that a sentence says was lost is what its own cause took off" (call: CloseCall) {
  set_time_limit(120s)
  var game = call.replayed(), lost = 0
  driver = game.run().call?.driver else panic("there's no call")
  track = copy game.run().tracks[driver]
  for second in 1..track.size {
    (before, now) = (track[second - 1], track[second])
    if now.cause != before.cause { lost = 0 }
    lost += before.speed - now.speed
    if now.cause is none { continue }

    go_to(edit game, Spot { driver, second })
    from = units.speed(now.speed + lost)
    is_slight = from == units.speed(now.speed)
    expect story(game).starts_with(if is_slight { "Slowed a little" } else { "Slowed from {from}" })
  }
}

test "a driver is holding the call's speed up to its last second, and the one behind isn't" {
  var game = after_replay(call_to(12, "1:30", 15, 95))
  go_to(edit game, spot(12, each("2:40", "3:05")))
  expect story(game) == "Holding 15 mph, as you asked on the radio."
  go_to(edit game, spot(13, "2:40"))
  expect story(game) == "Holding a steady speed."
  go_to(edit game, spot(12, "3:06"))
  expect story(game).starts_with("Regaining speed.")
}

// With no call, the bump holds the egg truck at 30 mph from 0:45 to 0:47.
test "a steady speed isn't put down to a call that hasn't begun, or that asks for another" {
  (start, speed, line) = each(
    ("0:46", 30, "Holding 30 mph, as you asked on the radio."),
    ("0:47", 30, "Holding a steady speed."),
    ("0:46", 35, "Holding a steady speed."),
  )
  var game = after_replay(call_to(2, start, speed, 5))
  go_to(edit game, spot(2, "0:47"))
  expect story(game) == line
}

// Traces from each stop, and from each driver's last braking, in a game that has no marks yet.
fn expect_each_trail_to_end_fairly(replayed: Game) {
  run = replayed.run()
  no_call = Run.new(run.road, none)
  for driver, track in run.tracks {
    last_braking = track.find_last_where(state => state.cause is not none)
    for second, state in track {
      if state.cause is none or (state.speed > 0 and second != last_braking) { continue }
      var game = copy replayed
      go_to(edit game, Spot { driver, second })
      trace_all(edit game)

      links = game.trail?.links else panic("there's no trail")
      states = links.map(link => run.tracks[link.driver][link.second])
      states_with_no_call = links.map(link => no_call.tracks[link.driver][link.second])
      is_at_bump = game.state().cause == :bump
      has_call = states.any(link => link.cause == :call)
      is_same = states.map(link => (link.position, link.speed))
        == states_with_no_call.map(link => (link.position, link.speed))

      line = coaching(game)
      expect line.contains("your own call") == not is_at_bump
      expect line.contains("your call added to it") == (is_at_bump and has_call)
      expect line.contains("your call changed the wave") == not (has_call or is_same)
      expect line.contains("in spite of your call") == (is_same and not has_call)
      expect game.progress().has_seen_bump == is_at_bump
      expect game.progress().has_found_cause
        == (line.contains("in spite of") and states.any(link => link.speed == 0))
    }
  }
}

test "a wave is only in spite of a call that made no difference to its trail" (call: CloseCall) {
  set_time_limit(120s)
  expect_each_trail_to_end_fairly(call.replayed())
}

test "a call that helped has changed the wave too" {
  level_index = each(0..levels.all.size)
  expect_each_trail_to_end_fairly(after_replay(levels.all[level_index].solution, level_index))
}

test "a jam that a call barely touched is traced through the call, to the bump" {
  var game = after_replay(slight_call)
  expect outcome(game) == "Replay: 11 brought to a stop, all over the summit by 3:47"

  trace_all(edit game)
  expect story(game) == "Slowed from 55 mph to 30 mph, to nurse the load over a speed bump."
  expect coaching(game)
    == "This wave began at the bump, and your call added to it. Press r to change it."

  game.retrace()
  game.retrace()
  expect game.cursor.driver == 3 and game.state().cause == :vehicle_ahead
  game.retrace()
  expect game.cursor.driver == 3 and game.state().cause == :call
  expect coaching(game)
    == "Link 11. Press t to see why they were slow already, or T to follow it all."
}

test "deepening the Red Herring's harmless wave into a standstill doesn't find the cause" {
  var game = after_replay(call_to(3, "0:26", 15, 120), 2)
  go_to(edit game, spot(16, "2:00"))
  expect game.state().speed == 0

  trace_all(edit game)
  expect game.cursor.driver == 1 and coaching(game).contains("your call added to it")
  expect game.known_bump() is not none and not game.progress().has_found_cause
}

test "what's said about stops at the end of a trail is true, wherever the trail began" {
  set_time_limit(120s)
  var game = Game.new(each(0..levels.all.size))
  tracks = copy game.run().tracks
  has_stopped = tracks.map(track => track.any(state => state.speed == 0))
  for driver, track in tracks.first_items(32) {
    for second, state in track {
      if state.cause is none { continue }
      go_to(edit game, Spot { driver, second })
      trace_all(edit game)

      line = coaching(game)
      links = game.trail?.links else panic("there's no trail")
      stopped = links.map(link => link.driver).filter(at => has_stopped[at])
      expect line.contains("nobody on your trail stopped") == stopped.is_empty()
      if line.starts_with("Found it!") {
        expect stopped.any(at => line.contains("This stopped {driver_name(at)},"))
      }
    }
  }
}

test "a call that's late for being too slight isn't told to ask for less" {
  slight = call_to(14, "1:00", 40, 30)
  expect after_replay(Call { ..slight, seconds: 25 }, 2).verdict() == :too_slow
  expect after_replay(Call { ..slight, seconds: 35 }, 2).verdict() == :dissolved
  expect coaching(after_replay(slight, 2))
    == "Everyone kept rolling, but missed the deadline. Press r to change your call."
}

test "the slightest and the heaviest late calls to a driver are told the same" {
  (level_index, slightest, heaviest) = each(
    (0, call_to(3, "0:00", 10, 65), call_to(3, "0:00", 10, 120)),
    (1, call_to(11, "0:00", 30, 35), call_to(11, "0:00", 30, 120)),
    (2, call_to(14, "1:00", 40, 30), call_to(14, "1:00", 30, 120)),
    (2, call_to(15, "1:04", 40, 30), call_to(15, "1:04", 20, 120)),
    (3, call_to(10, "0:30", 30, 50), call_to(10, "0:30", 30, 120)),
  )
  game = after_replay(each(slightest, heaviest), level_index)
  expect game.verdict() == :too_late
  expect coaching(game)
    == "Everyone kept rolling, but missed the deadline. Press r to change your call."
}
