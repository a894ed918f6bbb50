// Plays a game with no screen. Drivers, times and speeds are written as the player sees them.
import /src/causes { Spot }
import /src/driving { mph }
import /src/game { Game }
import /src/levels
import /src/traffic { Call }

// The driver with this number, at a time such as "1:48".
pub fn spot(number: Size, time: Str) -> Spot {
  [minutes, seconds] =
    time.split(':').filter_map(digits => digits.to_int()) else panic("not a time")
  Spot { driver: number - 1, second: minutes * 60 + seconds }
}

pub fn call_to(number: Size, start: Str, miles_an_hour: Int, seconds: Size) -> Call {
  from = spot(number, start)
  Call { driver: from.driver, start: from.second, speed: miles_an_hour * mph, seconds }
}

expect call_to(12, "1:30", 15, 95) == Call { driver: 11, start: 90, speed: 150, seconds: 95 }

pub fn go_to(edit game: Game, to: Spot) {
  game.move_driver(to.driver - game.cursor.driver)
  game.move_time(to.second - game.cursor.second)
}

// Lets a trail that's being traced run to its end.
pub fn finish_tracing(edit game: Game) {
  while game.motion == :tracing { game.tick() }
}

pub fn trace_all(edit game: Game) {
  game.follow_to_origin()
  finish_tracing(edit game)
}

// Sends this call, and skips to its result.
pub fn play(edit game: Game, call: Call) {
  game.withdraw_call()
  go_to(edit game, Spot { driver: call.driver, second: call.start })
  game.open_radio()
  draft = game.draft else panic("the radio didn't open")
  game.adjust_draft(
    speed_steps: (call.speed - draft.speed) / levels.speed_step,
    seconds_steps: (call.seconds - draft.seconds) / levels.seconds_step,
  )
  game.send_call()
  game.finish_replay()
  expect game.run().call == call
}

// A new game, just after the replay of this call.
pub fn after_replay(call: Call, level_index: Size = 0) -> Game {
  var game = Game.new(level_index)
  play(edit game, call)
  game
}
