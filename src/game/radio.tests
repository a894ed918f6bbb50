test "there's nothing to finish unless a replay is playing" {
  var game = Game.new()
  if each(false, true) { game.open_radio() }
  before = copy game
  game.finish_replay()
  expect game == before
}

test "the radio reaches every speed and length of call, and stops at the ends" {
  var game = Game.new(), speeds = List<Int>(), lengths = List<Int>()
  game.open_radio()
  game.adjust_draft(speed_steps: -100, seconds_steps: -100)
  for _ in 0..30 {
    call = game.drafted_call() else panic("the radio closed")
    speeds.push(call.speed)
    lengths.push(call.seconds)
    game.adjust_draft(speed_steps: 1, seconds_steps: 1)
  }

  expect speeds == List.filled_by(30, presses => min(10 + 5 * presses, 50) * mph)
  expect lengths == List.filled_by(30, presses => min(5 + 5 * presses, 120))
}

test "a trail that's traced while changing a call isn't left on the replay" {
  var game = Game.new()
  game.open_radio()
  game.move_driver(-20)
  game.move_time(-100)
  game.send_call()
  game.finish_replay()

  game.open_radio()
  game.move_time(200)
  game.move_driver(30)
  game.follow_cause()
  expect game.trail is not none and game.run().call is none
  game.close_radio()
  expect game.trail is none and game.run().call is not none
}

test "canceling a first call keeps the trail" {
  var game = Game.new()
  game.follow_cause()
  before = copy game
  game.open_radio()
  game.close_radio()
  expect game == before and game.trail is not none
}
