test "there's nothing to finish unless a replay is playing" {
  var game = Game.new()
  if each(false, true) { game.open_radio() }
  before = copy game
  game.finish_replay()
  expect game == before
}
