import /src/testing/moves { call_to, play, trace_all }

// Wins the first level and finds its cause, and then takes a hint and misses on the second.
fn played_game() -> Game {
  var game = Game.new()
  trace_all(edit game)
  play(edit game, levels.all[0].solution)
  game.change_level(1)
  game.take_hint()
  play(edit game, Call { ..levels.all[1].solution, seconds: 5 })
  game
}

test "a restored game has all that was earned, and opens on its briefing with no call" {
  game = played_game()
  restored = Game.restore(game.saved()) else panic("it was refused")
  expect restored.progress_by_level == game.progress_by_level and restored.logbooks == game.logbooks
  expect restored.progress_by_level[0] == Progress { has_seen_bump: true, has_found_cause: true }
  expect restored.logbooks[0].is_won()
  expect restored.level_index == 1 and restored.dialog == :briefing
  expect restored.run().call is none
}

test "a call at the very end of a level is restored" {
  var game = Game.new()
  play(edit game, call_to(24, "4:10", 10, 120))
  expect Game.restore(game.saved())?.logbooks == game.logbooks
}

test "a winning call that's edited in the file no longer wins" {
  var kept = played_game().saved()
  kept.levels[0].calls[0].seconds = 5
  restored = Game.restore(kept) else panic("it was refused")
  expect restored.logbooks[0].stars() == 0 and not restored.logbooks[0].is_won()
}

test "a call that the player couldn't have entered is refused" {
  var kept = Game.new().saved()
  call = levels.all[3].solution
  kept.levels[3].calls = [call]
  expect Game.restore(kept) is not none
  kept.levels[3].calls.push(
    each(
      call,
      Call { ..call, driver: 30 },
      Call { ..call, start: 29 },
      Call { ..call, start: 291 },
      Call { ..call, speed: 55 * mph },
      Call { ..call, speed: 5 * mph },
      Call { ..call, speed: 49 * mph },
      Call { ..call, seconds: 0 },
      Call { ..call, seconds: 6 },
      Call { ..call, seconds: 125 },
    )
  )
  expect Game.restore(kept) is none
}

test "anything else that no game could have saved is refused" {
  var kept = played_game().saved()
  match each(0..6) {
    0 => kept.level_index = 5
    1 => kept.levels.truncate(4)
    2 => kept.levels.push(kept.levels[4])
    3 => kept.levels[0].hints_taken = 4
    4 => kept.levels[0].has_seen_bump = false
    else => kept.levels[1].calls[0].driver = 0  // This one has no radio.
  }

  expect Game.restore(kept) is none
}

// This call's trail can't earn either mark, but a file may have been given them for it.
test "a saved game opens with its marks, however they were earned" {
  blank = `{"has_seen_bump":false,"has_found_cause":false,"hints_taken":0,"calls":[]}`
  marked = `{"has_seen_bump":true,"has_found_cause":true,"hints_taken":0,`
    + `"calls":[{"driver":4,"start":30,"speed":200,"seconds":45}]}`
  file = `{"level_index":3,"levels":[` + "{blank},{blank},{blank},{marked},{blank}" + `]}`
  kept = saved.decode(file) else panic("it's damaged")
  restored = Game.restore(kept) else panic("it was refused")
  expect restored.progress() == Progress { has_seen_bump: true, has_found_cause: true }
  expect saved.encode(restored.saved()) == file.bytes
}
