// What a game saves, and how it's checked and restored.
part of game

spec fn is_sound(level_index: Int, level: SavedLevel) -> Bool {
  level.hints_taken <= hint_count
    and (level.has_seen_bump or not level.has_found_cause)
    and logbook.can_hold(level_index, level.calls)
}

spec fn describes(level: SavedLevel, progress: Progress, book: Logbook) -> Bool {
  level.has_seen_bump == progress.has_seen_bump
    and level.has_found_cause == progress.has_found_cause
    and level.hints_taken == progress.hints_taken
    and logbook.has_calls(book, level.calls)
}

// Opens on the saved level's briefing. Returns none if no game could have saved this.
pub fn Game.restore(kept: SavedGame) -> Game? {
  claim (result is not none)
    == (kept.level_index < levels.all.size
      and kept.levels.size == levels.all.size
      and every index, level in kept.levels { is_sound(index, level) })

  claim if result is some(game) {
    game.level_index == kept.level_index
      and game.dialog == :briefing
      and game.replay is none
      and every index, level in kept.levels {
        describes(level, game.progress_by_level[index], game.logbooks[index])
      }
  }

  if kept.level_index >= levels.all.size or kept.levels.size != levels.all.size { return none }

  var progress_by_level = List<Progress>(), logbooks = List<Logbook>()
  for index, level in kept.levels {
    if level.hints_taken > hint_count { return none }
    if level.has_found_cause and not level.has_seen_bump { return none }

    logbooks.push(try Logbook.restore(index, level.calls))
    progress_by_level.push(Progress {
      has_seen_bump: level.has_seen_bump,
      has_found_cause: level.has_found_cause,
      hints_taken: level.hints_taken,
    })
  }

  Game { ..Game.new(kept.level_index), progress_by_level, logbooks }
}

pub fn Game.saved(self) -> SavedGame {
  claim result.level_index == @level_index and result.levels.size == levels.all.size
  claim every index, level in result.levels {
    is_sound(index, level) and describes(level, @progress_by_level[index], @logbooks[index])
  }

  SavedGame {
    level_index: @level_index,
    levels: List.filled_by(
      levels.all.size,
      index => saved_level(@progress_by_level[index], @logbooks[index]),
    ),
  }
}

fn saved_level(progress: Progress, book: Logbook) -> SavedLevel {
  SavedLevel {
    has_seen_bump: progress.has_seen_bump,
    has_found_cause: progress.has_found_cause,
    hints_taken: progress.hints_taken,
    calls: book.calls(),
  }
}

// What a game saves is never refused, and brings back all of its marks, hints and entries.
pub proof fn coming_back_loses_nothing(game: Game) {
  claim if game.saved() returns kept and Game.restore(kept) returns loaded {
    loaded is some(restored)
      and restored.level_index == game.level_index
      and restored.progress_by_level == game.progress_by_level
      and restored.logbooks == game.logbooks
  }

  if game.saved() returns kept and Game.restore(kept) returns some(restored) {
    prove every index in 0..levels.all.size { restored.logbooks[index] == game.logbooks[index] }
  }
}
