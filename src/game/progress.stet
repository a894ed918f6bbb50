// The marks and hints that the player has on each level.
part of game

pub const hint_count = 3

// What the player has learned of one level. Whether they've won it is up to its logbook.
pub data Progress {
  has_seen_bump: Bool = false,
  has_found_cause: Bool = false,
  hints_taken: Size = 0,
}

spec fn keeps_marks(before: Progress, after: Progress) -> Bool {
  (after.has_seen_bump or not before.has_seen_bump)
    and (after.has_found_cause or not before.has_found_cause)
    and after.hints_taken >= before.hints_taken
}

pub fn Game.progress(self) -> Progress { @progress_by_level[@level_index] }

pub fn Game.has_won(self) -> Bool {
  claim result == logbook.has_win(@logbooks[@level_index])

  @logbook().is_won()
}

pub fn Game.has_won_every_level(self) -> Bool { @logbooks.all(book => book.is_won()) }

// Where the bump is, once a trail has led to it.
pub fn Game.known_bump(self) -> Int? {
  if @progress().has_seen_bump { @level().road.bump } else { none }
}

pub fn Game.take_hint(edit self) {
  edit progress = @progress_by_level[@level_index]
  progress.hints_taken = min(progress.hints_taken + 1, hint_count)
}

// Shows the hints so far. Only the first is given without being asked for again.
pub fn Game.open_hints(edit self) {
  if @progress().hints_taken == 0 { @take_hint() }
  @dialog = :hints
}
