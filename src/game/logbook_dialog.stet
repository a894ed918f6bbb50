// What the player can do in the level's logbook.
part of game

pub fn Game.open_logbook(edit self) { @select_entry(@logbook().best() else 0) }

// Shows the logbook with the entry at this position selected.
pub fn Game.select_entry(edit self, at: Size, is_refused: Bool = false) {
  @dialog = :logbook(selected: at, is_refused)
}

// Closes the logbook, and puts the entry at this position on the chart as its replay left it.
pub fn Game.chart_entry(edit self, at: Size) {
  @close_dialog()
  @start_replay(@logbook().entries[at].call)
  @finish_replay()
}

// Deletes the entry at this position, if the logbook can spare it, and selects the one in its
// place.
pub fn Game.delete_entry(edit self, at: Size) {
  spec before = (old @logbooks)[old @level_index]
  spec is_allowed = logbook.can_spare(before, at)

  // Just that entry goes, and no other level is touched.
  claim @level_index == old @level_index and @progress_by_level == old @progress_by_level
  claim every index, book in @logbooks {
    if is_allowed and index == @level_index {
      logbook.lacks_only(before, book, at)
    } else {
      book == (old @logbooks)[index]
    }
  }

  // Its call is left neither in the logbook nor on the chart. Any other call stays on the chart.
  claim if is_allowed {
    not logbook.has_call(@logbooks[@level_index], before.entries[at].call)
  }

  claim @cursor == old @cursor
  claim if is_allowed and old @replay is some(replay) and replay.call == before.entries[at].call {
    @replay is none and @trail is none
  } else {
    @replay == old @replay and @trail == old @trail
  }

  call = @logbook().entries[at].call
  if not @logbooks[@level_index].delete(at) { return @select_entry(at, is_refused: true) }

  if @replay is some(replay) and replay.call == call { @withdraw_call() }
  @select_entry(min(at, @logbook().entries.size - 1))
}
