// The state of the game, and the rules that every move keeps to. The moves are in its parts, by
// subject. It knows nothing of the screen.
part game/cursor, game/logbook_dialog, game/progress, game/radio, game/saving, game/tracing

import ./causes { Spot }
import ./driving { Speed, State, mph }
import ./levels { Level }
import ./logbook { Logbook }
import ./saved { SavedGame, SavedLevel }
import ./target { Outcome, Verdict }
import ./traffic { Call, Run }
import ./trails { Ending, Trail }

// `is_refused` is whether the player has just tried to delete the selected entry, and couldn't.
pub type Dialog = briefing | help | hints | logbook(selected: Size, is_refused: Bool)

pub type Game {
  pub readonly level_index: Size,
  original: Frozen<Run>,
  replay: Frozen<Run>? = none,
  pub readonly draft: Draft? = none,
  pub readonly cursor: Spot,
  pub readonly motion: Motion = :paused,
  pub readonly trail: Trail? = none,
  progress_by_level: List<Progress> = List.filled(levels.all.size, Progress {}),
  logbooks: List<Logbook> = List.filled_by(levels.all.size, index => Logbook.new(index)),
  // Whether the last replay to finish became its level's best call.
  pub readonly is_new_best: Bool = false,
  pub is_close_up: Bool = false,
  pub readonly dialog: Dialog? = :briefing,
}
  claim @level_index < levels.all.size and @progress_by_level.size == levels.all.size

  // The original is of the level's road and has no call in it, and a replay is of the very same
  // road.
  claim @original.road == levels.all[@level_index].road and @original.call is none
  claim if @replay is some(replay) { replay.road == @original.road and replay.call is not none }
  claim if @replay is some(replay) { replay.value == Run.new(replay.road, replay.call) }
  claim if @motion == :replaying { @replay is not none and @draft is none }

  // Every call keeps to the radio's limits.
  claim if @draft is some(draft) { levels.can_ask_for(draft.speed, draft.seconds) }
  claim if @replay is some(replay) and replay.call is some(call) {
    levels.can_call(levels.all[@level_index], call)
  }

  // A trail is a chain of braking in the run that's on the chart.
  claim if @trail is some(trail) {
    causes.is_chain(charted(@original, @replay, @draft), trail.links)
  }

  // Each level has its own logbook.
  claim @logbooks.size == levels.all.size
  claim every index, book in @logbooks { book.level_index == index }

  claim every progress in @progress_by_level {
    progress.hints_taken <= hint_count and if progress.has_found_cause { progress.has_seen_bump }
  }

  // Only the level that's being played is ever won, and only by a replay that meets its target.
  claim every method {
    every index, book in @logbooks {
      if logbook.has_win(book) and not logbook.has_win((old @logbooks)[index]) {
        index == @level_index
          and @replay is some(replay)
          and target.is_met(replay.value, levels.all[index].target)
      }
    }
  }

  // The bump is only revealed by following a trail all the way to it, and that only finds the cause
  // if the trail has a stop on it, and the player's call made no difference to it.
  claim every method {
    run = charted(@original, @replay, @draft)
    every index, progress in @progress_by_level {
      before = (old @progress_by_level)[index]
      is_newly_found = progress.has_found_cause and not before.has_found_cause
      if is_newly_found or (progress.has_seen_bump and not before.has_seen_bump) {
        index == @level_index
          and @trail is some(trail)
          and trails.is_at_bump(run, trail, @cursor)
          and if is_newly_found { trails.explains_a_stop(run, @original.value, trail) }
      }
    }
  }

  // Apart from a deletion, no move changes or removes an entry.
  claim every method except [delete_entry] {
    every index, book in @logbooks { logbook.carries_on((old @logbooks)[index], book) }
  }

  // A call only gets into a logbook from the chart, and only gets on the chart from the logbook or
  // by being sent. So one that's in neither place stays away until it's sent again.
  claim every method {
    every index, book in @logbooks {
      every entry in book.entries {
        logbook.has_call((old @logbooks)[index], entry.call)
          or (index == old @level_index
            and old @replay is some(replay)
            and replay.call == entry.call)
      }
    }
  }

  claim every method except [send_call, start_replay] {
    if @replay is some(replay) and replay.call is some(call) {
      @level_index == old @level_index
        and (@replay == old @replay or logbook.has_call((old @logbooks)[@level_index], call))
    }
  }

  // No mark or hint is ever taken away.
  claim every method {
    every index, progress in @progress_by_level {
      keeps_marks((old @progress_by_level)[index], progress)
        and if logbook.has_win((old @logbooks)[index]) { logbook.has_win(@logbooks[index]) }
    }
  }

// The run that's on the chart, for Game's claims, which can't call its methods.
spec fn charted(original: Frozen<Run>, replay: Frozen<Run>?, draft: Draft?) -> Run {
  if draft is none and replay is some(run) { run.value } else { original.value }
}

pub fn Game.new(level_index: Size = 0) -> Game {
  claim result.level_index == level_index
  claim every progress in result.progress_by_level {
    not (progress.has_found_cause or progress.has_seen_bump)
  }

  claim every book in result.logbooks { not logbook.has_win(book) }

  original = Run.new(levels.all[level_index].road, none)
  Game { level_index, cursor: levels.opening_spot(original), original: Frozen.of(original) }
}

pub fn Game.level(self) -> read Level { levels.all[@level_index] }

// The run that's on the chart. A new call replaces the last one, so it's drafted on the original.
pub fn Game.run(self) -> read Run {
  claim result == charted(@original, @replay, @draft)

  if @draft is none and @replay is some(replay) { replay.value } else { @original.value }
}

pub fn Game.verdict(self) -> Verdict { target.judge(@run(), @level().target) }

pub fn Game.state(self) -> State { causes.state_at(@run(), @cursor) }

pub fn Game.logbook(self) -> read Logbook { @logbooks[@level_index] }

pub fn Game.open_help(edit self) { @dialog = :help }
pub fn Game.close_dialog(edit self) { @dialog = none }

// The levels form a ring, so the first comes after the last.
pub fn Game.change_level(edit self, by: Int) {
  next = Game.new((@level_index + by).floor_mod(levels.all.size))
  self = Game { ..next, progress_by_level: @progress_by_level, logbooks: @logbooks }
}

// The outcome with no call, whatever is on the chart.
pub fn Game.original_outcome(self) -> Outcome {
  target.outcome_of(@original.value, @level().target)
}
