// The calls that the player has made on one level. A logbook replays each call itself, so nobody
// can hand it a result.
import parallel
import ./levels
import ./score { Attempt, Stars }
import ./target
import ./traffic { Advice, Run }

pub type Logbook { pub readonly level_index: Size, pub readonly entries: List<Attempt> = [] }
  claim @level_index < levels.all.size

  // Each entry has what its call really gives on this level.
  claim every entry in @entries { entry == attempt(@level_index, entry.call) }

  // Each call is one that the player can make.
  claim every entry in @entries { levels.all[@level_index].allows(entry.call) }

  // No call is entered twice.
  claim every at, entry in @entries {
    every earlier in 0..at { @entries[earlier].call != entry.call }
  }

fn attempt(level_index: Size, call: Advice) -> Attempt {
  claim result.call == call

  level = levels.all[level_index]
  Attempt { call, outcome: target.outcome_of(Run.new(level.road, call), level.target) }
}

pub fn Logbook.new(level_index: Size) -> Logbook {
  require level_index < levels.all.size

  Logbook { level_index }
}

// Returns none if no logbook of this level could have these calls.
pub fn Logbook.restore(level_index: Size, calls: [Advice]) -> Logbook? {
  require level_index < levels.all.size

  for at, call in calls {
    if not levels.all[level_index].allows(call) or calls[..at].has(call) { return none }
  }

  // Replaying the calls is nearly all of the time that the game takes to start.
  Logbook { level_index, entries: parallel.map(calls, call => attempt(level_index, call)) }
}

pub fn Logbook.calls(self) -> List<Advice> { @entries.map(entry => entry.call) }

// Adds the call, unless it's a repeat.
pub fn Logbook.enter(edit self, call: Advice) {
  require levels.all[@level_index].allows(call)

  claim @level_index == old @level_index
  claim if any entry in old @entries { entry.call == call } {
    @entries == old @entries
  } else {
    @entries == old @entries + [attempt(@level_index, call)]
  }

  if @entries.any(entry => entry.call == call) { return }
  @entries.push(attempt(@level_index, call))
}

// The position of the best entry.
pub fn Logbook.best(self) -> Size? {
  claim (result is none) == @entries.is_empty()

  // No entry beats it, and a tie goes to the earlier one.
  claim if result is some(best) {
    best < @entries.size
      and (every entry in @entries { not score.beats(entry, @entries[best]) })
      and every earlier in 0..best { score.beats(@entries[best], @entries[earlier]) }
  }

  @entries.find_min_by(entry => entry.rank())
}

// The stars of the best entry.
pub fn Logbook.stars(self) -> Stars {
  best = @best() else return 0
  @entries[best].stars(levels.all[@level_index].star_costs)
}
