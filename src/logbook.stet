// The calls that the player has made on one level. A logbook replays each call itself, so nobody
// can hand it a result.
import parallel
import ./levels
import ./score { Entry, Stars }
import ./target
import ./traffic { Call, Run }

pub type Logbook { pub readonly level_index: Size, pub readonly entries: List<Entry> = [] }
  claim @level_index < levels.all.size

  // Each entry has what its call really gives on this level.
  claim every entry in @entries { entry == entry_for(@level_index, entry.call) }

  // Each call is one that the player can make.
  claim every entry in @entries { can_enter(@level_index, entry.call) }

  // No call is entered twice.
  claim every at, entry in @entries {
    every earlier in 0..at { @entries[earlier].call != entry.call }
  }

// Whether this call may be in the level's logbook. `can_call` only says that the radio can make it.
// It also has to start by the level's last second, since the cursor goes no further.
spec fn can_enter(level_index: Int, call: Call) -> Bool {
  levels.all.get(level_index) is some(level)
    and levels.can_call(level, call)
    and call.start <= level.road.seconds
}

pub spec fn can_hold(level_index: Int, calls: [Call]) -> Bool {
  every at, call in calls {
    can_enter(level_index, call) and every earlier in 0..at { calls[earlier] != call }
  }
}

pub spec fn has_calls(logbook: Logbook, calls: [Call]) -> Bool {
  logbook.entries.size == calls.size
    and every at, call in calls { logbook.entries[at].call == call }
}

pub spec fn has_call(logbook: Logbook, call: Call) -> Bool {
  any entry in logbook.entries { entry.call == call }
}

pub spec fn has_win(logbook: Logbook) -> Bool {
  any entry in logbook.entries { entry.outcome.verdict == :dissolved }
}

// Whether `after` has all of the entries of `before`, under the same numbers.
pub spec fn carries_on(before: Logbook, after: Logbook) -> Bool {
  after.level_index == before.level_index
    and after.entries.size >= before.entries.size
    and every at, entry in before.entries { after.entries[at] == entry }
}

// Whether `after` has every entry of `before` but the one at `at`, in the same order, and no
// others.
pub spec fn lacks_only(before: Logbook, after: Logbook, at: Int) -> Bool {
  after.level_index == before.level_index
    and 0 <= at < before.entries.size
    and after.entries.size == before.entries.size - 1
    and every now, entry in after.entries {
      entry == before.entries[if now < at { now } else { now + 1 }]
    }
}

// Whether some other entry is at least as good as the one at `at`.
pub spec fn can_spare(logbook: Logbook, at: Int) -> Bool {
  any other, entry in logbook.entries {
    other != at and not score.beats(logbook.entries[at], entry)
  }
}

fn entry_for(level_index: Size, call: Call) -> Entry {
  claim result.call == call
  claim (result.outcome.verdict == :dissolved)
    == target.is_met(Run.new(levels.all[level_index].road, call), levels.all[level_index].target)

  level = levels.all[level_index]
  Entry { call, outcome: target.outcome_of(Run.new(level.road, call), level.target) }
}

pub fn Logbook.new(level_index: Size) -> Logbook {
  require level_index < levels.all.size

  Logbook { level_index }
}

// Returns none if no logbook of this level could have these calls.
pub fn Logbook.restore(level_index: Size, calls: [Call]) -> Logbook? {
  require level_index < levels.all.size

  claim (result is not none) == can_hold(level_index, calls)
  claim if result is some(logbook) {
    logbook.level_index == level_index and has_calls(logbook, calls)
  }

  for at, call in calls {
    if not levels.all[level_index].allows(call) or calls[..at].has(call) { return none }
  }

  // Replaying the calls is nearly all of the time that the game takes to start.
  Logbook { level_index, entries: parallel.map(calls, call => entry_for(level_index, call)) }
}

pub fn Logbook.calls(self) -> List<Call> { @entries.map(entry => entry.call) }

// Adds the call, unless it's a repeat.
pub fn Logbook.enter(edit self, call: Call) {
  require levels.all[@level_index].allows(call)

  claim @level_index == old @level_index
  claim if has_call(old self, call) {
    @entries == old @entries
  } else {
    @entries == old @entries + [entry_for(@level_index, call)]
  }

  claim has_call(self, call)
  claim has_win(self)
    == (has_win(old self)
      or target.is_met(
        Run.new(levels.all[@level_index].road, call),
        levels.all[@level_index].target,
      ))

  made = entry_for(@level_index, call)
  if not @entries.has(made) { @entries.push(made) }
}

// Returns false, and keeps the entry, if the best call would be worse without it.
pub fn Logbook.delete(edit self, at: Size) -> Bool {
  require at < @entries.size

  claim result == can_spare(old self, at)
  claim if result { lacks_only(old self, self, at) } else { identical(self, old self) }
  claim has_win(self) == has_win(old self)

  rank = @entries[at].rank()
  if @entries.count(entry => entry.rank() <= rank) == 1 { return false }

  _ = @entries.remove(at)
  true
}

// The position of the best entry.
pub fn Logbook.best(self) -> Size? {
  claim (result is none) == @entries.is_empty()

  // No entry beats it, and a tie goes to the earlier one.
  claim if result is some(best) {
    best < @entries.size
      and (every entry in @entries { not score.beats(entry, @entries[best]) })
      and every earlier in 0..best { score.beats(@entries[best], @entries[earlier]) }
  }

  @entries.find_min_by(entry => entry.rank())
}

pub fn Logbook.is_won(self) -> Bool {
  claim result == has_win(self)

  @entries.any(entry => entry.outcome.verdict == :dissolved)
}

// The stars of the best entry.
pub fn Logbook.stars(self) -> Stars {
  claim (result > 0) == has_win(self)

  // Some entry earned them, and none has more.
  claim result == 0
    or any entry in @entries { entry.stars(levels.all[@level_index].star_costs) == result }
  claim every entry in @entries { entry.stars(levels.all[@level_index].star_costs) <= result }

  best = @best() else return 0
  @entries[best].stars(levels.all[@level_index].star_costs)
}

// Whatever calls are added, they never cost a star or make the best call worse.
pub proof fn more_calls_do_no_harm(before: Logbook, after: Logbook) {
  require carries_on(before, after)

  claim after.stars() >= before.stars()
  claim if before.best() is some(was) {
    after.best() is some(now) and not score.beats(before.entries[was], after.entries[now])
  }
}

// Nor does a deletion that's allowed.
pub proof fn deleting_does_no_harm(before: Logbook, after: Logbook, at: Size) {
  require lacks_only(before, after, at) and can_spare(before, at)

  claim after.stars() == before.stars()
  claim before.best() is some(was)
    and after.best() is some(now)
    and not score.beats(before.entries[was], after.entries[now])

  // Every other entry is still there, so that leaves one that's as good as the old best.
  prove every was, entry in before.entries {
    if was != at {
      after.entries[if was < at { was } else { was - 1 }] == entry
    }
  }
}
