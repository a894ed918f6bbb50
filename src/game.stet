// The state of the game, and what the player can do to it. It knows nothing of the screen.
part game/progress, game/saving

import ./causes { Spot }
import ./driving { Speed, State, mph }
import ./levels { Level }
import ./logbook { Logbook }
import ./saved { SavedGame, SavedLevel }
import ./target { Outcome, Verdict }
import ./traffic { Advice, Run }
import ./trails { Ending, Trail }

pub type Motion = paused | playing | tracing | replaying

// `is_refused` is whether the player has just tried to delete the selected entry, and couldn't.
pub type Dialog = briefing | help | hints | logbook(selected: Size, is_refused: Bool)

// A call that's being made up. Its driver and its start are wherever the cursor is.
pub data Draft { speed: Speed = 40 * mph, seconds: Size = 20 }

// A replay takes about this many ticks, however long the level is.
const replay_ticks = 200

pub type Game {
  pub readonly level_index: Size,
  original: Frozen<Run>,
  replay: Frozen<Run>? = none,
  pub readonly draft: Draft? = none,
  pub readonly cursor: Spot,
  pub readonly motion: Motion = :paused,
  pub readonly trail: Trail? = none,
  progress_by_level: List<Progress> = List.filled(levels.all.size, Progress {}),
  logbooks: List<Logbook> = List.filled_by(levels.all.size, index => Logbook.new(index)),
  // Whether the last replay to finish became its level's best call.
  pub readonly is_new_best: Bool = false,
  pub is_close_up: Bool = false,
  pub dialog: Dialog? = :briefing,
}
  claim @level_index < levels.all.size and @progress_by_level.size == levels.all.size

  // The original is of the level's road and has no call in it, and a replay is of the very same
  // road.
  claim @original.road == levels.all[@level_index].road and @original.advice is none
  claim if @replay is some(replay) { replay.road == @original.road and replay.advice is not none }
  claim if @replay is some(replay) { replay.value == Run.new(replay.road, replay.advice) }
  claim if @motion == :replaying { @replay is not none and @draft is none }

  // Every call keeps to the radio's limits.
  claim if @draft is some(draft) { levels.can_ask_for(draft.speed, draft.seconds) }
  claim if @replay is some(replay) and replay.advice is some(call) {
    levels.can_call(levels.all[@level_index], call)
  }

  // A trail is a chain of braking in the run that's on the chart.
  claim if @trail is some(trail) {
    causes.is_chain(charted(@original, @replay, @draft), trail.links)
  }

  // Each level has its own logbook.
  claim @logbooks.size == levels.all.size
  claim every index, book in @logbooks { book.level_index == index }

  claim every progress in @progress_by_level {
    progress.hints_taken <= hint_count and if progress.has_found_cause { progress.has_seen_bump }
  }

  // Only the level that's being played is ever won, and only by a replay that meets its target.
  claim every method {
    every index, book in @logbooks {
      if logbook.has_win(book) and not logbook.has_win((old @logbooks)[index]) {
        index == @level_index
          and @replay is some(replay)
          and target.is_met(replay.value, levels.all[index].target)
      }
    }
  }

  // The bump is only revealed by following a trail all the way to it, and that only finds the cause
  // if the trail has a stop on it, and the player's call made no difference to it.
  claim every method {
    run = charted(@original, @replay, @draft)
    every index, progress in @progress_by_level {
      before = (old @progress_by_level)[index]
      is_newly_found = progress.has_found_cause and not before.has_found_cause
      if is_newly_found or (progress.has_seen_bump and not before.has_seen_bump) {
        index == @level_index
          and @trail is some(trail)
          and trails.is_at_bump(run, trail, @cursor)
          and if is_newly_found { trails.explains_a_stop(run, @original.value, trail) }
      }
    }
  }

  // Apart from a deletion, no move changes or removes an entry.
  claim every method except [delete_entry] {
    every index, book in @logbooks { logbook.carries_on((old @logbooks)[index], book) }
  }

  // A call only gets into a logbook from the chart, and only gets on the chart from the logbook or
  // by being sent. So one that's in neither place stays away until it's sent again.
  claim every method {
    every index, book in @logbooks {
      every entry in book.entries {
        logbook.has_call((old @logbooks)[index], entry.call)
          or (index == old @level_index
            and old @replay is some(replay)
            and replay.advice == entry.call)
      }
    }
  }

  claim every method except [send_call, start_replay] {
    if @replay is some(replay) and replay.advice is some(call) {
      @level_index == old @level_index
        and (@replay == old @replay or logbook.has_call((old @logbooks)[@level_index], call))
    }
  }

  // No mark or hint is ever taken away.
  claim every method {
    every index, progress in @progress_by_level {
      keeps_marks((old @progress_by_level)[index], progress)
        and if logbook.has_win((old @logbooks)[index]) { logbook.has_win(@logbooks[index]) }
    }
  }

// The run that's on the chart, for Game's claims, which can't call its methods.
spec fn charted(original: Frozen<Run>, replay: Frozen<Run>?, draft: Draft?) -> Run {
  if draft is none and replay is some(run) { run.value } else { original.value }
}

pub fn Game.new(level_index: Size = 0) -> Game {
  claim result.level_index == level_index
  claim every progress in result.progress_by_level {
    not (progress.has_found_cause or progress.has_seen_bump)
  }

  claim every book in result.logbooks { not logbook.has_win(book) }

  original = Run.new(levels.all[level_index].road, none)
  Game { level_index, cursor: levels.opening_spot(original), original: Frozen.of(original) }
}

pub fn Game.level(self) -> read Level { levels.all[@level_index] }

// The run that's on the chart. A new call replaces the last one, so it's drafted on the original.
pub fn Game.run(self) -> read Run {
  claim result == charted(@original, @replay, @draft)

  if @draft is none and @replay is some(replay) { replay.value } else { @original.value }
}

pub fn Game.verdict(self) -> Verdict { target.judge(@run(), @level().target) }

pub fn Game.state(self) -> State { causes.state_at(@run(), @cursor) }

pub fn Game.logbook(self) -> read Logbook { @logbooks[@level_index] }

// The levels form a ring, so the first comes after the last.
pub fn Game.change_level(edit self, by: Int) {
  next = Game.new((@level_index + by).floor_mod(levels.all.size))
  self = Game { ..next, progress_by_level: @progress_by_level, logbooks: @logbooks }
}

pub fn Game.move_time(edit self, seconds: Int) {
  @motion = :paused
  @cursor.second = (@cursor.second + seconds).clamp(0, @run().road.seconds)
}

// A negative number of places is toward the front. While drafting, only drivers with radios count.
pub fn Game.move_driver(edit self, places: Int) {
  if @motion == :tracing { @motion = :paused }
  vehicles = @level().road.vehicles
  var driver: Int = @cursor.driver + places.sign(), left = places.abs()
  while left > 0 and 0 <= driver < vehicles.size {
    if @draft is none or vehicles[driver].has_radio {
      @cursor.driver = driver
      left -= 1
    }

    driver += places.sign()
  }
}

// Playing from the end starts again from the beginning.
pub fn Game.toggle_playing(edit self) {
  if @motion != :paused {
    @motion = :paused
    return
  }

  if @cursor.second == @run().road.seconds { @cursor.second = 0 }
  @motion = :playing
}

// The trail, if the cursor is still on the link that was followed last.
pub fn Game.trail_at_cursor(self) -> read Trail? {
  trail = try @trail
  if trail.current() == @cursor { trail } else { none }
}

// Rewinds to the driver's latest braking, or from there to the braking that prompted it.
pub fn Game.follow_cause(edit self) {
  @motion = :paused
  if @trail_at_cursor() is some(trail) {
    if not trail.is_at_origin() { @go_to_link(trail.at + 1) }
    return
  }

  links = causes.chain_from(@run(), @cursor)
  if links.is_empty() { return }
  is_on_first = links[0] == @cursor and links.size > 1
  @trail = Trail { links, at: 0 }
  @go_to_link(if is_on_first { 1 } else { 0 })
}

// Follows the rest of the chain, a link at each tick.
pub fn Game.follow_to_origin(edit self) {
  @follow_cause()
  if @trail_at_cursor() is some(trail) and not trail.is_at_origin() { @motion = :tracing }
}

// Goes back along the trail, or returns to it if the cursor has wandered off.
pub fn Game.retrace(edit self) {
  @motion = :paused
  trail = @trail else return
  @go_to_link(if trail.current() == @cursor { max(trail.at - 1, 0) } else { trail.at })
}

// How the trail ends, if the cursor is at its end.
pub fn Game.trail_ending(self) -> Ending? {
  claim if result is some(ending) {
    @trail is some(trail) and ending == trail.ending(@run(), @original.value)
  }

  trail = try @trail_at_cursor()
  if trail.is_at_origin() { trail.ending(@run(), @original.value) } else { none }
}

fn Game.go_to_link(edit self, at: Size) {
  // Following a trail from a stop to the bump does find the cause, unless the call affected it.
  claim if @trail is some(trail)
      and trails.is_at_bump(@run(), trail, @cursor)
      and trails.explains_a_stop(@run(), @original.value, trail) {
    @progress_by_level[@level_index].has_found_cause
  }

  edit trail = @trail else panic("there's no trail to follow")
  trail.at = at
  @cursor = trail.links[at]
  ending = @trail_ending() else return

  edit progress = @progress_by_level[@level_index]
  if ending.reveals_bump() { progress.has_seen_bump = true }
  if ending.finds_cause() { progress.has_found_cause = true }
}

// Begins a call at the cursor, or reopens the last one so that it can be changed.
pub fn Game.open_radio(edit self) {
  @motion = :paused
  call = @run().advice else {
    @draft = Draft {}
    return
  }

  @draft = Draft { speed: call.speed, seconds: call.seconds }
  @cursor = Spot { driver: call.driver, second: call.start }
  @trail = none
}

// Drops the draft. If that puts a replay back on the chart, a trail through the original has to go.
pub fn Game.close_radio(edit self) {
  if @draft is not none and @replay is not none { @trail = none }
  @draft = none
}

pub fn Game.adjust_draft(edit self, speed_steps: Int = 0, seconds_steps: Int = 0) {
  edit draft = @draft else return
  speed = draft.speed + speed_steps * levels.speed_step
  seconds = draft.seconds + seconds_steps * levels.seconds_step
  draft.speed = speed.clamp(levels.slowest_call, levels.fastest_call)
  draft.seconds = seconds.clamp(levels.shortest_call, levels.longest_call)
}

pub fn Game.drafted_advice(self) -> Advice? {
  draft = try @draft
  Advice {
    driver: @cursor.driver,
    start: @cursor.second,
    speed: draft.speed,
    seconds: draft.seconds,
  }
}

pub fn Game.refusal(self) -> levels.Refusal? { @level().refusal(@cursor.driver, @cursor.second) }

// Starts the replay, unless the driver can't be reached.
pub fn Game.send_call(edit self) {
  // A call that the radio can make is replayed just as it was drafted. Any other changes nothing.
  spec cursor = old @cursor
  claim if old @draft is some(draft) {
    call = Advice {
      driver: cursor.driver,
      start: cursor.second,
      speed: draft.speed,
      seconds: draft.seconds,
    }

    if levels.can_call(levels.all[@level_index], call) {
      @motion == :replaying and @replay is some(replay) and replay.advice == call
    } else {
      identical(self, old self)
    }
  }

  advice = @drafted_advice() else return
  if @refusal() is not none { return }

  @start_replay(advice)
}

fn Game.start_replay(edit self, call: Advice) {
  proved require levels.can_call(levels.all[@level_index], call)

  @replay = Frozen.of(Run.new(@original.road, call))
  (@draft, @trail, @motion) = (none, none, :replaying)
  @cursor.second = 0
}

// Skips what's left of the replay, enters its call in the logbook, and puts the cursor where its
// outcome was decided.
pub fn Game.finish_replay(edit self) {
  // A replay that meets the target does win.
  claim if old @motion == :replaying
      and old @replay is some(replay)
      and target.is_met(replay.value, levels.all[@level_index].target) {
    logbook.has_win(@logbooks[@level_index])
  }

  // Its call is in the logbook afterward.
  claim if old @motion == :replaying and old @replay is some(replay) {
    any entry in @logbooks[@level_index].entries { entry.call == replay.advice }
  }

  if @motion != :replaying { return }
  @motion = :paused
  call = @run().advice else panic("a replay always has a call")
  best_before = @logbook().best()
  @logbooks[@level_index].enter(call)
  @is_new_best = @logbook().best() != best_before

  run = @run()
  @cursor = if @verdict() == :too_slow {
    target.slowest_spot(run)
  } else {
    finish = target.finish_time(run, @level().target.summit)
    Spot { driver: run.tracks.size - 1, second: finish else run.road.seconds }
  }
}

// The outcome with no call, whatever is on the chart.
pub fn Game.original_outcome(self) -> Outcome {
  target.outcome_of(@original.value, @level().target)
}

pub fn Game.open_logbook(edit self) {
  @dialog = :logbook(selected: @logbook().best() else 0, is_refused: false)
}

// Closes the logbook, and puts the entry at this position on the chart as its replay left it.
pub fn Game.chart_entry(edit self, at: Size) {
  @dialog = none
  @start_replay(@logbook().entries[at].call)
  @finish_replay()
}

// Deletes the entry at this position, if the logbook can spare it, and selects the one in its
// place.
pub fn Game.delete_entry(edit self, at: Size) {
  spec before = (old @logbooks)[old @level_index]
  spec is_allowed = logbook.can_spare(before, at)

  // Just that entry goes, and no other level is touched.
  claim @level_index == old @level_index and @progress_by_level == old @progress_by_level
  claim every index, book in @logbooks {
    if is_allowed and index == @level_index {
      logbook.lacks_only(before, book, at)
    } else {
      book == (old @logbooks)[index]
    }
  }

  // Its call is left neither in the logbook nor on the chart. Any other call stays on the chart.
  claim if is_allowed {
    not logbook.has_call(@logbooks[@level_index], before.entries[at].call)
  }

  claim @cursor == old @cursor
  claim if is_allowed and old @replay is some(replay) and replay.advice == before.entries[at].call {
    @replay is none and @trail is none
  } else {
    @replay == old @replay and @trail == old @trail
  }

  call = @logbook().entries[at].call
  if not @logbooks[@level_index].delete(at) {
    @dialog = :logbook(selected: at, is_refused: true)
    return
  }

  if @replay is some(replay) and replay.advice == call { @withdraw_call() }
  @dialog = :logbook(selected: min(at, @logbook().entries.size - 1), is_refused: false)
}

// Goes back to the original run.
pub fn Game.withdraw_call(edit self) {
  if @replay is none { return }
  (@replay, @trail, @motion) = (none, none, :paused)
}

// Moves on by one frame of whatever is in motion.
pub fn Game.tick(edit self) {
  match @motion {
    :paused => {}
    :playing => @play_one_second()
    :tracing => @follow_to_origin()
    :replaying => @advance_replay()
  }
}

fn Game.play_one_second(edit self) {
  end = @run().road.seconds
  @cursor.second = min(@cursor.second + 1, end)
  if @cursor.second == end { @motion = :paused }
}

fn Game.advance_replay(edit self) {
  end = @run().road.seconds
  @cursor.second = min(@cursor.second + end.ceil_div(replay_ticks), end)
  if @cursor.second == end { @finish_replay() }
}
