// Drafting a call, sending it, and finishing or withdrawing its replay.
part of game

// A call that's being made up. Its driver and its start are wherever the cursor is.
pub data Draft { speed: Speed = 40 * mph, seconds: Size = 20 }

// Begins a call at the cursor, or reopens the last one so that it can be changed.
pub fn Game.open_radio(edit self) {
  @motion = :paused
  call = @run().call else {
    @draft = Draft {}
    return
  }

  @draft = Draft { speed: call.speed, seconds: call.seconds }
  @cursor = Spot { driver: call.driver, second: call.start }
  @trail = none
}

// Drops the draft. If that puts a replay back on the chart, a trail through the original has to go.
pub fn Game.close_radio(edit self) {
  if @draft is not none and @replay is not none { @trail = none }
  @draft = none
}

pub fn Game.adjust_draft(edit self, speed_steps: Int = 0, seconds_steps: Int = 0) {
  edit draft = @draft else return
  speed = draft.speed + speed_steps * levels.speed_step
  seconds = draft.seconds + seconds_steps * levels.seconds_step
  draft.speed = speed.clamp(levels.slowest_call, levels.fastest_call)
  draft.seconds = seconds.clamp(levels.shortest_call, levels.longest_call)
}

pub fn Game.drafted_call(self) -> Call? {
  draft = try @draft
  Call { driver: @cursor.driver, start: @cursor.second, speed: draft.speed, seconds: draft.seconds }
}

pub fn Game.refusal(self) -> levels.Refusal? { @level().refusal(@cursor.driver, @cursor.second) }

// Starts the replay, unless the driver can't be reached.
pub fn Game.send_call(edit self) {
  // A call that the radio can make is replayed just as it was drafted. Any other changes nothing.
  spec cursor = old @cursor
  claim if old @draft is some(draft) {
    call = Call {
      driver: cursor.driver,
      start: cursor.second,
      speed: draft.speed,
      seconds: draft.seconds,
    }

    if levels.can_call(levels.all[@level_index], call) {
      @motion == :replaying and @replay is some(replay) and replay.call == call
    } else {
      identical(self, old self)
    }
  }

  call = @drafted_call() else return
  if @refusal() is not none { return }

  @start_replay(call)
}

fn Game.start_replay(edit self, call: Call) {
  proved require levels.can_call(levels.all[@level_index], call)

  @replay = Frozen.of(Run.new(@original.road, call))
  (@draft, @trail, @motion) = (none, none, :replaying)
  @cursor.second = 0
}

// Skips what's left of the replay, enters its call in the logbook, and puts the cursor where its
// outcome was decided.
pub fn Game.finish_replay(edit self) {
  // A replay that meets the target does win.
  claim if old @motion == :replaying
      and old @replay is some(replay)
      and target.is_met(replay.value, levels.all[@level_index].target) {
    logbook.has_win(@logbooks[@level_index])
  }

  // Its call is in the logbook afterward.
  claim if old @motion == :replaying and old @replay is some(replay) {
    replay.call is some(call) and logbook.has_call(@logbooks[@level_index], call)
  }

  if @motion != :replaying { return }
  @motion = :paused
  call = @run().call else panic("a replay always has a call")
  best_before = @logbook().best()
  @logbooks[@level_index].enter(call)
  @is_new_best = @logbook().best() != best_before

  run = @run()
  @cursor = if @verdict() == :too_slow {
    target.slowest_spot(run)
  } else {
    finish = target.finish_time(run, @level().target.summit)
    Spot { driver: run.tracks.size - 1, second: finish else run.road.seconds }
  }
}

// Goes back to the original run.
pub fn Game.withdraw_call(edit self) {
  if @replay is none { return }
  (@replay, @trail, @motion) = (none, none, :paused)
}
