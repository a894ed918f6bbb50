// What a replay has to achieve, and whether it did.
import ./causes { Spot }
import ./driving { Speed }
import ./traffic { Run }

// Nobody may drop below `lowest_speed`, and everyone has to reach `summit` by second `deadline`.
pub data Target { lowest_speed: Speed, summit: Int, deadline: Size }

pub type Verdict = dissolved | too_slow | too_late

spec fn keeps_rolling(run: Run, target: Target) -> Bool {
  every track in run.tracks {
    every state in track { state.speed >= target.lowest_speed }
  }
}

spec fn has_everyone_reached(run: Run, position: Int, second: Int) -> Bool {
  every track in run.tracks { track[second].position >= position }
}

pub spec fn is_met(run: Run, target: Target) -> Bool {
  keeps_rolling(run, target)
    and target.deadline <= run.road.seconds
    and has_everyone_reached(run, target.summit, target.deadline)
}

pub fn judge(run: Run, target: Target) -> Verdict {
  require target.deadline <= run.road.seconds

  claim (result == :dissolved) == is_met(run, target)
  claim (result == :too_slow) == not keeps_rolling(run, target)

  if run.tracks.any(track => track.any(state => state.speed < target.lowest_speed)) {
    return :too_slow
  }

  if run.tracks.any(track => track[target.deadline].position < target.summit) { return :too_late }
  :dissolved
}

// Where the lowest speed of the whole run is first reached, by the driver nearest the front.
pub fn slowest_spot(run: Run) -> Spot {
  claim every track in run.tracks {
    every state in track {
      causes.is_in(run, result) and causes.recorded_at(run, result).speed <= state.speed
    }
  }

  var slowest = Spot { driver: 0, second: 0 }
  for driver, track in run.tracks {
    second = track.find_min_by(state => state.speed) else panic("a track is never empty")
    if track[second].speed < causes.state_at(run, slowest).speed {
      slowest = Spot { driver, second }
    }
  }

  slowest
}

// How many vehicles come to a standstill.
pub fn stopped_count(run: Run) -> Size {
  run.tracks.count(track => track.any(state => state.speed == 0))
}

// The second at which the last vehicle reaches the summit, if it does before the run ends.
pub fn finish_time(run: Run, summit: Int) -> Size? {
  // That's the first second at which everyone has reached it. An empty road has no last vehicle.
  claim if result is some(second) {
    second <= run.road.seconds and has_everyone_reached(run, summit, second)
  }

  claim every second in 0..(result else (run.road.seconds + 1)) {
    run.tracks.is_empty() or not has_everyone_reached(run, summit, second)
  }

  // Nobody overtakes, so the last vehicle is the last to arrive.
  (try run.tracks.last()).find_where(state => state.position >= summit)
}

// All that the player is told about how a run turned out.
pub data Outcome { verdict: Verdict, stopped: Size, slowest: Speed, finish: Size? }

pub fn outcome_of(run: Run, target: Target) -> Outcome {
  claim (result.verdict == :dissolved) == is_met(run, target)
  claim (result.verdict == :too_slow) == not keeps_rolling(run, target)

  Outcome {
    verdict: judge(run, target),
    stopped: stopped_count(run),
    slowest: causes.state_at(run, slowest_spot(run)).speed,
    finish: finish_time(run, target.summit),
  }
}
