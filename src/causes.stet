// Following a driver's braking back to what began it.
import ./driving { Cause, State, cruising_speed }
import ./traffic { Run }

// The bump or the call only began a wave if it took off at least this much of the speed that its
// driver is short of cruising.
const percent_to_blame_bump = 10
const percent_to_blame_call = 50

// One driver at one second, which is a point on the chart.
pub data Spot { driver: Size, second: Size }

pub spec fn is_in(run: Run, spot: Spot) -> Bool {
  spot.driver < run.tracks.size and spot.second <= run.road.seconds
}

// What claims use in place of `state_at`, so that they share no code with what they check.
pub spec fn recorded_at(run: Run, spot: Spot) -> State { run.tracks[spot.driver][spot.second] }

pub fn state_at(run: Run, spot: Spot) -> State { run.tracks[spot.driver][spot.second] }

// The driver's latest braking step, at this second or before it.
fn last_braking(run: Run, spot: Spot) -> Spot? {
  so_far = run.tracks[spot.driver][..spot.second + 1]
  Spot { ..spot, second: try so_far.find_last_where(state => state.cause is not none) }
}

// Whether `braking` is this driver's latest braking step, at second `until` or before it.
spec fn is_latest_braking(run: Run, braking: Spot, driver: Int, until: Int) -> Bool {
  braking.driver == driver
    and braking.second <= until
    and run.tracks[driver][braking.second].cause is not none
    and every second in braking.second + 1..=until { run.tracks[driver][second].cause is none }
}

// Whether the driver braked for this spot's cause in every second after `since`, and not in that
// one.
spec fn has_braked_since(run: Run, spot: Spot, since: Int) -> Bool {
  track = run.tracks[spot.driver]
  track[since].cause != track[spot.second].cause
    and every second in since + 1..=spot.second { track[second].cause == track[spot.second].cause }
}

spec fn taken_off_by(cause: Cause, track: [State], until: Int) -> Int {
  range_list(1, until + 1).sum(second => {
    if track[second].cause == cause { track[second - 1].speed - track[second].speed } else { 0 }
  })
}

// Whether a wave may be said to begin at this braking step. Of the speed that the driver is short
// of cruising, the bump has to have taken off at least a tenth, and the call at least half.
spec fn is_origin(run: Run, spot: Spot) -> Bool {
  now = recorded_at(run, spot)
  track = run.tracks[spot.driver]
  shortfall = cruising_speed - now.speed
  (now.cause == :bump and 10 * taken_off_by(:bump, track, spot.second) >= shortfall)
    or (now.cause == :call and 2 * taken_off_by(:call, track, spot.second) >= shortfall)
}

// Whether `prompt` is the latest braking that the driver at `braking` could have seen ahead. Where
// the call or the bump only added to a slowdown, it's their own latest braking before that took
// over.
spec fn is_prompted_by(run: Run, braking: Spot, prompt: Spot) -> Bool {
  if recorded_at(run, braking).cause == :vehicle_ahead {
    return is_latest_braking(run, prompt, braking.driver - 1, braking.second - 1)
  }

  not is_origin(run, braking) and any since in 0..braking.second {
    has_braked_since(run, braking, since) and is_latest_braking(run, prompt, braking.driver, since)
  }
}

// Whether each link is a braking step of this run that the next one prompted. A chain never breaks
// off before it reaches its origin.
pub spec fn is_chain(run: Run, links: [Spot]) -> Bool {
  (every link in links {
    is_in(run, link) and recorded_at(run, link).cause is not none
  })
    and (every at in 1..links.size { is_prompted_by(run, links[at - 1], links[at]) })
    and if links.last() is some(origin) { is_origin(run, origin) }
}

// Returns this driver's latest braking step, then the one that prompted it, and so on. It's empty
// if the driver hasn't braked yet.
pub fn chain_from(run: Run, spot: Spot) -> List<Spot> {
  require spot.driver < run.tracks.size and spot.second <= run.road.seconds

  claim result.is_empty()
    == every second in 0..=spot.second { run.tracks[spot.driver][second].cause is none }
  claim if result.first() is some(first) { is_latest_braking(run, first, spot.driver, spot.second) }

  claim is_chain(run, result)
  claim terminates
  claim never panics

  var link = last_braking(run, spot) else return []
  var chain: List<Spot> = [link]
  while prompt_of(run, link) is some(prompt) {
    invariant chain.last() == link
    decreases link.second

    link = prompt
    chain.push(link)
  }

  chain
}

// The braking step that prompted this one, or none if the wave began here.
fn prompt_of(run: Run, braking: Spot) -> Spot? {
  proved require is_in(run, braking) and recorded_at(run, braking).cause is not none

  claim (result is none) == is_origin(run, braking)
  claim if result is some(prompt) {
    is_in(run, prompt) and prompt.second < braking.second and is_prompted_by(run, braking, prompt)
  }

  cause = state_at(run, braking).cause else never
  earlier = match cause {
    :vehicle_ahead => Spot { driver: braking.driver - 1, second: braking.second - 1 }
    :bump if has_taken_off(:bump, percent_to_blame_bump, run, braking) => return none
    :call if has_taken_off(:call, percent_to_blame_call, run, braking) => return none
    :bump | :call => before_braking(run, braking)
  }

  proof a_cause_alone_takes_all(cause, run, braking.driver, braking.second)
  last_braking(run, earlier)
}

// Whether the cause accounts for at least this much of what the driver is short of cruising.
fn has_taken_off(cause: Cause, percent: Int, run: Run, spot: Spot) -> Bool {
  shortfall = cruising_speed - state_at(run, spot).speed
  speed_lost_to(cause, run, spot) >= (shortfall * percent).ceil_div(100)
}

// How much speed this cause has taken off this driver so far.
fn speed_lost_to(cause: Cause, run: Run, spot: Spot) -> Int {
  claim result == taken_off_by(cause, run.tracks[spot.driver], spot.second)

  track = run.tracks[spot.driver]
  var lost = 0
  for second in 1..spot.second + 1 {
    if track[second].cause == cause { lost += track[second - 1].speed - track[second].speed }
  }

  lost
}

// Until a driver brakes for something else, one cause accounts for all of the speed that they've
// lost.
proof fn a_cause_alone_takes_all(cause: Cause, run: Run, driver: Size, second: Size) {
  require driver < run.tracks.size, second <= run.road.seconds
  decreases second

  spec track = run.tracks[driver]
  claim taken_off_by(cause, track, second) >= cruising_speed - track[second].speed
    or any earlier in 0..=second { track[earlier].cause is some(other) and other != cause }

  if second > 0 { a_cause_alone_takes_all(cause, run, driver, second - 1) }
}

// The last moment before the driver began to brake for this spot's cause.
pub fn before_braking(run: Run, spot: Spot) -> Spot {
  require state_at(run, spot).cause is not none

  // A cause answers for all of the speed that it took off, and for none that another one did.
  claim result.driver == spot.driver and result.second < spot.second
  claim has_braked_since(run, spot, result.second)

  cause = state_at(run, spot).cause
  so_far = run.tracks[spot.driver][..spot.second + 1]
  second =
    so_far.find_last_where(state => state.cause != cause) else panic("nobody starts by braking")
  Spot { ..spot, second }
}
