// Following a driver's braking back to what began it.
import ./driving { Speed, State, cruising_speed }
import ./traffic { Run }

// One driver at one second, which is a point on the chart.
pub data Spot { driver: Size, second: Size }

pub spec fn is_in(run: Run, spot: Spot) -> Bool {
  spot.driver < run.tracks.size and spot.second <= run.road.seconds
}

// What claims use in place of `state_at`, so that they share no code with what they check.
pub spec fn recorded_at(run: Run, spot: Spot) -> State { run.tracks[spot.driver][spot.second] }

pub fn state_at(run: Run, spot: Spot) -> State { run.tracks[spot.driver][spot.second] }

// The driver's latest braking step, at this second or before it.
fn last_braking(run: Run, spot: Spot) -> Spot? {
  so_far = run.tracks[spot.driver][..spot.second + 1]
  Spot { ..spot, second: try so_far.find_last_where(state => state.cause is not none) }
}

// Whether `braking` is this driver's latest braking step, at second `until` or before it.
spec fn is_latest_braking(run: Run, braking: Spot, driver: Int, until: Int) -> Bool {
  braking.driver == driver
    and braking.second <= until
    and run.tracks[driver][braking.second].cause is not none
    and every second in braking.second + 1..=until { run.tracks[driver][second].cause is none }
}

// Whether the driver braked for this spot's cause in every second after `since`, and not in that
// one.
spec fn has_braked_since(run: Run, spot: Spot, since: Int) -> Bool {
  track = run.tracks[spot.driver]
  track[since].cause != track[spot.second].cause
    and every second in since + 1..=spot.second { track[second].cause == track[spot.second].cause }
}

// Whether a wave may be said to begin at this braking step. The bump sets a speed of its own, but
// the call only takes a little off each second. So a call is the origin only if it took off at
// least half of what the driver is short of cruising.
spec fn is_origin(run: Run, spot: Spot) -> Bool {
  now = recorded_at(run, spot)
  now.cause == :bump
    or (now.cause == :advice and any since in 0..spot.second {
      has_braked_since(run, spot, since)
        and 2 * (run.tracks[spot.driver][since].speed - now.speed) >= cruising_speed - now.speed
    })
}

// Whether `prompt` is the latest braking that the driver at `braking` could have seen ahead.
spec fn is_prompted_by(run: Run, braking: Spot, prompt: Spot) -> Bool {
  recorded_at(run, braking).cause == :vehicle_ahead
    and is_latest_braking(run, prompt, braking.driver - 1, braking.second - 1)
}

// Whether each link is a braking step of this run that the next one prompted. A chain never breaks
// off before it reaches its origin.
pub spec fn is_chain(run: Run, links: [Spot]) -> Bool {
  (every link in links {
    is_in(run, link) and recorded_at(run, link).cause is not none
  })
    and (every at in 1..links.size { is_prompted_by(run, links[at - 1], links[at]) })
    and if links.last() is some(origin) { is_origin(run, origin) }
}

// Returns this driver's latest braking step, then the one ahead that prompted it, and so on. It's
// empty if the driver hasn't braked yet.
pub fn chain_from(run: Run, spot: Spot) -> List<Spot> {
  require spot.driver < run.tracks.size and spot.second <= run.road.seconds

  claim result.is_empty()
    == every second in 0..=spot.second { run.tracks[spot.driver][second].cause is none }
  claim if result.first() is some(first) { is_latest_braking(run, first, spot.driver, spot.second) }

  claim is_chain(run, result)
  claim terminates
  claim never panics

  var link = last_braking(run, spot) else return []
  var chain: List<Spot> = [link]
  while state_at(run, link).cause == :vehicle_ahead {
    invariant chain.last() == link
    decreases link.driver

    seen = Spot { driver: link.driver - 1, second: link.second - 1 }
    link = last_braking(run, seen) else never
    chain.push(link)
  }

  chain
}

// How fast the driver was going when they began to brake for this spot's cause.
pub fn speed_before_braking(run: Run, spot: Spot) -> Speed {
  require state_at(run, spot).cause is not none

  // A cause answers for all of the speed that it took off, and for none that another one did.
  claim any since in 0..spot.second {
    has_braked_since(run, spot, since) and result == run.tracks[spot.driver][since].speed
  }

  cause = state_at(run, spot).cause
  so_far = run.tracks[spot.driver][..spot.second + 1]
  (so_far.last_where(state => state.cause != cause) else panic("nobody starts by braking")).speed
}
