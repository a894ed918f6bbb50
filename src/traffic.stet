// A whole line of vehicles on one lane, from the first second to the last. Vehicle 0 is in front.
import ./driving { Ahead, Kind, Scene, Speed, State, cruising_speed, hardest_braking, mile, mph }

// `spare_gap` is how much further back it starts than its driver would be content with.
pub data Vehicle { kind: Kind, spare_gap: Size = 0, has_radio: Bool = true }

// `start` is where the first vehicle is at second 0.
pub data Road { vehicles: List<Vehicle>, start: Int, bump: Int, seconds: Size }

// A radio call, which SPEC.md describes as advice. From second `start`, this driver eases off to
// `speed`, and `seconds` later drives on as usual.
pub data Call { driver: Size, start: Size, speed: Speed, seconds: Size }

// One vehicle's state at each second.
pub type Track = List<State>

pub type Run { pub readonly road: Road, pub readonly call: Call?, pub readonly tracks: List<Track> }
  claim @tracks.size == @road.vehicles.size
  claim every track in @tracks { track.size == @road.seconds + 1 }

  // Everyone begins by cruising.
  claim every track in @tracks { track[0].speed == cruising_speed and track[0].cause is none }

  // No vehicle ever overlaps the one ahead.
  claim every driver in 1..@tracks.size {
    every second in 0..=@road.seconds {
      @tracks[driver][second].position
        < @tracks[driver - 1][second].position - @road.vehicles[driver - 1].kind.length
    }
  }

  claim every driver, track in @tracks { is_possible(@road.vehicles[driver].kind, track) }
  claim every driver, track in @tracks { is_explained(@road, @call, driver, track) }
  claim every driver in 1..@tracks.size { blames_fairly(@tracks[driver], @tracks[driver - 1]) }
  claim every driver, track in @tracks {
    is_driven(@road, @call, driver, if driver == 0 { [] } else { @tracks[driver - 1] }, track)
  }

// The vehicle moves by its speed, which never changes faster than it's able to.
spec fn is_possible(kind: Kind, track: [State]) -> Bool {
  every second in 1..track.size {
    track[second].position == track[second - 1].position + track[second].speed
      and -hardest_braking <= track[second].speed - track[second - 1].speed <= kind.acceleration
  }
}

// Just the steps that lose speed have a cause, and it's one that this driver faced at that time.
spec fn is_explained(road: Road, call: Call?, driver: Int, track: [State]) -> Bool {
  kind = road.vehicles[driver].kind
  every second in 1..track.size {
    before = track[second - 1]
    (track[second].cause is not none) == (track[second].speed < before.speed)
      and match track[second].cause {
        none => true
        some(:vehicle_ahead) => driver > 0
        some(:bump) => kind.bump_speed is not none and before.position - kind.length < road.bump
        some(:call) => call is some(sent)
          and sent.driver == driver
          and sent.start < second <= sent.start + sent.seconds
      }
  }
}

spec fn has_braked_before(track: [State], second: Int) -> Bool {
  any earlier in 0..second { track[earlier].cause is not none }
}

// A driver only blames the vehicle ahead if that one had braked first.
spec fn blames_fairly(track: [State], leader: [State]) -> Bool {
  every second, state in track {
    if state.cause == :vehicle_ahead { has_braked_before(leader, second) }
  }
}

// Each state is the one that the driving rules give.
spec fn is_driven(road: Road, call: Call?, driver: Size, leader: [State], track: [State]) -> Bool {
  first_state(road, driver, leader) returns _
    and track[0] == first_state(road, driver, leader)
    and every second in 0..road.seconds {
      next_state(road, call, driver, leader, second, track[second]) returns _
        and track[second + 1] == next_state(road, call, driver, leader, second, track[second])
    }
}

// This is the only way in which a call reaches a driver.
pub fn asked_speed(call: Call?, driver: Size, second: Size) -> Speed? {
  sent = try call
  if sent.driver == driver and 0 <= second - sent.start < sent.seconds { sent.speed } else { none }
}

fn seen_from_behind(kind: Kind, state: State) -> Ahead {
  Ahead { rear: state.position - kind.length, speed: state.speed }
}

// Returns none for the first driver, who has an open road.
fn vehicle_ahead(road: Road, driver: Size, leader: [State], second: Size) -> Ahead? {
  if driver == 0 { return none }
  seen_from_behind(road.vehicles[driver - 1].kind, leader[second])
}

fn first_state(road: Road, driver: Size, leader: [State]) -> State {
  ahead = vehicle_ahead(road, driver, leader, 0) else return State { position: road.start }
  gap = driving.following_gap(cruising_speed) + road.vehicles[driver].spare_gap
  State { position: ahead.rear - gap }
}

fn next_state(
  road: Road,
  call: Call?,
  driver: Size,
  leader: [State],
  second: Size,
  now: State,
) -> State {
  scene = Scene {
    bump: road.bump,
    ahead: vehicle_ahead(road, driver, leader, second),
    asked_speed: asked_speed(call, driver, second),
  }

  driving.step(road.vehicles[driver].kind, now, scene)
}

// A driver responds to no other vehicle than the one ahead, whose track is `leader`.
fn drive(road: Road, call: Call?, driver: Size, leader: [State]) -> Track {
  proved require driver < road.vehicles.size
  proved require if driver > 0 {
    leader.size == road.seconds + 1
      and leader[0].speed == cruising_speed
      and is_possible(road.vehicles[driver - 1].kind, leader)
      and is_explained(road, call, driver - 1, leader)
  }

  claim result.size == road.seconds + 1 and result[0].speed == cruising_speed
  claim result[0].cause is none
  claim is_possible(road.vehicles[driver].kind, result)
  claim is_explained(road, call, driver, result)
  claim is_driven(road, call, driver, leader, result)
  claim if driver > 0 { blames_fairly(result, leader) }
  claim if driver > 0 {
    every second in 0..=road.seconds {
      result[second].position < leader[second].position - road.vehicles[driver - 1].kind.length
    }
  }

  var track: Track = [first_state(road, driver, leader)]
  for second in 0..road.seconds {
    invariant if vehicle_ahead(road, driver, leader, second) is some(ahead) {
      driving.is_safe(track[second], ahead)
        and (driving.is_undisturbed(track[second], ahead) or has_braked_before(leader, second + 1))
    }

    track.push(next_state(road, call, driver, leader, second, track[second]))
  }

  track
}

pub fn Run.new(road: Road, call: Call?) -> Run uses nothing {
  claim result.road == road and result.call == call

  var tracks = List<Track>()
  for driver in 0..road.vehicles.size {
    tracks.push(drive(road, call, driver, if driver == 0 { [] } else { tracks[driver - 1] }))
  }

  Run { road, call, tracks }
}

// What the driver would do while following this call, if the road ahead were open. It begins with
// their state at the call's start.
pub fn Run.plan(self, call: Call) -> Track {
  kind = @road.vehicles[call.driver].kind
  scene = Scene { bump: @road.bump, asked_speed: call.speed }
  var track: Track = [@tracks[call.driver][call.start]]
  for second in 0..call.seconds { track.push(driving.step(kind, track[second], scene)) }
  track
}

// No vehicle overlaps any that's ahead of it, so nobody overtakes either.
pub proof fn vehicles_keep_their_order(run: Run, front: Size, back: Size, second: Size) {
  require front < back < run.tracks.size, second <= run.road.seconds
  decreases back

  claim run.tracks[back][second].position
    < run.tracks[front][second].position - run.road.vehicles[front].kind.length

  if front < back - 1 { vehicles_keep_their_order(run, front, back - 1, second) }
}

// What this driver faces at this second. It's written apart from the code that makes scenes, so
// that one slip can't change both.
spec fn scene_faced(run: Run, driver: Size, second: Size) -> Scene {
  require driver < run.tracks.size, second <= run.road.seconds

  ahead: Ahead? = if driver == 0 {
    none
  } else {
    leader = run.tracks[driver - 1][second]
    Ahead { rear: leader.position - run.road.vehicles[driver - 1].kind.length, speed: leader.speed }
  }

  is_called = run.call is some(call)
    and call.driver == driver
    and call.start <= second < call.start + call.seconds
  Scene { bump: run.road.bump, ahead, asked_speed: if is_called { run.call?.speed } else { none } }
}

// In every run, a recorded cause is the limit that set the driver's speed, of those that they
// really faced a second earlier.
pub proof fn every_cause_is_true(run: Run, driver: Size, second: Size) {
  require driver < run.tracks.size, second < run.road.seconds

  spec kind = run.road.vehicles[driver].kind
  spec scene = scene_faced(run, driver, second)
  spec now = run.tracks[driver][second]
  spec next = run.tracks[driver][second + 1]
  claim if next.cause is some(cause) { driving.is_true_cause(cause, kind, now, scene, next.speed) }

  // Whatever the limits' formulas say, nothing is blamed unless it's a real hindrance at that time.
  claim if next.cause == :vehicle_ahead {
    scene.ahead is some(ahead) and driving.is_in_the_way(now, ahead)
  }

  claim if next.cause == :bump {
    now.position - kind.length < run.road.bump < now.position + mile / 10
  }
}

spec fn is_undisturbed_at(run: Run, driver: Size, second: Size) -> Bool {
  require driver < run.tracks.size, second <= run.road.seconds

  scene_faced(run, driver, second).ahead is some(ahead)
    and driving.is_undisturbed(run.tracks[driver][second], ahead)
}

// Once the vehicle ahead is cruising at a comfortable distance, it isn't blamed until it brakes
// again. So a trace never jumps back to a slowdown that was already over.
pub proof fn old_braking_is_never_blamed(run: Run, driver: Size, calm: Size, second: Size) {
  require 0 < driver < run.tracks.size, calm <= second < run.road.seconds
  require is_undisturbed_at(run, driver, calm)
  require every later in calm + 1..=second { run.tracks[driver - 1][later].cause is none }
  decreases second

  claim is_undisturbed_at(run, driver, second)
  claim run.tracks[driver][second + 1].cause != :vehicle_ahead

  if calm < second { old_braking_is_never_blamed(run, driver, calm, second - 1) }
}

// For as long as the call lasts, the driver loses at least half a mile an hour each second until
// they're down to its speed, and then doesn't go above it.
pub proof fn a_called_driver_eases_off(run: Run, call: Call, second: Size) {
  require run.call == call, call.driver < run.tracks.size, second < run.road.seconds
  require call.start <= second < call.start + call.seconds

  spec track = run.tracks[call.driver]
  claim track[second + 1].speed <= max(call.speed, track[second].speed - mph / 2)
}

// In each second in which a delicate load touches the bump, it's going at the load's speed or less,
// if it started a tenth of a mile back. One that's gaining speed may arrive 0.1 mph over.
pub proof fn a_delicate_load_slows_for_the_bump(run: Run, driver: Size, second: Size) {
  require driver < run.tracks.size, second < run.road.seconds
  require run.tracks[driver][0].position + mile / 10 <= run.road.bump
  decreases second

  spec kind = run.road.vehicles[driver].kind
  spec now = run.tracks[driver][second]
  spec next = run.tracks[driver][second + 1]
  claim if now.position - kind.length < run.road.bump {
    driving.is_ready_for_bump(kind, next, run.road.bump)
  }

  claim if kind.bump_speed is some(crossing)
      and now.position - kind.length < run.road.bump <= next.position {
    next.speed <= crossing + 1
  }

  if second > 0 { a_delicate_load_slows_for_the_bump(run, driver, second - 1) }
}

// A call can't reach a driver who is ahead of the one who gets it, or anyone before it starts.
spec fn is_out_of_reach(call: Call?, driver: Int, second: Int) -> Bool {
  if call is some(sent) { driver < sent.driver or second <= sent.start } else { true }
}

// Two runs on one road agree everywhere if they have the same call, and otherwise wherever the
// call can't reach.
pub proof fn replays_differ_only_through_calls(a: Run, b: Run, driver: Size, second: Size) {
  require a.road == b.road, driver < a.tracks.size, second <= a.road.seconds
  require a.call == b.call
    or (is_out_of_reach(a.call, driver, second) and is_out_of_reach(b.call, driver, second))
  decreases driver + second

  claim a.tracks[driver][second] == b.tracks[driver][second]

  if second > 0 { replays_differ_only_through_calls(a, b, driver, second - 1) }
  if driver > 0 {
    replays_differ_only_through_calls(a, b, driver - 1, max(second - 1, 0))
  }
}
