import ./driving { Ahead, Cause, Kind, Scene, Speed, mile, mph }
import ./levels
import ./testing/roads { convoy }
import ./traffic { Call, Road, Vehicle }

const egg_road = convoy([Kind.empty, Kind.eggs] + List.filled(20, Kind.loaded))

test "a standstill leads back through every driver to the egg truck at the bump" {
  run = Run.new(egg_road, none)
  second = run.tracks[21].find_where(state => state.speed == 0) else panic("it never stopped")
  chain = chain_from(run, Spot { driver: 21, second: second + 3 })
  expect chain[0] == Spot { driver: 21, second }
  expect chain.map(link => Int(link.driver)) == List.filled_by(21, at => 21 - at)

  origin = chain[20]
  expect state_at(run, origin).cause == :bump and state_at(run, origin).speed == 30 * mph
  expect state_at(run, before_braking(run, origin)).speed == 55 * mph
}

test "a driver who hasn't braked has no chain" {
  run = Run.new(egg_road, none)
  expect chain_from(run, Spot { driver: 0, second: 240 }).is_empty()
  expect chain_from(run, Spot { driver: each(1, 21), second: each(0, 10) }).is_empty()
}

test "braking behind a called driver leads back to the call" {
  run = Run.new(egg_road, Call { driver: 3, start: 0, speed: 40 * mph, seconds: 60 })
  origin = chain_from(run, Spot { driver: 8, second: 40 }).last() else panic("it didn't brake")
  expect origin.driver == 3 and state_at(run, origin).cause == :call
}

test "a driver who has braked twice is traced from the later time" {
  run = Run.new(egg_road, Call { driver: 1, start: 150, speed: 40 * mph, seconds: 5 })
  expect chain_from(run, Spot { driver: 1, second: 240 }) == [Spot { driver: 1, second: 155 }]
  expect chain_from(run, Spot { driver: 1, second: 151 }) == [Spot { driver: 1, second: 151 }]

  before_the_call = chain_from(run, Spot { driver: 1, second: 150 })
  expect before_the_call.size == 1 and state_at(run, before_the_call[0]).cause == :bump
}

// The road as this driver saw it a second earlier, with everything but this cause taken away.
fn scene_with_only(cause: Cause, run: Run, spot: Spot) -> Scene {
  far_behind = -1000 * mile
  match cause {
    :bump => Scene { bump: run.road.bump }
    :call => Scene { bump: far_behind, asked_speed: run.call?.speed }
    :vehicle_ahead => {
      leader = run.tracks[spot.driver - 1][spot.second - 1]
      rear = leader.position - run.road.vehicles[spot.driver - 1].kind.length
      Scene { bump: far_behind, ahead: Ahead { rear, speed: leader.speed } }
    }
  }
}

fn expect_each_cause_to_be_enough(run: Run) {
  for driver, track in run.tracks {
    for second, state in track {
      scene = scene_with_only(state.cause else continue, run, Spot { driver, second })
      expect driving.step(run.road.vehicles[driver].kind, track[second - 1], scene).speed
        == state.speed
    }
  }
}

test "the recorded cause would have slowed the driver just as much by itself" {
  level = levels.all[each(0..levels.all.size)]
  late = Call { ..level.solution, start: level.solution.start + 35 }
  expect_each_cause_to_be_enough(Run.new(level.road, each(none, level.solution, late)))
}

// The proofs suppose that a run can be worked out, so this tries odd ones: an empty road, a bump
// that's under the line as it starts, and a call to nobody, to stop dead or that comes too late.
test "any small road can be run, and each cause on it is enough by itself" (
  line: List<(Kind, u8)>,
  bump: i8,
  driver: u8,
  start: u8,
  speed: Speed,
  seconds: u8,
) {
  vehicles = line.map(((kind, spare_gap)) => Vehicle { kind, spare_gap })
  road = Road { vehicles, start: 0, bump: Int(bump) * 100, seconds: 120 }
  call = Call { driver: Int(driver) % (line.size + 1), start, speed, seconds }
  expect_each_cause_to_be_enough(Run.new(road, call))
}

// These calls catch each driver at each moment of the wave, and ask for just less than it does.
test "a stop that comes at the same time and place with no call is never traced to the call" {
  set_time_limit(120s)
  road = levels.all[each(0..4)].road
  original = Run.new(road, none)
  for driver, track in original.tracks {
    wave = track.find_where(state => state.cause is not none) else continue
    lowest = track.map(state => state.speed).min() else panic("a track is never empty")
    if lowest <= levels.slowest_call { continue }

    speed = (lowest - 1) / levels.speed_step * levels.speed_step
    for start in wave..wave + 30 {
      replay = Run.new(road, Call { driver, start, speed, seconds: 5 })
      for stop in stops(replay) {
        if state_at(replay, stop) != state_at(original, stop) { continue }
        origin = chain_from(replay, stop).last() else panic("it stopped without braking")
        expect state_at(replay, origin).cause == :bump
      }
    }
  }
}

// Each braking step that ends in a standstill.
fn stops(run: Run) -> List<Spot> {
  var spots = List<Spot>()
  for driver, track in run.tracks {
    for second, state in track {
      if state.speed == 0 and state.cause is not none { spots.push(Spot { driver, second }) }
    }
  }

  spots
}

test "a call is the origin from when it has taken off half of the speed that's been lost" {
  // The bump takes this truck from 55 to 30 mph, and the call then takes off 0.7 mph a second.
  road = Road { ..egg_road, vehicles: [Vehicle { kind: :eggs }] }
  start = Run.new(road, none).tracks[0].find_where(state => state.speed == 30 * mph)
    else panic("it didn't slow for the bump")
  run = Run.new(road, Call { driver: 0, start, speed: 5 * mph, seconds: 60 })

  (just_under, half) =
    (Spot { driver: 0, second: start + 35 }, Spot { driver: 0, second: start + 36 })
  expect state_at(run, just_under).speed == 55 and state_at(run, half).speed == 50
  expect chain_from(run, just_under) == [just_under, Spot { driver: 0, second: start }]
  expect chain_from(run, half) == [half]
}

test "a heavy call is still the origin if the wave interrupts it for a moment" {
  run = Run.new(levels.all[2].road, Call { driver: 2, start: 18, speed: 15 * mph, seconds: 120 })
  origin = chain_from(run, stops(run)[0]).last() else panic("it stopped without braking")
  expect origin.driver == 2 and state_at(run, origin).cause == :call
  expect state_at(run, before_braking(run, origin)).cause == :vehicle_ahead
}

test "with no call, each level's trails end at the first braking for the bump that they reach" {
  run = Run.new(levels.all[each(0..levels.all.size)].road, none)
  for driver, track in run.tracks {
    for second, state in track {
      spot = Spot { driver, second }
      if state.cause == :bump { expect chain_from(run, spot) == [spot] }
    }
  }
}
