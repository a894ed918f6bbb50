import ./driving { Kind, mile, mph }
import ./traffic { Call, Road, Vehicle }

// One empty truck, which is told to slow to 48 mph for a moment.
fn lone_truck() -> Run {
  road = Road { vehicles: [Vehicle { kind: :empty }], start: 0, bump: 0, seconds: 100 }
  Run.new(road, Call { driver: 0, start: 5, speed: 48 * mph, seconds: 10 })
}

test "a target is met at exactly its speed and its deadline" {
  run = lone_truck()
  expect finish_time(run, mile) == 67
  target = Target { lowest_speed: 48 * mph, summit: mile, deadline: 67 }
  expect judge(run, target) == :dissolved
  expect judge(run, Target { ..target, lowest_speed: 48 * mph + 1 }) == :too_slow
  expect judge(run, Target { ..target, deadline: 66 }) == :too_late
  expect slowest_spot(run) == Spot { driver: 0, second: 15 } and stopped_count(run) == 0
}

test "a summit that's never reached has no finish time" {
  expect finish_time(lone_truck(), 10 * mile) is none
}

test "in a standstill, the slowest spot is the first stop" {
  vehicles = ([Kind.eggs] + List.filled(20, Kind.loaded)).map(kind => Vehicle { kind })
  run = Run.new(Road { vehicles, start: 0, bump: mile / 2, seconds: 200 }, none)
  spot = slowest_spot(run)
  expect run.tracks[spot.driver].find_where(state => state.speed == 0) == spot.second
  expect stopped_count(run) == 21 - spot.driver and 5 < spot.driver < 20
}
