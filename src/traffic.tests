import ./driving { mile, mph }
import ./testing/roads { convoy }

fn trucks_behind(first: Kind) -> Road { convoy([first] + List.filled(20, Kind.loaded)) }

fn lowest_mph(run: Run) -> List<Int> {
  run.tracks.map(track => (track.map(state => state.speed).min() else panic("no states")) / mph)
}

test "with nothing delicate on the road, nobody slows down" {
  expect lowest_mph(Run.new(trucks_behind(:empty), none)).all(speed => speed == 55)
}

test "a brief slowdown at the bump deepens into a standstill further back" {
  run = Run.new(trucks_behind(:eggs), none)
  lowest = lowest_mph(run)
  expect lowest[0] == 30 and lowest[20] == 0 and lowest.reversed().is_sorted()

  stop = run.tracks[20].first_where(state => state.speed == 0) else panic("it never stopped")
  expect stop.position < run.road.bump - mile / 5
}

test "easing off early dissolves the jam, and easing off late doesn't" {
  early = Call { driver: 3, start: 0, speed: 40 * mph, seconds: 60 }
  expect lowest_mph(Run.new(trucks_behind(:eggs), early)).all(speed => speed >= 20)
  expect lowest_mph(Run.new(trucks_behind(:eggs), Call { ..early, start: 35 })).has(0)
}

test "a call lasts for as long as it says" {
  run = Run.new(convoy([:empty]), Call { driver: 0, start: 2, speed: 40 * mph, seconds: 3 })
  expect run.tracks[0][..8].map(state => Int(state.speed))
    == [550, 550, 550, 543, 536, 529, 541, 550]
}

test "an empty road has no tracks" { expect Run.new(convoy([]), none).tracks.is_empty() }

test "a call takes effect a second later, and spreads back by one driver a second at most" {
  road = trucks_behind(:eggs)
  original = Run.new(road, none)
  replay = Run.new(road, Call { driver: 3, start: 10, speed: 40 * mph, seconds: 60 })
  expect replay.tracks[..3] == original.tracks[..3]
  expect replay.tracks[3][11] != original.tracks[3][11]
  for driver in 3..road.vehicles.size {
    reached = 11 + driver - 3
    expect replay.tracks[driver][..reached] == original.tracks[driver][..reached]
  }
}

test "a plan is what the driver really does, unless the vehicle ahead gets in the way" {
  road = trucks_behind(:eggs)
  enough = Call { driver: 3, start: 5, speed: 40 * mph, seconds: 60 }
  original = Run.new(road, none)
  expect original.plan(enough) == Run.new(road, enough).tracks[3][5..66]

  too_little = Call { ..enough, speed: 50 * mph }
  expect original.plan(too_little) != Run.new(road, too_little).tracks[3][5..66]
}
