import ./driving { mph }

test "the best call goes from fewer stops to a late finish to a win" {
  var logbook = Logbook.new(2)
  expect logbook.best() is none and logbook.stars() == 0
  for (seconds, stopped, best, stars) in [
    (5, 9, 0, 0),
    (20, 8, 1, 0),
    (25, 8, 1, 0),
    (30, 0, 3, 0),
    (35, 0, 4, 1),
  ] {
    logbook.enter(Advice { driver: 13, start: 60, speed: 40 * mph, seconds })
    expect logbook.entries.last()?.outcome.stopped == stopped
    expect logbook.best() == best and logbook.stars() == stars
  }
}

test "a tie goes to the earlier entry, and a repeat adds nothing" {
  var logbook = Logbook.new(0)
  first = Advice { driver: 2, start: 0, speed: 40 * mph, seconds: 30 }
  second = Advice { ..first, speed: 45 * mph, seconds: 45 }
  for call in [first, second, first, second] { logbook.enter(call) }
  expect logbook.entries.map(entry => entry.call) == [first, second]
  expect logbook.best() == 0 and logbook.stars() == 2
}
