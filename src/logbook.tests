import ./driving { mph }
import ./testing/moves { call_to }

test "the best call goes from fewer stops to a late finish to a win" {
  var logbook = Logbook.new(2)
  expect logbook.best() is none and logbook.stars() == 0
  for (seconds, stopped, best, stars) in [
    (5, 9, 0, 0),
    (20, 8, 1, 0),
    (25, 8, 1, 0),
    (30, 0, 3, 0),
    (35, 0, 4, 1),
  ] {
    logbook.enter(call_to(14, "1:00", 40, seconds))
    expect logbook.entries.last()?.outcome.stopped == stopped
    expect logbook.best() == best and logbook.stars() == stars
  }
}

test "a tie goes to the earlier entry, and a repeat adds nothing" {
  var logbook = Logbook.new(0)
  first = call_to(3, "0:00", 40, 30)
  second = Call { ..first, speed: 45 * mph, seconds: 45 }
  for call in [first, second, first, second] { logbook.enter(call) }
  expect logbook.entries.map(entry => entry.call) == [first, second]
  expect logbook.best() == 0 and logbook.stars() == 2
}

// A logbook of calls to #14 at 1:00 on the third level, for 40 mph and each of these lengths.
fn with_lengths(lengths: [Int]) -> Logbook {
  var logbook = Logbook.new(2)
  for seconds in lengths { logbook.enter(call_to(14, "1:00", 40, seconds)) }

  logbook
}

test "deleting an entry leaves the others as they were, in order" {
  var logbook = with_lengths([5, 35, 20, 30])
  (at, left) = each((0, [35, 20, 30]), (2, [5, 35, 30]), (3, [5, 35, 20]))
  expect logbook.delete(at) and logbook == with_lengths(left)
}

test "the best entry is kept, whether it's a win, a late call or a miss" {
  var logbook = with_lengths(each([5, 35, 40], [5, 30, 20], [5, 20, 10]))
  before = copy logbook
  expect logbook.best() == 1 and not logbook.delete(1) and logbook == before
}

test "the best entry can go if another ties with it, but the last one can't" {
  var logbook = with_lengths([20, 25])
  expect logbook.best() == 0 and logbook.delete(0)
  expect not logbook.delete(0) and logbook == with_lengths([25])
}
