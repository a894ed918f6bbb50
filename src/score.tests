fn call_of(speed: Int, seconds: Size) -> Call {
  Call { driver: 0, start: 0, speed: speed * mph, seconds }
}

expect cost(call_of(25, 5)) == 150 and cost(call_of(40, 45)) == 675
expect cost(call_of(50, 5)) == 25 and cost(call_of(10, 120)) == 5400

const win = Outcome { verdict: :dissolved, stopped: 0, slowest: 30 * mph, finish: 150 }

test "a star is earned at exactly its cost, and only by a win" {
  costs = StarCosts { two: 450, three: 250 }
  (seconds, stars) = each((50, 3), (55, 2), (90, 2), (95, 1))
  call = call_of(50, seconds)
  expect Entry { call, outcome: win }.stars(costs) == stars

  miss = Outcome { ..win, verdict: each(:too_late, :too_slow) }
  expect Entry { call, outcome: miss }.stars(costs) == 0
}

fn late(finish: Size?) -> Entry {
  Entry { call: call_of(50, 5), outcome: Outcome { ..win, verdict: :too_late, finish } }
}

fn slow(stopped: Size, slowest: driving.Speed) -> Entry {
  Entry { call: call_of(50, 5), outcome: Outcome { ..win, verdict: :too_slow, stopped, slowest } }
}

test "wins go by cost, then late calls by summit time, and the rest by stops and speed" {
  ranks = [
    Entry { call: call_of(50, 50), outcome: Outcome { ..win, finish: 200 } },
    Entry { call: call_of(10, 120), outcome: win },
    late(211),
    late(212),
    late(none),
    slow(0, 4 * mph),
    slow(0, 4 * mph - 1),
    slow(0, 1),
    slow(1, 0),
    slow(2, 0),
  ].map(entry => entry.rank())
  for at in 1..ranks.size { expect ranks[at - 1] < ranks[at] }
}

test "speeds that are shown alike tie, and a miss's cost doesn't count" {
  expect slow(0, 4 * mph + 9).rank() == slow(0, 4 * mph).rank()
  miss = each(late(211), late(none), slow(3, 0))
  expect Entry { ..miss, call: call_of(10, 120) }.rank() == miss.rank()
}
