fn call_of(speed: Int, seconds: Size) -> Advice {
  Advice { driver: 0, start: 0, speed: speed * mph, seconds }
}

expect cost(call_of(25, 5)) == 150 and cost(call_of(40, 45)) == 675
expect cost(call_of(50, 5)) == 25 and cost(call_of(10, 120)) == 5400

const win = Outcome { verdict: :dissolved, stopped: 0, slowest: 30 * mph, finish: 150 }

test "a star is earned at exactly its cost, and only by a win" {
  costs = StarCosts { two: 450, three: 250 }
  (seconds, stars) = each((50, 3), (55, 2), (90, 2), (95, 1))
  call = call_of(50, seconds)
  expect Attempt { call, outcome: win }.stars(costs) == stars

  miss = Outcome { ..win, verdict: each(:too_late, :too_slow) }
  expect Attempt { call, outcome: miss }.stars(costs) == 0
}
