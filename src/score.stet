// What a call costs, and the stars that it earns.
import ./driving { cruising_speed, mph }
import ./target { Outcome }
import ./traffic { Call }

pub const most_stars = 3
pub type Stars = Int where 0 <= it <= most_stars

// The most that a win may cost for two stars, and for three.
pub data StarCosts { two: Size, three: Size } where three <= two

// One line of a logbook: a call, and how its replay turned out.
pub data Entry { call: Call, outcome: Outcome }

// What claims use in place of `cost`.
spec fn cost_of(call: Call) -> Int { (55 - call.speed / mph) * call.seconds }

pub fn cost(call: Call) -> Int {
  claim result == cost_of(call)

  (cruising_speed / mph - call.speed / mph) * call.seconds
}

pub fn Entry.stars(self, costs: StarCosts) -> Stars {
  // A miss earns none, however cheap it is.
  claim (result >= 1) == (@outcome.verdict == :dissolved)
  claim (result >= 2) == (result >= 1 and cost_of(@call) <= costs.two)
  claim (result == 3) == (result >= 1 and cost_of(@call) <= costs.three)

  if @outcome.verdict != :dissolved { return 0 }
  if cost(@call) <= costs.three { 3 } else if cost(@call) <= costs.two { 2 } else { 1 }
}

// The better of two entries has the lower rank.
pub fn Entry.rank(self) -> (Int, Int, Int) {
  match @outcome.verdict {
    :dissolved => (0, cost(@call), 0)
    :too_late => if @outcome.finish is some(second) { (1, second, 0) } else { (2, 0, 0) }
    :too_slow => (3, @outcome.stopped, -(@outcome.slowest / mph))
  }
}

// Whether `a` is a better call than `b`. Speeds count as they're shown, in whole miles an hour.
pub spec fn beats(a: Entry, b: Entry) -> Bool {
  (mine, theirs) = (a.outcome, b.outcome)
  if mine.verdict != theirs.verdict {
    return mine.verdict == :dissolved or theirs.verdict == :too_slow
  }

  match mine.verdict {
    :dissolved => cost_of(a.call) < cost_of(b.call)
    :too_late => mine.finish is some(second) and if theirs.finish is some(other) { second < other }
    :too_slow => mine.stopped < theirs.stopped
      or (mine.stopped == theirs.stopped and mine.slowest / mph > theirs.slowest / mph)
  }
}
