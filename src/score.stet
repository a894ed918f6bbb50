// What a call costs, and the stars that it earns.
import ./driving { cruising_speed, mph }
import ./target { Outcome }
import ./traffic { Advice }

pub const most_stars = 3
pub type Stars = Int where 0 <= it <= most_stars

// The most that a win may cost for two stars, and for three.
pub data StarCosts { two: Size, three: Size } where three <= two

// A call, and how its replay turned out.
pub data Attempt { call: Advice, outcome: Outcome }

pub fn cost(call: Advice) -> Int { (cruising_speed - call.speed) / mph * call.seconds }

pub fn Attempt.stars(self, costs: StarCosts) -> Stars {
  // A miss earns none, however cheap it is.
  claim (result >= 1) == (@outcome.verdict == :dissolved)
  claim (result >= 2) == (result >= 1 and cost(@call) <= costs.two)
  claim (result == 3) == (result >= 1 and cost(@call) <= costs.three)

  if @outcome.verdict != :dissolved { return 0 }
  if cost(@call) <= costs.three { 3 } else if cost(@call) <= costs.two { 2 } else { 1 }
}
