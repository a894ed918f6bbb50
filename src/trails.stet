// A chain of braking that the player follows, and the ways in which it can end.
import ./causes { Spot }
import ./traffic { Run }

// The player has followed the links up to `at`.
pub data Trail { links: List<Spot>, at: Size } where at < links.size

pub fn Trail.followed(self) -> [Spot] { @links[..@at + 1] }
pub fn Trail.current(self) -> Spot { @links[@at] }
pub fn Trail.is_at_origin(self) -> Bool { @at == @links.size - 1 }

pub type Ending =
  // In a replay:
  | began_with_call                   // This is the only ending that isn't at the bump.
  | added_to_by_call                  // A link is braking for the call.
  | changed_by_call                   // With no call, a link would have had another place or speed.
  | in_spite_of_call(has_stop: Bool)  // The call made no difference to any link.
  // With no call:
  | made_the_jam(stop: Spot)          // `stop` is the first link at which someone braked to a stop.
  | ahead_of_the_jam                  // No link is a stop, but one of its drivers does come to one.
  | stopped_nobody

pub fn Ending.reveals_bump(self) -> Bool { self != :began_with_call }

// A wave that only slowed people isn't the level's jam, and nor is one that a call had a part in.
pub fn Ending.finds_cause(self) -> Bool {
  match self {
    :made_the_jam(_) => true
    :in_spite_of_call(has_stop) => has_stop
    :began_with_call | :added_to_by_call | :changed_by_call => false
    :ahead_of_the_jam | :stopped_nobody => false
  }
}

// How this trail through `run` ends. `original` is the run of the same road with no call.
pub fn Trail.ending(self, run: Run, original: Run) -> Ending {
  claim (result == :began_with_call) == not ends_at_bump(run, self)
  claim if ends_at_bump(run, self) {
    is_same = is_as_in_original(run, original, self)
    (result == :added_to_by_call) == (not avoids_call(run, self))
      and (result == :changed_by_call) == (avoids_call(run, self) and not is_same)
      and (result is :in_spite_of_call(_))
        == (avoids_call(run, self) and is_same and run.call is not none)
  }

  claim result.finds_cause() == (ends_at_bump(run, self) and explains_a_stop(run, original, self))

  origin = @links[@links.size - 1]
  if causes.state_at(run, origin).cause != :bump { return :began_with_call }
  if @links.any(link => causes.state_at(run, link).cause == :call) { return :added_to_by_call }

  // A driver can be held back, or spared, without braking for the call, so it takes the original to
  // tell.
  for link in @links {
    now = causes.state_at(run, link)
    with_no_call = causes.state_at(original, link)
    if now.position != with_no_call.position or now.speed != with_no_call.speed {
      return :changed_by_call
    }
  }

  first_stop = @links.first_where(link => causes.state_at(run, link).speed == 0)
  if run.call is not none { return :in_spite_of_call(has_stop: first_stop is not none) }
  if first_stop is some(stop) { return :made_the_jam(stop) }

  // A trail that runs along the front of a wave has no stop on it, even if its drivers go on to
  // one.
  does_anyone_stop = @links.any(link => run.tracks[link.driver].any(state => state.speed == 0))
  if does_anyone_stop { :ahead_of_the_jam } else { :stopped_nobody }
}

spec fn ends_at_bump(run: Run, trail: Trail) -> Bool {
  trail.links.last() is some(origin)
    and causes.is_in(run, origin)
    and causes.recorded_at(run, origin).cause == :bump
}

// Whether the cursor is at the end of the trail, on a driver who is braking for the bump.
pub spec fn is_at_bump(run: Run, trail: Trail, cursor: Spot) -> Bool {
  trail.links.last() == cursor and ends_at_bump(run, trail)
}

// Whether one link of the trail is a stop, and the call had no part in any.
pub spec fn explains_a_stop(run: Run, original: Run, trail: Trail) -> Bool {
  (any link in trail.links {
    causes.is_in(run, link) and causes.recorded_at(run, link).speed == 0
  })
    and avoids_call(run, trail)
    and is_as_in_original(run, original, trail)
}

// Whether no link of the trail is braking for the call.
spec fn avoids_call(run: Run, trail: Trail) -> Bool {
  every link in trail.links {
    causes.is_in(run, link) and causes.recorded_at(run, link).cause != :call
  }
}

// Whether each link's driver has the same place and speed at that second in both runs.
spec fn is_as_in_original(run: Run, original: Run, trail: Trail) -> Bool {
  every link in trail.links {
    causes.is_in(run, link)
      and causes.is_in(original, link)
      and causes.recorded_at(run, link).position == causes.recorded_at(original, link).position
      and causes.recorded_at(run, link).speed == causes.recorded_at(original, link).speed
  }
}
