// What the game says to the player.
import ./causes
import ./driving { Cause }
import ./game { Game, hint_count }
import ./score { Entry, Stars }
import ./target { Outcome, Target }
import ./traffic { Call }
import ./trails { Ending }
import ./units

const names: List<Text> = "Walt Marge Otis Dolly Ravi June Hank Inez Boone Mei Earl Tess Omar Pearl Gus Nadia Cal Rosa Duke Wren Amos Faye Luis Opal Ike Greta Sam Vera Kofi Bea Ned".words()
  .map(name => "{name}")

// Names repeat in a long line, so a driver's place in it goes with the name.
pub fn driver_name(driver: Size) -> Text { "#{driver + 1} {names[driver % names.size]}" }

pub fn target_line(goal: Target) -> Text {
  "nobody under {units.speed(goal.lowest_speed)}, all over the summit by {units.clock(goal.deadline)}"
}

// How the run that's on the chart turned out.
pub fn outcome(game: Game) -> Text {
  if game.motion == :replaying { return "Replay: on its way…" }
  if game.run().call is none { return no_call_outcome(game) }
  "Replay: {summary(game, target.outcome_of(game.run(), game.level().target))}"
}

pub fn no_call_outcome(game: Game) -> Text { "No call: {summary(game, game.original_outcome())}" }

fn summary(game: Game, ending: Outcome) -> Text {
  finish = match ending.finish {
    some(second) => "all over the summit by {units.clock(second)}"
    none => "still on the climb at {units.clock(game.level().road.seconds)}"
  }

  if ending.stopped > 0 { return "{ending.stopped} brought to a stop, {finish}" }
  "slowest {units.speed(ending.slowest)}, {finish}"
}

pub fn star_row(stars: Stars) -> Text { "★".repeat(stars) + "☆".repeat(score.most_stars - stars) }

table star_count(stars: Stars) -> Str {
  0 => "no stars"
  1 => "one star"
  2 => "two stars"
  3 => "three stars"
}

// What the call that's on the chart earned, and how it compares with the level's best.
pub fn score_line(game: Game, call: Call) -> Text {
  if game.motion == :replaying { return "Cost {score.cost(call)}." }
  logbook = game.logbook()
  entry = logbook.entries.first_where(made => made.call == call) else panic("it wasn't entered")
  best = logbook.best() else panic("a logbook with an entry has a best")
  costs = game.level().star_costs
  standing = if game.is_new_best { "A new best!" } else { "Entry {best + 1} stays best." }
  next = match logbook.stars() {
    0 => " The next star takes a win."
    1 => " The next star takes {costs.two} or less."
    2 => " The next star takes {costs.three} or less."
    3 => ""
  }

  "Cost {score.cost(call)}, {star_count(entry.stars(costs))}. {standing}{next}"
}

pub const best_call_stays = "Your best call can't be deleted until another is as good."

fn radio_call(call: Call) -> Text {
  "\"{driver_name(call.driver)}, at {units.clock(call.start)} ease off to {units.speed(call.speed)} for {call.seconds} seconds.\""
}

// Each gives away more of a call that wins.
pub fn hints(call: Call) -> [Text; hint_count] {
  [
    "Try {driver_name(call.driver)}, a little way behind the driver who began it.",
    "Make the call at {units.clock(call.start)}, well before the wave arrives.",
    "Ask for {units.speed(call.speed)}, for {call.seconds} seconds.",
  ]
}

// The driver at the cursor.
pub fn status(game: Game) -> Text {
  vehicle = game.level().road.vehicles[game.cursor.driver]
  radio = if vehicle.has_radio { "radio on" } else { "no radio" }
  state = game.state()
  [
    units.clock(game.cursor.second).pad_start(5),
    "{driver_name(game.cursor.driver)}, {vehicle.kind.label}, {radio}",
    "mile {units.miles(state.position)}",
    units.speed(state.speed),
  ].join("  ·  ")
}

// What the driver at the cursor is doing, and why.
pub fn story(game: Game) -> Text {
  if game.drafted_call() is some(call) {
    return "Radio: {radio_call(call)} Cost {score.cost(call)}."
  }

  state = game.state()
  if state.cause is some(cause) { return "{braking(game)}, {reason(game, cause)}." }
  if state.speed == 0 {
    return "Standing still, with no crash and no roadworks ahead."
  }

  if state.speed == driving.cruising_speed { return "Cruising." }
  if state.gear_wait > 0 { return "Off the brakes, but still looking for a gear." }

  before = game.run().tracks[game.cursor.driver][game.cursor.second - 1]
  if state.speed == before.speed { return holding(game) }
  kind = game.level().road.vehicles[game.cursor.driver].kind
  "Regaining speed. This {kind.label} needs {(10 * driving.mph).ceil_div(kind.acceleration)} seconds for each 10 mph."
}

fn holding(game: Game) -> Text {
  speed = game.state().speed

  // A driver's speed comes from what was asked of them a second earlier.
  asked = traffic.asked_speed(game.run().call, game.cursor.driver, game.cursor.second - 1)
  if asked != speed { return "Holding a steady speed." }
  "Holding {units.speed(speed)}, {reason(game, :call)}."
}

fn braking(game: Game) -> Text {
  before = causes.before_braking(game.run(), game.cursor)
  from = units.speed(causes.state_at(game.run(), before).speed)
  to = if game.state().speed == 0 { "a stop" } else { units.speed(game.state().speed) }
  if from == to { "Slowed a little" } else { "Slowed from {from} to {to}" }
}

fn reason(game: Game, cause: Cause) -> Text {
  match cause {
    :vehicle_ahead => "because {driver_name(game.cursor.driver - 1)} had slowed ahead"
    :bump => "to nurse the load over a speed bump"
    :call => "as you asked on the radio"
  }
}

// What the player might do next.
pub fn coaching(game: Game) -> Text {
  // A call can be late by being too heavy, or by being too slight to soak up the whole wave. So the
  // player is never told to ask for less, or for more.
  claim if game.run().call is not none
      and game.motion != :replaying
      and game.trail is none
      and game.verdict() == :too_late {
    result == "Everyone kept rolling, but missed the deadline. Press r to change your call."
  }

  if game.draft is not none { return radio_coaching(game) }
  if game.motion == :replaying and game.run().call is some(call) { return radio_call(call) }
  if game.trail_ending() is some(ending) { return at_origin(game, ending) }
  if game.trail_at_cursor() is some(trail) {
    question = if game.state().cause == :vehicle_ahead {
      "that driver slowed"
    } else {
      "they were slow already"
    }

    return "Link {trail.at + 1}. Press t to see why {question}, or T to follow it all."
  }

  if game.run().call is not none { return verdict_coaching(game) }
  if game.progress().has_found_cause {
    return "Press r to radio a driver. One who eases off early leaves room for the wave."
  }

  if causes.chain_from(game.run(), game.cursor).is_empty() {
    return "This driver hasn't braked yet, so there's nothing to trace."
  }

  "Press t to rewind to this driver's last braking, and find out why."
}

fn radio_coaching(game: Game) -> Text {
  match game.refusal() {
    some(:no_radio) => "This driver has no radio. Up and down find the ones who do."
    some(:out_of_range) =>
      "Your radio is out of range until {units.clock(game.level().radio_from)}."
    none => "The blue line is your plan. Start early, and hold it till the wave is gone."
  }
}

fn verdict_coaching(game: Game) -> Text {
  match game.verdict() {
    :dissolved if game.has_won_every_level() =>
      "Everyone keeps rolling, on every climb. That's a big ten-four!"
    :dissolved => "Everyone keeps rolling! Press n for the next level."
    :too_slow => "Someone got too slow. Press t to trace why, or r to change your call."
    :too_late => "Everyone kept rolling, but missed the deadline. Press r to change your call."
  }
}

fn at_origin(game: Game, ending: Ending) -> Text {
  match ending {
    :began_with_call => "This wave began with your own call. Press r to change it."
    :added_to_by_call =>
      "This wave began at the bump, and your call added to it. Press r to change it."
    :changed_by_call =>
      "This trail ends at the bump, but your call changed the wave. Press r to retry."
    :in_spite_of_call(_) =>
      "This wave began at the bump, in spite of your call. Press r to change it."
    :made_the_jam(stop) => {
      distance = game.state().position - causes.state_at(game.run(), stop).position
      time = units.clock(stop.second - game.cursor.second)
      "Found it! This stopped {driver_name(stop.driver)}, {units.miles(distance)} miles back, {time} later. Now press r."
    }
    :ahead_of_the_jam => "This wave began here. To tie it to the jam, trace from a standstill."
    :stopped_nobody => "This wave began here, but nobody on your trail stopped. Trace a standstill."
  }
}
