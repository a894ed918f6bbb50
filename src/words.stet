// What the game says to the player.
import ./causes
import ./driving { Cause }
import ./game { Game }
import ./target { Target }
import ./units

const names: List<Text> = "Walt Marge Otis Dolly Ravi June Hank Inez Boone Mei Earl Tess Omar Pearl Gus Nadia Cal Rosa Duke Wren Amos Faye Luis Opal Ike Greta Sam Vera Kofi Bea Ned".words()
  .map(name => "{name}")

// Names repeat in a long line, so a driver's place in it goes with the name.
pub fn driver_name(driver: Size) -> Text { "#{driver + 1} {names[driver % names.size]}" }

pub fn target_line(goal: Target) -> Text {
  "nobody under {units.speed(goal.lowest_speed)}, all over the summit by {units.clock(goal.deadline)}"
}

// The driver at the cursor.
pub fn status(game: Game) -> Text {
  vehicle = game.level().road.vehicles[game.cursor.driver]
  radio = if vehicle.has_radio { "radio on" } else { "no radio" }
  state = game.state()
  [
    units.clock(game.cursor.second).pad_start(5),
    "{driver_name(game.cursor.driver)}, {vehicle.kind.label}, {radio}",
    "mile {units.miles(state.position)}",
    units.speed(state.speed),
  ].join("  ·  ")
}

// What the driver at the cursor is doing, and why.
pub fn story(game: Game) -> Text {
  state = game.state()
  if state.cause is some(cause) { return "{braking(game)}, {reason(game, cause)}." }
  if state.speed == 0 {
    return "Standing still, with no crash and no roadworks ahead."
  }

  if state.speed == driving.cruising_speed { return "Cruising." }
  if state.gear_wait > 0 { return "Off the brakes, but still looking for a gear." }

  before = game.run().tracks[game.cursor.driver][game.cursor.second - 1]
  if state.speed == before.speed { return "Holding a steady speed." }
  kind = game.level().road.vehicles[game.cursor.driver].kind
  "Regaining speed. This {kind.label} needs {(10 * driving.mph).ceil_div(kind.acceleration)} seconds for each 10 mph."
}

fn braking(game: Game) -> Text {
  from = units.speed(causes.speed_before_braking(game.run(), game.cursor))
  to = if game.state().speed == 0 { "a stop" } else { units.speed(game.state().speed) }
  if from == to { "Slowed a little" } else { "Slowed from {from} to {to}" }
}

fn reason(game: Game, cause: Cause) -> Text {
  match cause {
    :vehicle_ahead => "because {driver_name(game.cursor.driver - 1)} had slowed ahead"
    :bump => "to nurse the load over a speed bump"
    :advice => "as you asked on the radio"
  }
}

// What the player might do next.
pub fn coaching(game: Game) -> Text {
  if game.trail_at_cursor() is some(trail) {
    if not trail.is_at_origin() {
      return "Link {trail.at + 1}. Press t to see why that driver slowed, or T to follow it all."
    }

    return at_origin(game)
  }

  if causes.chain_from(game.run(), game.cursor).is_empty() {
    return "This driver hasn't braked yet, so there's nothing to trace."
  }

  "Press t to rewind to this driver's last braking, and find out why."
}

fn at_origin(game: Game) -> Text {
  stop = game.standstill_on_trail()
    else return "This wave began here, but nobody on your trail stopped. Trace a standstill."

  distance = game.state().position - causes.state_at(game.run(), stop).position
  time = units.clock(stop.second - game.cursor.second)
  "Found it! This stopped {driver_name(stop.driver)}, {units.miles(distance)} miles back and {time} later."
}
