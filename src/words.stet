// What the game says to the player.
import ./game { Game }
import ./target { Target }
import ./units

const names: List<Text> = "Walt Marge Otis Dolly Ravi June Hank Inez Boone Mei Earl Tess Omar Pearl Gus Nadia Cal Rosa Duke Wren Amos Faye Luis Opal Ike Greta Sam Vera Kofi Bea Ned".words()
  .map(name => "{name}")

// Names repeat in a long line, so a driver's place in it goes with the name.
pub fn driver_name(driver: Size) -> Text { "#{driver + 1} {names[driver % names.size]}" }

pub fn target_line(goal: Target) -> Text {
  "nobody under {units.speed(goal.lowest_speed)}, all over the summit by {units.clock(goal.deadline)}"
}

// The driver at the cursor.
pub fn status(game: Game) -> Text {
  vehicle = game.level().road.vehicles[game.cursor.driver]
  radio = if vehicle.has_radio { "radio on" } else { "no radio" }
  state = game.state()
  [
    units.clock(game.cursor.second).pad_start(5),
    "{driver_name(game.cursor.driver)}, {vehicle.kind.label}, {radio}",
    "mile {units.miles(state.position)}",
    units.speed(state.speed),
  ].join("  ·  ")
}
