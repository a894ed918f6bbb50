// What a terminal sends for each key. This isn't a .tests file, since test/run.stet needs it too.
import /src/levels { Level }
import /src/traffic { Call }

pub const up = "\x1b[A"
pub const down = "\x1b[B"
pub const right = "\x1b[C"
pub const left = "\x1b[D"
pub const home = "\x1b[H"
pub const end = "\x1b[F"
pub const page_up = "\x1b[5~"
pub const page_down = "\x1b[6~"
pub const escape = "\x1b"

// The keys that open the radio and draft this call, wherever the cursor is and whatever the last
// call was. Each setting is turned all the way down, and then up to where it belongs.
pub fn keys_to_draft(call: Call, level: Level) -> Text {
  vehicles = level.road.vehicles
  radios_ahead = vehicles[..call.driver].count(vehicle => vehicle.has_radio)
  driver = down + page_up.repeat(vehicles.size.ceil_div(10)) + down.repeat(radios_ahead)
  start = home + right.repeat(call.start)
  speed = "-".repeat(10) + "+".repeat((call.speed - levels.slowest_call) / levels.speed_step)
  length = "<".repeat(25) + ">".repeat((call.seconds - levels.shortest_call) / levels.seconds_step)
  "r{driver}{start}{speed}{length}"
}
