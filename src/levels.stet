// The puzzles, and the calls that a player may make in each.
import ./causes { Spot }
import ./driving { Kind, cruising_speed, mile, mph }
import ./score { StarCosts }
import ./target { Target }
import ./traffic { Call, Road, Run, Vehicle }

// The speeds and lengths of time that a call can ask for.
pub const speed_step = 5 * mph
pub const slowest_call = 10 * mph
pub const fastest_call = 50 * mph
pub const seconds_step = 5
pub const shortest_call = 5
pub const longest_call = 120

pub data Level {
  title: Text,
  briefing: Text,
  road: Road,
  // Where the climb begins, which is the bottom of the chart.
  foot: Int,
  // The first second at which the radio works.
  radio_from: Size = 0,
  target: Target,
  star_costs: StarCosts,
  // One call that meets the target. Hints give it away a piece at a time.
  solution: Call,
}

pub type Refusal = no_radio | out_of_range

// Why this driver can't be called at this second, if they can't.
pub fn Level.refusal(self, driver: Size, second: Size) -> Refusal? {
  if not @road.vehicles[driver].has_radio { return :no_radio }
  if second < @radio_from { return :out_of_range }
  none
}

// What a call may ask for. The numbers are those in NOTES.md, and not the constants above, so that
// a change to one of those is noticed.
pub spec fn can_ask_for(speed: Int, seconds: Int) -> Bool {
  10 * mph <= speed <= 50 * mph
    and speed % (5 * mph) == 0
    and 5 <= seconds <= 120
    and seconds % 5 == 0
}

// Whether the radio can make this call on this level.
pub spec fn can_call(level: Level, call: Call) -> Bool {
  level.road.vehicles.get(call.driver) is some(vehicle)
    and vehicle.has_radio
    and call.start >= level.radio_from
    and can_ask_for(call.speed, call.seconds)
}

// Whether a player can make this call. A logbook asks that of every call, whether it has just been
// replayed or comes from a file.
pub fn Level.allows(self, call: Call) -> Bool {
  claim result == (can_call(self, call) and call.start <= @road.seconds)

  call.driver < @road.vehicles.size
    and call.start <= @road.seconds
    and @refusal(call.driver, call.start) is none
    and slowest_call <= call.speed <= fastest_call
    and call.speed % speed_step == 0
    and shortest_call <= call.seconds <= longest_call
    and call.seconds % seconds_step == 0
}

// Where the player comes in: the last driver, just after they've joined the standstill.
pub fn opening_spot(original: Run) -> Spot {
  track = original.tracks.last() else panic("every level has vehicles")
  stop = track.find_where(state => state.speed == 0) else panic("every level has a standstill")
  Spot { driver: original.tracks.size - 1, second: stop + 2 }
}

table kind_of(letter: Char) -> Kind? {
  'c'  => :car
  'e'  => :empty
  'l'  => :loaded
  'o'  => :eggs
  'g'  => :glass
  'h'  => :horses
  else => none
}

// Every driver starts this much further back than they need to.
const usual_spare_gap = 400

// Reads one letter for each vehicle, front first. A capital has a radio, and each dot puts the next
// vehicle one more second behind.
fn line_up(letters: Str) -> List<Vehicle> {
  var vehicles = List<Vehicle>(), spare_gap: Size = usual_spare_gap
  for letter in letters.chars {
    if letter == '.' {
      spare_gap += cruising_speed
      continue
    }

    kind = kind_of(letter.lower_ascii()) else panic("no vehicle has the letter {letter}")
    vehicles.push(Vehicle { kind, spare_gap, has_radio: letter != letter.lower_ascii() })
    spare_gap = usual_spare_gap
  }

  vehicles
}

// Mileposts, in tenths.
const tenth = mile / 10

pub const all: List<Level> = [
  Level {
    title: "Nothing in the Way",
    briefing: "Trucks are standing still on the climb, and the patrol reports a clear road. Find out why, and then undo it with one radio call.",
    road: Road {
      vehicles: line_up("EOLLELLLELLLLELLLELLLELL"),
      start: 120 * tenth,
      bump: 126 * tenth,
      seconds: 250,
    },
    foot: 117 * tenth,
    target: Target { lowest_speed: 5 * mph, summit: 131 * tenth, deadline: 210 },
    star_costs: StarCosts { two: 450, three: 250 },
    solution: Call { driver: 3, start: 10, speed: 40 * mph, seconds: 45 },
  },
  Level {
    title: "Three Radios",
    briefing: "Only three of these drivers have their radios on. By the time a wave reaches some of them, the harm is already done.",
    road: Road {
      vehicles: line_up("cehlcllcelLclllecllLclellcllLell"),
      start: 240 * tenth,
      bump: 248 * tenth,
      seconds: 290,
    },
    foot: 238 * tenth,
    target: Target { lowest_speed: 15 * mph, summit: 253 * tenth, deadline: 200 },
    star_costs: StarCosts { two: 700, three: 550 },
    solution: Call { driver: 10, start: 15, speed: 45 * mph, seconds: 75 },
  },
  Level {
    title: "Red Herring",
    briefing: "Two convoys, two waves of brake lights, and only one standstill. Don't blame the first driver you see braking.",
    road: Road {
      vehicles: line_up("EHLLELL.....................ELLOLLELLLELLLLELLLELLLL"),
      start: 370 * tenth,
      bump: 374 * tenth,
      seconds: 280,
    },
    foot: 364 * tenth,
    target: Target { lowest_speed: 20 * mph, summit: 379 * tenth, deadline: 190 },
    star_costs: StarCosts { two: 450, three: 250 },
    solution: Call { driver: 12, start: 30, speed: 45 * mph, seconds: 60 },
  },
  Level {
    title: "Out of Range",
    briefing: "The canyon blocks your radio for the first half minute, and there's more than one nervous driver today. You won't have long.",
    road: Road {
      vehicles: line_up("EHLLELGLLELLLELLLLELLLELLLLELL"),
      start: 480 * tenth,
      bump: 487 * tenth,
      seconds: 290,
    },
    foot: 478 * tenth,
    radio_from: 30,
    target: Target { lowest_speed: 15 * mph, summit: 492 * tenth, deadline: 200 },
    star_costs: StarCosts { two: 750, three: 500 },
    solution: Call { driver: 8, start: 30, speed: 40 * mph, seconds: 55 },
  },
  Level {
    title: "Miles Back",
    briefing: "This standstill is miles from whatever began it, and the driver to blame crossed the summit long ago. It's a long chain, so press T to follow it all.",
    road: Road {
      vehicles: line_up("cELl.cegllcEllElllEllcLl" + "LlecLeclLlelLcelLlec".repeat(7) + "L"),
      start: 600 * tenth,
      bump: 608 * tenth,
      seconds: 860,
    },
    foot: 580 * tenth,
    radio_from: 15,
    target: Target { lowest_speed: 10 * mph, summit: 613 * tenth, deadline: 600 },
    star_costs: StarCosts { two: 1000, three: 750 },
    solution: Call { driver: 10, start: 15, speed: 35 * mph, seconds: 70 },
  },
]
