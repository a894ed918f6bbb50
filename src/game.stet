// The state of the game, and what the player can do to it. It knows nothing of the screen.
import ./causes { Spot }
import ./driving { State }
import ./levels { Level }
import ./traffic { Run }

pub type Motion = paused | playing
pub type Dialog = briefing

pub type Game {
  pub readonly level_index: Size,
  original: Frozen<Run>,
  pub readonly cursor: Spot,
  pub readonly motion: Motion = :paused,
  pub is_close_up: Bool = false,
  pub dialog: Dialog? = :briefing,
}

pub fn Game.new(level_index: Size = 0) -> Game {
  original = Run.new(levels.all[level_index].road, none)
  Game { level_index, cursor: levels.opening_spot(original), original: Frozen.of(original) }
}

pub fn Game.level(self) -> read Level { levels.all[@level_index] }

// The run that's on the chart.
pub fn Game.run(self) -> read Run { @original.value }

pub fn Game.state(self) -> State { causes.state_at(@run(), @cursor) }

// The levels form a ring, so the first comes after the last.
pub fn Game.change_level(edit self, by: Int) {
  self = Game.new((@level_index + by).floor_mod(levels.all.size))
}

pub fn Game.move_time(edit self, seconds: Int) {
  @motion = :paused
  @cursor.second = (@cursor.second + seconds).clamp(0, @run().road.seconds)
}

// A negative number of places is toward the front.
pub fn Game.move_driver(edit self, places: Int) {
  @cursor.driver = (@cursor.driver + places).clamp(0, @run().tracks.size - 1)
}

// Playing from the end starts again from the beginning.
pub fn Game.toggle_playing(edit self) {
  if @motion != :paused {
    @motion = :paused
    return
  }

  if @cursor.second == @run().road.seconds { @cursor.second = 0 }
  @motion = :playing
}

// Moves on by one frame of whatever is in motion.
pub fn Game.tick(edit self) {
  if @motion != :playing { return }
  end = @run().road.seconds
  @cursor.second = min(@cursor.second + 1, end)
  if @cursor.second == end { @motion = :paused }
}
