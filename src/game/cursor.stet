// Moving the cursor, by hand or as time passes.
part of game

pub type Motion = paused | playing | tracing | replaying

// A replay takes about this many ticks, however long the level is.
const replay_ticks = 200

pub fn Game.move_time(edit self, seconds: Int) {
  @motion = :paused
  @cursor.second = (@cursor.second + seconds).clamp(0, @run().road.seconds)
}

// A negative number of places is toward the front. While drafting, only drivers with radios count.
pub fn Game.move_driver(edit self, places: Int) {
  if @motion == :tracing { @motion = :paused }
  vehicles = @level().road.vehicles
  var driver: Int = @cursor.driver + places.sign(), left = places.abs()
  while left > 0 and 0 <= driver < vehicles.size {
    if @draft is none or vehicles[driver].has_radio {
      @cursor.driver = driver
      left -= 1
    }

    driver += places.sign()
  }
}

// Playing from the end starts again from the beginning.
pub fn Game.toggle_playing(edit self) {
  if @motion != :paused {
    @motion = :paused
    return
  }

  if @cursor.second == @run().road.seconds { @cursor.second = 0 }
  @motion = :playing
}

// Moves on by one frame of whatever is in motion.
pub fn Game.tick(edit self) {
  match @motion {
    :paused => {}
    :playing => @play_one_second()
    :tracing => @follow_to_origin()
    :replaying => @advance_replay()
  }
}

fn Game.play_one_second(edit self) {
  end = @run().road.seconds
  @cursor.second = min(@cursor.second + 1, end)
  if @cursor.second == end { @motion = :paused }
}

fn Game.advance_replay(edit self) {
  end = @run().road.seconds
  @cursor.second = min(@cursor.second + end.ceil_div(replay_ticks), end)
  if @cursor.second == end { @finish_replay() }
}
