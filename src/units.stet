// How the simulation's numbers are written for the player.
import ./driving { Speed, mile, mph }

pub fn clock(second: Size) -> Text { "{second / 60}:{(second % 60).zero_pad(2)}" }

// Rounds down, so that a speed which misses a target never reads as if it met it.
pub fn speed(amount: Speed) -> Text {
  if 0 < amount < mph { "under 1 mph" } else { "{amount / mph} mph" }
}

// A milepost or a distance, to the nearest tenth of a mile.
pub fn miles(distance: Int) -> Text { (F64(distance) / F64(mile)).to_fixed(1) }

expect clock(0) == "0:00" and clock(605) == "10:05"
expect speed(0) == "0 mph" and speed(9) == "under 1 mph" and speed(149) == "14 mph"
expect miles(12 * mile + mile / 2) == "12.5"
