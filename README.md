# The Jam With No Cause

A traffic puzzle for the terminal. Trucks are standing still on a long highway climb, and nothing is
blocking the road. Rewind a chart of position against time, follow each driver's braking back to the
vehicle that prompted it, and find what began it all. Then radio one driver to ease off early, and
replay the climb to see whether everyone keeps rolling. There are five levels.

    stet build
    tmp/main

It's made for a terminal of 80 by 24 or more, with 256 colors and a font that has braille.

## Playing
Each line on the chart is a vehicle. It's steep where the vehicle is fast, and flat where it stands
still, and a standstill is a red block. Under the chart is the road at the cursor's moment.

| Key | What it does |
|-|-|
| ← → and `[` `]` | Move through time by one second, or by ten. Home and End go to the ends. |
| ↑ ↓ | Pick the driver ahead or behind. Page Up and Page Down move by ten. |
| `t`, `T`, `b` | Trace one link of braking, trace them all, or go back a link. |
| `r` | Open the radio. The arrows choose who and when, `-` and `+` the speed, and `<` and `>` how long to hold it. Enter sends the call and replays, and Esc cancels. |
| `x` | Withdraw the call. |
| Space, `z` | Play or pause, and zoom. |
| `n`, `p` | Go to the next or the previous level. |
| `h`, `?`, `q` | Get a hint, list the keys, and quit. |

To win the first level, press Enter, and then `T`, and watch the trail reach the egg truck. Press
`r`, Home and ↓ twice to call #4 Dolly at 0:00. Press `>` six times, for 50 seconds, and then Enter.

## What's proved
These hold for any line of vehicles and any call, and not just for the five levels.
- No vehicle ever overlaps the one ahead.
- Each vehicle moves by its speed, and never gains more speed in a second than its kind can, or
  loses more than 8 mph.
- Every step that loses speed records a cause, and no other step does. The bump is only blamed by a
  delicate load that hasn't cleared it, the radio only by the called driver during the call, and the
  vehicle ahead only if it had braked earlier.
- The chain of causes from any braking step goes forward one driver at a time and back in time, and
  always ends at the bump or at your call.
- Two runs on one road with the same call are identical. With different calls, they're identical
  until a call starts, and ahead of the called drivers throughout. A replay uses the original's road.
- A run is judged to meet its target exactly when nobody ever drops below the target speed and
  everyone has reached the summit by the deadline.

## What's only tested
- Each level opens on a standstill that began at the bump, and has a call that meets its target and
  can be made from the keyboard.
- On each level, a recorded cause would have slowed the driver just as much by itself.
- The chart, the words and the keys, including that a level is only marked as won after a replay
  that meets its target.

Indexes and arithmetic that aren't proved safe are checked as the game runs.
