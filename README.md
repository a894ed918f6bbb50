# The Jam With No Cause

This is a traffic puzzle for the terminal. Trucks are standing still on a long highway climb, and
nothing is blocking the road. One driver slowed for a moment, each driver behind braked a little
harder, and that wave of braking grew into a jam. You trace the wave back to where it began, radio
one driver to ease off early, and replay the climb to see whether everyone keeps rolling. There are
five levels.

Build and start it with these commands, in a terminal of at least 80 by 24 that has 256 colors and a
font with braille.

    stet build
    tmp/main

## Your first level
The screen is a chart of position against time, and each line on it is a vehicle. A line is steep
where the vehicle is fast and flat where it stands still, and a standstill is a red block. The
cursor picks one driver at one moment, and the road at that moment is drawn under the chart.

1. Press Enter to close the briefing. The cursor is on #24 Opal, who is standing still.
2. Press `t` to rewind to her last braking. She stopped "because #23 Luis had slowed ahead". Each
   braking that you trace is a **link**, and the links make a **trail**.
3. Press `T` to follow the rest of the trail, and wait for "Found it!" An egg truck slowed for a
   speed bump.
4. Press `r` to open the radio. Press Home to go to 0:00, ↓ twice to pick #4 Dolly, and `>` six
   times. Your **call** now reads "#4 Dolly, at 0:00 ease off to 40 mph for 50 seconds."
5. Press Enter to send it, and watch the replay. It ends with "Everyone keeps rolling!" and
   "Cost 750, one star."
6. Press `n` for the next level.

Each level has a **target**, near the top of the screen. It gives a speed that nobody may drop
below, and a time by which everyone must be over the summit. A call wins if its replay meets both.

Each level also has two **marks**, at the top right. You earn **cause found** by tracing a stop back
to the bump, as in step 3, and **jam dissolved** by winning, as in step 5.

## Keys
| Key | What it does |
|-|-|
| ← → and `[` `]` | Move through time by one second, or by ten. Home and End go to the ends. |
| ↑ ↓ | Pick the driver ahead or behind. Page Up and Page Down move by ten. |
| `t`, `T`, `b` | Trace one link, trace them all, or go back a link. |
| `r` | Open the radio. The arrows choose who and when, `-` and `+` the speed, and `<` and `>` how long to hold it. Enter sends the call and replays, and Esc cancels. |
| `x` | Withdraw the call, and see the original jam. |
| `l` | Open the logbook of your calls on this level. The arrows, Page Up and Page Down choose one, Enter puts it on the chart, and Esc closes the logbook. |
| `d` | In the logbook, delete the selected entry. If its call is on the chart, that's withdrawn. |
| Space, `z` | Play or pause, and zoom. |
| `n`, `p` | Go to the next or the previous level. |
| `h`, `?`, `q` | Get a hint, list the keys, and quit. |

## Stars and the logbook
A call costs (55 minus its mph) times its seconds. Only a win earns stars. It earns one, or more if
it costs no more than this table gives.

| Level | 1 | 2 | 3 | 4 | 5 |
|-|-|-|-|-|-|
| Two stars | 450 | 700 | 450 | 750 | 1000 |
| Three stars | 250 | 550 | 250 | 500 | 750 |

Each call goes in the level's logbook when its replay finishes, and the heading has the stars of the
best. A win beats a late call, which beats one that left someone too slow. Wins go by cost, late
calls by summit time, and the rest by vehicles stopped and then by slowest speed.

You can delete any entry but the best, which only goes if another ties with it.

## Saving
Logbooks, marks, revealed bumps, hints and the level you're on are saved as they change, in
`~/.local/share/jam/save.json`. To use another file, in a folder that exists, run
`tmp/main --save PATH`. A missing file means a new game.

If the file is damaged, can't be read or written, or is in use by another game, it's left as it is.
You can play on, and the heading says "not saving" until you quit.

If the usual file is a symbolic link to a file in another folder, the game opens as new, with "not
saving". Your stars aren't lost. Give that file's own path to `--save`, or link the whole `jam`
folder instead.

## Where a trail ends
Take the speed that a braking driver is short of 55 mph. A trail ends at your call if the call has
so far taken off at least half of that, and at the bump if the bump has taken off at least a tenth.
Slighter braking for either is one more link, and the trail goes on to what had slowed the driver
before. The bump stays hidden until a trail ends at it. In a replay, such a trail gets the first of
these endings that fits.

| If | You're told |
|-|-|
| A link is braking for your call | "your call added to it" |
| A link's driver would have had another place or speed with no call, even a worse one | "your call changed the wave" |
| Neither | "in spite of your call" |

Of those, only the last can earn "cause found". With a call or without, one link has to be a stop.

Blame can't always be split exactly. A trail follows only braking, so it has no link for a driver
being kept from speeding up. And the half and the tenth can blame your call for a jam that was
coming anyway, or the bump for one that your call would have made alone.

## What's proved
`stet prove` proves these for any line of vehicles, any call, and any moves in any order.
- No vehicle overlaps or passes another, or changes speed faster than it's able to.
- Every loss of speed records its cause, which is the tightest limit that the driver really faced.
  A tie goes to the vehicle ahead, and then to the bump.
- A called driver does ease off. The same call always gives the same replay, and it changes nothing
  before it starts or ahead of its driver.
- A trail follows recorded braking, and ends at the bump or at your call as described above. The
  bump is only revealed, and the cause only found, by those rules.
- Only calls that the radio can make are sent or kept. One counts as a win exactly when its replay
  meets the target, whatever a saved file says. Cost, stars and the best call follow the rules
  above, given each level's two costs.
- No move takes away a mark, a hint or a star, or makes a level's best call worse.
- A deletion takes just its own entry, which stays out of that game until its call is sent again.
- What a game saves is never taken for a damaged file, and gives back the same level, marks, hints
  and entries.

### Where the proofs stop
- They end at the game's state, apart from the wording of the prompt after a late call. They don't
  cover what a key does, what the screen shows, or how the file is read, written and locked.
- They don't show that a trail ends where the trouble really began, but only that it keeps to the
  half and the tenth.
- They take the vehicles' lengths and abilities, and the formulas for the limits on a driver, from
  src/driving.stet, and don't say that those are the right ones.
- They assume that working out a run doesn't crash. Indexes and arithmetic that aren't proved safe
  are checked as the game runs.
- A saved file is taken at its word on hints, revealed bumps and "cause found".

## What's only tested
`stet test --scripts` tests these.
- Each level opens on a standstill that can be traced to the bump, and has a three-star call that
  can be made from the keyboard.
- Drivers regain speed, a slowdown deepens along the line, and a recorded cause would have slowed
  its driver just as much by itself.
- A result has the right count of stops, slowest speed and summit time, by which misses are ranked.
- The keys, the chart, the logbook and the game's sentences are right, as is the walkthrough above.
- Each change reaches the file before it's shown, through kills, power cuts and a failing disk, and
  a file that's damaged or in use is left alone. If a game stalls for over 0.2 seconds in the middle
  of a save while a second one starts, the second may be the one that goes on saving.
- With 200 entries on each level, the game starts within three seconds, and twenty deletions take
  under four.
