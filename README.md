# The Jam With No Cause

A traffic puzzle for the terminal. Trucks are standing still on a long highway climb, and nothing is
blocking the road. Rewind a chart of position against time, follow each driver's braking back to the
vehicle that prompted it, and find what began it all. Then radio one driver to ease off early, and
replay the climb to see whether everyone keeps rolling. There are five levels.

    stet build
    tmp/main

It's made for a terminal of 80 by 24 or more, with 256 colors and a font that has braille.

## Playing
Each line on the chart is a vehicle. It's steep where the vehicle is fast, and flat where it stands
still, and a standstill is a red block. Under the chart is the road at the cursor's moment.

| Key | What it does |
|-|-|
| ← → and `[` `]` | Move through time by one second, or by ten. Home and End go to the ends. |
| ↑ ↓ | Pick the driver ahead or behind. Page Up and Page Down move by ten. |
| `t`, `T`, `b` | Trace one link of braking, trace them all, or go back a link. |
| `r` | Open the radio. The arrows choose who and when, `-` and `+` the speed, and `<` and `>` how long to hold it. Enter sends the call and replays, and Esc cancels. |
| `x` | Withdraw the call. |
| `l` | Open the level's logbook. The arrows, Page Up and Page Down choose a call, Enter puts it on the chart, and Esc closes the logbook. |
| `d` | In the logbook, delete the selected entry. If its call is on the chart, that's withdrawn. |
| Space, `z` | Play or pause, and zoom. |
| `n`, `p` | Go to the next or the previous level. |
| `h`, `?`, `q` | Get a hint, list the keys, and quit. |

To win the first level, press Enter, and then `T`, and watch the trail reach the egg truck. Press
`r`, Home and ↓ twice to call #4 Dolly at 0:00. Press `>` six times, for 50 seconds, and then Enter.

## Where a trail ends
Take the speed that a braking driver is short of 55 mph. A trail ends at your call if the call has
so far taken off at least half of that, and at the bump if the bump has taken off at least a tenth.
Slighter braking for either is one more link, and the trail goes on to what had slowed the driver
before. Only a trail that ends at the bump reveals it. In a replay, it gets the first of these that
fits:

| If | You're told |
|-|-|
| A link is braking for your call | "your call added to it" |
| A link's driver would have had another place or speed with no call, even a worse one | "your call changed the wave" |
| Neither | "in spite of your call" |

Only the last can earn "cause found", and only if the trail has a stop on it.

Blame can't always be split exactly. A trail follows only braking, so it has no link for a driver
being kept from speeding up. And the half and the tenth can blame your call for a jam that was
coming anyway, or the bump for one that your call would have made alone.

## Cost and stars
A call costs (55 minus its mph) times its seconds. A win earns one star, or more if it costs at most:

| Level | 1 | 2 | 3 | 4 | 5 |
|-|-|-|-|-|-|
| Two stars | 450 | 700 | 450 | 750 | 1000 |
| Three stars | 250 | 550 | 250 | 500 | 750 |

Each call goes in the level's logbook when its replay finishes, and the heading has the stars of the
best. A win beats a late call, which beats one that left someone too slow. Wins go by cost, late
calls by summit time, and the rest by vehicles stopped and then by slowest speed.

You can delete any entry but the best, which only goes if another ties with it. So weeding a logbook
never costs you a star.

## Saving
Logbooks, marks, revealed bumps, hints and the level you're on are saved as they change, in
`~/.local/share/jam/save.json`. To use another file, in a folder that exists, run
`tmp/main --save PATH`. A missing file means a new game. The file has your calls but not their
results, which are worked out again at each start.

If the file is damaged, can't be read or written, or is in use by another game, it's left as it is.
You can play on, and the heading says "not saving" until you quit.

If `~/.local/share/jam/save.json` is a link to a file in another folder, the game opens as new, with
"not saving". Your stars aren't lost, since that file is left as it is. To use it, give its own path
to `--save`, or make the `jam` folder a link to the folder that has your `save.json`.

## What's proved
Of the traffic, for any line of vehicles and any call, and not just for the five levels:
- No vehicle ever overlaps or passes another.
- Each vehicle moves by its speed, and never gains more speed in a second than its kind can, or
  loses more than the brakes can take off.
- Every step that loses speed records a cause, and no other step does.
- That cause is what set the speed. The vehicle ahead, the bump and your call can each put a limit
  on a driver, who slows to the tightest, or as near to it as the brakes allow. That one is the
  cause, and a tie goes to the vehicle ahead, and then to the bump.
- The vehicle ahead is only blamed while it's slower or too close, or while the driver is still
  overreacting to it. Once they've stopped braking for it, and it's cruising at a comfortable
  distance, it isn't blamed until it brakes again.
- The bump is only blamed by a delicate load that's within a tenth of a mile of it and hasn't
  cleared it, and the radio only by the called driver during the call.
- While a call lasts, its driver loses at least half a mile an hour each second until they're down
  to its speed, and doesn't go back above it.
- A delicate load that starts at least a tenth of a mile back crosses the bump at its load's speed
  or less, to within 0.1 mph.
- A chain of causes begins at the driver's latest braking, goes from there to the latest earlier
  braking of the vehicle ahead, and always ends at the bump or at your call.
- It only ends at your call if the call took off at least half of the speed that its driver is short
  of cruising, and at the bump if the bump took off at least a tenth. Otherwise it goes on to what
  had slowed that driver before.
- Two runs on one road with the same call are identical. With different calls, they're identical
  until a call starts, and ahead of the called drivers throughout.
- A run is judged to meet its target exactly when nobody ever drops below the target speed and
  everyone has reached the summit by the deadline.

Of the game, for any moves in any order:
- The original and the replay are both of the level's own road, and only the replay has a call.
- A call is sent exactly when its driver has a radio that's in range, and is replayed as you drafted
  it. It always asks for 10 to 50 mph, for 5 to 120 seconds, each in steps of 5.
- A level is only marked as won by a replay of its own road that meets its own target, and finishing
  such a replay does mark it.
- A trail is always a chain of causes in the run that's on the chart. The bump only counts as seen
  once you've followed a trail to its end at the bump. The cause is only marked as found if that
  trail has a stop on it, no link is braking for your call, and every link has the same place and
  speed at that second with no call.
- Your call counts as adding to a trail's wave, changing it or neither just as the table above says.
  Showing the right sentence for each is only tested.
- A new game begins with no marks. No move takes away a mark or a hint, and none but a deletion
  changes or removes an entry of a logbook.

Of logbooks and saved games:
- Finishing a replay leaves its call in the logbook, and no call is there twice.
- Each entry is a call that the radio can make. It counts as a win exactly when its replay meets the
  level's target, whatever a saved file says. A level is marked as won exactly when an entry wins.
- A call's cost and stars follow the rule above, given the level's two costs.
- No entry beats the one that's picked as best, and a tie goes to the earlier one. A level's stars
  are the most that any entry earned, and more calls never lower them or make the best call worse.
- An entry is deleted on request exactly when another is at least as good, so a deletion never
  changes a level's stars or makes its best call worse. Every other entry, on every level, keeps its
  call, its result and its order.
- A deleted call is withdrawn if it's on the chart. Any other stays there with its trail, and the
  cursor doesn't move.
- A deleted call stays out of the logbook and off the chart until it's sent again. If the game is
  "not saving", that only lasts until you quit.
- What a game saves is never taken for a damaged file. It gives back the same marks, hints and
  entries, and opens on the same level's briefing, with no call on the chart.

### Where the proofs stop
- It isn't proved that a trail ends where the trouble really began. It only keeps to the half and
  the tenth, whose limits are under "Where a trail ends".
- A run's slowest speed and summit time are proved to be found correctly, but copying them into a
  result is only tested, as is counting the vehicles that stopped. Misses are ranked by those three.
- They assume that working out a run doesn't crash, as it would if a number overflowed.
- They take the vehicles' lengths and abilities, and the formulas for the three limits, from
  src/driving.stet. Beyond what's listed above, they don't say that those are the right ones.
- They end at the game's state. Nothing is proved of what a key does, what the screen shows, or how
  the file is read, written and locked.
- A saved file is taken at its word on hints, revealed bumps and "cause found".

## What's only tested
- Each level opens on a standstill that began at the bump, starts a tenth of a mile or more before
  the bump, and has a three-star call that can be made from the keyboard.
- A recorded cause would have slowed the driver just as much with the others taken away, on each
  level and on generated roads.
- Drivers regain speed once nothing holds them back, and a slowdown deepens along the line.
- A stop that comes at the same time and place with no call isn't traced to a call that barely slows
  its driver. That's tried on the first four levels.
- With no call, each level's trails end at the first braking for the bump that they reach.
- Tracing does reach the end of a trail and find the cause, and a replay does play to its finish.
- The chart, the words and the keys, including that the sentence about a braking step names its
  recorded cause and the speed which that cause took off, what's said about stops and your call at
  the end of a trail, when a steady speed is put down to your call, and the count of vehicles that
  stopped.
- The logbook's screen, with the speed, stops and summit time on each line, and the line that gives
  a call's cost, its stars, whether it's a new best and what the next star takes.
- Which entry `d` deletes, and which is selected afterward.
- Each change reaches the file before it's shown, through kills, power cuts and a failing disk, and
  a file that's damaged or in use is left alone. If a game stalls for over 0.2 seconds in the middle
  of a save while a second one starts, the second may be the one that goes on saving.
- With 200 entries on each level, the game starts within three seconds, and twenty deletions take
  under four.

Indexes and arithmetic that aren't proved safe are checked as the game runs.
