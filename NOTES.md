# Notes

## Open questions
None.

## Rules that must always hold
1. No vehicle ever overlaps another.
2. No vehicle gains speed faster than it's able to.
3. Every time a driver slows down, the game can tell me why, and the reason is true.
4. Following the reasons always leads back to where the trouble began, within the limits that
   README.md gives. Every trail ends at my call or at the bump, and never at a bump that took off
   less than a tenth of what its driver is short of 55 mph.
5. In a replay, I'm only told "in spite of your call", and only earn "cause found", if every link
   of the trail has the same place and speed at that second with no call.
6. A replay differs from the original only through my call: nothing changes before it, or ahead of
   the driver I called, and the same call always gives the same replay.
7. Every level starts with a standstill, and can be won with one three-star call that I can make
   from the keyboard.
8. Every result, star and win that I'm shown is what that call really gives on that level, whatever
   the saved file says. I win only if everyone kept rolling and got over the summit in time.
9. Nothing that I do in the game, including quitting and coming back, takes away a mark or a star
   that was saved, or makes a level's best call worse.
10. Deleting an entry leaves every other entry, on every level, with the same call and result, in
    the same order. Once that's saved, the entry doesn't come back unless I send its call again.

## Other rules
### Driving
- There's one lane. Everyone cruises at 55 mph, and the climb has one grade.
- Only trucks with a delicate load slow for the bump. One that's gaining speed can reach it 0.1 mph
  above its load's speed.
- A driver who brakes hard for the vehicle ahead keeps braking until they're 3 mph slower than it,
  and then needs a moment to find a gear.
- A called driver loses at least 0.5 mph a second down to the call's speed, and goes no faster while
  it lasts. That's gentle, but easing off a long way can start a new wave.

### Tracing
- Any loss of speed counts as braking, even without the pedal.
- The vehicle ahead is only blamed while it's slower or too close, or the driver is still
  overreacting to it. The bump is only blamed from a tenth of a mile before it until it's cleared.
- Tracing goes to the latest braking of the vehicle ahead, so it follows the bottom of the wave.
- The half and the tenth count all that was taken off so far, even with other braking in between.

### Levels and calls
- Every level is open from the start, and can be won without finding its cause. Leaving one drops
  its call but keeps its marks and logbook.
- The target speed applies to the whole run, even before the foot of the climb and past the summit.
- A call asks for 10 to 50 mph, for 5 to 120 seconds, each in steps of 5. A new call replaces the
  last one, and you may try as often as you like.
- Some drivers have no radio, and on some levels the radio doesn't work at first.

### The screen
- Speeds are shown rounded down. When lines would run together, the chart draws only some of them,
  but colors each cell by the slowest of all the vehicles in it.
- A steady speed is "as you asked on the radio" if it's exactly the call's speed, during the call,
  even if the bump or the vehicle ahead would hold the driver there too.
- The next star that's offered is the first one that the level lacks, whichever call is on the chart.

### The logbook
- A call is entered even if its replay is skipped. One that's repeated, or put back on the chart from
  the logbook, adds nothing and is never a new best.
- Among late calls, one that leaves someone on the climb comes last. Slowest speeds are compared in
  whole mph. Of entries that tie, the earliest is best.
- After a deletion, later entries move up and are renumbered. The selection goes to the entry that
  took its place, or else to the last. A deleted call that's sent again is entered at the end.
- A deletion never moves the cursor. If its call isn't on the chart, the chart and the trail stay too.

### The saved file
- A saved game opens on its level's briefing, with no call on the chart.
- A file is damaged if it holds anything that the game couldn't have saved, such as nothing at all,
  a call that the radio can't make, or one call twice. None of it is used.
- A sound file that can't be written, or that another game is using, is still loaded.
- Saving also stops if something else changes or removes the file during play.
