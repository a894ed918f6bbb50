# Notes

## Open questions
None.

## Rules that must always hold
1. No vehicle ever overlaps another.
2. No vehicle gains speed faster than it's able to.
3. Every time a driver slows down, the game can tell me why, and the reason is true.
4. Following the reasons always leads back to where the trouble began, as far as the half and the
   tenth can tell. README.md gives their limits.
5. A replay differs from the original only through my call: nothing changes before it, or ahead of
   the driver I called, and the same call always gives the same replay.
6. Every level starts with a standstill, and can be won with one call that I can make.
7. I win only if everyone really kept rolling and got over the summit in time.
8. Every result, star and win that I'm shown is what that call really gives on that level, whatever
   the saved file says.
9. Nothing that I do in the game, including quitting and coming back, takes away a mark or a star
   that was saved, or makes a level's best call worse.
10. Every level has a three-star call that I can make from the keyboard.
11. Deleting an entry leaves every other entry, on every level, with the same call and result, in
    the same order.
12. Once a deletion is saved, that entry doesn't come back unless I send its call again.
13. Every trail ends at my call or at the bump, and never at a bump that took off less than a tenth
    of what its driver is short of 55 mph.
14. In a replay, I'm only told "in spite of your call", and only earn "cause found", if every link
    of the trail has the same place and speed at that second with no call.

## Other rules
- Only trucks with a delicate load slow for the bump.
- A target is a speed that nobody may drop below, and a time by which everyone is over the summit.
- There's one lane, so nobody overtakes. Everyone cruises at 55 mph, and the climb has one grade.
- A driver who brakes hard for the vehicle ahead keeps braking until they're 3 mph slower than it,
  and then needs a moment to find a gear. Easing off is gentle, but a deep one can start a new wave.
- Any loss of speed counts as braking, even without the pedal. If several things hold a driver back,
  the tightest is the cause, and a tie goes to the vehicle ahead, and then to the bump.
- Tracing goes to the latest braking of the vehicle ahead, so it follows the bottom of the wave.
- A call began a wave if it took off at least half of the speed that its driver has lost. The half
  and the tenth count all that was taken off so far, even with other braking in between.
- The bump isn't drawn until a trail has ended at it. The cause counts as found only if a link of
  that trail is a stop, either in the original or "in spite of" a call. You can win a level without
  finding it.
- A steady speed is "as you asked on the radio" if it's exactly the call's speed, during the call,
  even if the bump or the vehicle ahead would hold the driver there too.
- A delicate load that's gaining speed can reach the bump 0.1 mph above its load's speed.
- A call asks for 10 to 50 mph, for 5 to 120 seconds, each in steps of 5. A new call replaces the
  last one, and you may try as often as you like.
- Some drivers have no radio, and on some levels the radio doesn't work at first.
- The target speed applies to the whole run, even before the foot of the climb and past the summit.
- Speeds are shown rounded down. When lines would run together, the chart draws only some of them,
  but colors each cell by the slowest of all the vehicles in it.
- Every level is open from the start. Leaving one drops its call but keeps its marks and logbook.
- A call costs (55 minus its mph) times its seconds. A miss earns no stars, and a win earns one, or
  two or three if it costs at most the level's figure for them.
- A win beats a late call, which beats one that left someone too slow. Wins go by cost, and late
  calls by summit time, with never last. The rest go by vehicles stopped, and then by slowest speed
  in whole mph. A tie goes to the earlier entry.
- A call is entered when its replay finishes or is skipped. One that's repeated, or put back on the
  chart from the logbook, adds nothing and is never a new best.
- The next star that's offered is the first one that the level lacks, whichever call is on the chart.
- `d` keeps a best entry that no other ties with, even a miss or a logbook's only entry (rule 9).
- After a deletion, later entries move up and are renumbered. The selection goes to the entry that
  took its place, or else to the last. A deleted call that's sent again is entered at the end.
- Deleting the call that's on the chart withdraws it, as `x` does. Deleting any other leaves the
  chart, the cursor and the trail alone.
- Logbooks, marks, revealed bumps, hints taken and the current level are saved as they change.
- A file is damaged if it holds anything that the game couldn't have saved, such as nothing at all,
  a call that the radio can't make, or one call twice. None of it is used.
- A sound file that can't be written, or that another game is using, is still loaded.
- Saving also stops if something else changes or removes the file during play. Once it has stopped,
  for any reason, it stays off until the game is started again.
- The game makes its own folder under the home folder, but no folder for `--save`.
