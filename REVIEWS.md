# Reviews

## 2027-01-08, at 92e0adb
One bug, in tracing. A call is written as driver, start, mph, seconds.

### Bug: a standstill that your call made is blamed on the bump, and earns "cause found"
**Input.** In a new game, on level 4, send #5, 0:30, 20, 45. The replay ends with #30 Bea stopped
at 2:08. Press `T`.

**The right answer.** The trail goes back to the call to #5, and earns no mark. Rule 4 says that the
reasons always lead to where the trouble began, and NOTES.md gives no mark for a wave that came
through the call. With the bump taken off the road, the same call stops #30 at the same second and
place, and #30 is again the only one to stop.

**What it did.** The trail ends at #7 Hank at 1:16, with "Slowed a little, to nurse the load over a
speed bump" and "This wave began at the bump, in spite of your call." "cause found" is ticked and
saved. The bump took 0.8 mph off Hank. Press ←, and the game itself says of him "Slowed from 55 mph
to 25 mph, because #6 June had slowed ahead."

It also shows in these:
- Level 3: #11, 0:52, 30, 120, and then `T` from #31, who is down to 17 mph at 2:13. The call took
  #11 from 55 to 30.5 mph and the bump took off the last 0.5, and #31 slows just the same with no
  bump. The game says "This wave began at the bump, in spite of your call."
- Level 4: #7, 0:42, 40, 120, and then `T` from #17's stop at 1:41. The trail ends at the glass
  truck, #7, which lost 0.4 mph to the bump. The wave that had just taken it from 40 to 25.4 mph
  came from the horse truck, #2, which the trail never reaches.

Few calls have their own wave blamed wholly on the bump: 31 of the 261,650 misses that were swept.

### For the owner to decide
- **Should `d` delete a best call?** This is the open question in NOTES.md. On level 1, send just
  #4, 0:51, 25, 5, and press `l` and `d`. The entry stays, though it has no stars and does no better
  than no call. The ticket asks to weed out mistyped calls, and rule 9 forbids it for this one.
- **Should the usual save file work as a link?** If `~/.local/share/jam/save.json` links to a sound
  file in another folder, the game opens as new, with "not saving". The file is unharmed, but the
  stars look lost. A linked folder works, and so does a link that's named by `--save`.
- **Is "half" right even where the jam was coming anyway?** On level 2, send #11, 0:58, 20, 120, and
  press `T`: "This wave began with your own call." That follows the settled rule. But 13 stop with
  the call or without it, the first of them a second apart, and with no bump nobody stops.

### What else was tried, with no bug found
- In the built game: the ticket's cases 1 to 5 as one game, with the kill; a logbook of 1,101 entries
  on level 5; a paste, a click and modified keys in the logbook; and 12,000 random keys, a quarter
  of them while resizing between 1 and 300 columns. Each file that those keys saved opened again.
- Save files that were cut short, had an unknown field, had an odd or long name, were replaced
  during play, were in use by another game, or were reached by a symbolic, dangling or hard link.
  Also a pipe, a folder, a device and no home folder. A "cause found" that's edited in is believed,
  as README.md says.
- A sweep of calls to the first 20 drivers of each level. Each too-slow replay was traced from its
  slowest spot, and compared with the run with no call and the run with no bump.
- Not tried: a game that stalls in mid-save while a second one starts, which README.md names.
