# Reviews
Both bugs below have since been fixed, and the owner has settled the three questions.

## 2027-01-08, at 92e0adb
One bug, in tracing. A call is written as driver, start, mph, seconds.

### Bug: a standstill that your call made is blamed on the bump, and earns "cause found"
**Input.** In a new game, on level 4, send #5, 0:30, 20, 45. The replay ends with #30 Bea stopped
at 2:08. Press `T`.

**The right answer.** The trail goes back to the call to #5, and earns no mark. Rule 4 says that the
reasons always lead to where the trouble began, and NOTES.md gives no mark for a wave that came
through the call. With the bump taken off the road, the same call stops #30 at the same second and
place, and #30 is again the only one to stop.

**What it did.** The trail ends at #7 Hank at 1:16, with "Slowed a little, to nurse the load over a
speed bump" and "This wave began at the bump, in spite of your call." "cause found" is ticked and
saved. The bump took 0.8 mph off Hank. Press ←, and the game itself says of him "Slowed from 55 mph
to 25 mph, because #6 June had slowed ahead."

It also shows in these:
- Level 3: #11, 0:52, 30, 120, and then `T` from #31, who is down to 17 mph at 2:13. The call took
  #11 from 55 to 30.5 mph and the bump took off the last 0.5, and #31 slows just the same with no
  bump. The game says "This wave began at the bump, in spite of your call."
- Level 4: #7, 0:42, 40, 120, and then `T` from #17's stop at 1:41. The trail ends at the glass
  truck, #7, which lost 0.4 mph to the bump. The wave that had just taken it from 40 to 25.4 mph
  came from the horse truck, #2, which the trail never reaches.

Few calls have their own wave blamed wholly on the bump: 31 of the 261,650 misses that were swept.

### For the owner to decide
- **Should `d` delete a best call?** This is the open question in NOTES.md. On level 1, send just
  #4, 0:51, 25, 5, and press `l` and `d`. The entry stays, though it has no stars and does no better
  than no call. The ticket asks to weed out mistyped calls, and rule 9 forbids it for this one.
- **Should the usual save file work as a link?** If `~/.local/share/jam/save.json` links to a sound
  file in another folder, the game opens as new, with "not saving". The file is unharmed, but the
  stars look lost. A linked folder works, and so does a link that's named by `--save`.
- **Is "half" right even where the jam was coming anyway?** On level 2, send #11, 0:58, 20, 120, and
  press `T`: "This wave began with your own call." That follows the settled rule. But 13 stop with
  the call or without it, the first of them a second apart, and with no bump nobody stops.

### What else was tried, with no bug found
- In the built game: the ticket's cases 1 to 5 as one game, with the kill; a logbook of 1,101 entries
  on level 5; a paste, a click and modified keys in the logbook; and 12,000 random keys, a quarter
  of them while resizing between 1 and 300 columns. Each file that those keys saved opened again.
- Save files that were cut short, had an unknown field, had an odd or long name, were replaced
  during play, were in use by another game, or were reached by a symbolic, dangling or hard link.
  Also a pipe, a folder, a device and no home folder. A "cause found" that's edited in is believed,
  as README.md says.
- A sweep of calls to the first 20 drivers of each level. Each too-slow replay was traced from its
  slowest spot, and compared with the run with no call and the run with no bump.
- Not tried: a game that stalls in mid-save while a second one starts, which README.md names.

## 2027-01-08, at beea7c5
One more bug, also in tracing. The code hasn't changed since the review above, so that one's bug and
questions still stand.

### Bug: a second jam, behind a driver whom your call holds back, is said to be "in spite of your call"
**Input.** In a new game, on level 1, send #12, 1:30, 15, 95. Move to #22 Faye at 3:03, who has
"Slowed from 28 mph to a stop", and press `T`.

**The right answer.** The trail names the call, as having begun this wave or at least added to it,
and so earns no mark. Rule 4 says that the reasons always lead to where the trouble began. The call
catches #12 as she pulls out of the first wave, and holds her at 15 mph. The trucks behind catch up
with her, and a new wave starts. With no call there's no such wave: #13 last brakes at 1:22 and #22
at 1:57, and at 3:03 #22 is doing 34 mph and gaining.

**What it did.** The trail reaches #13 at 2:28, jumps back 69 seconds to #12's braking at 1:19, which
is before the call, and follows the first wave to the egg truck. No link names the call. The game
says "This wave began at the bump, in spite of your call", and "cause found" is ticked and saved.
On #12 at 2:40, it says only "Holding a steady speed."

These end with the same words and the same mark:

| Level | Call | Press `T` from the stop of | That driver's speed then, with no call |
|-|-|-|-|
| 3 | #20, 1:58, 10, 55 | #27 at 3:10 | 26 mph |
| 4 | #11, 1:12, 20, 95 | #28 at 3:58 | 48 mph |
| 5 | #40, 3:30, 25, 120 | #73 at 6:32 | 53 mph |

This isn't the bug above. Here the bump really did slow its truck, and the called driver never
brakes for the call. So the mark keeps to the letter of NOTES.md, which only withholds it if a link
"is braking for the call".

On levels 1 to 4, 11,469 of the 5,062,608 possible calls never make their driver brake, and yet stop
someone over 30 seconds after that driver's last braking with no call. None is on level 2. The
cursor never lands on such a stop when the replay ends, so the player has to move there.

### What else was tried, with no bug found
- A sweep in a separate model of the traffic and the trails, which gave the count above. Each case
  above was then played in the built game. The sweep took every call on levels 1 to 4, and 417,690
  spread over all of level 5's radios, and traced every stop. No stop that comes at the same time
  and place with no call was traced to the call. In no too-slow replay was a cruising vehicle blamed.
  No replay that kept everyone rolling got too slow when it was run for 400 seconds more.
- In the built game: each level's opening trail, and the call that its three hints give, which wins.
  Also a call at the last second, in the close-up; deleting an entry in the middle of `T`; and two
  tied best calls far down a logbook of 200, of which one is deleted while the other is on the chart.
- The gap that README.md names. A game was stalled for two seconds in mid-save while a second one
  started. The second took over, the first said "not saving", and no saved call was lost.
- Two games started at the same instant, twelve times, on a missing file and on a sound one. Just
  one went on saving each time, and the other said that it wasn't.
- Ctrl-Z during a replay, with a second game before `fg`; Ctrl-C; a closed terminal; no terminal;
  and bad arguments.
- Level 5 on large terminals. Its opening trail takes 4 seconds at 80 by 24, 5 at 240 by 67, and 16
  at 480 by 135.
