# Notes

## Open questions
- Who slows for the speed bump? If everyone did, it would be a lasting bottleneck and not a brief
  slowdown. So only trucks with a delicate load do.
- What is a level's target? The spec says "everyone keeps rolling". Here that's a speed that nobody
  may drop below, and a time by which everyone is over the summit, so that a call can't win by
  making the whole road crawl.
- Who began a wave, if the call slows a driver whom the wave has already slowed? Here it's the call
  if that took off at least half of the speed they've lost. Otherwise the trail goes on to the bump,
  and the game says that the call added to the wave, even if the call alone would have caused a jam.
- Should a trail from a driver who is braking, and only stops later, find the cause? Here it
  doesn't, and the game asks for a trail from a standstill.

## Rules that must always hold
1. No vehicle ever overlaps another.
2. No vehicle gains speed faster than it's able to.
3. Every time a driver slows down, the game can tell me why, and the reason is true.
4. Following the reasons always leads back to where the trouble began.
5. A replay differs from the original only through my call: nothing changes before it, or ahead of
   the driver I called, and the same call always gives the same replay.
6. Every level starts with a standstill, and can be won with one call that I can make.
7. I win only if everyone really kept rolling and got over the summit in time.

## Other rules
- There's one lane, so nobody overtakes. Everyone cruises at 55 mph, and the climb has one grade.
- A driver who brakes hard for the vehicle ahead keeps braking until they're 3 mph slower than it,
  and then needs a moment to find a gear. Easing off is gentle, but a deep one can start a new wave.
- Any loss of speed counts as braking, even without the pedal. If several things hold a driver back,
  the tightest is the cause, and a tie goes to the vehicle ahead, and then to the bump.
- Tracing goes to the latest braking of the vehicle ahead, so it follows the bottom of the wave.
- The bump isn't drawn until a trail has reached it. The cause counts as found only if a link of
  that trail is a stop, in the original or in a replay, and none is braking for the call. You can
  win a level without finding it.
- A delicate load that's gaining speed can reach the bump 0.1 mph above its load's speed.
- A call asks for 10 to 50 mph, for 5 to 120 seconds, each in steps of 5. A new call replaces the
  last one, and you may try as often as you like.
- Some drivers have no radio, and on some levels the radio doesn't work at first.
- The target speed applies to the whole run, even before the foot of the climb and past the summit.
- Speeds are shown rounded down. When lines would run together, the chart draws only some of them,
  but colors each cell by the slowest of all the vehicles in it.
- Every level is open from the start. Leaving one drops its call but keeps its marks, and nothing is
  saved on quitting.
