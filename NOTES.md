# Notes

## Open questions
- Who slows for the speed bump? If everyone did, it would be a lasting bottleneck and not a brief
  slowdown. So only trucks with a delicate load do.
- What is a level's target? The spec says "everyone keeps rolling". Here that's a speed that nobody
  may drop below, and a time by which everyone is over the summit, so that a call can't win by
  making the whole road crawl.

## Rules that must always hold
1. No vehicle ever overlaps another.
2. No vehicle gains speed faster than it's able to.
3. Every time a driver slows down, the game can tell me why, and the reason is true.
4. Following the reasons always leads back to where the trouble began.
5. A replay differs from the original only through my call: nothing changes before it, or ahead of
   the driver I called, and the same call always gives the same replay.
6. Every level starts with a standstill, and can be won with one call that I can make.
7. I win only if everyone really kept rolling and got over the summit in time.
