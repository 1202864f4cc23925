# Notes

## Open questions
- On day 5, planting and aiming still say that a stake will be read at dawn, though the season ends
  first. Should they say so?

## Rules that must always hold
1. A crevasse lies only where the ice is stretching, and runs across that stretch.
2. My stakes show the same flow that opened the crevasses, and only after a night on the ice.
3. My probe always tells me the square's true snow thickness.
4. I can plant only the stakes that I carry or have recovered, and none appears or vanishes: those
   on my sledge and in the ice always add up to 30. No stake ever stands in a hole.
5. Snow bridges weaken in the afternoon. I fall only through one that's too thin for the hour, and
   never through a square that I've probed.
6. Every instrument can be reached and serviced, with a safe way home, within one day.
7. The map and its words tell me nothing that I haven't found out, until the season is over.
8. Planting and gathering within the rope's reach are always safe, and tell me nothing about the snow.
9. Without colors, I can learn the shading of any square that a player with colors can, except on the
   last map.

## Other rules
- A square is 20 m wide. The flow is steady and moves the ice less than two meters a day, so
  nothing changes square during a season, and readings stay on the map after their stakes are gathered.
- Ice can crack where a 40 m line grows by 5 cm a day. A crevasse is at least two squares long, and
  no two lie side by side, though they may touch at a corner.
- Between two stakes on a diagonal, the figure is scaled to a 40 m line. If several pairs of stakes
  straddle a square, it shows the greatest growth.
- A bridge needs 40 cm of snow before noon, 50 from noon, and 10 more each hour, up to 80. The sun
  doesn't change its thickness. It's judged as a step onto it begins, and never while you stand on it.
- A step onto a probed bridge that won't hold is refused. A refused action takes no time.
- A fall costs two hours, or the rest of the daylight, and leaves a hole that can't be crossed or
  probed. A second fall ends the season.
- Either fall puts a stake that stood on the bridge back on the sledge, and takes no longer for it.
  The first fall's message says so. A reading that the stake had given stays, and an unread one gives
  none. That's the one way, besides gathering, that a stake comes back.
- The day runs from 06:00 to 20:00, and a job that wouldn't finish by then is refused.
- One night may be spent away from the hut. A second ends the season.
- There are 30 stakes, and the rope reaches 12 squares. A row has five, two squares apart. It leaves
  out holes, and squares that aren't ice, are out of reach, or have already had a stake. Those cost
  no stake and no time.
- Every standing stake is read at dawn, wherever you slept. Its reading is a whole day's drift,
  however late it was planted. Aiming a row at a square shows the exact readings that were taken there.
- Only a square that's on or beside a read stake is shaded, so rows four apart leave a blank line.
- On every terminal, a square with just a stake, a footprint or a probe's `o` shows its shading's
  symbol too, in a way that doesn't read as a figure.
- Aiming names a square's shading after its readings, and all of that fits at 80 by 24. It names none
  where the map shows none: off the ice, or at the surveyor, an instrument, a hole or a probed bridge.
  Aiming at an unread stake says that it will be read at dawn.
- Calm is an inference, and may be wrong. The guide says plainly that calm ice can still hide a
  crevasse, and fits on one screen.
- A season is hard enough that the simple computer surveyor wins about half of them, while probing
  alone and luck alone win few.
- The time-lapse magnifies the drift 100 times, or less if that would take a stake off the map.
- Instruments stand on ice that can't crack, at least 15 steps from the hut. Each has a route of at
  most 40 steps that holds all day and crosses at most four squares of stretching ice.
- A season isn't saved. The next glacier is the one with the next seed.
