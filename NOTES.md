# Notes

## Rules that must always hold
1. A crevasse lies only where the ice is stretching, and runs across that stretch.
2. My stakes show the same flow that opened the crevasses, and only after a night on the ice.
3. My probe always tells me the square's true snow thickness.
4. I can plant only the stakes that I carry or have recovered, and none appears or vanishes: those
   on my sledge and in the ice always add up to 30. No stake ever stands in a hole.
5. Snow bridges weaken in the afternoon. I fall only through one that's too thin for the hour, and
   never through a square that I've probed.
6. Every instrument can be reached and serviced, with a safe way home, within one day.
7. The map and its words tell me nothing that I haven't found out, until the season is over. Nor do
   routes, times and marks.
8. Planting and gathering within the rope's reach are always safe, and tell me nothing about the snow.
9. Without colors, I can learn the shading of any square that a player with colors can, except on the
   last map.
10. A step that's called proven never ends in a fall, and Space takes no other kind.
11. Following a route leaves the season exactly as making the same probes and steps by hand would.
12. `o` never leaves the drawn route, and probes no square that's off it. It keeps any arrival that
    the planner gives with probing, unless one of its own probes finds a bridge that won't hold, or
    the season ends.

## Other rules
These are the ones that neither SPEC.md nor README.md gives.

### The ice and the snow
- A square is 20 m wide. The flow is steady and moves the ice less than two meters a day, so nothing
  changes square during a season.
- Ice can crack where a 40 m line grows by 5 cm a day. Two crevasses may touch at a corner.
- The sun doesn't change a bridge's thickness. A bridge is judged as a step onto it begins, and never
  while you stand on it. A step onto a probed one that won't hold is refused.
- Either fall puts a stake that stood on the bridge back on the sledge, and takes no longer for it.
  The first fall's message says so. A reading that the stake had given stays, and an unread one gives
  none.

### Stakes and shading
- A row leaves out holes, and squares that aren't ice, are out of reach, or have already had a stake.
  Those cost no stake and no time.
- Every standing stake is read at dawn, wherever you slept. Its reading is a whole day's drift,
  however late it was planted, and stays on the map after the stake is gathered.
- Between two stakes on a diagonal, the figure is scaled to a 40 m line. If several pairs of stakes
  straddle a square, it shows the greatest growth.
- Only a square that's on or beside a read stake is shaded, so rows four apart leave a blank line.
- On every terminal, the shading's symbol beside a lone mark doesn't read as a figure.
- Aiming at a square gives the exact readings that were taken there, and then names its shading. It
  names none where the map shows none: off the ice, or at the surveyor, an instrument, a hole or a
  probed bridge.
- Aiming at an unread stake says that it will be read at dawn. On day 5, planting, aiming at an unread
  stake and the advice on aiming say instead that the season ends before the stake can be read.
- The time-lapse magnifies the drift 100 times, or less if that would take a stake off the map.

### Dusk and sleep
- A job that wouldn't finish by 20:00 is refused. Away from the hut, if the status line's minutes to
  it still fit by then, even as an estimate, the refusal says that there's still light to walk.
  Otherwise it advises `z`.
- Reaching an instrument that's waiting says "Press e to service it" at any hour.
- When `z` asks first, it says what the night would cost: the season, or else the one night out, or
  else the whole day. Only `y` sleeps, and `n` or Escape goes back to the map with the season as it was.

### Steps and the way home
- A step is judged for the time at which it would begin. It's barred, and no route takes it, if it's
  into a hole or onto a probed bridge that's too thin by then. Any other that isn't proven is calm if
  the ice is shaded calm, or else lapsed if it's onto a footprint.
- An unprobed footprint that isn't proven right now is `×`, even on calm ice, and keeps its shading or
  stake. On the last map, all footprints look alike.
- The status line's ways home arrive by 20:00. If none is proven now, it says so, and gives the least
  that the walk could take. Once the season is over, it gives just that estimate.

### The planner
- It opens with its cursor on the hut. Tab goes from each of W, R, S, C and the hut to the next, and
  from any other square to W.
- Where two equally good routes part, north comes before south, west and east.
- The message gives the arrival time and the counts of calm and lapsed steps, or says that all is
  proven. With the cursor on an unprobed footprint, even the one underfoot, it also says until what
  hour that's proven. Lack of light to probe a route is reported ahead of a stop on it.
- Space, `c` and `o` close the planner. But they do nothing if there's no route or the cursor is on the
  surveyor, and nor does `o` if there isn't the light to probe it all. The planner says which it is.
- `o` probes before each step that's drawn as calm or lapsed. It keeps the reading of a bridge that
  stops it. It doesn't probe a footprint that has lapsed meanwhile, even on calm ice. If it arrives on
  a square that it has just probed, the message gives that reading, with a bridge's outlook as of the
  arrival. If it stops early, the message gives just the stop.
- A stop before a calm or lapsed step, by Space, `c` or `o`, names the step's direction and kind. It
  advises a probe only if the probe and the step would both finish by 20:00. Otherwise it says that
  there isn't the light to probe it and go on.

### The guide and the season
- The guide says plainly that calm ice can still hide a crevasse, and that it's several times riskier
  beyond the outermost stakes than among them. Each of its two pages fits on one screen, and one Space
  closes it from either.
- A season isn't saved. The next glacier is the one with the next seed, and 0 follows the largest.
