# Notes

## Open questions
- Should `o` also give the reading underfoot when it stops early? It can probe a bridge, step onto it and
  then stop before the next step. The ticket asks for the reading on arrival, and a stop's message and a
  reading don't always fit the two lines together, so it gives just the stop. Aiming (`r`) gives the reading.
- Should "Press e to service it" change after 19:00? Reaching an instrument says so even when there
  isn't the light. The ticket on advice near dusk doesn't name it, and the refusal costs no time and
  gives the right advice, so it's unchanged.

## Rules that must always hold
1. A crevasse lies only where the ice is stretching, and runs across that stretch.
2. My stakes show the same flow that opened the crevasses, and only after a night on the ice.
3. My probe always tells me the square's true snow thickness.
4. I can plant only the stakes that I carry or have recovered, and none appears or vanishes: those
   on my sledge and in the ice always add up to 30. No stake ever stands in a hole.
5. Snow bridges weaken in the afternoon. I fall only through one that's too thin for the hour, and
   never through a square that I've probed.
6. Every instrument can be reached and serviced, with a safe way home, within one day.
7. The map and its words tell me nothing that I haven't found out, until the season is over. Nor do
   routes, times and marks.
8. Planting and gathering within the rope's reach are always safe, and tell me nothing about the snow.
9. Without colors, I can learn the shading of any square that a player with colors can, except on the
   last map.
10. A step that's called proven never ends in a fall, and Space takes no other kind.
11. Following a route leaves the season exactly as making the same probes and steps by hand would.
12. `o` never leaves the drawn route, and probes no square that's off it.
13. When the planner gives an arrival with probing, `o` keeps it, unless one of its own probes finds a
    bridge that won't hold, or the season ends.

## Other rules
- A square is 20 m wide. The flow is steady and moves the ice less than two meters a day, so
  nothing changes square during a season, and readings stay on the map after their stakes are gathered.
- Ice can crack where a 40 m line grows by 5 cm a day. A crevasse is at least two squares long, and
  no two lie side by side, though they may touch at a corner.
- Between two stakes on a diagonal, the figure is scaled to a 40 m line. If several pairs of stakes
  straddle a square, it shows the greatest growth.
- A bridge needs 40 cm of snow before noon, 50 from noon, and 10 more each hour, up to 80. The sun
  doesn't change its thickness. It's judged as a step onto it begins, and never while you stand on it.
- A step onto a probed bridge that won't hold is refused. A refused action takes no time.
- A fall costs two hours, or the rest of the daylight, and leaves a hole that can't be crossed or
  probed. A second fall ends the season.
- Either fall puts a stake that stood on the bridge back on the sledge, and takes no longer for it.
  The first fall's message says so. A reading that the stake had given stays, and an unread one gives
  none. That's the one way, besides gathering, that a stake comes back.
- The day runs from 06:00 to 20:00, and a job that wouldn't finish by then is refused. Away from
  the hut, if the status line's minutes to it still fit by 20:00, even as an estimate, the refusal says
  that there's still light to walk. Otherwise it advises `z`.
- One night may be spent away from the hut. A second ends the season.
- `z` asks first before a night out, on day 5, and at the hut at 06:00, where it asks whether to sleep
  the whole day away. Only `y` sleeps, and `n` or Escape goes back to the map with the season as it was.
  Later in the day at the hut, it sleeps at once.
- There are 30 stakes, and the rope reaches 12 squares. A row has five, two squares apart. It leaves
  out holes, and squares that aren't ice, are out of reach, or have already had a stake. Those cost
  no stake and no time.
- Every standing stake is read at dawn, wherever you slept. Its reading is a whole day's drift,
  however late it was planted. Aiming a row at a square shows the exact readings that were taken there.
- Only a square that's on or beside a read stake is shaded, so rows four apart leave a blank line.
- On every terminal, a square with just a stake, a footprint or a probe's `o` shows its shading's
  symbol too, in a way that doesn't read as a figure.
- Aiming names a square's shading after its readings, and all of that fits at 80 by 24. It names none
  where the map shows none: off the ice, or at the surveyor, an instrument, a hole or a probed bridge.
  Aiming at an unread stake says that it will be read at dawn.
- On day 5, planting is still allowed. Planting, aiming at an unread stake and the advice on aiming
  say that the season ends before the stake can be read.
- Calm is an inference, and may be wrong. The guide says plainly that calm ice can still hide a
  crevasse, and that it's several times riskier beyond the outermost stakes than among them. Each of its
  two pages fits on one screen, and one Space closes it from either.
- A season is hard enough that the simple computer surveyor wins about half of them, while probing
  alone and luck alone win few.
- The time-lapse magnifies the drift 100 times, or less if that would take a stake off the map.
- Instruments stand on ice that can't crack, at least 15 steps from the hut. Each has a route of at
  most 40 steps that holds all day and crosses at most four squares of stretching ice.
- A step is judged for the time at which it would begin, and is the first of these that fits. Routes
  take only the last three, and no other ice.
  - Barred: into a hole, or onto a probed bridge that's too thin by then.
  - Proven: onto the hut, an instrument or a probed square. Or onto a footprint, if a bridge needs no
    more snow than it did at one of the earlier steps onto that square, on any day.
  - Calm: onto ice that's shaded calm.
  - Lapsed: onto any other footprint.
- An unprobed footprint that isn't proven right now is `×`, even on calm ice, and keeps its shading or
  stake. The last map shows the truth, so its footprints are all alike.
- Away from the hut, the status line gives the minutes of the quickest wholly proven way home, and the
  last minute today at which any such way could start, arriving by 20:00. If there's none now, it
  gives the least that the walk could take, and says that no way is proven. Once the season is over,
  it gives just that estimate.
- The planner opens with its cursor on the hut, and takes no time. Tab goes from each of W, R, S, C
  and the hut to the next, and from any other square to W.
- The best route leaves now and arrives by 20:00. It has the fewest lapsed steps, then the fewest calm
  ones, then the fewest steps. Where two such routes part, north comes before south, west and east.
- The three kinds of step look different without colors. The message gives the arrival time and the
  counts of calm and lapsed steps, or says that all is proven. With the cursor on an unprobed
  footprint, even the one underfoot, it also says until what hour that's proven.
- If there's no route, or the cursor is on the surveyor, the planner says so, and Space and `c` do
  nothing. Otherwise both close it. Space stops before the first step that isn't proven, and `c`
  before the first lapsed one, naming its direction and kind. A fall or the season's end stops either.
- If a route has calm or lapsed steps, the message also gives the arrival time with probing, which is
  an hour later for each. If that's after 20:00, it says instead that there isn't the light to probe
  it all. Otherwise, if a step that's drawn as proven won't be so when `o` gets there, it says instead
  that probing would stop short, at the time when the first such step would begin.
- `o` closes the planner and follows the drawn route. It probes before each step that's drawn as calm
  or lapsed, and before no other. It does nothing, and the planner stays open, if there's no route,
  the cursor is on the surveyor or there isn't the light.
- `o` takes a step only if it's proven when it really begins, so it never falls. It stops short of a
  probed bridge that won't hold by then, and keeps the reading. It stops before a footprint that has
  lapsed by then, even on calm ice, says so, and doesn't probe it. The season's end stops it too.
- When `o` arrives on a square that it has just probed, bridge or solid, the message gives that reading,
  with a bridge's outlook as of the arrival.
- A stop before a calm or lapsed step, by Space, `c` or `o`, advises a probe only if the probe and the
  step would both finish by 20:00. Otherwise it says that there isn't the light to probe it and go on.
- A season isn't saved. The next glacier is the one with the next seed.
