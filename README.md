# Where the Ice Stretches

A game for the terminal. You have five days to service four instruments on a glacier and get back
to the hut, and fresh snow has hidden every crevasse. A probe tells you about one square, and takes
an hour. Rows of stakes, left overnight, drift apart where the ice is stretching, which is where the
crevasses are:

    │ │ │ │ ? . . . . . . S!
    │ │¶++│¶+2.¶--.¶-4.¶.
    │ │ │ │ ? . . . . . .

The figure between two stakes (`¶`) is how many centimeters their gap grew. Hatching shows which way
crevasses should run, `.` is calm ice, and `?` is unsure. A stake, a footprint (`•`) or a probe's
mark (`o`) shares its square with that shading. Where there's no room, aim at the square to be told it.
Snow bridges soften from noon, so the way that you came may not take you home. A footprint is
proven while a bridge needs no more snow than when you stepped there, on any day. At other hours it
has lapsed (`×`). The status line gives the quickest proven way home, and the last minute at which any
proven way could start.

## Playing

    stet build
    tmp/main             # a random glacier
    tmp/main --seed 3    # the same one each time

It needs a terminal of at least 80 by 24, and opens with a two-page guide. With fewer than 256
colors, or with `NO_COLOR` set, it's drawn without any. The last map then shows the crevasses, but
not which ice stretches.

| Key | Action | Time |
|-|-|-|
| arrows, or `h j k l` | walk | 5 min |
| `w a s d` | probe the next square | 1 hour |
| `r` | aim a row of stakes: arrows move it, `t` turns it, Space plants it, `r` ends | 2 min a stake |
| `g` | gather the stakes in reach that have been read | 2 min a stake |
| `p` | plan a route: arrows or Tab move the cursor, `p` or Escape closes it | |
| Space, `c` | in the planner, walk the route's proven steps, or its calm ones too | 5 min a step |
| `o` | in the planner, walk the whole route, probing each calm or lapsed step first | 5 min a step, 1 hour a probe |
| `e` | service the instrument that you're at | 1 hour |
| `z` | sleep, and read the stakes at dawn. It asks first at 06:00, away from the hut, and on day 5 | |
| `v` | watch the stakes drift again | |
| `?`, `q` | the guide, and quit | |

A good start is to plant rows three squares apart, between the hut and the instruments.

The planner draws the route with the fewest lapsed steps (`→×`), then the fewest calm ones (`→.`), then
the fewest steps. The rest are proven (`→=`). It crosses no other ice, which is yours to judge.

If a route has calm or lapsed steps, the planner also says when `o` would arrive, or that there isn't
the light to probe it all. Probing makes the later steps later, so `o` stops short of a bridge that won't
hold by then, and before a footprint that was drawn as proven but has lapsed meanwhile. If your own
notes and footprints already show such a stop, the planner gives its time in place of the arrival. When `o`
arrives on a square that it has just probed, it gives that reading.

## How far to trust calm ice
Calm ice beyond the outermost stakes looks the same as calm ice among them, but with rows three squares
apart it's several times riskier. This is how many calm squares hide a crevasse after one day's survey.
A square is among the stakes if it's on or within the rectangle of the outermost ones.

| Survey | Among the stakes | Outside them |
|-|-|-|
| Close | fewer than 1 in 60 | fewer than 1 in 15 |
| Sparse | fewer than 1 in 25 | fewer than 1 in 10 |

The figures are for just these nine surveys. A line is two rows end to end, from west to east.
- **Close,** with the rows three squares apart:
  - three single rows, 2, 5 and 8 squares north of the hut (`rkk kkk kkk r`, with Space for each gap)
  - three lines, 2, 5 and 8 squares north of the hut
  - three lines, with the middle one through an instrument
  - six rows from north to south, side by side, with their middles 6 squares north of the hut
- **Sparse:**
  - each of the last three, but four squares apart
  - two lines, 3 and 6 squares north of the hut
  - six rows at random, up to 8 squares east or west of the hut and 10 north

In each, more than 1 in 4 hatched squares hide a crevasse. These are averages over seeds 0 to 99, and one
glacier can be far worse.

## What's proved
These are about the rules and the hidden glacier. Nothing is proved about the keys or the screen,
including the shading and the way home on the status line.
- Every crevasse lies in ice that's stretched to breaking, at right angles to the direction of
  greatest stretch, of the four that the map has. The ice on its two sides drifts apart. No action
  changes the glacier.
- Every stake reading is the drift of that same flow. Only a stake that has stood until the next
  dawn gives one, every standing stake has one by then, and no reading is lost.
- The stakes on the sledge and in the ice always add up to 30, and none ever stands in a hole. Only
  planting, gathering and a fall move them. Planting fills the row's unmeasured ice within 12
  squares, leaving out holes, until the sledge is empty, and nowhere else. Gathering takes exactly
  the read stakes within 12 squares. A fall puts the stake that stood on that bridge back on the
  sledge, and no other. If there's something to do, planting is accepted with ten minutes of light
  left, and gathering with an hour.
- A probe reports the square's true snow thickness, and whether a crevasse is under it, and that
  reading is kept. Any new square of ice beside you can be probed while there's light for it,
  except a hole that you fell through, which never has a reading.
- A step ends in a fall exactly when it's onto a bridge that's too thin for the hour, and never on a
  square that you've probed. Nothing else does. A bridge needs 40 cm before noon, 50 from noon, and
  10 more each hour, up to 80. A step onto ice that would hold, and isn't a hole, is never refused
  while there's light.
- A step that's called proven never ends in a fall. No crevasse lies under the hut or an instrument,
  and a bridge under a footprint has at least the snow that it needed then.
- A planned route joins up from you to the cursor, and arrives by 20:00. Each step is judged for the
  time at which it would begin. It's only tested that calm and lapsed steps are rightly named, and
  that the best route is found if there is one.
- Following a route (Space or `c`) leaves the season exactly as the same steps by hand would. Space
  takes only the proven steps, and never ends in a fall. `c` takes the calm ones too. Both go on until
  a step of another kind, a fall, or the end of the route or the season. That `c` goes no further
  after a fall is only tested.
- Probing along a route (`o`) never ends in a fall, never leaves the route, and probes only its calm
  and lapsed steps. It leaves the season exactly as the same probes and steps by hand would. It stops
  early only at the season's end, or before a step that isn't proven by the time it gets there.
  Otherwise it arrives at the time that the planner works out: five minutes a step, and an hour a
  probe. That it starts only if there's the light is only tested.
- When the planner works out an arrival with probing, `o` keeps it, unless one of its own probes finds
  a bridge that won't hold, or the season ends. The planner withholds that arrival only if it's after
  20:00, or a step that's drawn as proven won't be by then, and it finds the first such step's time.
  That `o` really stops at that time is only tested.
- Each job takes the time in the table above, and a refused one changes nothing. A fall takes two
  hours, or the rest of the light.
- Just four things end the season: a second fall, a second night away from the hut, the end of day 5,
  and stepping into the hut with every instrument serviced, each at its own site. No action is
  accepted after that.
- Every glacier that's made has its four instruments on ice that can't crack, at least 15 steps from
  the hut. Each has a route of at most 40 steps that holds all day and crosses at most four squares
  of stretching ice.
- An action tells you nothing of the hidden ice but the snow that you probe or fall through, whether
  your step holds, and the drift under your stakes at dawn. That's proved for walking, probing,
  planting, gathering, servicing and sleeping. Whether a step is proven or barred, and how long a
  footprint lasts, depend only on what you've already found out. The whole glacier is given to the
  last map only once the season is over.

## What's checked as it runs
The proofs don't rule out these faults, so the game checks for each every time, and panics if it finds
one: a stake that's planted twice, or from an empty sledge, or found off the ice; a crack that leaves
the stretched ice; a flow that doesn't settle; and a planned step or probe that's refused.

## What's only tested
- The flow behaves like ice: it stretches above an icefall, and shears along the walls.
- A seed gives a glacier at all, since unfair ones are thrown away until one is fair. It has
  crevasses, each at least two squares long, and no two share a side.
- Walking an instrument's route, servicing it and coming back fits in a day, without a fall.
- Each step is of the right kind, a route is the best that there is, and the way home has the right
  minutes and last start. They're compared with a slow model, at many hours on real glaciers.
- A row is five stakes, two squares apart.
- The time-lapse never says that ice is calm, since it can't show a slight or sideways pull.
- The shading is an estimate, and calm ice isn't safe ice. The figures are under "How far to trust
  calm ice".
- Stakes pay. A simple computer player wins about half of its seasons with them, and few by probing
  or luck alone. The test plays 20 glaciers.
- The screen gives nothing else away. The same keys, on two glaciers that differ under the snow, give
  the same characters and colors on the map, in the messages, on the status line, while aiming or
  planning, after probing along a route, and in the time-lapse.
- The screen is faithful: the hatching runs the right way, the readings and the time-lapse have the
  right size and direction, no stake drifts off the screen, a probed bridge has the right
  thickness, color and outlook, and the last map shows the crevasses that you walked over.
- Without colors, you can learn any shading that a player with colors can, except on the last map.
  A lone mark shows it, and aiming names it, along with the readings, at 80 by 24.
- Lapsed footprints, and the three kinds of step, have characters of their own.
- No mark is drawn in its background's color, whether the terminal has 16 colors or 256.
- The keys, and the screen's advice on which to press, how far apart to plant and how far to trust
  calm ice. Near dusk, a refusal doesn't advise a night out while the status line's minutes to the hut
  still fit, and a stop on a route advises a probe only if there's the light to go on after it.
