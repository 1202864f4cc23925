# Where the Ice Stretches

This is a terminal game about finding a safe way over a glacier from evidence. You have five days to
service four instruments and get back to the hut, and fresh snow has hidden every crevasse. A probe
tells you the truth about one square, but it takes an hour. Rows of stakes, left overnight, tell you
about a whole area, because they drift apart where the ice is stretching, and that's where the
crevasses are.

## A first survey and a first route
You need the Stet toolchain, and a terminal of at least 80 by 24. Leave out `--seed 3` for a random glacier.

    stet build
    tmp/main --seed 3

The game opens with a two-page guide. Press these keys in order, and the message under the map will
start with the words in the last column.

| Keys | What they do | What the screen then says |
|-|-|-|
| `Space` | close the guide | Fresh snow has hidden every crevasse. |
| `r k k Space` | aim a row two squares north, and plant it | You plant 5 stakes, to be read at dawn. |
| `k k k Space k k k Space r` | plant two more, three squares apart, and stop aiming | You're at the hut. |
| `z Space` | sleep, and close the time-lapse of the stakes | Dawn. The night's frost has hardened the bridges. |
| `k k k l k` | walk to the edge of the calm ice | |
| `p Tab Tab Tab` | plan a route to the seismometer | To the seismometer: 10 steps, 9 calm and 0 lapsed, arriving at 07:15, or at 16:15 with probing. |
| `c` | walk it, trusting the calm ice | You've reached the seismometer. Press e to service it. |
| `e` | service it | The seismometer is running again. |
| `p Space` | follow your footprints home | You're at the hut. |

This walk chances five squares that aren't calm and nine that are. They all hold on this glacier, but on
another you'd be wise to probe. Here is the map around the northern row of stakes, at dawn on day 2:

    │ │ │ │ ? . . . . . . S!
    │ │¶++│¶+2.¶--.¶-4.¶.
    │ │ │ │ ? . . . . . .

`S!` is the seismometer, waiting to be serviced. The figure between two stakes (`¶`) is how many
centimeters their gap grew, and `++` or `--` is 10 or more. Hatching marks stretching ice, and shows which
way its crevasses should run. `.` is calm ice, and `?` is unsure.

## How to play

| Key | Action | Time |
|-|-|-|
| arrows, or `h j k l` | walk | 5 min |
| `w a s d` | probe the next square | 1 hour |
| `r` | aim a row of stakes: arrows move it, `t` turns it, Space plants it, `r` ends | 2 min a stake |
| `g` | gather the stakes in reach that have been read | 2 min a stake |
| `p` | plan a route: arrows or Tab move the cursor, `p` or Escape closes it | |
| Space, `c` | in the planner, walk the route's proven steps, or its calm ones too | 5 min a step |
| `o` | in the planner, walk the whole route, probing each calm or lapsed step first | 5 min a step, 1 hour a probe |
| `e` | service the instrument that you're at | 1 hour |
| `z` | sleep, and read the stakes at dawn. It asks first at 06:00, away from the hut, and on day 5 | |
| `v` | watch the stakes drift again | |
| `?`, `q` | the guide, and quit | |

**The season.** A day runs from 06:00 to 20:00. You win by stepping into the hut with every instrument
serviced. You lose by a second fall, a second night away from the hut, or the end of day 5.

**Stakes.** You have 30, and your rope reaches 12 squares to plant or gather them. A row has five, two
squares apart. A good start is to plant rows three squares apart, between the hut and the instruments.

**Snow bridges.** The snow over a crevasse holds you if it's thick enough. It needs 40 cm before noon, 50
from noon, and 10 more each hour, up to 80, so the way that you came may not take you home. A fall takes
two hours, or the rest of the light, and leaves a hole that can't be crossed or probed.

**Proven steps.** A step is proven if it's onto the hut, an instrument, or a probed square that will
hold. A footprint (`•`) is proven too, while a bridge needs no more snow than it did at one of your steps
there, on any day. At other hours it has lapsed (`×`). Away from the hut, the status line gives the quickest
proven way home, and the last minute at which any proven way could start.

**The planner.** It draws the route with the fewest lapsed steps (`→×`), then the fewest calm ones (`→.`),
then the fewest steps. The rest are proven (`→=`). It crosses no other ice, which is yours to judge. Space
and `c` stop before the first step that they don't take, and a fall or the season's end stops any walk.

Probing makes the later steps later, so `o` stops short of a bridge that won't hold by then, or of a
footprint that has lapsed meanwhile. For a route with calm or lapsed steps, the planner says when `o` would
arrive, or that there isn't the light. If what you know already shows such a stop, it gives that time instead.

**Marks and colors.** A stake, a footprint or a probe's mark (`o`) shares its square with the shading.
Where there's no room, aim at the square to be told it. With fewer than 256 colors, or with `NO_COLOR`
set, the game is drawn without any. The last map, which shows the glacier without its snow, then has the
crevasses, but not which ice stretches.

## How far to trust calm ice
Calm ice beyond the outermost stakes looks the same as calm ice among them, but with rows three squares
apart it's several times riskier. This is how many calm squares hide a crevasse after one day's survey.
A square is among the stakes if it's on or within the rectangle of the outermost ones.

| Survey | Among the stakes | Outside them |
|-|-|-|
| Close | fewer than 1 in 60 | fewer than 1 in 15 |
| Sparse | fewer than 1 in 25 | fewer than 1 in 10 |

The figures are for just these nine surveys. A line is two rows end to end, from west to east.
- **Close,** with the rows three squares apart:
  - three single rows, 2, 5 and 8 squares north of the hut (`rkk kkk kkk r`, with Space for each gap)
  - three lines, 2, 5 and 8 squares north of the hut
  - three lines, with the middle one through an instrument
  - six rows from north to south, side by side, with their middles 6 squares north of the hut
- **Sparse:**
  - each of the last three, but four squares apart
  - two lines, 3 and 6 squares north of the hut
  - six rows at random, up to 8 squares east or west of the hut and 10 north

In each, more than 1 in 4 hatched squares hide a crevasse. These are averages over seeds 0 to 99, and one
glacier can be far worse.

## What's proved
The compiler proves these for every glacier and every way of playing. They're about the rules, and
nothing is proved about the keys or what's drawn.

**The glacier**
- Every crevasse lies in ice that's stretched to breaking, and runs across the greatest stretch of the
  map's four directions. No action changes the glacier.
- Each instrument stands on ice that can't crack, at least 15 steps from the hut. It has a route of at
  most 40 steps that holds all day and crosses at most four squares of stretching ice.
- An action tells you nothing of the hidden ice but the snow that you probe or fall through, whether
  your step holds, and the drift under your stakes at dawn.

**Stakes and probes**
- A stake's reading is the drift of the flow that opened the crevasses. It comes only after a night on
  the ice, and is never lost.
- The stakes on the sledge and in the ice always add up to 30, and none stands in a hole. Only planting,
  gathering and a fall move them.
- A probe reports the square's true snow thickness, and whether a crevasse is under it.

**Steps and days**
- A step ends in a fall exactly when it's onto a bridge that's too thin for the hour. A step that's
  proven, or onto a square that you've probed, never does.
- Each job takes the time in the table of keys, and a refused one changes nothing.
- The season ends in just the four ways given above, and only then is the glacier revealed.

**Routes**
- A planned route joins up from you to the cursor, and arrives by 20:00.
- Following a route leaves the season exactly as the same probes and steps by hand would.
- Space and `o` never end in a fall. `o` never leaves the route, and probes only its calm and lapsed steps.
- `o` keeps the arrival that the planner works out, unless one of its own probes finds a bridge that
  won't hold, or the season ends.

`stet prove --list-claims` lists every claim, with the finer points that are left out here.

## What's checked as it runs
The proofs don't rule out these faults, so the game checks for each every time, and panics if it finds
one: a stake that's planted twice, or from an empty sledge, or found off the ice; a crack that leaves
the stretched ice; a flow that doesn't settle; and a planned step or probe that's refused.

## What's only tested
**The glacier and the balance**
- The flow behaves like ice: it stretches above an icefall, and shears along the walls.
- Each seed gives a glacier, though unfair ones are thrown away until one is fair. It has crevasses,
  each at least two squares long, and no two share a side.
- Walking to an instrument, servicing it and coming back fits in a day, without a fall.
- A row is five stakes, two squares apart, and calm ice meets the limits that are given for it above.
- Stakes pay. Over 20 glaciers, a simple computer player wins about half of its seasons with them, and
  few by probing or luck alone.

**Routes**
- Calm and lapsed steps are rightly named, the best route is found if there is one, and the way home has
  the right minutes and last start. These are compared with a slow model, at many hours on real glaciers.
- `c` goes no further after a fall. `o` starts only if there's the light, and stops at the time that the
  planner warned of, unless one of its own probes stops it sooner.

**The keys and the screen**
- The screen gives nothing away. The same keys, on two glaciers that differ under the snow, give the
  same characters and colors until the season is over.
- The screen is faithful. The hatching, the readings, the probed bridges, the time-lapse and the last map
  show what they should. The time-lapse never calls ice calm, since it can't show a slight or sideways pull.
- Without colors, you can learn any shading that a player with colors can, except on the last map, and
  tell lapsed footprints and the three kinds of step apart. No mark is drawn in its background's color.
- The keys do what this page says, everything fits at 80 by 24, and the advice can be followed, even
  near dusk. The example above is played as it's written.

`stet prove` checks the proofs, and `stet test --scripts` runs the tests.
