# Where the Ice Stretches

A game for the terminal. You have five days to service four instruments on a glacier and get back
to the hut, and fresh snow has hidden every crevasse. A probe tells you about one square, and takes
an hour. Rows of stakes, left overnight, drift apart where the ice is stretching, which is where the
crevasses are:

    ? ? ? │ │ │ │ │ ? . . . . . . S!
    ?  ¶±0 ¶++ ¶++ ¶+2 ¶-- ¶-4 ¶.
    ? ? ? │ │ │ │ │ ? . . . . . .

The figure between two stakes (`¶`) is how many centimeters their gap grew. Hatching shows which way
crevasses should run, `.` is calm ice, and `?` is unsure. Snow bridges soften from noon, so the way
that you came may not take you home.

## Playing

    stet build
    tmp/main             # a random glacier
    tmp/main --seed 3    # the same one each time

It needs a terminal of at least 80 by 24, and opens with a one-page guide.

| Key | Action | Time |
|-|-|-|
| arrows, or `h j k l` | walk | 5 min |
| `w a s d` | probe the next square | 1 hour |
| `r` | aim a row of stakes: arrows move it, `t` turns it, Space plants it, `r` ends | 2 min a stake |
| `g` | gather the stakes in reach that have been read | 2 min a stake |
| `e` | service the instrument that you're at | 1 hour |
| `z` | sleep, and read the stakes at dawn | |
| `v` | watch the stakes drift again | |
| `?`, `q` | the guide, and quit | |

A good start is to plant rows three squares apart, between the hut and the instruments.

## What's proved
- Every crevasse lies in ice that's stretched to breaking, at right angles to the direction of
  greatest stretch, of the four that the map has. The ice on its two sides drifts apart.
- Every stake reading is the drift of that same flow. Planting gives no reading, and every standing
  stake has one after a night.
- The stakes on the sledge and in the ice always add up to the number that you began with.
- A probe reports the square's true snow thickness, and whether a crevasse is under it. Any new
  square of ice beside you can be probed while there's light for it.
- A step ends in a fall exactly when it's onto a bridge that's too thin for the hour, and never on a
  square that you've probed. A bridge needs more snow in the afternoon than in the morning.
- The rules hand the hidden glacier to the screen only once the season is over.

## What's only tested
- The flow behaves like ice: it stretches above an icefall, and shears along the walls.
- Each instrument can be serviced in a day trip without a fall.
- Stakes can be planted and recovered only within the rope's reach.
- The shading is an estimate, and calm ice isn't safe ice. After one day's survey, with three or
  more lines of stakes three squares apart, fewer than 1 in 40 calm squares hide a crevasse. With
  lines four apart, only two lines, or scattered rows, it's fewer than 1 in 25. More than 1 in 4
  hatched squares do. These are averages over 100 glaciers, for eight ways of planting up to 30
  stakes, and one glacier can be worse.
- Stakes pay. A simple computer player wins most seasons with them, and few by probing or luck alone.
- The endings, the keys and the screen, including that it shows readings faithfully and gives
  nothing else away.
