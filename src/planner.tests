// Plans and follows routes by the keys, mostly on glacier 3.
import extra/term_ui as ui
import ./app { App }
import ./view

// Five steps out, at 06:25.
const morning = "kkkll"

// Eight steps out in the morning, with probes that take until 12:40.
const thaw = "kkkllkkwadkwad"

// Three rows of stakes have been read, and it's 06:25 on day 2.
const surveyed = "rkk kkk kkk rz kkklk"

type Play { state: App, screen: List<Text> = [] }

fn after(keys: Str) -> Play {
  var play = Play { state: App.new(3) }
  play.press(keys)
  play
}

fn Play.press(edit self, keys: Str) {
  var session = ui.Session.new((80, 24))
  session.send_keys(keys, uses_alt: false)
  text = session
    .render((edit provider) => with ui.View = edit provider { view.show(edit @state) })
    .text()
  expect not text.contains("…")
  @screen = text.lines().map(line => "{line}")
}

fn Play.message(self) -> Text { @screen[20..22].join(" ").trim() }

fn Play.clock(self) -> Text { @screen[0].words().list()[4] }

// How many times this is on the map.
fn Play.count(self, text: Str) -> Int { @screen[1..18].sum(line => line.count(text)) }

// The two characters of the square that's this far east and north of the hut.
fn Play.square(self, east: Int, north: Int) -> Text {
  hut = @state.season.hut()
  line = @screen[1 + hut.y - north].pad_end(80).char_list()
  "{line[2 * (hut.x + east)]}{line[2 * (hut.x + east) + 1]}"
}

test "the planner opens on the hut, and draws the way there" {
  play = after("{morning}p")
  expect play.message() == "To the hut: 5 steps, all proven, arriving at 06:50."
  expect [(2, 3), (1, 3), (0, 3), (0, 2), (0, 1), (0, 0)].map(((x, y)) => play.square(x, y))
    == ["@ ", "←=", "←=", "↓=", "↓=", "[="]
}

test "planning changes nothing, and p or Escape closes it" {
  var play = after(morning)
  before = copy play
  play.press("phjkl\t\x1b[Awrzge{each("p", "\x1b")}")
  expect play.state.season == before.state.season and play.screen == before.screen
}

test "the arrows and hjkl move the cursor, as far as the map's edge" {
  (keys, east, north) =
    each(("kkh", -1, 2), ("\x1b[A\x1b[A\x1b[C\x1b[B", 1, 1), ("jjjjjjkkkk", 0, 2))
  expect after("p{keys}").square(east, north) == "[]"
}

test "Tab cycles through the instruments and the hut" {
  var play = after("{morning}p")
  for place in [
    "weather station", "radar", "seismometer", "calving camera", "hut", "weather station",
  ] {
    play.press("\t")
    expect play.message().contains("the {place}")
  }

  play.press("\tk\t")
  expect play.message() == "There's no route to the weather station."
}

test "the planner says when the cursor is on the surveyor" {
  play = after("p")
  expect play.message().starts_with("The cursor is on you") and play.square(0, 0) == "[@"
}

test "a route over lapsed footprints counts them" {
  play = after("{thaw}p")
  expect play.clock() == "12:40" and play.count("↓×") + play.count("←×") == 7
  expect play.message() == "To the hut: 8 steps, 0 calm and 7 lapsed, arriving at 13:20."
}

test "a footprint that's stepped on again is proven for longer, and the planner says how long" {
  var play = after("{thaw}jk")
  expect play.clock() == "12:50" and play.square(2, 5) == "• "
  play.press("p")
  expect play.message().contains("0 calm and 6 lapsed")
  play.press("llkkkkk")
  expect play.message()
    == "To this square: 1 step, all proven, arriving at 12:55. This footprint is proven until 13:00 each day."
  play.press("j")
  expect play.message().ends_with("This footprint is proven until 12:00 each day.")
}

test "only an unprobed footprint is said to be proven until an hour" {
  expect after("kkspk").message() == "To this square: 1 step, all proven, arriving at 07:15."
  expect not after("kjkp").message().contains("footprint")
  expect after("{"kj".repeat(54)}kjpk").message().ends_with("This footprint is proven all day.")
}

test "a route goes around a lapsed footprint if it can" {
  play = after("{thaw}hjplllkkkkk")
  expect play.clock() == "12:50"
  expect play.message() == "To this square: 4 steps, all proven, arriving at 13:10."
  expect [(1, 6), (2, 6), (3, 6), (3, 5), (2, 5)].map(((x, y)) => play.square(x, y))
    == ["↑=", "→=", "→=", "[=", "× "]
}

test "a probed bridge is judged for the time at which the route would reach it" {
  var play = after("kkkllwkkwadkwadkwp")
  expect play.clock() == "14:45" and play.message().ends_with("6 lapsed, arriving at 15:30.")
  play.press("pjkp")
  expect play.clock() == "14:55" and play.message() == "There's no route to the hut."
}

test "a route may cross calm ice, but no other that's untrodden" {
  var play = after("{surveyed}p\t\t")
  expect play.clock() == "06:25" and play.message() == "There's no route to the radar."
  play.press("\t")
  expect play.message() == "To the seismometer: 10 steps, 9 calm and 0 lapsed, arriving at 07:15."
  expect play.count("↑.") + play.count("→.") == 9
}
