// A Session runs the view with no terminal.
import ./flow { Drift }
import ./glacier { Glacier, Site }
import ./grid { Spot }
import ./notebook
import ./samples { channel, sheet, still_sheet }

const right = "\x1b[C"

fn on(take truth: Glacier) -> App {
  App { seed: 0, season: Game.new(truth), strains: grid.grid_of(_ => none) }
}

fn on_channel(depth: snow.Depth) -> App { on(channel(depth)) }

fn render(edit session: ui.Session, edit state: App) -> Text {
  session.render((edit provider) => with ui.View = edit provider { show(edit state) }).text()
}

fn press(edit state: App, keys: Str, size: (Int, Int) = (80, 24)) -> Text {
  var session = ui.Session.new(size)
  session.send_keys(keys, uses_alt: false)
  render(edit session, edit state)
}

fn screen_after(keys: Str, depth: snow.Depth = 55, size: (Int, Int) = (80, 24)) -> Text {
  var state = on_channel(depth)
  press(edit state, keys, size)
}

test "a probe says how thick the snow is, and how long a bridge will hold" {
  expect screen_after("d").contains("55 cm of snow, on solid ice.")
  expect screen_after("{right}lld").contains("55 cm of snow, and then air")
  expect screen_after("llld").contains("will hold until 13:00")
  expect screen_after("llldl", depth: 20).contains("You stop short. 20 cm")
}

test "each key probes or walks its own way, and the probe reports that square" {
  (probe, letter, arrow, x, y, depth) = each(
    ("w", "k", "\x1b[A", 20, 13, 53),
    ("a", "h", "\x1b[D", 19, 14, 44),
    ("s", "j", "\x1b[B", 20, 15, 55),
    ("d", "l", right, 21, 14, 64),
  )

  // Near the hut, no two squares have the same depth.
  snow_depth = grid.grid_of(spot => snow.Depth(50 + 10 * (spot.x.clamp(16, 24) - 20) + spot.y % 10))
  var state = on(Glacier { ..still_sheet(), snow_depth })
  expect press(edit state, "kk{probe}").contains("{depth} cm of snow, on solid ice.")
  screen = press(edit state, each(letter, arrow))
  expect screen.lines()[1 + y].char_list()[2 * x] == '@'
}

test "the header says what a bridge needs at this hour" {
  morning = screen_after("{"lh".repeat(35)}l")
  expect morning.contains("11:55") and morning.contains("Frozen: a bridge needs 40 cm")
  afternoon = screen_after("lh".repeat(36))
  expect afternoon.contains("12:00") and afternoon.contains("Thawing: a bridge needs 50 cm")
}

test "a season can be won, and the next one begun" {
  expect screen_after("llllllehhhhhh").contains("Home safe on day 1")
  expect screen_after("llllllehhhhhhn").contains("Fresh snow")

  var state = on_channel(55)
  _ = press(edit state, "llllllehhhhhhn")
  expect state.seed == 1 and state.season.sites() == Glacier.new(1).sites
}

test "a fall frays the rope, and another ends the season" {
  expect screen_after("llll", depth: 20).contains("Rope frayed")
  expect screen_after("lllljl", depth: 20).contains("flown out, 0 of 1 serviced")
}

test "sleeping asks first, except at the hut after dawn" {
  expect screen_after("lhz").contains("Day 2")
  expect screen_after("lz").contains("Sleep out on the ice?")
  expect screen_after("lzn").contains("Day 1")
  expect screen_after("lzy").contains("Bivouac used")
  expect screen_after("lzyz").contains("Give up?")
}

test "z asks before sleeping the whole day away, and only y does it" {
  var state = on(Glacier.new(3))
  before = copy state.season
  asked = press(edit state, each("z", "rz"))
  expect asked.contains("Day 1 of 5  06:00") and asked.contains("Sleep the whole day away?")
  expect press(edit state, "z") == asked
  expect press(edit state, each("n", "\x1b")).contains("p plan a route") and state.season == before

  expect press(edit state, "zy").contains("Day 2 of 5  06:00")
  expect press(edit state, "rz").contains("Sleep the whole day away?")
}

test "later in the day, z at the hut sleeps at once" {
  var state = on(Glacier.new(3))
  expect press(edit state, each("kjz", "rkk z")).contains("Day 2 of 5  06:00")
}

test "at dawn, a night out and day 5 still have their own questions" {
  expect screen_after("lzyz").contains("Give up?")
  expect screen_after("{"lhz".repeat(4)}z").contains("Stopping now ends the season. Give up?")
}

test "no key, however often it's pressed, passes a day that hasn't been used" {
  set_time_limit(120s)
  var start = on_channel(90), session = ui.Session.new((80, 24))
  days_gone = each("", "lh".repeat(84), "lhz".repeat(3), "lhz".repeat(4), "lzy", "rll rz ")
  _ = press(edit start, days_gone + each("", "r", "p", "?", "v"))
  _ = render(edit session, edit start)
  for event in session.active_events() {
    var state = copy start, after = ui.Session.new((80, 24))
    for _ in 0..3 {
      before = copy state.season
      after.send_event(event)
      _ = render(edit after, edit state)
      if before.time == day.dawn {
        expect state.season.today == before.today and state.season.ending is none
      }
    }
  }
}

test "a small terminal is told what's needed, and a large one has the game in its middle" {
  expect screen_after("", size: each((79, 24), (80, 23))).contains("at least 80 by 24")
  expect screen_after("", size: (90, 30)).lines()[3].starts_with("     Day 1")
}

test "a row is aimed, planted, read and gathered" {
  expect screen_after("rlllll").contains("@  ▼   ▼  [▼R! ▼   ▼      ░░")
  expect screen_after("rlllllt").contains("@         [▼R!            ░░")
  expect screen_after("rlllll r").contains("Stakes 25")
  expect screen_after("rlllll rz ").contains("¶+8?¶")
  expect screen_after("rlllll rz g").contains("You gather 5 stakes")
}

test "aiming at a square gives the readings that were taken there" {
  expect screen_after("rlllll rz rlllll").contains("moved 108.0 cm east and 0.0 cm south")
  expect screen_after("drl").contains("55 cm of snow")
}

test "the readings are given for the square that the aim starts on, too" {
  expect screen_after("lr rzy r").contains("moved 100.0 cm east")
  expect screen_after("dlr").contains("55 cm of snow")
  expect screen_after("lr").contains("Roped to the sledge")
}

test "the shading is worked out afresh at every dawn" {
  var state = on(still_sheet())
  for _ in 0..4 {
    _ = press(edit state, "r{"k".repeat(2 * state.season.today)} rz ")
    expect state.strains
      == grid.grid_of(spot => notebook.strain(state.season.stakes.readings, spot))
  }

  expect state.season.stakes.readings.size == 20
}

test "at dawn the stakes are seen to drift, and those astride the crevasse draw apart" {
  var state = on_channel(55), session = ui.Session.new((80, 24))
  session.send_keys("rlllll rz")
  expect render(edit session, edit state).contains("▌   ▌   ▌   ▌   ▌")
  for _ in 0..30 {
    session.advance(90ms)
    _ = render(edit session, edit state)
  }

  expect render(edit session, edit state).contains("▌ · ▌ · ▐   ▐   ▐")
  expect state.mode == :watching(24) and session.next_timeout() is none
  expect screen_after("v").contains("No stake has stood")
}

test "each page of the guide fits the screen, costs no time and is closed by one Space" {
  page = each("?", "?\t")
  expect screen_after(page).contains("go to the glacier") and not screen_after(page).contains("…")
  expect screen_after("{page} ") == screen_after("")
}

test "the guide's second page and the key hints explain routes" {
  expect screen_after("?").contains("Tab routes") and screen_after("?\t\t") == screen_after("?")
  for topic in [
    "A proven step",
    "lapsed (×)",
    "The way home.",
    "Press p",
    "Space walks",
    "With c",
    "With o you probe each calm or lapsed step",
    "lapsed meanwhile.",
  ] {
    expect screen_after("?\t").lines().join(" ").contains(topic)
  }

  expect screen_after("").contains("p plan a route")
  expect screen_after("p").lines()[22..].map(line => line.trim()) == [
    "arrows cursor  Tab next place     →= proven step  →. calm step  →× lapsed step",
    "Space walk proven steps  c calm ones too  o probe as you walk  p close",
  ]
}

test "the guide says that calm ice can still hide a crevasse" {
  expect screen_after("?").lines().join(" ").contains("calm ice can still hide a crevasse")
}

test "the guide says that calm ice is riskier beyond the stakes" {
  expect screen_after("?")
    .lines()
    .join(" ")
    .contains("beyond the outermost stakes is several times riskier than calm ice among them")
}

test "whatever is pressed, everything fits the screen" (choices: List<u8>, depth: snow.Depth) {
  set_time_limit(120s)
  var state = on_channel(depth), session = ui.Session.new((80, 24))
  _ = render(edit session, edit state)
  for choice in choices.first_items(60) {
    events = session.active_events()
    session.send_event(events[choice % events.size])
    screen = render(edit session, edit state)
    if session.has_quit() { return }
    expect not screen.contains("…")
  }
}

test "the status line gives the proven way home, or else the least time that it would take" {
  (keys, expected) = each(
    ("", "At the hut"),
    ("kkkll", "Hut 25 min, leave by 11:44"),
    ("kkkllkkwadkwad", "Hut 40+ min, no way proven"),
    ("kkkllkkwadkwadzy", "Hut 40 min, leave by 11:29"),
    ("kadkadkadwlwdhjjk", "Hut 10 min, leave by 19:50"),
    ("kkkllzyzy", "Hut 25+ min away"),  // The season is over.
  )

  var state = on(Glacier.new(3))
  expect press(edit state, keys).lines()[19].contains(expected)
}

test "the status line fits at its longest" {
  sites = glacier.Instrument.all.map(instrument => Site { instrument, spot: Spot { x: 0, y: 0 } })
  ice = sheet(spot => Drift { east: i32(40 * (spot.x - 21).sign()), south: 0 })
  var state = on(Glacier { ..ice, sites, snow_depth: grid.grid_of(_ => 20) })
  fall = "kkkkkkkkl"
  status = "Stakes 30  Rope frayed  Bivouac packed  Hut 115"
  expect press(edit state, "{fall}kkkkkkkhhhhhhhh").lines()[19]
    == "{status} min, leave by 10:14  W! R! S! C!"
  expect press(edit state, "wa").lines()[19] == "{status}+ min, no way proven  W! R! S! C!"
}

// The screen at the end of the time-lapse that these keys lead to.
fn last_frame(edit state: App, keys: Str) -> Text {
  _ = press(edit state, keys)
  expect state.mode is :watching(_)
  state.mode = :watching(timelapse.hours)
  press(edit state, "")
}

test "stakes that keep their pattern on either side of a crevasse aren't said to be on calm ice" {
  truth = Glacier.new(11)
  var state = on(truth)
  screen = last_frame(edit state, "rkkkkkkk rz")
  expect [12, 14].all(x => state.season.stakes.readings.has(Spot { x, y: 9 }))
  expect truth.ice.crevasses.has(Spot { x: 13, y: 9 }) and screen.contains("▐   ▐   ▐   ▐   ▐")
  expect not screen.contains("calm")
}

test "however breaking ice is pulled and staked, neither the time-lapse nor the map calls it calm" {
  // The ice stretches by 5.2 cm along this line, which is just enough to crack it.
  axis = each(grid.Axis.all)
  var state = on(sheet(spot => {
    along = (spot.x - 20) * axis.dx + (spot.y - 10) * axis.dy
    speed = 26 * along / (axis.dx * axis.dx + axis.dy * axis.dy)
    Drift { east: i32(speed * axis.dx), south: i32(speed * axis.dy) }
  }))

  rows = each(" ", "t ", " kkk ", "t lll ")
  screen = last_frame(edit state, "rkkkkkk{rows}rz")
  expect not screen.contains("calm") and screen.contains("may not show")
  expect grid.spots.all(spot => state.strains.at(spot) != :calm)
}

test "a hole isn't reported as a bridge that will hold" {
  // The fall is at 12:15, and the probe on the next morning.
  screen = screen_after("{"lh".repeat(36)}llllzyd", depth: 45)
  expect screen.contains("Rope frayed") and not screen.contains("will hold")
  expect screen.contains("That's the hole") and screen.contains("Day 2 of 5  06:00")
}

test "stakes by the fjord stay in the time-lapse to its end" {
  var state = on(Glacier.new(3))
  screen = last_frame(edit state, "klllllllrlllll rzy")
  expect state.season.stakes.readings.keys().map(spot => spot.x) == [28, 30, 32, 34, 36]
  expect screen.count("▌") + screen.count("▐") == 5
  expect screen.contains("magnified {timelapse.magnification(state.season)} times")
}

test "rows as far apart as the screen advises show all of the ice between them" {
  advice = screen_after(each("r", "?"))
  numbers = ["zero", "one", "two", "three", "four", "five"]
  widest = numbers.find_where(word => advice.contains("{word} squares apart"))
    else panic("the screen gives no gap")
  (axis, gap) = (each(grid.Axis.east_west, grid.Axis.north_south), each(2..=widest))
  side = grid.across(axis)
  var state = on(still_sheet())
  for aside in [0, gap] {
    _ = state.season.plant(Row {
      middle: Spot { x: 20 + aside * side.dx, y: 10 + aside * side.dy },
      axis,
    })
  }

  state.sleep()
  for along in -4..=4 {
    for aside in 0..=gap {
      spot = Spot {
        x: 20 + along * axis.dx + aside * side.dx,
        y: 10 + along * axis.dy + aside * side.dy,
      }

      expect state.strains.at(spot) == :calm
    }
  }
}

// Paces between the hut and the next square, and ends three steps out at 19:55.
const until_dusk = "{"lh".repeat(82)}lll"

test "z stops for the night when a row is refused for lack of light, as the refusal says" {
  expect screen_after("{until_dusk}rllll ").contains("Press z to stop for the night")
  expect screen_after("{until_dusk}rllll z").contains("Sleep out on the ice?")
}

const no_daylight = "There isn't enough daylight left for that"
const advice_to_walk = "{no_daylight}, but there's still light to walk."
const advice_to_sleep = "{no_daylight}. Press z to stop for the night."

test "a probe that's refused for lack of light doesn't advise z while the hut is in reach" {
  (near, far) = ("k{"kj".repeat(78)}w", "kkk{"lh".repeat(81)}w")
  (keys, time, status, expected) = each(
    (near, "19:05", "Hut 5 min", advice_to_walk),
    ("{near}jw", "19:10", "At the hut", advice_to_sleep),
    (far, "19:45", "Hut 15+ min", advice_to_walk),
    ("{far}lw", "19:50", "Hut 20+ min", advice_to_sleep),
  )

  var state = on(Glacier.new(3))
  screen = press(edit state, keys)
  expect shows(screen, time, carried: 30) and screen.contains(status)
  expect message_on(screen) == expected
}

// Whether the status line gives minutes to the hut, and they fit by 20:00.
fn is_hut_in_reach(screen: Str, now: day.Time) -> Bool {
  (_, some(way)) = screen.lines()[19].cut_text("Hut ") else return false
  minutes = way.cut(' ').0.trim_suffix("+").to_int() else panic("it gives no minutes")
  now + minutes <= 20 * 60
}

test "whatever is refused for lack of light, the advice agrees with the status line" {
  set_time_limit(120s)

  // There are stakes to gather, and one more takes the clock off the five-minute marks.
  var state = on_channel(90)
  _ = press(edit state, "rlllll rz {each("", "rhhh r")}")

  // The way out is proven if it's walked after 15:00, and the last one is longer than the estimate.
  _ = press(edit state, each("", "lh".repeat(54)) + each("", "lllll", "ljllllk"))
  var refused = Set<Str>()
  for step in "lh".repeat(85).chars {
    if state.season.time >= 19 * 60 {
      for job in ["d", "e", "g", "rjlllll ", "l"] {
        var trial = copy state
        screen = press(edit trial, job)
        if not message_on(screen).starts_with(no_daylight) { continue }
        refused.add(job)
        can_walk = is_hut_in_reach(screen, trial.season.time)
        expect message_on(screen) == if can_walk { advice_to_walk } else { advice_to_sleep }
      }
    }

    _ = press(edit state, "{step}")
  }

  expect refused.size >= 4
}

test "any key that a screen says to press does something there" {
  set_time_limit(120s)
  at_the_radar = "llllll"
  var start = on_channel(90)
  _ = press(edit start, each("", at_the_radar, until_dusk) + each("", "rllll"))
  var session = ui.Session.new((80, 24))
  _ = render(edit session, edit start)
  for event in session.active_events() {
    var state = copy start, after = ui.Session.new((80, 24))
    after.send_event(event)
    screen = render(edit after, edit state)
    (_, some(advice)) = screen.cut_text("Press ") else continue
    expect after.active_events().has(:key(:char(advice.char_list()[0]), :plain))
  }
}

// The two lines under the tally of stakes, as one.
fn message_on(screen: Str) -> Text { screen.lines()[20..22].join(" ").trim() }

// The two characters of the square that's this far east and north of the hut.
fn square_on(screen: Str, state: App, east: Int, north: Int) -> Text {
  hut = state.season.hut()
  line = screen.lines()[1 + hut.y - north].pad_end(screen_width).char_list()
  "{line[2 * (hut.x + east)]}{line[2 * (hut.x + east) + 1]}"
}

fn shows(screen: Str, time: Str, carried: Int) -> Bool {
  screen.contains(" of 5  {time}") and screen.contains("Stakes {carried} ")
}

// On glacier 3, the bridge four squares north of the hut is too thin at any hour.
test "a row leaves out a hole, which costs no stake and no time" {
  var state = on(Glacier.new(3))
  aimed = press(edit state, "kkkkrk")
  expect aimed.count("▼") == 4 and square_on(aimed, state, 0, 4) == "[]"
  planted = press(edit state, " ")
  expect shows(planted, "08:23", carried: 26) and planted.count("¶") == 4 + 1  // and the legend's

  before = copy state.season
  expect message_on(press(edit state, " ")).contains("A stake needs unmeasured ice")
  expect state.season == before
}

test "a fall brings up the stake that stood on the bridge, and it's never read" {
  var state = on(Glacier.new(3))
  expect shows(press(edit state, "rkkkk r"), "06:10", carried: 25)
  fallen = press(edit state, "kkkk")
  expect shows(fallen, "08:25", carried: 26) and message_on(fallen).contains("stake")

  morning = press(edit state, "jjjz ")
  expect not state.season.stakes.readings.has(state.season.holes.keys()[0])
  expect [-1, 1].all(east => not square_on(morning, state, east, 4).bytes.any(c => c.is_digit()))
  expect [-1, 1].all(east => square_on(morning, state, east, 4) is not "++" | "--")
  gathered = press(edit state, "g")
  expect shows(gathered, "06:08", carried: 30) and gathered.contains("You gather 4 stakes")
}

test "a stake that's brought up from a fall leaves its reading behind" {
  var state = on(Glacier.new(3))
  fallen = press(edit state, "rkkkk rz kkkk")
  expect fallen.contains("Day 2") and shows(fallen, "08:15", carried: 26)
  expect [-1, 0, 1].map(east => square_on(fallen, state, east, 4)) == ["±0", "><", "-4"]
  expect press(edit state, "rk").contains("A stake here moved 65.6 cm east and 3.7 cm south")
  gathered = press(edit state, "rg")
  expect shows(gathered, "08:23", carried: 30) and gathered.contains("You gather 4 stakes")
}

test "a fall where no stake stands brings none up" {
  var state = on(Glacier.new(3))
  fallen = press(edit state, "kkkk")
  expect shows(fallen, "08:15", carried: 30)
  expect message_on(fallen).contains("gives way") and not message_on(fallen).contains("stake")
}

test "the second fall brings up its stake too" {
  screen = screen_after("rllll j rlllljl", depth: 20)
  expect screen.contains("You fall again") and screen.contains("Stakes 24 ")
}

test "aiming at a stake that hasn't been read says that it will be, and names no shading" {
  var state = on(Glacier.new(3))
  expect message_on(press(edit state, "rkk kj")) == "This stake will be read at dawn."
}

test "on day 5, planting and aiming say that the season ends before a stake can be read" {
  var state = on(Glacier.new(3))
  expect message_on(press(edit state, "zyzyzyzyr"))
    .ends_with("the season ends before a stake that's planted today can be read.")

  planted = press(edit state, "kk ")
  expect planted.contains("Day 5") and shows(planted, "06:10", carried: 25)
  expect message_on(planted) == "You plant 5 stakes, but the season ends before they can be read."
  expect message_on(press(edit state, "kj")) == "The season ends before this stake can be read."
  expect message_on(press(edit state, "ll "))
    == "You plant 1 stake, but the season ends before it can be read."
}

test "a stake that's planted on day 4 is still read" {
  var state = on(Glacier.new(3))
  expect message_on(press(edit state, "zyzyzyrkk ")) == "You plant 5 stakes, to be read at dawn."
  expect message_on(press(edit state, "kj")) == "This stake will be read at dawn."
  expect message_on(press(edit state, "z rkk")).starts_with("A stake here moved")
}
