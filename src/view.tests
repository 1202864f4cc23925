import ./flow { Drift }
import ./glacier { Glacier, Site }
import ./grid { Spot }
import ./notebook
import ./play { Play, on, on_channel, on_glacier_3, square_on }
import ./samples { sheet, still_sheet }

const right = "\x1b[C"

test "a probe says how thick the snow is, and how long a bridge will hold" {
  expect on_channel("d").shows("55 cm of snow, on solid ice.")
  expect on_channel("{right}lld").shows("55 cm of snow, and then air")
  expect on_channel("llld").shows("will hold until 13:00")
  expect on_channel("llldl", depth: 20).shows("You stop short. 20 cm")
}

test "each key probes or walks its own way, and the probe reports that square" {
  (probe, letter, arrow, x, y, depth) = each(
    ("w", "k", "\x1b[A", 20, 13, 53),
    ("a", "h", "\x1b[D", 19, 14, 44),
    ("s", "j", "\x1b[B", 20, 15, 55),
    ("d", "l", right, 21, 14, 64),
  )

  // Near the hut, no two squares have the same depth.
  snow_depth = grid.grid_of(spot => snow.Depth(50 + 10 * (spot.x.clamp(16, 24) - 20) + spot.y % 10))
  var play = on(Glacier { ..still_sheet(), snow_depth }, "kk{probe}")
  expect play.shows("{depth} cm of snow, on solid ice.")
  play.press(each(letter, arrow))
  expect square_on(play.screen, Spot { x, y }).text == "@ "
}

test "the header says what a bridge needs at this hour" {
  var play = on_channel()
  play.pace("lh", until: "11:50")
  play.press("l")
  expect play.clock() == "11:55" and play.shows("Frozen: a bridge needs 40 cm")
  play.press("h")
  expect play.clock() == "12:00" and play.shows("Thawing: a bridge needs 50 cm")
}

test "a season can be won, and the next one begun" {
  var play = on_channel("llllllehhhhhh")
  expect play.shows("Home safe on day 1")
  play.press("n")
  expect play.shows("Fresh snow")
  expect play.state.seed == 1 and play.state.season.sites() == Glacier.new(1).sites
}

test "a fall frays the rope, and another ends the season" {
  expect on_channel("llll", depth: 20).shows("Rope frayed")
  expect on_channel("lllljl", depth: 20).shows("flown out, 0 of 1 serviced")
}

test "sleeping asks first, except at the hut after dawn" {
  expect on_channel("lhz").shows("Day 2")
  expect on_channel("lz").shows("Sleep out on the ice?")
  expect on_channel("lzn").shows("Day 1")
  expect on_channel("lzy").shows("Bivouac used")
  expect on_channel("lzyz").shows("Give up?")
}

test "z asks before sleeping the whole day away, and only y does it" {
  start = on_glacier_3()
  var play = start.after(each("z", "rz"))
  expect play.shows("Day 1 of 5  06:00") and play.shows("Sleep the whole day away?")
  expect play.after("z").looks_like(play)
  play.press(each("n", "\x1b"))
  expect play.shows("p plan a route") and play.state.season == start.state.season

  play.press("zy")
  expect play.shows("Day 2 of 5  06:00")
  expect play.after("rz").shows("Sleep the whole day away?")
}

test "later in the day, z at the hut sleeps at once" {
  expect on_glacier_3(each("kjz", "rkk z")).shows("Day 2 of 5  06:00")
}

test "at dawn, a night out and day 5 still have their own questions" {
  expect on_channel("lzyz").shows("Give up?")
  expect on_channel("{"lhz".repeat(4)}z").shows("Stopping now ends the season. Give up?")
}

test "no key, however often it's pressed, passes a day that hasn't been used" {
  set_time_limit(120s)
  (days_gone, clock) = each(
    ("", "06:00"),
    ("", "20:00"),
    ("lhz".repeat(3), "06:00"),
    ("lhz".repeat(4), "06:00"),
    ("lzy", "06:00"),
    ("rll rz ", "06:00"),
  )

  var start = on_channel(days_gone, depth: 90)
  start.pace("lh", until: clock)
  start.press(each("", "r", "p", "?", "v"))
  for event in start.session.active_events() {
    var play = copy start
    for _ in 0..3 {
      before = copy play.state.season
      play.send(event)
      if before.time == day.dawn {
        expect play.state.season.today == before.today and play.state.season.ending is none
      }
    }
  }
}

test "a small terminal is told what's needed, and a large one has the game in its middle" {
  state = on_channel().state
  expect Play.new(state, size: each((79, 24), (80, 23))).shows("at least 80 by 24")
  expect Play.new(state, size: (90, 30)).screen.text().lines()[3].starts_with("     Day 1")
}

test "a row is aimed, planted, read and gathered" {
  expect on_channel("rlllll").shows("@  ▼   ▼  [▼R! ▼   ▼      ░░")
  expect on_channel("rlllllt").shows("@         [▼R!            ░░")
  expect on_channel("rlllll r").shows("Stakes 25")
  expect on_channel("rlllll rz ").shows("¶+8?¶")
  expect on_channel("rlllll rz g").shows("You gather 5 stakes")
}

test "aiming at a square gives the readings that were taken there" {
  expect on_channel("rlllll rz rlllll").shows("moved 108.0 cm east and 0.0 cm south")
  expect on_channel("drl").shows("55 cm of snow")
}

test "the readings are given for the square that the aim starts on, too" {
  expect on_channel("lr rzy r").shows("moved 100.0 cm east")
  expect on_channel("dlr").shows("55 cm of snow")
  expect on_channel("lr").shows("Roped to the sledge")
}

test "the shading is worked out afresh at every dawn" {
  var play = on(still_sheet())
  for _ in 0..4 {
    play.press("r{"k".repeat(2 * play.state.season.today)} rz ")
    expect play.state.strains
      == grid.grid_of(spot => notebook.strain(play.state.season.stakes.readings, spot))
  }

  expect play.state.season.stakes.readings.size == 20
}

test "at dawn the stakes are seen to drift, and those astride the crevasse draw apart" {
  var play = on_channel("rlllll rz")
  expect play.shows("▌   ▌   ▌   ▌   ▌")
  for _ in 0..30 { play.press("", then_wait: 90ms) }
  expect play.shows("▌ · ▌ · ▐   ▐   ▐")
  expect play.state.mode == :watching(24) and play.session.next_timeout() is none
  expect on_channel("v").shows("No stake has stood")
}

test "each page of the guide fits the screen, costs no time and is closed by one Space" {
  page = each("?", "?\t")
  expect on_channel(page).shows("go to the glacier") and not on_channel(page).shows("…")
  expect on_channel("{page} ").looks_like(on_channel())
}

// The whole screen as one line, since a sentence of the guide may be wrapped anywhere.
fn Play.prose(self) -> Text { @screen.text().lines().join(" ") }

test "the guide's second page and the key hints explain routes" {
  expect on_channel("?").shows("Tab routes") and on_channel("?\t\t").looks_like(on_channel("?"))
  for topic in [
    "A proven step",
    "lapsed (×)",
    "The way home.",
    "Press p",
    "Space walks",
    "With c",
    "With o you probe each calm or lapsed step",
    "lapsed meanwhile.",
  ] {
    expect on_channel("?\t").prose().contains(topic)
  }

  expect on_channel().shows("p plan a route")
  expect on_channel("p").hints() == [
    "arrows cursor  Tab next place     →= proven step  →. calm step  →× lapsed step",
    "Space walk proven steps  c calm ones too  o probe as you walk  p close",
  ]
}

test "the guide says that calm ice can still hide a crevasse" {
  expect on_channel("?").prose().contains("calm ice can still hide a crevasse")
}

test "the guide says that calm ice is riskier beyond the stakes" {
  expect on_channel("?")
    .prose()
    .contains("beyond the outermost stakes is several times riskier than calm ice among them")
}

test "whatever is pressed, everything fits the screen" (choices: List<u8>, depth: snow.Depth) {
  set_time_limit(120s)
  var play = on_channel(depth: depth)
  for choice in choices.first_items(60) {
    events = play.session.active_events()
    play.send(events[choice % events.size])
    if play.session.has_quit() { return }
    expect not play.shows("…")
  }
}

test "the status line gives the proven way home, or else the least time that it would take" {
  (keys, expected) = each(
    ("", "At the hut"),
    ("kkkll", "Hut 25 min, leave by 11:44"),
    ("kkkllkkwadkwad", "Hut 40+ min, no way proven"),
    ("kkkllkkwadkwadzy", "Hut 40 min, leave by 11:29"),
    ("kadkadkadwlwdhjjk", "Hut 10 min, leave by 19:50"),
    ("kkkllzyzy", "Hut 25+ min away"),  // The season is over.
  )

  expect on_glacier_3(keys).status().contains(expected)
}

test "the status line fits at its longest" {
  sites = glacier.Instrument.all.map(instrument => Site { instrument, spot: Spot { x: 0, y: 0 } })
  ice = sheet(spot => Drift { east: i32(40 * (spot.x - 21).sign()), south: 0 })
  truth = Glacier { ..ice, sites, snow_depth: grid.grid_of(_ => 20) }
  fall = "kkkkkkkkl"
  play = on(truth, "{fall}kkkkkkkhhhhhhhh")
  status = "Stakes 30  Rope frayed  Bivouac packed  Hut 115"
  expect play.status() == "{status} min, leave by 10:14  W! R! S! C!"
  expect play.after("wa").status() == "{status}+ min, no way proven  W! R! S! C!"
}

fn Play.skip_to_last_frame(edit self) {
  expect @state.mode is :watching(_)
  @state.mode = :watching(timelapse.hours)
  @redraw()
}

test "stakes that keep their pattern on either side of a crevasse aren't said to be on calm ice" {
  truth = Glacier.new(11)
  var play = on(truth, "rkkkkkkk rz")
  play.skip_to_last_frame()
  expect [12, 14].all(x => play.state.season.stakes.readings.has(Spot { x, y: 9 }))
  expect truth.ice.crevasses.has(Spot { x: 13, y: 9 }) and play.shows("▐   ▐   ▐   ▐   ▐")
  expect not play.shows("calm")
}

test "however breaking ice is pulled and staked, neither the time-lapse nor the map calls it calm" {
  // The ice stretches by 5.2 cm along this line, which is just enough to crack it.
  axis = each(grid.Axis.all)
  var play = on(sheet(spot => {
    along = (spot.x - 20) * axis.dx + (spot.y - 10) * axis.dy
    speed = 26 * along / (axis.dx * axis.dx + axis.dy * axis.dy)
    Drift { east: i32(speed * axis.dx), south: i32(speed * axis.dy) }
  }))

  rows = each(" ", "t ", " kkk ", "t lll ")
  play.press("rkkkkkk{rows}rz")
  play.skip_to_last_frame()
  expect not play.shows("calm") and play.shows("may not show")
  expect grid.spots.all(spot => play.state.strains.at(spot) != :calm)
}

test "a hole isn't reported as a bridge that will hold" {
  // The fall is at 12:15, and the probe on the next morning.
  var play = on_channel(depth: 45)
  play.pace("lh", until: "12:00")
  play.press("llllzyd")
  expect play.shows("Rope frayed") and not play.shows("will hold")
  expect play.shows("That's the hole") and play.shows("Day 2 of 5  06:00")
}

test "stakes by the fjord stay in the time-lapse to its end" {
  var play = on_glacier_3("klllllllrlllll rzy")
  play.skip_to_last_frame()
  expect play.state.season.stakes.readings.keys().map(spot => spot.x) == [28, 30, 32, 34, 36]
  expect play.map().count("▌") + play.map().count("▐") == 5
  expect play.shows("magnified {timelapse.magnification(play.state.season)} times")
}

test "rows as far apart as the screen advises show all of the ice between them" {
  advice = on_channel(each("r", "?"))
  numbers = ["zero", "one", "two", "three", "four", "five"]
  widest = numbers.find_where(word => advice.shows("{word} squares apart"))
    else panic("the screen gives no gap")
  (axis, gap) = (each(grid.Axis.east_west, grid.Axis.north_south), each(2..=widest))
  side = grid.across(axis)
  var play = on(still_sheet())
  for aside in [0, gap] {
    _ = play.state.season.plant(Row {
      middle: Spot { x: 20 + aside * side.dx, y: 10 + aside * side.dy },
      axis,
    })
  }

  play.state.sleep()
  for along in -4..=4 {
    for aside in 0..=gap {
      spot = Spot {
        x: 20 + along * axis.dx + aside * side.dx,
        y: 10 + along * axis.dy + aside * side.dy,
      }

      expect play.state.strains.at(spot) == :calm
    }
  }
}

// Three steps from the hut, at 19:55.
fn out_at_dusk(depth: snow.Depth) -> Play {
  var play = on_channel(depth: depth)
  play.pace("lh", until: "19:40")
  play.after("lll")
}

test "z stops for the night when a row is refused for lack of light, as the refusal says" {
  refused = out_at_dusk(55).after("rllll ")
  expect refused.shows("Press z to stop for the night")
  expect refused.after("z").shows("Sleep out on the ice?")
}

const no_daylight = "There isn't enough daylight left for that"
const advice_to_walk = "{no_daylight}, but there's still light to walk."
const advice_to_sleep = "{no_daylight}. Press z to stop for the night."

test "a probe that's refused for lack of light doesn't advise z while the hut is in reach" {
  (way_out, pacing, paced_until, keys, clock, status, expected) = each(
    ("k", "kj", "19:05", "w", "19:05", "Hut 5 min", advice_to_walk),
    ("k", "kj", "19:05", "wjw", "19:10", "At the hut", advice_to_sleep),
    ("kkk", "lh", "19:45", "w", "19:45", "Hut 15+ min", advice_to_walk),
    ("kkk", "lh", "19:45", "wlw", "19:50", "Hut 20+ min", advice_to_sleep),
  )

  var play = on_glacier_3(way_out)
  play.pace(pacing, until: paced_until)
  play.press(keys)
  expect play.clock() == clock and play.stakes() == 30 and play.status().contains(status)
  expect play.message() == expected
}

// Whether the status line gives minutes to the hut, and they fit by 20:00.
fn Play.is_hut_in_reach(self) -> Bool {
  status = @status()
  (_, some(way)) = status.cut_text("Hut ") else return false
  minutes = way.cut(' ').0.trim_suffix("+").to_int() else panic("it gives no minutes")
  @state.season.time + minutes <= 20 * 60
}

test "whatever is refused for lack of light, the advice agrees with the status line" {
  set_time_limit(120s)

  // There are stakes to gather, and one more takes the clock off the five-minute marks.
  var play = on_channel("rlllll rz {each("", "rhhh r")}", depth: 90)

  // The way out is proven if it's walked after 15:00, and the last one is longer than the estimate.
  if each(false, true) { play.pace("lh", until: "15:00") }
  play.press(each("", "lllll", "ljllllk"))
  var refused = Set<Str>()
  for step in play.steps_until_dusk() {
    if play.state.season.time >= 19 * 60 {
      for job in ["d", "e", "g", "rjlllll ", "l"] {
        trial = play.after(job)
        if not trial.message().starts_with(no_daylight) { continue }
        refused.add(job)
        expect trial.message()
          == if trial.is_hut_in_reach() { advice_to_walk } else { advice_to_sleep }
      }
    }

    play.press(step)
  }

  expect refused.size >= 4
}

test "any key that a screen says to press does something there" {
  set_time_limit(120s)
  at_the_radar = "llllll"
  var start = if each(false, true) {
    out_at_dusk(90)
  } else {
    on_channel(each("", at_the_radar), depth: 90)
  }

  start.press(each("", "rllll"))
  for event in start.session.active_events() {
    var play = copy start
    play.send(event)
    screen = play.screen.text()
    (_, some(advice)) = screen.cut_text("Press ") else continue
    expect play.session.active_events().has(:key(:char(advice.char_list()[0]), :plain))
  }
}

// On glacier 3, the bridge four squares north of the hut is too thin at any hour.
test "a row leaves out a hole, which costs no stake and no time" {
  aimed = on_glacier_3("kkkkrk")
  expect aimed.map().count("▼") == 4 and aimed.square(0, 4) == "[]"
  planted = aimed.after(" ")
  expect planted.clock() == "08:23" and planted.stakes() == 26 and planted.map().count("¶") == 4

  again = planted.after(" ")
  expect again.message().contains("A stake needs unmeasured ice")
  expect again.state.season == planted.state.season
}

test "a fall brings up the stake that stood on the bridge, and it's never read" {
  var play = on_glacier_3("rkkkk r")
  expect play.clock() == "06:10" and play.stakes() == 25
  play.press("kkkk")
  expect play.clock() == "08:25" and play.stakes() == 26 and play.message().contains("stake")

  play.press("jjjz ")
  expect not play.state.season.stakes.readings.has(play.state.season.holes.keys()[0])
  expect [-1, 1].all(east => not play.square(east, 4).bytes.any(c => c.is_digit()))
  expect [-1, 1].all(east => play.square(east, 4) is not "++" | "--")
  play.press("g")
  expect play.clock() == "06:08" and play.stakes() == 30 and play.shows("You gather 4 stakes")
}

test "a stake that's brought up from a fall leaves its reading behind" {
  var play = on_glacier_3("rkkkk rz kkkk")
  expect play.shows("Day 2") and play.clock() == "08:15" and play.stakes() == 26
  expect [-1, 0, 1].map(east => play.square(east, 4)) == ["±0", "><", "-4"]
  play.press("rk")
  expect play.shows("A stake here moved 65.6 cm east and 3.7 cm south")
  play.press("rg")
  expect play.clock() == "08:23" and play.stakes() == 30 and play.shows("You gather 4 stakes")
}

test "a fall where no stake stands brings none up" {
  play = on_glacier_3("kkkk")
  expect play.clock() == "08:15" and play.stakes() == 30
  expect play.message().contains("gives way") and not play.message().contains("stake")
}

test "the second fall brings up its stake too" {
  play = on_channel("rllll j rlllljl", depth: 20)
  expect play.shows("You fall again") and play.stakes() == 24
}

test "aiming at a stake that hasn't been read says that it will be, and names no shading" {
  expect on_glacier_3("rkk kj").message() == "This stake will be read at dawn."
}

test "on day 5, planting and aiming say that the season ends before a stake can be read" {
  var play = on_glacier_3("zyzyzyzyr")
  expect play.message()
    .ends_with("the season ends before a stake that's planted today can be read.")

  play.press("kk ")
  expect play.shows("Day 5") and play.clock() == "06:10" and play.stakes() == 25
  expect play.message() == "You plant 5 stakes, but the season ends before they can be read."
  play.press("kj")
  expect play.message() == "The season ends before this stake can be read."
  play.press("ll ")
  expect play.message() == "You plant 1 stake, but the season ends before it can be read."
}

test "a stake that's planted on day 4 is still read" {
  var play = on_glacier_3("zyzyzyrkk ")
  expect play.message() == "You plant 5 stakes, to be read at dawn."
  play.press("kj")
  expect play.message() == "This stake will be read at dawn."
  play.press("z rkk")
  expect play.message().starts_with("A stake here moved")
}
