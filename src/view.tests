import ./flow { Drift }
import ./glacier { Glacier, Site }
import ./grid { Spot }
import ./notebook
import ./play { Play, on, on_channel, on_glacier_3, square_on }
import ./samples { sheet, still_sheet }

const right = "\x1b[C"

test "a probe says how thick the snow is, and how long a bridge will hold" {
  expect on_channel("d").shows("55 cm of snow, on solid ice.")
  expect on_channel("{right}lld").shows("55 cm of snow, and then air")
  expect on_channel("llld").shows("will hold until 13:00")
  expect on_channel("llldl", depth: 20).shows("You stop short. 20 cm")
}

test "each key probes or walks its own way, and the probe reports that square" {
  (probe, letter, arrow, x, y, depth) = each(
    ("w", "k", "\x1b[A", 20, 13, 53),
    ("a", "h", "\x1b[D", 19, 14, 44),
    ("s", "j", "\x1b[B", 20, 15, 55),
    ("d", "l", right, 21, 14, 64),
  )

  // Near the hut, no two squares have the same depth.
  snow_depth = grid.grid_of(spot => snow.Depth(50 + 10 * (spot.x.clamp(16, 24) - 20) + spot.y % 10))
  var play = on(Glacier { ..still_sheet(), snow_depth }, "kk{probe}")
  expect play.shows("{depth} cm of snow, on solid ice.")
  play.press(each(letter, arrow))
  expect square_on(play.screen, Spot { x, y }).text == "@ "
}

test "the header says what a bridge needs at this hour" {
  var play = on_channel()
  play.pace("lh", until: "11:50")
  play.press("l")
  expect play.clock() == "11:55" and play.shows("Frozen: a bridge needs 40 cm")
  play.press("h")
  expect play.clock() == "12:00" and play.shows("Thawing: a bridge needs 50 cm")
}

test "a season can be won, and the next one begun" {
  var play = on_channel("llllllehhhhhh")
  expect play.shows("Home safe on day 1")
  play.press("n")
  expect play.shows("Fresh snow")
  expect play.state.seed == 1 and play.state.season.sites() == Glacier.new(1).sites
}

test "a fall frays the rope, and another ends the season" {
  expect on_channel("llll", depth: 20).shows("Rope frayed")
  expect on_channel("lllljl", depth: 20).shows("flown out, 0 of 1 serviced")
}

test "a small terminal is told what's needed, and a large one has the game in its middle" {
  state = on_channel().state
  expect Play.new(state, size: each((79, 24), (80, 23))).shows("at least 80 by 24")
  expect Play.new(state, size: (90, 30)).screen.text().lines()[3].starts_with("     Day 1")
}

test "a row is aimed, planted, read and gathered" {
  expect on_channel("rlllll").shows("@  ▼   ▼  [▼R! ▼   ▼      ░░")
  expect on_channel("rlllllt").shows("@         [▼R!            ░░")
  expect on_channel("rlllll r").shows("Stakes 25")
  expect on_channel("rlllll rz ").shows("¶+8?¶")
  expect on_channel("rlllll rz g").shows("You gather 5 stakes")
}

test "aiming at a square gives the readings that were taken there" {
  expect on_channel("rlllll rz rlllll").shows("moved 108.0 cm east and 0.0 cm south")
  expect on_channel("drl").shows("55 cm of snow")
}

test "the readings are given for the square that the aim starts on, too" {
  expect on_channel("lr rzy r").shows("moved 100.0 cm east")
  expect on_channel("dlr").shows("55 cm of snow")
  expect on_channel("lr").shows("Roped to the sledge")
}

test "the shading is worked out afresh at every dawn" {
  var play = on(still_sheet())
  for _ in 0..4 {
    play.press("r{"k".repeat(2 * play.state.season.today)} rz ")
    expect play.state.strains
      == grid.grid_of(spot => notebook.strain(play.state.season.stakes.readings, spot))
  }

  expect play.state.season.stakes.readings.size == 20
}

test "whatever is pressed, everything fits the screen" (choices: List<u8>, depth: snow.Depth) {
  set_time_limit(120s)
  var play = on_channel(depth: depth)
  for choice in choices.first_items(60) {
    events = play.session.active_events()
    play.send(events[choice % events.size])
    if play.session.has_quit() { return }
    expect not play.shows("…")
  }
}

test "the status line gives the proven way home, or else the least time that it would take" {
  (keys, expected) = each(
    ("", "At the hut"),
    ("kkkll", "Hut 25 min, leave by 11:44"),
    ("kkkllkkwadkwad", "Hut 40+ min, no way proven"),
    ("kkkllkkwadkwadzy", "Hut 40 min, leave by 11:29"),
    ("kadkadkadwlwdhjjk", "Hut 10 min, leave by 19:50"),
    ("kkkllzyzy", "Hut 25+ min away"),  // The season is over.
  )

  expect on_glacier_3(keys).status().contains(expected)
}

test "the status line fits at its longest" {
  sites = glacier.Instrument.all.map(instrument => Site { instrument, spot: Spot { x: 0, y: 0 } })
  ice = sheet(spot => Drift { east: i32(40 * (spot.x - 21).sign()), south: 0 })
  truth = Glacier { ..ice, sites, snow_depth: grid.grid_of(_ => 20) }
  fall = "kkkkkkkkl"
  play = on(truth, "{fall}kkkkkkkhhhhhhhh")
  status = "Stakes 30  Rope frayed  Bivouac packed  Hut 115"
  expect play.status() == "{status} min, leave by 10:14  W! R! S! C!"
  expect play.after("wa").status() == "{status}+ min, no way proven  W! R! S! C!"
}

test "a hole isn't reported as a bridge that will hold" {
  // The fall is at 12:15, and the probe on the next morning.
  var play = on_channel(depth: 45)
  play.pace("lh", until: "12:00")
  play.press("llllzyd")
  expect play.shows("Rope frayed") and not play.shows("will hold")
  expect play.shows("That's the hole") and play.shows("Day 2 of 5  06:00")
}

test "rows as far apart as the screen advises show all of the ice between them" {
  advice = on_channel(each("r", "?"))
  numbers = ["zero", "one", "two", "three", "four", "five"]
  widest = numbers.find_where(word => advice.shows("{word} squares apart"))
    else panic("the screen gives no gap")
  (axis, gap) = (each(grid.Axis.east_west, grid.Axis.north_south), each(2..=widest))
  side = grid.across(axis)
  var play = on(still_sheet())
  for aside in [0, gap] {
    _ = play.state.season.plant(Row {
      middle: Spot { x: 20 + aside * side.dx, y: 10 + aside * side.dy },
      axis,
    })
  }

  play.state.sleep()
  for along in -4..=4 {
    for aside in 0..=gap {
      spot = Spot {
        x: 20 + along * axis.dx + aside * side.dx,
        y: 10 + along * axis.dy + aside * side.dy,
      }

      expect play.state.strains.at(spot) == :calm
    }
  }
}

// On glacier 3, the bridge four squares north of the hut is too thin at any hour.
test "a row leaves out a hole, which costs no stake and no time" {
  aimed = on_glacier_3("kkkkrk")
  expect aimed.map().count("▼") == 4 and aimed.square(0, 4) == "[]"
  planted = aimed.after(" ")
  expect planted.clock() == "08:23" and planted.stakes() == 26 and planted.map().count("¶") == 4

  again = planted.after(" ")
  expect again.message().contains("A stake needs unmeasured ice")
  expect again.state.season == planted.state.season
}

test "a fall brings up the stake that stood on the bridge, and it's never read" {
  var play = on_glacier_3("rkkkk r")
  expect play.clock() == "06:10" and play.stakes() == 25
  play.press("kkkk")
  expect play.clock() == "08:25" and play.stakes() == 26 and play.message().contains("stake")

  play.press("jjjz ")
  expect not play.state.season.stakes.readings.has(play.state.season.holes.keys()[0])
  expect [-1, 1].all(east => not play.square(east, 4).bytes.any(c => c.is_digit()))
  expect [-1, 1].all(east => play.square(east, 4) is not "++" | "--")
  play.press("g")
  expect play.clock() == "06:08" and play.stakes() == 30 and play.shows("You gather 4 stakes")
}

test "a stake that's brought up from a fall leaves its reading behind" {
  var play = on_glacier_3("rkkkk rz kkkk")
  expect play.shows("Day 2") and play.clock() == "08:15" and play.stakes() == 26
  expect [-1, 0, 1].map(east => play.square(east, 4)) == ["±0", "><", "-4"]
  play.press("rk")
  expect play.shows("A stake here moved 65.6 cm east and 3.7 cm south")
  play.press("rg")
  expect play.clock() == "08:23" and play.stakes() == 30 and play.shows("You gather 4 stakes")
}

test "a fall where no stake stands brings none up" {
  play = on_glacier_3("kkkk")
  expect play.clock() == "08:15" and play.stakes() == 30
  expect play.message().contains("gives way") and not play.message().contains("stake")
}

test "the second fall brings up its stake too" {
  play = on_channel("rllll j rlllljl", depth: 20)
  expect play.shows("You fall again") and play.stakes() == 24
}

test "aiming at a stake that hasn't been read says that it will be, and names no shading" {
  expect on_glacier_3("rkk kj").message() == "This stake will be read at dawn."
}

test "on day 5, planting and aiming say that the season ends before a stake can be read" {
  var play = on_glacier_3("zyzyzyzyr")
  expect play.message()
    .ends_with("the season ends before a stake that's planted today can be read.")

  play.press("kk ")
  expect play.shows("Day 5") and play.clock() == "06:10" and play.stakes() == 25
  expect play.message() == "You plant 5 stakes, but the season ends before they can be read."
  play.press("kj")
  expect play.message() == "The season ends before this stake can be read."
  play.press("ll ")
  expect play.message() == "You plant 1 stake, but the season ends before it can be read."
}

test "a stake that's planted on day 4 is still read" {
  var play = on_glacier_3("zyzyzyrkk ")
  expect play.message() == "You plant 5 stakes, to be read at dawn."
  play.press("kj")
  expect play.message() == "This stake will be read at dawn."
  play.press("z rkk")
  expect play.message().starts_with("A stake here moved")
}
