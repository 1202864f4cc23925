// The keys on the map, the header and the status line, and the layout of every screen.
import ./flow { Drift }
import ./glacier { Glacier, Site }
import ./grid { Spot }
import ./play { Play, on, on_channel, on_glacier_3, square_on }
import ./samples { sheet, still_sheet }

const right = "\x1b[C"

test "each key probes or walks its own way, and the probe reports that square" {
  (probe, letter, arrow, x, y, depth) = each(
    ("w", "k", "\x1b[A", 20, 13, 53),
    ("a", "h", "\x1b[D", 19, 14, 44),
    ("s", "j", "\x1b[B", 20, 15, 55),
    ("d", "l", right, 21, 14, 64),
  )

  // Near the hut, no two squares have the same depth.
  snow_depth = grid.grid_of(spot => snow.Depth(50 + 10 * (spot.x.clamp(16, 24) - 20) + spot.y % 10))
  var play = on(Glacier { ..still_sheet(), snow_depth }, "kk{probe}")
  expect play.shows("{depth} cm of snow, on solid ice.")
  play.press(each(letter, arrow))
  expect square_on(play.screen, Spot { x, y }).text == "@ "
}

test "a probe says how thick the snow is, and how long a bridge will hold" {
  expect on_channel("d").shows("55 cm of snow, on solid ice.")
  expect on_channel("{right}lld").shows("55 cm of snow, and then air")
  expect on_channel("llld").shows("will hold until 13:00")
  expect on_channel("llldl", depth: 20).shows("You stop short. 20 cm")
}

test "a refusal says why, and takes no time" {
  (key, expected) = each(
    ("j", "There's no glacier that way."),
    ("g", "No stake that's been read is within the rope's reach."),
    ("e", "Nothing here needs servicing."),
  )

  play = on_glacier_3(key)
  expect play.message() == expected and play.clock() == "06:00"
}

test "a second probe of a square gives the notes, which are still there after declining to quit" {
  probed = on_glacier_3("jgeww")
  expect probed.message() == "Your notes say: 49 cm of snow, on solid ice."
  expect probed.clock() == "07:00"
  asked = probed.after("q")
  expect asked.message() == "Quit? The season isn't saved." and asked.after("n").looks_like(probed)
}

test "a fall frays the rope, and another ends the season" {
  expect on_channel("llll", depth: 20).shows("Rope frayed")
  expect on_channel("lllljl", depth: 20).shows("flown out, 0 of 1 serviced")
}

test "a hole isn't reported as a bridge that will hold" {
  // The fall is at 12:15, and the probe on the next morning.
  var play = on_channel(depth: 45)
  play.pace("lh", until: "12:00")
  play.press("llllzyd")
  expect play.shows("Rope frayed") and not play.shows("will hold")
  expect play.shows("That's the hole") and play.shows("Day 2 of 5  06:00")
}

test "a season can be won, and the next one begun" {
  var play = on_channel("llllllehhhhhh")
  expect play.shows("Home safe on day 1")
  play.press("n")
  expect play.shows("Fresh snow")
  expect play.state.seed == 1 and play.state.season.sites() == Glacier.new(1).sites
}

test "the storms end a season after five days, and glacier 0 follows the last one" {
  var play = Play.new(App.new(4294967295))
  play.press("zy".repeat(5))
  expect play.message() == "The winter storms arrive before you're done, with 0 of 4 serviced."
  expect play.shows("Glacier 4294967295 without its snow")
  expect play.after("n{"zy".repeat(5)}").shows("Glacier 0 without its snow")
}

test "the header says what a bridge needs at this hour" {
  var play = on_channel()
  play.pace("lh", until: "11:50")
  play.press("l")
  expect play.clock() == "11:55" and play.shows("Frozen: a bridge needs 40 cm")
  play.press("h")
  expect play.clock() == "12:00" and play.shows("Thawing: a bridge needs 50 cm")
}

test "the status line gives the proven way home, or else the least time that it would take" {
  (keys, expected) = each(
    ("", "At the hut"),
    ("kkkll", "Hut 25 min, leave by 11:44"),
    ("kkkllkkwadkwad", "Hut 40+ min, no way proven"),
    ("kkkllkkwadkwadzy", "Hut 40 min, leave by 11:29"),
    ("kadkadkadwlwdhjjk", "Hut 10 min, leave by 19:50"),
    ("kkkllzyzy", "Hut 25+ min away"),  // The season is over.
  )

  expect on_glacier_3(keys).status().contains(expected)
}

test "the status line fits at its longest" {
  sites = glacier.Instrument.all.map(instrument => Site { instrument, spot: Spot { x: 0, y: 0 } })
  ice = sheet(spot => Drift { east: i32(40 * (spot.x - 21).sign()), south: 0 })
  truth = Glacier { ..ice, sites, snow_depth: grid.grid_of(_ => 20) }
  fall = "kkkkkkkkl"
  play = on(truth, "{fall}kkkkkkkhhhhhhhh")
  status = "Stakes 30  Rope frayed  Bivouac packed  Hut 115"
  expect play.status() == "{status} min, leave by 10:14  W! R! S! C!"
  expect play.after("wa").status() == "{status}+ min, no way proven  W! R! S! C!"
}

test "a small terminal is told what's needed, and a large one has the game in its middle" {
  state = on_channel().state
  expect Play.new(state, size: each((79, 24), (80, 23))).shows("at least 80 by 24")
  expect Play.new(state, size: (90, 30)).screen.text().lines()[3].starts_with("     Day 1")
}

test "whatever is pressed, everything fits the screen" (choices: List<u8>, depth: snow.Depth) {
  set_time_limit(120s)
  var play = on_channel(depth: depth)
  for choice in choices.first_items(60) {
    events = play.session.active_events()
    play.send(events[choice % events.size])
    if play.session.has_quit() { return }
    expect not play.shows("…")
  }
}
