// Plans and follows routes by the keys, mostly on glacier 3.
import ./game { Game }
import ./glacier { Glacier }
import ./grid { Direction, grid_of }
import ./journal
import ./notebook { Strain }
import ./play { Play, on, on_channel, on_glacier_3 }
import ./routes { Footing, Step }
import ./samples { channel, column }

// Five steps out, at 06:25.
const morning = "kkkll"

// Eight steps out in the morning, with probes that take until 12:40.
const thaw = "kkkllkkwadkwad"

// Three rows of stakes have been read, and it's 06:25 on day 2.
const surveyed = "rkk kkk kkk rz kkklk"

// The same eight steps, with the probes and some pacing taking until 12:20.
const early_thaw = "kkkllkkwadkwahlhlhlhl"

// The same eight steps on day 2, when the footprint beside the hut is proven until 15:00.
fn second_thaw() -> Play {
  var play = on_glacier_3()
  play.pace("kj", until: "14:10")
  play.after("z{thaw}")
}

const no_light = "there isn't the light to probe it all"

test "the planner opens on the hut, and draws the way there" {
  play = on_glacier_3("{morning}p")
  expect play.message() == "To the hut: 5 steps, all proven, arriving at 06:50."
  expect [(2, 3), (1, 3), (0, 3), (0, 2), (0, 1), (0, 0)].map(((x, y)) => play.square(x, y))
    == ["@ ", "←=", "←=", "↓=", "↓=", "[="]
}

test "planning changes nothing, and p or Escape closes it" {
  var play = on_glacier_3(morning)
  before = copy play
  play.press("phjkl\t\x1b[Awrzge{each("p", "\x1b")}")
  expect play.state.season == before.state.season and play.looks_like(before)
}

test "the arrows and hjkl move the cursor, as far as the map's edge" {
  (keys, east, north) =
    each(("kkh", -1, 2), ("\x1b[A\x1b[A\x1b[C\x1b[B", 1, 1), ("jjjjjjkkkk", 0, 2))
  expect on_glacier_3("p{keys}").square(east, north) == "[]"
}

test "Tab cycles through the instruments and the hut" {
  var play = on_glacier_3("{morning}p")
  for place in [
    "weather station", "radar", "seismometer", "calving camera", "hut", "weather station",
  ] {
    play.press("\t")
    expect play.message().contains("the {place}")
  }

  play.press("\tk\t")
  expect play.message() == "There's no route to the weather station."
}

test "the planner says when the cursor is on the surveyor" {
  play = on_glacier_3("p")
  expect play.message().starts_with("The cursor is on you") and play.square(0, 0) == "[@"
}

test "a route over lapsed footprints counts them" {
  play = on_glacier_3("{thaw}p")
  expect play.clock() == "12:40" and play.map().count("↓×") + play.map().count("←×") == 7
  expect play.message()
    == "To the hut: 8 steps, 0 calm and 7 lapsed, arriving at 13:20, but {no_light}."
}

test "a footprint that's stepped on again is proven for longer, and the planner says how long" {
  var play = on_glacier_3("{thaw}jk")
  expect play.clock() == "12:50" and play.square(2, 5) == "• "
  play.press("p")
  expect play.message().contains("0 calm and 6 lapsed")
  play.press("llkkkkk")
  expect play.message()
    == "To this square: 1 step, all proven, arriving at 12:55. This footprint is proven until 13:00 each day."
  play.press("j")
  expect play.message().ends_with("This footprint is proven until 12:00 each day.")
}

test "only an unprobed footprint is said to be proven until an hour" {
  expect on_glacier_3("kkspk").message() == "To this square: 1 step, all proven, arriving at 07:15."
  expect not on_glacier_3("kjkp").message().contains("footprint")

  var play = on_glacier_3()
  play.pace("kj", until: "15:00")
  expect play.after("kjpk").message().ends_with("This footprint is proven all day.")
}

test "a route goes around a lapsed footprint if it can" {
  play = on_glacier_3("{thaw}hjplllkkkkk")
  expect play.clock() == "12:50"
  expect play.message() == "To this square: 4 steps, all proven, arriving at 13:10."
  expect [(1, 6), (2, 6), (3, 6), (3, 5), (2, 5)].map(((x, y)) => play.square(x, y))
    == ["↑=", "→=", "→=", "[=", "× "]
}

test "a probed bridge is judged for the time at which the route would reach it" {
  var play = on_glacier_3("kkkllwkkwadkwadkwp")
  expect play.clock() == "14:45"
    and play.message().ends_with("6 lapsed, arriving at 15:30, but {no_light}.")
  play.press("pjkp")
  expect play.clock() == "14:55" and play.message() == "There's no route to the hut."
}

test "a route may cross calm ice, but no other that's untrodden" {
  var play = on_glacier_3("{surveyed}p\t\t")
  expect play.clock() == "06:25" and play.message() == "There's no route to the radar."
  play.press("\t")
  expect play.message()
    == "To the seismometer: 10 steps, 9 calm and 0 lapsed, arriving at 07:15, or at 16:15 with probing."
  expect play.map().count("↑.") + play.map().count("→.") == 9
}

// The season and the whole screen are the same as these keys would have left them.
fn Play.is_as_after(self, keys: Str) -> Bool {
  by_hand = on_glacier_3(keys)
  @state.season == by_hand.state.season and @looks_like(by_hand)
}

// The same, except that the message still gives the last probe's reading, which a step by hand
// clears.
fn Play.is_as_after_probe(self, keys: Str, step: Str) -> Bool {
  var by_hand = on_glacier_3(keys)
  reading = by_hand.message()
  by_hand.press(step)
  by_hand.state.message = reading
  by_hand.redraw()
  @state.season == by_hand.state.season and @looks_like(by_hand)
}

test "Space or c walks a proven route to its end" {
  key = each(" ", "c")
  home = on_glacier_3("{morning}p{key}")
  expect home.clock() == "06:50" and home.message().starts_with("You're at the hut")
  expect home.is_as_after("{morning}hhjjj")

  around = on_glacier_3("{thaw}hjplllkkkkk{key}")
  expect around.clock() == "13:10" and around.is_as_after("{thaw}hjkllj")
}

test "neither Space nor c takes a lapsed step" {
  var play = on_glacier_3("{thaw}p")
  for keys in [" ", "pc"] {
    play.press(keys)
    expect play.state.mode is :playing and play.state.season == on_glacier_3(thaw).state.season
    expect play.message() == "You stop. The next step, south, is lapsed. Probe it, or chance it."
  }
}

test "a walk stops where a footprint has lapsed on the way" {
  var waited = on_glacier_3()
  waited.pace("kj", until: "11:10")
  waited.press("kkklhlhl")

  // It's 11:50, so there's time for two of the three footprints.
  play = waited.after("p ")
  expect play.clock() == "12:00" and play.state.season == waited.after("hj").state.season
  expect play.message().contains("The next step, south, is lapsed.")
}

test "Space takes no calm step, and c does" {
  var play = on_glacier_3("{surveyed}p\t\t\t ")
  expect play.state.mode is :playing and play.state.season == on_glacier_3(surveyed).state.season
  expect play.message() == "You stop. The next step, north, is calm. Probe it, or chance it."
  play.press("pkkkkkkklc")
  expect play.clock() == "06:40" and play.is_as_after("{surveyed}kkk")
}

test "a calm step can end in a fall" {
  start = "{surveyed}kkkkkwsdlwsd"
  var play = on_glacier_3("{start}pkkkkkkkkk")
  expect play.clock() == "12:55" and play.message().contains("2 steps, 2 calm and 0 lapsed")
  expect play.square(1, 9) == "←." and play.square(0, 9) == "[."
  play.press("c")
  expect play.clock() == "15:00" and play.message().contains("It was a bridge, 45 cm thick")
  expect play.square(1, 9) == "@ " and play.status().contains("Rope frayed")
  expect play.is_as_after("{start}hh")

  // The hole is no longer calm ice.
  play.press("pkkkkkkkkk")
  expect play.message() == "There's no route to this square."
}

test "with no route, or the cursor on the surveyor, Space, c and o do nothing" {
  keys = each("p", "pk", "p\t", "{morning}pkkkll", "kkkllwkkwadkwadkwjkp")
  play = on_glacier_3("{keys}{each(" ", "c", "o")}")
  expect play.state.mode is :planning(_) and play.is_as_after(keys)
}

test "arriving at an instrument says so" {
  play = on_channel("lllllhhhhhp\t ", depth: 90)
  expect play.clock() == "07:20" and play.message().starts_with("You've reached the radar")
}

test "a route that passes through the hut ends there once the work is done" {
  // The hut is moved onto the ice, with footprints on both sides of it.
  var play = on(Glacier { ..channel(90), hut: column(2) }, "hlllllep")
  play.press("h{each(" ", "o")}")
  expect play.state.season.is_at_hut() and play.message().starts_with("Home safe on day 1")
}

test "the arrival with probing is an hour later for each calm or lapsed step, up to 20:00" {
  (keys, expected) = each(
    ("{morning}p", "5 steps, all proven, arriving at 06:50."),
    (
      "{surveyed}jpkkkkkkkl",
      "4 steps, 3 calm and 0 lapsed, arriving at 06:50, or at 09:50 with probing.",
    ),
    ("{early_thaw}p", "8 steps, 0 calm and 7 lapsed, arriving at 13:00, or at 20:00 with probing."),
    // Planting one stake takes two minutes.
    (
      "{early_thaw}rjjjjjjjjjjt rp",
      "8 steps, 0 calm and 7 lapsed, arriving at 13:02, but {no_light}.",
    ),
    (
      "{thaw}pllkkkk",
      "2 steps, 0 calm and 2 lapsed, arriving at 12:50, or at 14:50 with probing. "
        + "This footprint is proven until 12:00 each day.",
    ),
  )

  expect on_glacier_3(keys).message().cut_text(": ").1 == expected
}

test "the planner's message fits its two lines, however many steps there are of each kind" {
  var play = on_glacier_3("kkj")
  footprint = play.state.season.tracks.keys()[1]
  goal = each(footprint, play.state.season.sites()[0].spot)
  counts = each((10, 100, 10), (10, 10, 100), (140, 10, 10), (100, 1, 1), (30, 10, 0))
  var route = List<Step>()
  for (footing, count) in [
    (Footing.calm, counts.1),
    (Footing.lapsed, counts.2),
    (Footing.proven, counts.0),
  ] {
    route.grow_by(count, Step { direction: :north, onto: footprint, footing })
  }

  // The map has the same two lines for its message.
  play.state.message = journal.of_plan(play.state.season, goal, route)
  play.redraw()
  expect play.message() == play.state.message
  expect play.message().contains("This footprint") == (goal == footprint)
}

test "the planner's message fits when probing would stop short, too" {
  var play = on_glacier_3("kkj")
  footprint = play.state.season.tracks.keys()[1]
  step = Step { direction: :north, onto: footprint, footing: :proven }
  (calm, lapsed, proven) = each((1, 10, 10), (10, 1, 10), (1, 1, 100))
  route = List.filled(calm, Step { ..step, footing: :calm })
    + List.filled(lapsed, Step { ..step, footing: :lapsed })
    + List.filled(proven, step)
  play.state.message = journal.of_plan(play.state.season, footprint, route)
  play.redraw()
  expect play.message() == play.state.message and play.message().contains("would stop short")
}

test "o probes nothing on a proven route" {
  play = on_glacier_3("{morning}po")
  expect play.clock() == "06:50" and play.message().starts_with("You're at the hut")
  expect play.state.season.probed.is_empty() and play.is_as_after("{morning}hhjjj")
}

test "o probes before each calm step, and before no other" {
  expect on_glacier_3("{surveyed}j").clock() == "06:30"
  near = on_glacier_3("{surveyed}jpkkkkkkklo")
  expect near.clock() == "09:50" and near.is_as_after_probe("{surveyed}jkwkwkw", "k")

  far = on_glacier_3("{surveyed}p\t\t\to")
  expect far.clock() == "16:15" and far.message().starts_with("You've reached the seismometer")
  expect far.state.season.probed.size == 9
}

test "o probes lapsed steps, crosses a bridge that holds, and may arrive at 20:00" {
  // The second probe ends at 14:25.
  found = on_glacier_3("{early_thaw}sjs")
  expect on_glacier_3(early_thaw).clock() == "12:20" and found.clock() == "14:25"
  expect found.message().starts_with("70 cm of snow, and then air")

  play = on_glacier_3("{early_thaw}po")
  expect play.clock() == "20:00" and play.message().starts_with("You're at the hut")
  expect play.is_as_after("{early_thaw}sjsjsjahahsjsjj")
}

test "o does nothing if there isn't the light to probe it all" {
  var play = on_glacier_3("{thaw}po")
  expect play.state.mode is :planning(_) and play.is_as_after("{thaw}p")
  play.press("llkkkko")
  expect play.clock() == "14:50" and play.is_as_after_probe("{thaw}sjs", "j")
}

test "o stops short of a bridge that won't hold, and keeps the reading" {
  start = "{surveyed}kkkkkwsdlwsd"
  play = on_glacier_3("{start}pkkkkkkkkko")
  expect play.clock() == "15:00" and play.message().starts_with("You stop short. 45 cm")
  expect play.square(1, 9) == "@ " and play.square(0, 9) == "45"
  expect play.status().contains("Rope sound") and play.is_as_after("{start}ahah")
}

test "o judges a bridge for when the probe ends" {
  start = "{surveyed}kkkkkwsdlwh"
  var play = on_glacier_3("{start}pkkkkkkkkk")
  expect play.clock() == "11:00"
  expect play.message()
    == "To this square: 1 step, 1 calm and 0 lapsed, arriving at 11:05, or at 12:05 with probing."
  play.press("o")
  expect play.clock() == "12:00" and play.message().ends_with("holds only before 12:00.")
  expect play.square(1, 9) == "@ " and play.is_as_after("{start}ah")
}

test "o stops before a step that was drawn as proven, if the probing has made it too late" {
  // The bridge in column 4 holds until 13:00. It's walked at 12:15, and probed or not.
  (probe, expected) = each(
    ("", "You stop. The next step, west, has lapsed while you probed. Probe it, or chance it."),
    (
      "a",
      "You stop short. 55 cm of snow, and then air: a crevasse. The bridge holds only before 13:00.",
    ),
  )

  var play = on_channel(depth: 55)
  play.pace("lh", until: "12:00")
  play.press("llllzyl{probe}l")
  play.pace("lh", until: "12:00")
  play.press("p")
  expect [play.square(5, 0), play.square(4, 0)] == ["←×", "←="]
  play.press("o")
  expect play.clock() == "13:05" and play.message() == expected
  expect play.state.season.position == column(5) and play.status().contains("Rope sound")
}

test "the planner says when probing would stop short of a footprint that lapses on the way" {
  var play = second_thaw().after("p")
  expect play.message()
    == "To the hut: 8 steps, 0 calm and 6 lapsed, arriving at 13:20, "
      + "but probing would stop short at 19:10."
  play.press("o")
  expect play.clock() == "19:10" and play.message().contains("The next step, south, has lapsed")

  expect on_glacier_3("kadkadkawllsdkzykkwadkwadkwajjpllkkkk").message()
    == "To this square: 2 steps, 0 calm and 1 lapsed, arriving at 14:40, "
      + "but probing would stop short at 15:35. This footprint is proven until 15:00 each day."
}

test "the planner says when probing would stop short of a bridge that's already been probed" {
  var play = on_glacier_3("kkklwklwslslwlwp")
  expect play.message()
    == "To the hut: 9 steps, 0 calm and 6 lapsed, arriving at 13:30, "
      + "but probing would stop short at 14:55."
  play.press("o")
  expect play.clock() == "14:55" and play.message().starts_with("You stop short. 62 cm")
}

test "a stop advises a probe only if there's the light for it and the step" {
  too_late = "and there isn't the light to probe it and go on."
  (way_out, pacing, clock, expected) = each(
    ("kkk", "lh", "18:55", "is lapsed. Probe it, or chance it."),
    ("kk", "kj", "19:00", "is lapsed, {too_late}"),
  )

  var play = on_glacier_3(way_out)
  play.pace(pacing, until: clock)
  play.press("p ")
  expect play.clock() == clock and play.message() == "You stop. The next step, south, {expected}"

  probed = second_thaw().after("po")
  expect probed.clock() == "19:10"
  expect probed.message()
    == "You stop. The next step, south, has lapsed while you probed, {too_late}"
}

// Whether a probe and then a step this way would both be made, by hand.
fn can_probe_and_go_on(take season: Game, direction: Direction) -> Bool {
  _ = season.probe(direction) catch _ { return false }
  _ = season.walk(direction) catch _ { return false }
  true
}

test "whatever stops before a calm or lapsed step advises a probe just when that would get on" {
  set_time_limit(120s)

  // The way home has five footprints from the morning, and then one that's proven until 15:00. A
  // stake takes the clock off the five-minute marks.
  var start = on_channel(depth: 90)
  start.pace("lh", until: "14:10")
  start.press("z{each("", "rhhh r")}llllllll")
  start.pace("lh", until: "13:00")
  is_calm = each(false, true)
  if is_calm { start.state.strains = grid_of(_ => some(Strain.calm)) }

  var advice = Set<(Str, Bool)>()
  for step in start.steps_until_dusk() {
    for key in [" ", "c", "o"] {
      play = start.after("p{key}")
      if not play.message().starts_with("You stop. The next step, west,") { continue }
      can_probe = can_probe_and_go_on(play.state.season, :west)
      expect play.message().contains("Probe it") == can_probe
      expect play.message().ends_with("there isn't the light to probe it and go on.") != can_probe
      advice.add((key, can_probe))
    }

    start.press(step)
  }

  // Each key has given both kinds of advice, except that c doesn't stop on calm ice.
  expect advice.size == if is_calm { 4 } else { 6 }
}

test "o gives the reading of the bridge that it arrives on" {
  play = on_glacier_3("{surveyed}kkkkkwsdlpkkkkkkkkko")
  expect play.header().starts_with("Day 2 of 5  11:05") and play.square(0, 9) == "@ "
  expect play.message()
    == "45 cm of snow, and then air: a crevasse. The bridge will hold until 12:00."
}

test "o doesn't say that a bridge will hold until an hour that came as it stepped on" {
  var play = on_channel(depth: 45)
  play.state.strains = grid_of(_ => some(Strain.calm))
  play.pace("lh", until: "10:40")
  play.press("lllpllllo")
  expect play.clock() == "12:00" and play.state.season.position == column(4)
  expect play.message().ends_with("The bridge holds only before 12:00.")
}

test "wherever o arrives, it gives the square's reading if it has just probed it, and no other" {
  set_time_limit(120s)
  var arrivals = Set<Bool>()
  for keys in [surveyed, "{surveyed}kkkkkwsdl", "{surveyed}kkkkkwsdlhlhlhlhlhlh", thaw] {
    start = on_glacier_3(keys).state
    for goal in grid.spots {
      var state = copy start
      state.probe_route(goal)
      season = state.season
      if season.position != goal or goal == start.season.position { continue }
      if season.probed.get(goal) is some(found) and not start.season.probed.has(goal) {
        // Aiming at the square gives its reading in the usual words, as it stands now.
        notes = journal.of_square(season, goal, none) else panic("a probed square has notes")
        expect state.message.starts_with("{found.depth} cm of snow")
          and notes.ends_with(state.message)
        arrivals.add(found.is_bridge)
      } else {
        expect state.message == journal.of_place(season)
      }
    }
  }

  expect arrivals.size == 2  // It has arrived on a bridge, and on solid ice.
}
