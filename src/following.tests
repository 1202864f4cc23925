// Follows routes by Space, c and o, mostly on glacier 3.
import ./game { Game }
import ./glacier { Glacier }
import ./grid { Direction, grid_of }
import ./journal
import ./notebook { Strain }
import ./outings { early_thaw, morning, second_thaw, surveyed, thaw }
import ./play { Play, on, on_channel, on_glacier_3 }
import ./samples { channel, column }

// The season and the whole screen are the same as these keys would have left them.
fn Play.is_as_after(self, keys: Str) -> Bool {
  by_hand = on_glacier_3(keys)
  @state.season == by_hand.state.season and @looks_like(by_hand)
}

// The same, except that the message still gives the last probe's reading, which a step by hand
// clears.
fn Play.is_as_after_probe(self, keys: Str, step: Str) -> Bool {
  var by_hand = on_glacier_3(keys)
  reading = by_hand.message()
  by_hand.press(step)
  by_hand.state.message = reading
  by_hand.redraw()
  @state.season == by_hand.state.season and @looks_like(by_hand)
}

test "with no route, or the cursor on the surveyor, Space, c and o do nothing" {
  keys = each("p", "pk", "p\t", "{morning}pkkkll", "kkkllwkkwadkwadkwjkp")
  play = on_glacier_3("{keys}{each(" ", "c", "o")}")
  expect play.state.mode is :planning(_) and play.is_as_after(keys)
}

test "Space or c walks a proven route to its end" {
  key = each(" ", "c")
  home = on_glacier_3("{morning}p{key}")
  expect home.clock() == "06:50" and home.message().starts_with("You're at the hut")
  expect home.is_as_after("{morning}hhjjj")

  around = on_glacier_3("{thaw}hjplllkkkkk{key}")
  expect around.clock() == "13:10" and around.is_as_after("{thaw}hjkllj")
}

test "arriving at an instrument says so" {
  play = on_channel("lllllhhhhhp\t ", depth: 90)
  expect play.clock() == "07:20" and play.message().starts_with("You've reached the radar")
}

test "a route that passes through the hut ends there once the work is done" {
  // The hut is moved onto the ice, with footprints on both sides of it.
  var play = on(Glacier { ..channel(90), hut: column(2) }, "hlllllep")
  play.press("h{each(" ", "o")}")
  expect play.state.season.is_at_hut() and play.message().starts_with("Home safe on day 1")
}

test "Space takes no calm step, and c does" {
  var play = on_glacier_3("{surveyed}p\t\t\t ")
  expect play.state.mode is :playing and play.state.season == on_glacier_3(surveyed).state.season
  expect play.message() == "You stop. The next step, north, is calm. Probe it, or chance it."
  play.press("pkkkkkkklc")
  expect play.clock() == "06:40" and play.is_as_after("{surveyed}kkk")
}

test "a calm step can end in a fall" {
  start = "{surveyed}kkkkkwsdlwsd"
  var play = on_glacier_3("{start}pkkkkkkkkk")
  expect play.clock() == "12:55" and play.message().contains("2 steps, 2 calm and 0 lapsed")
  expect play.square(1, 9) == "←." and play.square(0, 9) == "[."
  play.press("c")
  expect play.clock() == "15:00" and play.message().contains("It was a bridge, 45 cm thick")
  expect play.square(1, 9) == "@ " and play.status().contains("Rope frayed")
  expect play.is_as_after("{start}hh")

  // The hole is no longer calm ice.
  play.press("pkkkkkkkkk")
  expect play.message() == "There's no route to this square."
}

test "neither Space nor c takes a lapsed step" {
  var play = on_glacier_3("{thaw}p")
  for keys in [" ", "pc"] {
    play.press(keys)
    expect play.state.mode is :playing and play.state.season == on_glacier_3(thaw).state.season
    expect play.message() == "You stop. The next step, south, is lapsed. Probe it, or chance it."
  }
}

test "a walk stops where a footprint has lapsed on the way" {
  var waited = on_glacier_3()
  waited.pace("kj", until: "11:10")
  waited.press("kkklhlhl")

  // It's 11:50, so there's time for two of the three footprints.
  play = waited.after("p ")
  expect play.clock() == "12:00" and play.state.season == waited.after("hj").state.season
  expect play.message().contains("The next step, south, is lapsed.")
}

test "o does nothing if there isn't the light to probe it all" {
  var play = on_glacier_3("{thaw}po")
  expect play.state.mode is :planning(_) and play.is_as_after("{thaw}p")
  play.press("llkkkko")
  expect play.clock() == "14:50" and play.is_as_after_probe("{thaw}sjs", "j")
}

test "o probes nothing on a proven route" {
  play = on_glacier_3("{morning}po")
  expect play.clock() == "06:50" and play.message().starts_with("You're at the hut")
  expect play.state.season.probed.is_empty() and play.is_as_after("{morning}hhjjj")
}

test "o probes before each calm step, and before no other" {
  expect on_glacier_3("{surveyed}j").clock() == "06:30"
  near = on_glacier_3("{surveyed}jpkkkkkkklo")
  expect near.clock() == "09:50" and near.is_as_after_probe("{surveyed}jkwkwkw", "k")

  far = on_glacier_3("{surveyed}p\t\t\to")
  expect far.clock() == "16:15" and far.message().starts_with("You've reached the seismometer")
  expect far.state.season.probed.size == 9
}

test "o probes lapsed steps, crosses a bridge that holds, and may arrive at 20:00" {
  // The second probe ends at 14:25.
  found = on_glacier_3("{early_thaw}sjs")
  expect on_glacier_3(early_thaw).clock() == "12:20" and found.clock() == "14:25"
  expect found.message().starts_with("70 cm of snow, and then air")

  play = on_glacier_3("{early_thaw}po")
  expect play.clock() == "20:00" and play.message().starts_with("You're at the hut")
  expect play.is_as_after("{early_thaw}sjsjsjahahsjsjj")
}

test "o gives the reading of the bridge that it arrives on" {
  play = on_glacier_3("{surveyed}kkkkkwsdlpkkkkkkkkko")
  expect play.header().starts_with("Day 2 of 5  11:05") and play.square(0, 9) == "@ "
  expect play.message()
    == "45 cm of snow, and then air: a crevasse. The bridge will hold until 12:00."
}

test "o doesn't say that a bridge will hold until an hour that came as it stepped on" {
  var play = on_channel(depth: 45)
  play.state.strains = grid_of(_ => some(Strain.calm))
  play.pace("lh", until: "10:40")
  play.press("lllpllllo")
  expect play.clock() == "12:00" and play.state.season.position == column(4)
  expect play.message().ends_with("The bridge holds only before 12:00.")
}

test "wherever o arrives, it gives the square's reading if it has just probed it, and no other" {
  set_time_limit(120s)
  var arrivals = Set<Bool>()
  for keys in [surveyed, "{surveyed}kkkkkwsdl", "{surveyed}kkkkkwsdlhlhlhlhlhlh", thaw] {
    start = on_glacier_3(keys).state
    for goal in grid.spots {
      var state = copy start
      state.follow_route(goal, :probing)
      season = state.season
      if season.position != goal or goal == start.season.position { continue }
      if season.probed.get(goal) is some(found) and not start.season.probed.has(goal) {
        // Aiming at the square gives its reading in the usual words, as it stands now.
        notes = journal.of_square(season, goal, none) else panic("a probed square has notes")
        expect state.message.starts_with("{found.depth} cm of snow")
          and notes.ends_with(state.message)
        arrivals.add(found.is_bridge)
      } else {
        expect state.message == journal.of_place(season)
      }
    }
  }

  expect arrivals.size == 2  // It has arrived on a bridge, and on solid ice.
}

test "o stops short of a bridge that won't hold, and keeps the reading" {
  start = "{surveyed}kkkkkwsdlwsd"
  play = on_glacier_3("{start}pkkkkkkkkko")
  expect play.clock() == "15:00" and play.message().starts_with("You stop short. 45 cm")
  expect play.square(1, 9) == "@ " and play.square(0, 9) == "45"
  expect play.status().contains("Rope sound") and play.is_as_after("{start}ahah")
}

test "o judges a bridge for when the probe ends" {
  start = "{surveyed}kkkkkwsdlwh"
  var play = on_glacier_3("{start}pkkkkkkkkk")
  expect play.clock() == "11:00"
  expect play.message()
    == "To this square: 1 step, 1 calm and 0 lapsed, arriving at 11:05, or at 12:05 with probing."
  play.press("o")
  expect play.clock() == "12:00" and play.message().ends_with("holds only before 12:00.")
  expect play.square(1, 9) == "@ " and play.is_as_after("{start}ah")
}

test "o stops before a step that was drawn as proven, if the probing has made it too late" {
  // The bridge in column 4 holds until 13:00. It's walked at 12:15, and probed or not.
  (probe, expected) = each(
    ("", "You stop. The next step, west, has lapsed while you probed. Probe it, or chance it."),
    (
      "a",
      "You stop short. 55 cm of snow, and then air: a crevasse. The bridge holds only before 13:00.",
    ),
  )

  var play = on_channel(depth: 55)
  play.pace("lh", until: "12:00")
  play.press("llllzyl{probe}l")
  play.pace("lh", until: "12:00")
  play.press("p")
  expect [play.square(5, 0), play.square(4, 0)] == ["←×", "←="]
  play.press("o")
  expect play.clock() == "13:05" and play.message() == expected
  expect play.state.season.position == column(5) and play.status().contains("Rope sound")
}

test "when o stops early it gives just the stop, and aiming gives the reading underfoot" {
  play = on_glacier_3("kkklwklwslslwlwpo")
  expect play.clock() == "14:55"
  expect play.message()
    == "You stop short. 62 cm of snow, and then air: a crevasse. The bridge holds only before 14:00."
  expect play.after("r").message() == "80 cm of snow, on solid ice."
}

test "a stop advises a probe only if there's the light for it and the step" {
  too_late = "and there isn't the light to probe it and go on."
  (way_out, pacing, clock, expected) = each(
    ("kkk", "lh", "18:55", "is lapsed. Probe it, or chance it."),
    ("kk", "kj", "19:00", "is lapsed, {too_late}"),
  )

  var play = on_glacier_3(way_out)
  play.pace(pacing, until: clock)
  play.press("p ")
  expect play.clock() == clock and play.message() == "You stop. The next step, south, {expected}"

  probed = second_thaw().after("po")
  expect probed.clock() == "19:10"
  expect probed.message()
    == "You stop. The next step, south, has lapsed while you probed, {too_late}"
}

// Whether a probe and then a step this way would both be made, by hand.
fn can_probe_and_go_on(take season: Game, direction: Direction) -> Bool {
  _ = season.probe(direction) catch _ { return false }
  _ = season.walk(direction) catch _ { return false }
  true
}

test "whatever stops before a calm or lapsed step advises a probe just when that would get on" {
  set_time_limit(120s)

  // The way home has five footprints from the morning, and then one that's proven until 15:00. A
  // stake takes the clock off the five-minute marks.
  var start = on_channel(depth: 90)
  start.pace("lh", until: "14:10")
  start.press("z{each("", "rhhh r")}llllllll")
  start.pace("lh", until: "13:00")
  is_calm = each(false, true)
  if is_calm { start.state.strains = grid_of(_ => some(Strain.calm)) }

  var advice = Set<(Str, Bool)>()
  for step in start.steps_until_dusk() {
    for key in [" ", "c", "o"] {
      play = start.after("p{key}")
      if not play.message().starts_with("You stop. The next step, west,") { continue }
      can_probe = can_probe_and_go_on(play.state.season, :west)
      expect play.message().contains("Probe it") == can_probe
      expect play.message().ends_with("there isn't the light to probe it and go on.") != can_probe
      advice.add((key, can_probe))
    }

    start.press(step)
  }

  // Each key has given both kinds of advice, except that c doesn't stop on calm ice.
  expect advice.size == if is_calm { 4 } else { 6 }
}
