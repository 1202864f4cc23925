// What the planner draws and says, on glacier 3. following.tests walks its routes.
import ./journal
import ./outings { early_thaw, morning, second_thaw, surveyed, thaw }
import ./play { on_glacier_3 }
import ./routes { Step }

const no_light = "there isn't the light to probe it all"

test "the planner opens on the hut, and draws the way there" {
  play = on_glacier_3("{morning}p")
  expect play.message() == "To the hut: 5 steps, all proven, arriving at 06:50."
  expect [(2, 3), (1, 3), (0, 3), (0, 2), (0, 1), (0, 0)].map(((x, y)) => play.square(x, y))
    == ["@ ", "←=", "←=", "↓=", "↓=", "[="]
}

test "planning changes nothing, and p or Escape closes it" {
  var play = on_glacier_3(morning)
  before = copy play
  play.press("phjkl\t\x1b[Awrzge{each("p", "\x1b")}")
  expect play.state.season == before.state.season and play.looks_like(before)
}

test "the arrows and hjkl move the cursor, as far as the map's edge" {
  (keys, east, north) =
    each(("kkh", -1, 2), ("\x1b[A\x1b[A\x1b[C\x1b[B", 1, 1), ("jjjjjjkkkk", 0, 2))
  expect on_glacier_3("p{keys}").square(east, north) == "[]"
}

test "Tab cycles through the instruments and the hut" {
  var play = on_glacier_3("{morning}p")
  for place in [
    "weather station", "radar", "seismometer", "calving camera", "hut", "weather station",
  ] {
    play.press("\t")
    expect play.message().contains("the {place}")
  }

  play.press("\tk\t")
  expect play.message() == "There's no route to the weather station."
}

test "the planner says when the cursor is on the surveyor" {
  play = on_glacier_3("p")
  expect play.message().starts_with("The cursor is on you") and play.square(0, 0) == "[@"
}

test "a route over lapsed footprints counts them" {
  play = on_glacier_3("{thaw}p")
  expect play.clock() == "12:40" and play.map().count("↓×") + play.map().count("←×") == 7
  expect play.message()
    == "To the hut: 8 steps, 0 calm and 7 lapsed, arriving at 13:20, but {no_light}."
}

test "a footprint that's stepped on again is proven for longer, and the planner says how long" {
  var play = on_glacier_3("{thaw}jk")
  expect play.clock() == "12:50" and play.square(2, 5) == "• "
  play.press("p")
  expect play.message().contains("0 calm and 6 lapsed")
  play.press("llkkkkk")
  expect play.message()
    == "To this square: 1 step, all proven, arriving at 12:55. This footprint is proven until 13:00 each day."
  play.press("j")
  expect play.message().ends_with("This footprint is proven until 12:00 each day.")
}

test "only an unprobed footprint is said to be proven until an hour" {
  expect on_glacier_3("kkspk").message() == "To this square: 1 step, all proven, arriving at 07:15."
  expect not on_glacier_3("kjkp").message().contains("footprint")

  var play = on_glacier_3()
  play.pace("kj", until: "15:00")
  expect play.after("kjpk").message().ends_with("This footprint is proven all day.")
}

test "a route goes around a lapsed footprint if it can" {
  play = on_glacier_3("{thaw}hjplllkkkkk")
  expect play.clock() == "12:50"
  expect play.message() == "To this square: 4 steps, all proven, arriving at 13:10."
  expect [(1, 6), (2, 6), (3, 6), (3, 5), (2, 5)].map(((x, y)) => play.square(x, y))
    == ["↑=", "→=", "→=", "[=", "× "]
}

test "a probed bridge is judged for the time at which the route would reach it" {
  var play = on_glacier_3("kkkllwkkwadkwadkwp")
  expect play.clock() == "14:45"
    and play.message().ends_with("6 lapsed, arriving at 15:30, but {no_light}.")
  play.press("pjkp")
  expect play.clock() == "14:55" and play.message() == "There's no route to the hut."
}

test "a route may cross calm ice, but no other that's untrodden" {
  var play = on_glacier_3("{surveyed}p\t\t")
  expect play.clock() == "06:25" and play.message() == "There's no route to the radar."
  play.press("\t")
  expect play.message()
    == "To the seismometer: 10 steps, 9 calm and 0 lapsed, arriving at 07:15, or at 16:15 with probing."
  expect play.map().count("↑.") + play.map().count("→.") == 9
}

test "the arrival with probing is an hour later for each calm or lapsed step, up to 20:00" {
  (keys, expected) = each(
    ("{morning}p", "5 steps, all proven, arriving at 06:50."),
    (
      "{surveyed}jpkkkkkkkl",
      "4 steps, 3 calm and 0 lapsed, arriving at 06:50, or at 09:50 with probing.",
    ),
    ("{early_thaw}p", "8 steps, 0 calm and 7 lapsed, arriving at 13:00, or at 20:00 with probing."),
    // Planting one stake takes two minutes.
    (
      "{early_thaw}rjjjjjjjjjjt rp",
      "8 steps, 0 calm and 7 lapsed, arriving at 13:02, but {no_light}.",
    ),
    (
      "{thaw}pllkkkk",
      "2 steps, 0 calm and 2 lapsed, arriving at 12:50, or at 14:50 with probing. "
        + "This footprint is proven until 12:00 each day.",
    ),
  )

  expect on_glacier_3(keys).message().cut_text(": ").1 == expected
}

test "the planner says when probing would stop short of a footprint that lapses on the way" {
  var play = second_thaw().after("p")
  expect play.message()
    == "To the hut: 8 steps, 0 calm and 6 lapsed, arriving at 13:20, "
      + "but probing would stop short at 19:10."
  play.press("o")
  expect play.clock() == "19:10" and play.message().contains("The next step, south, has lapsed")

  expect on_glacier_3("kadkadkawllsdkzykkwadkwadkwajjpllkkkk").message()
    == "To this square: 2 steps, 0 calm and 1 lapsed, arriving at 14:40, "
      + "but probing would stop short at 15:35. This footprint is proven until 15:00 each day."
}

test "the planner says when probing would stop short of a bridge that's already been probed" {
  var play = on_glacier_3("kkklwklwslslwlwp")
  expect play.message()
    == "To the hut: 9 steps, 0 calm and 6 lapsed, arriving at 13:30, "
      + "but probing would stop short at 14:55."
  play.press("o")
  expect play.clock() == "14:55" and play.message().starts_with("You stop short. 62 cm")
}

test "the planner's message fits its two lines, however many steps there are of each kind" {
  (calm, lapsed, proven, warning) = each(
    (100, 10, 10, no_light),
    (10, 100, 10, no_light),
    (10, 10, 140, no_light),
    (1, 1, 100, "would stop short"),
    (10, 0, 30, "would stop short"),
    (1, 10, 10, "would stop short"),
    (10, 1, 10, "would stop short"),
  )

  var play = on_glacier_3("kkj")
  footprint = play.state.season.footprints.keys()[1]
  goal = each(footprint, play.state.season.sites()[0].spot)
  step = Step { direction: :north, onto: footprint, footing: :proven }
  route = List.filled(calm, Step { ..step, footing: :calm })
    + List.filled(lapsed, Step { ..step, footing: :lapsed })
    + List.filled(proven, step)

  // The map has the same two lines for its message.
  play.state.message = journal.of_plan(play.state.season, goal, route)
  play.redraw()
  expect play.message() == play.state.message and play.message().contains(warning)
  expect play.message().contains("This footprint") == (goal == footprint)
}
