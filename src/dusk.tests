// What the screen advises as the light runs out.
import ./outings { surveyed }
import ./play { Play, on_channel, on_glacier_3 }
import ./snow

const no_daylight = "There isn't enough daylight left for that"
const advice_to_walk = "{no_daylight}, but there's still light to walk."
const advice_to_sleep = "{no_daylight}. Press z to stop for the night."

// Three steps from the hut, at 19:55.
fn out_at_dusk(depth: snow.Depth) -> Play {
  var play = on_channel(depth: depth)
  play.pace("lh", until: "19:40")
  play.after("lll")
}

test "z stops for the night when a row is refused for lack of light, as the refusal says" {
  refused = out_at_dusk(55).after("rllll ")
  expect refused.shows("Press z to stop for the night")
  expect refused.after("z").shows("Sleep out on the ice?")
}

test "a probe that's refused for lack of light doesn't advise z while the hut is in reach" {
  (way_out, pacing, paced_until, keys, clock, status, expected) = each(
    ("k", "kj", "19:05", "w", "19:05", "Hut 5 min", advice_to_walk),
    ("k", "kj", "19:05", "wjw", "19:10", "At the hut", advice_to_sleep),
    ("kkk", "lh", "19:45", "w", "19:45", "Hut 15+ min", advice_to_walk),
    ("kkk", "lh", "19:45", "wlw", "19:50", "Hut 20+ min", advice_to_sleep),
  )

  var play = on_glacier_3(way_out)
  play.pace(pacing, until: paced_until)
  play.press(keys)
  expect play.clock() == clock and play.stakes() == 30 and play.status().contains(status)
  expect play.message() == expected
}

// Whether the status line gives minutes to the hut, and they fit by 20:00.
fn Play.is_hut_in_reach(self) -> Bool {
  status = @status()
  (_, some(way)) = status.cut_text("Hut ") else return false
  minutes = way.cut(' ').0.trim_suffix("+").to_int() else panic("it gives no minutes")
  @state.season.time + minutes <= 20 * 60
}

test "whatever is refused for lack of light, the advice agrees with the status line" {
  set_time_limit(120s)

  // There are stakes to gather, and one more takes the clock off the five-minute marks.
  var play = on_channel("rlllll rz {each("", "rhhh r")}", depth: 90)

  // The way out is proven if it's walked after 15:00, and the last one is longer than the estimate.
  if each(false, true) { play.pace("lh", until: "15:00") }
  play.press(each("", "lllll", "ljllllk"))
  var refused = Set<Str>()
  for step in play.steps_until_dusk() {
    if play.state.season.time >= 19 * 60 {
      for job in ["d", "e", "g", "rjlllll ", "l"] {
        trial = play.after(job)
        if not trial.message().starts_with(no_daylight) { continue }
        refused.add(job)
        expect trial.message()
          == if trial.is_hut_in_reach() { advice_to_walk } else { advice_to_sleep }
      }
    }

    play.press(step)
  }

  expect refused.size >= 4
}

test "an instrument says to press e at any hour, but servicing it needs the light" {
  var play = on_glacier_3("{surveyed}p\t\t\to")
  expect play.clock() == "16:15"
  play.pace("jk", until: "18:55")
  serviced = play.after("e")
  expect serviced.clock() == "19:55" and serviced.message() == "The seismometer is running again."

  play.pace("jk", until: "19:05")
  expect play.message() == "You've reached the seismometer. Press e to service it."
  refused = play.after("e")
  expect refused.clock() == "19:05" and refused.message() == advice_to_sleep
}

test "any key that a screen says to press does something there" {
  set_time_limit(120s)
  at_the_radar = "llllll"
  var start = if each(false, true) {
    out_at_dusk(90)
  } else {
    on_channel(each("", at_the_radar), depth: 90)
  }

  start.press(each("", "rllll"))
  for event in start.session.active_events() {
    var play = copy start
    play.send(event)
    screen = play.screen.text()
    (_, some(advice)) = screen.cut_text("Press ") else continue
    expect play.session.active_events().has(:key(:char(advice.char_list()[0]), :plain))
  }
}
