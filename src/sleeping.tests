// When z sleeps, and what it asks first.
import ./day
import ./play { on_channel, on_glacier_3 }

test "sleeping asks first, except at the hut after dawn" {
  expect on_channel("lhz").shows("Day 2")
  expect on_channel("lz").shows("Sleep out on the ice?")
  expect on_channel("lzn").shows("Day 1")
  expect on_channel("lzy").shows("Bivouac used")
  expect on_channel("lzyz").shows("Give up?")
}

test "later in the day, z at the hut sleeps at once" {
  expect on_glacier_3(each("kjz", "rkk z")).shows("Day 2 of 5  06:00")
}

test "z asks before sleeping the whole day away, and only y does it" {
  start = on_glacier_3()
  var play = start.after(each("z", "rz"))
  expect play.shows("Day 1 of 5  06:00") and play.shows("Sleep the whole day away?")
  expect play.after("z").looks_like(play)
  play.press(each("n", "\x1b"))
  expect play.shows("p plan a route") and play.state.season == start.state.season

  play.press("zy")
  expect play.shows("Day 2 of 5  06:00")
  expect play.after("rz").shows("Sleep the whole day away?")
}

test "on day 5, z asks whether to give up, even at the hut at dawn" {
  expect on_channel("{"lhz".repeat(4)}z").shows("Stopping now ends the season. Give up?")
}

test "one night out uses the fuel, and a second ends the season" {
  var play = on_glacier_3("kzy")
  expect play.message() == "Dawn, after a bitter night on the ice. There's no fuel for another."
  play.press("zy")
  expect play.message() == "Night falls and there's no fuel. You're flown out, 0 of 4 serviced."
}

test "no key, however often it's pressed, passes a day that hasn't been used" {
  set_time_limit(120s)
  (days_gone, clock) = each(
    ("", "06:00"),
    ("", "20:00"),
    ("lhz".repeat(3), "06:00"),
    ("lhz".repeat(4), "06:00"),
    ("lzy", "06:00"),
    ("rll rz ", "06:00"),
  )

  var start = on_channel(days_gone, depth: 90)
  start.pace("lh", until: clock)
  start.press(each("", "r", "p", "?", "v"))
  for event in start.session.active_events() {
    var play = copy start
    for _ in 0..3 {
      before = copy play.state.season
      play.send(event)
      if before.time == day.dawn {
        expect play.state.season.today == before.today and play.state.season.ending is none
      }
    }
  }
}
