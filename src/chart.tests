import ./grid { grid_of }
import ./samples { channel, column }
import ./stakes { Row }

fn drawn(season: Game) -> Frame {
  var frame = Frame.new((80, 17))
  draw(edit frame, season, grid_of(spot => notebook.strain(season.stakes.readings, spot)))
  frame
}

// The first ten squares of the hut's row.
fn hut_row(season: Game) -> Text {
  drawn(season).text().lines()[8].char_list()[..20].map(char => "{char}").join("")
}

test "the map shows tracks, probes and stakes, and the gaps' growth the next day" {
  var season = Game.new(channel(55))
  expect hut_row(season) == "@           R!      "
  for _ in 0..3 { _ = season.walk(:east) }
  _ = season.probe(:west)
  _ = season.plant(Row { middle: column(5), axis: :east_west })
  expect hut_row(season) == "H •¶o @    ¶R! ¶   ¶"
  _ = season.sleep()
  expect hut_row(season) == "H •¶o @ +8 ¶R! ¶±0 ¶"
  _ = season.gather()
  _ = season.probe(:east)
  expect hut_row(season) == "H • o @ 55? R!? ±0? "
}

test "a bridge that was only walked over looks like any other snow, until the season ends" {
  var season = Game.new(channel(55))
  for _ in 0..5 { _ = season.walk(:east) }
  expect hut_row(season) == "H • • • • @ R!      " and not drawn(season).text().contains("│")
  while season.ending is none { _ = season.sleep() }
  expect drawn(season).text().contains("│")
}

test "neither the characters nor the colors give away what's under the snow" {
  (one, other) = (Glacier.new(1), Glacier.new(2))
  disguised = Glacier { ..one, ice: other.ice, snow_depth: other.snow_depth }
  expect drawn(Game.new(one)).runs() == drawn(Game.new(disguised)).runs()
}

expect [-100, -99, -9, 49, 50, 100].map(gap_label) == ["--", "-9", "±0", "+4", "+5", "++"]
