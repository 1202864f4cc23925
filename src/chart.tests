import random
import ./flow { Drift }
import ./grid { grid_of }
import ./samples { channel, column, sheet }
import ./stakes { StakeRow }

fn drawn(season: Game) -> Frame {
  var frame = Frame.new((80, 17))
  draw(edit frame, season, grid_of(spot => notebook.strain(season.stakes.readings, spot)))
  frame
}

// The first ten squares of the hut's row.
fn hut_row(season: Game) -> Text {
  drawn(season).text().lines()[8].char_list()[..20].map(char => "{char}").join("")
}

// The first character of a square.
fn symbol(lines: [Str], spot: Spot) -> Char { lines[spot.y].char_list().get(2 * spot.x) else ' ' }

test "the map shows footprints, probes and stakes, and the gaps' growth the next day" {
  var season = Game.new(channel(55))
  expect hut_row(season) == "@           R!      "
  for _ in 0..3 { _ = season.walk(:east) }
  _ = season.probe(:west)
  _ = season.plant(StakeRow { middle: column(5), axis: :east_west })
  expect hut_row(season) == "H •¶o @    ¶R! ¶   ¶"
  _ = season.sleep()
  expect hut_row(season) == "H •¶o?@ +8?¶R!?¶±0?¶"
  _ = season.gather()
  _ = season.probe(:east)
  expect hut_row(season) == "H •?o?@ 55? R!? ±0? "
}

test "a bridge that was only walked over looks like any other snow, until the season ends" {
  var season = Game.new(channel(55))
  for _ in 0..5 { _ = season.walk(:east) }
  expect hut_row(season) == "H • • • • @ R!      " and not drawn(season).text().contains("│")
  while season.ending is none { _ = season.sleep() }
  expect drawn(season).text().contains("│")
}

test "neither the characters nor the colors give away what's under the snow" {
  (one, other) = (Glacier.new(1), Glacier.new(2))
  disguised = Glacier { ..one, ice: other.ice, snow_depth: other.snow_depth }
  expect drawn(Game.new(one)).runs() == drawn(Game.new(disguised)).runs()
}

expect [-100, -99, -9, 49, 50, 100].map(gap_label) == ["--", "-9", "±0", "+4", "+5", "++"]

// Two rows of stakes, two squares apart, on the morning after they were planted.
fn surveyed(take truth: Glacier) -> Game {
  var season = Game.new(truth)
  for y in [10, 12] {
    _ = season.plant(StakeRow { middle: Spot { x: 20, y }, axis: :east_west })
  }

  _ = season.sleep()
  season
}

test "the hatching runs across the pull, both as estimated and as revealed" {
  // The ice is pulled apart along a line that goes this far right and down on the screen. It
  // stretches by 8 cm along that line, and by at most 4 along any other.
  (right, down, expected) = each((1, 0, '│'), (0, 1, '─'), (1, 1, '/'), (1, -1, '\\'))
  var season = surveyed(sheet(spot => {
    speed = 40 * (spot.x * right + spot.y * down) / (right * right + down * down)
    Drift { east: i32(speed * right), south: i32(speed * down) }
  }))

  expect symbol(drawn(season).text().lines(), Spot { x: 21, y: 9 }) == expected
  while season.ending is none { _ = season.sleep() }
  revealed = drawn(season).text()
  expect ['│', '─', '/', '\\'].filter(mark => revealed.contains("{mark}")) == [expected]
}

// Walks at random, on any snow that holds, and stops once it has crossed three bridges.
fn wander(edit season: Game, truth: Glacier) {
  var rng = random.new(0)
  while season.footprints.count((spot, _) => truth.ice.crevasses.has(spot)) < 3
      or truth.ice.crevasses.has(season.position) {
    direction = grid.Direction.all[rng.below(4)]
    ahead = season.position.next(direction) else continue
    if truth.is_walkable(ahead) and truth.snow(ahead).holds(season.time) {
      _ = season.walk(direction)
    }
  }
}

test "a revealed map shows just the true crevasses, each with its sides drifting apart" {
  truth = Glacier.new(each(0, 1, 2))
  var season = Game.new(truth)
  if each(false, true) { wander(edit season, truth) }
  while season.ending is none { _ = season.sleep() }
  picture = drawn(season).text()
  lines = picture.lines()
  for spot in grid.spots {
    (right, down) = match symbol(lines, spot) {
      '│' => (1, 0)
      '─' => (0, 1)
      '/' => (1, 1)
      '\\' => (1, -1)
      else => (0, 0)
    }

    expect truth.ice.crevasses.has(spot) == ((right, down) != (0, 0))
    if not truth.ice.crevasses.has(spot) { continue }
    expect truth.ice.flow.drift.at(Spot { x: spot.x - right, y: spot.y - down }) is some(one)
      and truth.ice.flow.drift.at(Spot { x: spot.x + right, y: spot.y + down }) is some(other)
      and (other.east - one.east) * right + (other.south - one.south) * down >= 50
  }
}

test "the figure between two stakes is their gap's growth, down the map as well as across it" {
  (per_row, figure, shade) = each((15, "+3", "?"), (-20, "-4", "."))
  season = surveyed(sheet(spot => Drift { east: i32(10 * spot.x), south: i32(per_row * spot.y) }))
  picture = drawn(season).text()
  expect picture.lines()[10].contains("¶+2{shade}¶+2{shade}¶")
  expect picture.lines()[11].char_list()[40..42] == figure.char_list()
}

test "ice that moves as one is calm between two rows, and unsure along just one" {
  truth = sheet(_ => Drift { east: 700, south: -200 })
  expect symbol(drawn(surveyed(truth)).text().lines(), Spot { x: 21, y: 9 }) == '.'

  var season = Game.new(truth)
  _ = season.plant(StakeRow { middle: Spot { x: 20, y: 10 }, axis: :east_west })
  _ = season.sleep()
  expect symbol(drawn(season).text().lines(), Spot { x: 21, y: 9 }) == '?'
}

test "a probed bridge is blue if it holds all day, amber if it holds for now, and otherwise red" {
  (blue, amber, red) = (Color.numbered(117), Color.numbered(214), Color.numbered(160))
  expect [80, 79, 50, 49].map(
    depth => bridge(Snow { depth: snow.Depth(depth), is_bridge: true }, day.noon).style.background
  ) == [blue, amber, amber, red]

  // The map goes by the time that it is now.
  var season = Game.new(channel(45))
  for _ in 0..3 { _ = season.walk(:east) }
  _ = season.probe(:east)
  expect square(season, column(4), none) == tile("45", ink, amber)
  while season.time < day.noon {
    _ = season.walk(if season.position.x == 3 { :west } else { :east })
  }

  expect square(season, column(4), none) == tile("45", white, red)
}

test "the revealed map shows a crevasse that was walked over" {
  var season = Game.new(channel(55))
  for _ in 0..5 { _ = season.walk(:east) }
  while season.ending is none { _ = season.sleep() }
  expect hut_row(season) == "H • • • │•@ R!      "
}
