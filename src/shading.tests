// Whatever a square's tint tells a player with colors, its characters or the words for it have to
// tell one without.
import random
import extra/term_ui as ui
import extra/tui { Color, Frame }
import ./app { App }
import ./flow { Drift }
import ./game { Game }
import ./grid { Axis, Spot, grid_of }
import ./notebook { Strain }
import ./samples { sheet }
import ./stakes { Row }
import ./view

table Look | tint: u8 | symbol: Str | words: Str {
  calm     | 194      | "."         | "calm"
  unsure   | 230      | "?"         | "unsure"
  level    | 224      | "─"         | "stretching: crevasses should run east to west."
  upright  | 224      | "│"         | "stretching: crevasses should run north to south."
  rising   | 224      | "/"         | "stretching: crevasses should run southwest to northeast."
  falling  | 224      | "\\"        | "stretching: crevasses should run northwest to southeast."
}

table look_of(strain: Strain) -> Look {
  :calm                   => :calm
  :doubtful               => :unsure
  :breaking(:east_west)   => :level
  :breaking(:north_south) => :upright
  :breaking(:rising)      => :rising
  :breaking(:falling)     => :falling
}

fn press(edit state: App, keys: Str) -> Frame {
  var session = ui.Session.new((80, 24))
  session.send_keys(keys, uses_alt: false)
  session.render((edit provider) => with ui.View = edit provider { view.show(edit state) })
}

// A square's two characters, and the color behind them.
fn square_on(screen: Frame, spot: Spot) -> (Text, Color) {
  cells = screen.runs()[1 + spot.y].flat_map(run => {
    run.text.char_list().map(char => (char, run.style.background))
  })

  ("{cells[2 * spot.x].0}{cells[2 * spot.x + 1].0}", cells[2 * spot.x].1)
}

// What the screen says when the aim is moved onto this square.
fn words_for(take state: App, spot: Spot) -> Text {
  (x, key) = if spot.x == 0 { (1, "h") } else { (spot.x - 1, "l") }
  state.mode = :aiming(Row { middle: Spot { ..spot, x }, axis: :east_west })
  shown = press(edit state, key).text().lines()[20..22].map(line => line.trim()).join(" ")
  expect shown.trim() == state.message  // None of it is cut off.
  shown
}

// Returns the square's shading, if the colored map gives it one.
fn check_square(state: App, map: Frame, spot: Spot) -> Look? {
  season = state.season
  (text, tint) = square_on(map, spot)
  words = words_for(state, spot)
  has_stake = season.stakes.planted.has(spot)
  expect words.contains("A stake here moved") == season.stakes.readings.has(spot)
  expect words.contains("read at dawn") == (has_stake and not season.stakes.readings.has(spot))
  expect words.contains("cm of snow") == season.probed.has(spot)

  if not Look.all.any(look => tint == :numbered(look.tint)) {
    expect not ["calm", "unsure", "stretching"].any(word => words.contains(word))
    return none
  }

  look = look_of(state.strains.at(spot) else panic("it's tinted with no estimate"))
  expect tint == :numbered(look.tint)
  expect Look.all.filter(other => words.contains(other.words)) == [look]

  var marks = List<Str>()
  if has_stake { marks.push("¶") }
  if season.probed.has(spot) {
    marks.push("o")
  } else if season.tracks.has(spot) {
    marks.push(if season.is_proven(spot, season.time) { "•" } else { "×" })
  }

  expect marks.all(mark => text.contains(mark))
  if marks.size == 1 { expect text.contains(look.symbol) }
  expect text is not "─o" | ".o"  // These would read as -0 and .0.
  look
}

test "any shading can be learned without colors, whatever has been done on its square" {
  set_time_limit(120s)

  // This drift has the longest reading.
  truth = sheet(_ => Drift { east: -1999, south: -1999 })
  spot = Spot { x: 20, y: 14 }
  var state = App { seed: 0, season: Game.new(truth), strains: grid_of(_ => none) }
  (unread, read, gathered, figure) = ("rkk r", "rkk rz ", "rkk rz g", "rkkl rz ")
  _ = press(edit state, each("", unread, read, gathered, figure))
  (walked, probed) = ("kkj", "kw")
  lapsed = "{walked}adhwahwa"  // Six probes of other squares take until the afternoon.
  footing = each("", walked, probed, "{probed}kj", lapsed)
  _ = press(edit state, footing)

  strain = each([Strain.calm, Strain.doubtful] + Axis.all.map(run => Strain.breaking(run)))
  state.strains = grid_of(_ => strain)
  map = press(edit state, "")
  expect check_square(state, map, spot) == look_of(strain)
  expect square_on(map, spot).0.contains("×") == (footing == lapsed)
}

test "on a real glacier, aiming names the shading of just the squares that are tinted" {
  set_time_limit(120s)
  seed = u32(each(0..4))
  var state = App.new(seed), rng = random.new(seed)
  _ = press(edit state, "rk kkk kkk tlllllll rz rkkl r")

  // It probes and walks until it falls or the light goes.
  for _ in 0..60 {
    if not state.season.holes.is_empty() { break }
    _ = press(edit state, "{"kkkhlkhljwad".char_list()[rng.below(12)]}")
  }

  map = press(edit state, "")
  expect Set.of(grid.spots.filter_map(spot => check_square(state, map, spot))).size >= 3
}
