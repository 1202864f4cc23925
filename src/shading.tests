// Whatever a square's tint tells a player with colors, its characters or the words for it have to
// tell one without.
import random
import ./flow { Drift }
import ./glacier { Glacier }
import ./grid { Axis, Spot, grid_of }
import ./notebook { Strain }
import ./play { Play, Square, on, square_on }
import ./samples { sheet }
import ./stakes { StakeRow }

table Look | tint: u8 | symbol: Str | words: Str {
  calm     | 194      | "."         | "calm"
  unsure   | 230      | "?"         | "unsure"
  level    | 224      | "─"         | "stretching: crevasses should run east to west."
  upright  | 224      | "│"         | "stretching: crevasses should run north to south."
  rising   | 224      | "/"         | "stretching: crevasses should run southwest to northeast."
  falling  | 224      | "\\"        | "stretching: crevasses should run northwest to southeast."
}

table look_of(strain: Strain) -> Look {
  :calm                   => :calm
  :unsure                 => :unsure
  :breaking(:east_west)   => :level
  :breaking(:north_south) => :upright
  :breaking(:rising)      => :rising
  :breaking(:falling)     => :falling
}

// What the screen says when the aim is moved onto this square.
fn words_for(take play: Play, spot: Spot) -> Text {
  (x, key) = if spot.x == 0 { (1, "h") } else { (spot.x - 1, "l") }
  play.state.mode = :aiming(StakeRow { middle: Spot { ..spot, x }, axis: :east_west })
  play.press(key)
  expect play.message() == play.state.message  // None of it is cut off.
  play.message()
}

// Returns the square's shading, if the colored map gives it one.
fn check_square(play: Play, spot: Spot) -> Look? {
  season = play.state.season
  Square { text, tint } = square_on(play.screen, spot)
  words = words_for(play, spot)
  has_stake = season.stakes.planted.has(spot)
  expect words.contains("A stake here moved") == season.stakes.readings.has(spot)
  expect words.contains("read at dawn") == (has_stake and not season.stakes.readings.has(spot))
  expect words.contains("cm of snow") == season.probed.has(spot)

  if not Look.all.any(look => tint == :numbered(look.tint)) {
    expect not ["calm", "unsure", "stretching"].any(word => words.contains(word))
    return none
  }

  look = look_of(play.state.strains.at(spot) else panic("it's tinted with no estimate"))
  expect tint == :numbered(look.tint)
  expect Look.all.filter(other => words.contains(other.words)) == [look]

  var marks = List<Str>()
  if has_stake { marks.push("¶") }
  if season.probed.has(spot) {
    marks.push("o")
  } else if season.footprints.has(spot) {
    marks.push(if season.is_proven(spot, season.time) { "•" } else { "×" })
  }

  expect marks.all(mark => text.contains(mark))
  if marks.size == 1 { expect text.contains(look.symbol) }
  expect text is not "─o" | ".o"  // These would read as -0 and .0.
  look
}

test "any shading can be learned without colors, whatever has been done on its square" {
  set_time_limit(120s)

  // This drift has the longest reading.
  truth = sheet(_ => Drift { east: -1999, south: -1999 })
  spot = Spot { x: 20, y: 14 }
  (unread, read, gathered, figure) = ("rkk r", "rkk rz ", "rkk rz g", "rkkl rz ")
  var play = on(truth, each("", unread, read, gathered, figure))
  (walked, probed) = ("kkj", "kw")
  lapsed = "{walked}adhwahwa"  // Six probes of other squares take until the afternoon.
  visit = each("", walked, probed, "{probed}kj", lapsed)
  play.press(visit)

  strain = each([Strain.calm, Strain.unsure] + Axis.all.map(run => Strain.breaking(run)))
  play.state.strains = grid_of(_ => strain)
  play.redraw()
  expect check_square(play, spot) == look_of(strain)
  expect square_on(play.screen, spot).text.contains("×") == (visit == lapsed)
}

test "on a real glacier, aiming names the shading of just the squares that are tinted" {
  set_time_limit(120s)
  seed = u32(each(0..4))
  var play = on(Glacier.new(seed), "rk kkk kkk tlllllll rz rkkl r"), rng = random.new(seed)

  // It probes and walks until it falls or the light goes.
  for _ in 0..60 {
    if not play.state.season.holes.is_empty() { break }
    play.press("{"kkkhlkhljwad".char_list()[rng.below(12)]}")
  }

  expect Set.of(grid.spots.filter_map(spot => check_square(play, spot))).size >= 3
}
