// Draws the map. Each square is two characters wide, and some terminals show it without colors.
import extra/tui { Color, Frame, Run, Style }
import ./crevasses
import ./day { Time }
import ./game { Game }
import ./glacier { Glacier, Instrument }
import ./grid { Axis, Direction, Grid, Spot }
import ./notebook { Strain }
import ./routes { Footing, Step }
import ./snow { Snow }
import ./stakes { StakeRow }

pub const square_width = 2

const ink = Color.numbered(16)
pub const faint_ink = Color.numbered(243)
const white = Color.numbered(231)
pub const snow_white = Color.numbered(255)
pub const stake_red = Color.numbered(160)
const deep_blue = Color.numbered(18)

fn tile(text: Str, color: Color, background: Color) -> Run {
  Run { text, style: Style { color, background } }
}

const surveyor = tile("@ ", white, :numbered(163))
const hut = tile("H ", white, :numbered(124))
const hole = tile("><", white, ink)
const fresh_snow = tile("  ", ink, snow_white)
const calm = tile(". ", :numbered(71), :numbered(194))
const unsure = tile("? ", :numbered(179), :numbered(230))

table hatch(run: Axis) -> Str {
  :east_west   => "──"
  :north_south => "│ "
  :rising      => "/ "
  :falling     => "\\ "
}

fn breaking(run: Axis) -> Run { tile(hatch(run), :numbered(167), :numbered(224)) }

pub fn instrument_tile(instrument: Instrument, is_serviced: Bool) -> Run {
  if is_serviced { return tile("{instrument.letter}✓", white, :numbered(28)) }
  tile("{instrument.letter}!", white, :numbered(56))
}

pub fn put(edit frame: Frame, spot: Spot, run: Run) {
  frame.put(spot.x * square_width, spot.y, run.text, run.style)
}

pub fn draw(edit frame: Frame, season: Game, strains: Grid<Strain?>) {
  for spot in grid.spots {
    put(edit frame, spot, square(season, spot, strains.at(spot)))
  }
}

// The map with a row that's about to be planted, and with the ice beyond the rope in shadow.
pub fn draw_aim(edit frame: Frame, season: Game, strains: Grid<Strain?>, row: StakeRow) {
  plantable = season.plantable(row)
  for spot in grid.spots {
    var run = square(season, spot, strains.at(spot))
    if season.terrain(spot) is :ice and not season.is_in_reach(spot) {
      run = tile(if run == fresh_snow { "░░" } else { run.text }, faint_ink, :numbered(251))
    }

    if plantable.has(spot) { run = tile(" ▼", white, :numbered(27)) }
    if spot == row.middle {
      run = tile(if plantable.has(spot) { "[▼" } else { "[]" }, white, deep_blue)
    }

    put(edit frame, spot, run)
  }
}

// The map with a route over it. The cursor leaves room for the last step's mark.
pub fn draw_route(
  edit frame: Frame,
  season: Game,
  strains: Grid<Strain?>,
  route: [Step],
  cursor: Spot,
) {
  draw(edit frame, season, strains)
  for step in route {
    put(edit frame, step.onto, step_tile(step.direction, step.footing))
  }

  mark = if route.last() is some(step) {
    step_mark(step.footing)
  } else if cursor == season.position {
    '@'
  } else {
    ']'
  }

  put(edit frame, cursor, tile("[{mark}", white, deep_blue))
}

fn step_tile(direction: Direction, footing: Footing) -> Run {
  text = "{arrow(direction)}{step_mark(footing)}"
  match footing {
    :proven => tile(text, white, :numbered(29))
    :calm => tile(text, ink, :numbered(220))
    :lapsed => tile(text, white, stake_red)
  }
}

table arrow(direction: Direction) -> Char {
  :north => '↑'
  :south => '↓'
  :west  => '←'
  :east  => '→'
}

table step_mark(footing: Footing) -> Char {
  :proven => '='
  :calm   => '.'
  :lapsed => '×'
}

// The landscape alone.
pub fn ground(season: Game, spot: Spot) -> Run {
  speckle = (spot.x * spot.x + spot.y * 7 + spot.x * spot.y * 3) % 5
  match season.terrain(spot) {
    :ice => fresh_snow
    :rock => tile(["^ ", " ^", "▲ ", "^^", " ▲"][speckle], :numbered(242), :numbered(237))
    :water => tile(["~ ", " ~", "≈ ", "~~", " ~"][speckle], :numbered(74), :numbered(24))
  }
}

fn square(season: Game, spot: Spot, strain: Strain?) -> Run {
  if cover(season, spot) is some(run) { return run }
  shade = match strain {
    none => fresh_snow
    some(:calm) => calm
    some(:unsure) => unsure
    some(:breaking(run)) => breaking(run)
  }

  (text, color) = marking(season, spot, shade.text.char_list()[0]) else return shade
  tile(text, color, shade.style.background)
}

// The estimate that the map shows for a square, if it shows one.
pub fn shading(season: Game, strains: Grid<Strain?>, spot: Spot) -> Strain? {
  if cover(season, spot) is none { strains.at(spot) } else { none }
}

// What's drawn in place of the snow and its shading, if anything is.
fn cover(season: Game, spot: Spot) -> Run? {
  if spot == season.position { return surveyor }
  if spot == season.hut() { return hut }
  if season.terrain(spot) is not :ice { return ground(season, spot) }
  if season.holes.has(spot) { return hole }
  if season.site_at(spot) is some(site) {
    return instrument_tile(site.instrument, season.serviced.has(site.instrument))
  }

  if season.revealed() is some(truth) { return bare_ice(truth, spot, season.footprints.has(spot)) }
  found = try season.probed.get(spot)
  if found.is_bridge { bridge(found, season.time) } else { none }
}

// What the surveyor has left on a square, or written on it. A lone mark leaves room for the
// shading's symbol, which goes after an o, since ─o would read as a figure.
fn marking(season: Game, spot: Spot, symbol: Char) -> (Text, Color)? {
  visit_mark: Char? = if season.probed.has(spot) {
    'o'
  } else if season.footprints.has(spot) {
    if season.is_proven(spot, season.time) { '•' } else { '×' }
  } else {
    none
  }

  if season.stakes.planted.has(spot) {
    color = if season.stakes.readings.has(spot) { stake_red } else { faint_ink }
    return ("{visit_mark else symbol}¶", color)
  }

  if visit_mark is some(mark) { return ("{mark}{symbol}", ink) }
  growth = try notebook.gap_growth(season.stakes.readings, spot)
  (gap_label(growth), if growth >= crevasses.breaking_stretch { stake_red } else { deep_blue })
}

// In whole centimeters, rounded toward zero so that +5 always means that the ice can crack.
fn gap_label(millimeters: Int) -> Text {
  centimeters = millimeters / 10
  match centimeters {
    0 => "±0"
    1..=9 => "+{centimeters}"
    -9..=-1 => "{centimeters}"
    else => if centimeters > 0 { "++" } else { "--" }
  }
}

pub fn bridge(found: Snow, now: Time) -> Run {
  depth = "{found.depth}"
  if not found.holds(now) { return tile(depth, white, stake_red) }
  tile(depth, ink, :numbered(if found.fails_from() is none { 117 } else { 214 }))
}

// The square with its snow gone, once the season is over.
fn bare_ice(truth: Glacier, spot: Spot, has_footprint: Bool) -> Run {
  if truth.ice.crevasses.get(spot) is some(run) {
    text = if has_footprint { "{hatch(run).char_list()[0]}•" } else { hatch(run) }
    return tile(text, white, deep_blue)
  }

  is_stretching = crevasses.crack_line(truth.ice.flow, spot) is not none
  tile(
    if has_footprint { "• " } else { "  " },
    ink,
    :numbered(if is_stretching { 153 } else { 195 }),
  )
}

// This just fills the screen's width.
pub fn legend() -> List<Run> {
  explained([
    (calm, "calm"),
    (unsure, "unsure"),
    (breaking(:rising), "stretching"),
    (tile("¶ ", stake_red, snow_white), "stake"),
    (tile("o ", ink, snow_white), "solid"),
    (tile("• ", ink, snow_white), "walked"),
    (tile("× ", ink, snow_white), "lapsed"),
    (bridge(Snow { depth: 55, is_bridge: true }, day.dawn), "bridge"),
  ])
}

pub fn route_legend() -> List<Run> {
  explained(Footing.all.map(footing => (step_tile(:east, footing), "{footing.name} step")))
}

fn explained(samples: [(Run, Text)]) -> List<Run> {
  samples.flat_map(((sample, meaning)) => {
    gap = if sample.text.ends_with(" ") { "" } else { " " }
    [sample, Run { text: "{gap}{meaning}  " }]
  })
}
