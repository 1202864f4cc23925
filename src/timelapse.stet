// Replays a day's drift of every stake that's been read, magnified so that the eye can follow it.
import extra/tui { Frame, Style }
import ./chart
import ./flow { Drift }
import ./game { Game }
import ./grid { Spot }

pub const hours = 24
pub type Hour = Int where 0 <= it <= hours

// A stake is drawn as half a block, so it can move by half a character.
const halves_per_square = 2 * chart.square_width
const millimeters_per_half = 20_000 / halves_per_square

// At this, the least stretch that can crack the ice moves a stake by half a character.
const full_magnification = 100

const origin = Style { color: chart.faint_ink, background: chart.snow_white }
const stake = Style { color: chart.stake_red, background: chart.snow_white }

// The greatest that keeps every stake on the map for the whole day.
pub fn magnification(season: Game) -> Int {
  var times = full_magnification
  while not season.stakes.readings.all(
    (spot, drift) => is_on_map(place(spot, drift, hours, times))
  ) {
    times -= 1
  }

  times
}

fn is_on_map(at: (Int, Int)) -> Bool {
  0 <= at.0 < grid.width * halves_per_square and 0 <= at.1 < grid.height
}

pub fn draw(edit frame: Frame, season: Game, hour: Hour) {
  times = magnification(season)
  for spot in grid.spots { chart.put(edit frame, spot, chart.ground(season, spot)) }

  for spot, drift in season.stakes.readings {
    (half, row) = place(spot, drift, 0, times)
    frame.put(half.floor_div(2), row, "·", origin)
  }

  for spot, drift in season.stakes.readings {
    (half, row) = place(spot, drift, hour, times)
    frame.put(half.floor_div(2), row, if half % 2 == 0 { "▌" } else { "▐" }, stake)
  }
}

// Where a stake appears, in half characters from the left and rows from the top.
fn place(spot: Spot, drift: Drift, hour: Hour, times: Int) -> (Int, Int) {
  east = Int(drift.east) * times * hour / hours / millimeters_per_half
  south = Int(drift.south) * times * hour / hours / millimeters_per_half
  middle = halves_per_square / 2
  (
    spot.x * halves_per_square + middle + east,
    spot.y + (middle + south).floor_div(halves_per_square),
  )
}
