// Replays a day's drift of every stake that's been read, magnified so that the eye can follow it.
import extra/tui { Frame, Style }
import ./chart
import ./flow { Drift }
import ./game { Game }
import ./grid { Spot }

pub const hours = 24
pub type Hour = Int where 0 <= it <= hours

// A stake is drawn as half a block, so it can move by half a character.
const millimeters_per_half = 50
const halves_per_square = 2 * chart.square_width
pub const magnification = 20_000 / (millimeters_per_half * halves_per_square)

const origin = Style { color: chart.faint_ink, background: chart.snow_white }
const stake = Style { color: chart.stake_red, background: chart.snow_white }

pub fn draw(edit frame: Frame, season: Game, hour: Hour) {
  for spot in grid.spots { chart.put(edit frame, spot, chart.ground(season, spot)) }

  for spot, drift in season.stakes.readings {
    (half, row) = place(spot, drift, 0)
    frame.put(half.floor_div(2), row, "·", origin)
  }

  for spot, drift in season.stakes.readings {
    (half, row) = place(spot, drift, hour)
    frame.put(half.floor_div(2), row, if half % 2 == 0 { "▌" } else { "▐" }, stake)
  }
}

// Where a stake appears, in half characters from the left and rows from the top.
fn place(spot: Spot, drift: Drift, hour: Hour) -> (Int, Int) {
  east = Int(drift.east) * hour / hours / millimeters_per_half
  south = Int(drift.south) * hour / hours / millimeters_per_half
  middle = halves_per_square / 2
  (
    spot.x * halves_per_square + middle + east,
    spot.y + (middle + south).floor_div(halves_per_square),
  )
}
