import random
import ./crevasses { CrackedIce }
import ./flow { Flow }
import ./glacier { Glacier }
import ./samples { sheet, still_sheet }
import ./stakes { Row }
import ./valley { Terrain }

// The square that a lone stake at (20, 4) is drawn in, on ice with this drift.
fn drawn_at(drift: Drift, hour: Hour) -> Spot? {
  var season = Game.new(sheet(_ => drift)), frame = Frame.new((80, 17))
  expect season.plant(Row { middle: Spot { x: 20, y: 4 }, axis: :east_west }) == :planted(1)
  _ = season.sleep()
  draw(edit frame, season, hour)
  for y, line in frame.text().lines() {
    if line.char_list().find_where(char => char is '▌' | '▐') is some(at) {
      return Spot { x: at / 2, y }
    }
  }

  none
}

test "a stake is seen to move the way that the ice does, by a square for each 20 cm" {
  (east, south) = (each(-2, 0, 4), each(-2, 0, 4))
  drift = Drift { east: i32(200 * east), south: i32(200 * south) }
  expect drawn_at(drift, 0) == Spot { x: 20, y: 4 }
  expect drawn_at(drift, 12) == Spot { x: 20 + east / 2, y: 4 + south / 2 }
  expect drawn_at(drift, 24) == Spot { x: 20 + east, y: 4 + south }
}

test "the magnification is 100, or as much as there's room for" {
  // The stake is 19.5 squares from the east edge, which is 390 m.
  (east, times, x) = each((1000, 100, 25), (3899, 100, 39), (3900, 99, 39), (7000, 55, 39))
  drift = Drift { east: i32(east), south: 0 }
  var season = Game.new(sheet(_ => drift))
  _ = season.plant(Row { middle: Spot { x: 20, y: 4 }, axis: :east_west })
  _ = season.sleep()
  expect magnification(season) == times
  expect drawn_at(drift, 24) == Spot { x, y: 4 }
}

type Millimeters = Int where -3000 <= it <= 3000

test "a stake stays in view all day, wherever it stands and however it drifts" (
  spot: Spot,
  east: Millimeters,
  south: Millimeters,
  hour: Hour,
) {
  // The rest is rock, so that the row has just this stake.
  terrain = grid.grid_of(each => if each == spot { Terrain.ice } else { Terrain.rock })
  flow = Flow { drift: grid.grid_of(_ => some(Drift { east: i32(east), south: i32(south) })) }
  var rng = random.new(0), frame = Frame.new((80, 17))
  var season =
    Game.new(Glacier { ..still_sheet(), terrain, ice: CrackedIce.new(flow, edit rng), hut: spot })
  expect season.plant(Row { middle: spot, axis: :east_west }) == :planted(1)
  _ = season.sleep()
  draw(edit frame, season, hour)
  expect frame.text().count("▌") + frame.text().count("▐") == 1
}
