import ./samples { sheet }
import ./stakes { Row }

// The square that a lone stake at (20, 4) is drawn in, on ice with this drift.
fn drawn_at(drift: Drift, hour: Hour) -> Spot? {
  var season = Game.new(sheet(_ => drift)), frame = Frame.new((80, 17))
  expect season.plant(Row { middle: Spot { x: 20, y: 4 }, axis: :east_west }) == :planted(1)
  _ = season.sleep()
  draw(edit frame, season, hour)
  for y, line in frame.text().lines() {
    if line.char_list().find_where(char => char is '▌' | '▐') is some(at) {
      return Spot { x: at / 2, y }
    }
  }

  none
}

test "a stake is seen to move the way that the ice does, by a square for each 20 cm" {
  (east, south) = (each(-2, 0, 4), each(-2, 0, 4))
  drift = Drift { east: i32(200 * east), south: i32(200 * south) }
  expect drawn_at(drift, 0) == Spot { x: 20, y: 4 }
  expect drawn_at(drift, 12) == Spot { x: 20 + east / 2, y: 4 + south / 2 }
  expect drawn_at(drift, 24) == Spot { x: 20 + east, y: 4 + south }
}

// A square is 20 m wide.
expect magnification == 100
