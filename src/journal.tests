import ./flow { Drift }
import ./samples { sheet }
import ./stakes { StakeRow }

// What's said of a stake that has stood for a night on ice with this drift.
fn reading(east: i32, south: i32) -> Text? {
  middle = Spot { x: 20, y: 10 }
  var season = Game.new(sheet(_ => Drift { east, south }))
  _ = season.plant(StakeRow { middle, axis: :east_west })
  expect of_square(season, middle, none) == "This stake will be read at dawn."
  _ = season.sleep()
  of_square(season, middle, none)
}

test "a stake's reading gives its drift to the millimeter, and the way that it went" {
  expect reading(1234, 56) == "A stake here moved 123.4 cm east and 5.6 cm south in a day."
  expect reading(1234, -56) == "A stake here moved 123.4 cm east and 5.6 cm north in a day."
  expect reading(-7, -1) == "A stake here moved 0.7 cm west and 0.1 cm north in a day."
}

test "a bridge's outlook says when it will fail, or when it did" {
  (depth, now, outlook) = each(
    (80, 19 * 60, "will hold all day"),
    (79, 15 * 60 - 1, "will hold until 15:00"),
    (79, 15 * 60, "holds only before 15:00"),
    (40, 6 * 60, "will hold until 12:00"),
    (39, 6 * 60, "is too thin at any hour"),
  )

  expect of_snow(Snow { depth, is_bridge: true }, now)
    == "{depth} cm of snow, and then air: a crevasse. The bridge {outlook}."
}
