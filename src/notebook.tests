import ./glacier { Glacier }

// Readings along these rows, on ice whose eastward speed grows with each square east and south.
fn read_rows(rows: [Int], per_column: Int, per_row: Int) -> Map<Spot, Drift> {
  staked = grid.spots.filter(spot => rows.has(spot.y) and spot.x % 2 == 0)
  Map.of(
    staked,
    spot => (spot, Drift { east: i32(spot.x * per_column + spot.y * per_row), south: 0 }),
  )
}

const between_stakes = Spot { x: 11, y: 8 }

test "the gap between two stakes grows by the difference in their drift" {
  expect gap_growth(read_rows([8], 35, 0), between_stakes) == 70
  expect gap_growth(read_rows([8], -10, 0), between_stakes) == -20
  expect gap_growth(read_rows([7], 35, 0), between_stakes) is none
}

test "one row that drifts apart shows crevasses across it" {
  expect strain(read_rows([8], each(25, 90), 0), between_stakes) == :breaking(:north_south)
}

test "it takes a second row to tell calm ice from sheared ice" {
  expect strain(read_rows([8], 0, each(0, 60)), between_stakes) == :unsure
  second_row = each(9, 10, 11, 12)
  expect strain(read_rows([8, second_row], 0, 0), between_stakes) == :calm
  expect strain(read_rows([8, second_row], 0, 60), between_stakes) == :breaking(:rising)
}

test "nothing is said of ice that's away from the stakes" {
  expect strain(read_rows([4, 6], 0, 0), between_stakes) is none
  expect strain(Map(), between_stakes) is none
}

test "with the whole glacier staked, crevasses are rare in calm ice and common in breaking ice" {
  var calm = List<Bool>(), breaking = List<Bool>(), right_way = 0
  for seed in 0..30 {
    ice = Glacier.new(u32(seed)).ice
    var readings = Map<Spot, Drift>()
    for spot in grid.spots.filter(spot => spot.y % 3 == 1 and spot.x % 2 == 0) {
      readings[spot] = ice.flow.drift.at(spot) else continue
    }

    for spot in grid.spots.filter(spot => ice.flow.drift.at(spot) is not none) {
      estimate = strain(readings, spot) else continue
      if estimate is :calm { calm.push(ice.crevasses.has(spot)) }
      :breaking(run) = estimate else continue
      breaking.push(ice.crevasses.has(spot))
      if ice.crevasses.get(spot) == run { right_way += 1 }
    }
  }

  found = breaking.count(is_cracked => is_cracked)
  expect calm.size > 3000 and calm.count(is_cracked => is_cracked) * 100 < calm.size
  expect found * 4 > breaking.size and right_way * 100 > found * 80
}
