import random
import ./game { Game }
import ./glacier { Glacier }
import ./stakes { StakeRow }

// Readings along these rows, on ice whose eastward speed grows with each square east and south.
fn read_rows(rows: [Int], per_column: Int, per_row: Int) -> Map<Spot, Drift> {
  staked = grid.spots.filter(spot => rows.has(spot.y) and spot.x % 2 == 0)
  Map.of(
    staked,
    spot => (spot, Drift { east: i32(spot.x * per_column + spot.y * per_row), south: 0 }),
  )
}

const between_stakes = Spot { x: 11, y: 8 }

test "the gap between two stakes grows by the difference in their drift" {
  expect gap_growth(read_rows([8], 35, 0), between_stakes) == 70
  expect gap_growth(read_rows([8], -10, 0), between_stakes) == -20
  expect gap_growth(read_rows([7], 35, 0), between_stakes) is none
}

test "one row that drifts apart shows crevasses across it" {
  expect strain(read_rows([8], each(25, 90), 0), between_stakes) == :breaking(:north_south)
}

test "it takes a second row to tell calm ice from sheared ice" {
  expect strain(read_rows([8], 0, each(0, 60)), between_stakes) == :unsure
  second_row = each(9, 10, 11, 12)
  expect strain(read_rows([8, second_row], 0, 0), between_stakes) == :calm
  expect strain(read_rows([8, second_row], 0, 60), between_stakes) == :breaking(:rising)
}

test "nothing is said of ice that's away from the stakes" {
  expect strain(read_rows([4, 6], 0, 0), between_stakes) is none
  expect strain(Map(), between_stakes) is none
}

test "with the whole glacier staked, crevasses are rare in calm ice and common in breaking ice" {
  var calm = List<Bool>(), breaking = List<Bool>(), right_way = 0
  for seed in 0..30 {
    ice = Glacier.new(u32(seed)).ice
    var readings = Map<Spot, Drift>()
    for spot in grid.spots.filter(spot => spot.y % 3 == 1 and spot.x % 2 == 0) {
      readings[spot] = ice.flow.drift.at(spot) else continue
    }

    for spot in grid.spots.filter(spot => ice.flow.drift.at(spot) is not none) {
      estimate = strain(readings, spot) else continue
      if estimate is :calm { calm.push(ice.crevasses.has(spot)) }
      :breaking(run) = estimate else continue
      breaking.push(ice.crevasses.has(spot))
      if ice.crevasses.get(spot) == run { right_way += 1 }
    }
  }

  found = breaking.count(is_cracked => is_cracked)
  expect calm.size > 3000 and calm.count(is_cracked => is_cracked) * 100 < calm.size
  expect found * 4 > breaking.size and right_way * 100 > found * 80
}

// A row, and how many squares east and north of the sledge its middle is.
type Aim { east: Int, north: Int, axis: Axis }

// Two rows end to end on each of these lines.
fn lines_along(norths: [Int]) -> List<Aim> {
  norths.flat_map(north => [-5, 5].map(east => Aim { east, north, axis: :east_west }))
}

// What `rkk kkk kkk r` plants from the hut.
const single_rows = [2, 5, 8].map(north => Aim { east: 0, north, axis: :east_west })

// Six rows side by side, across the valley.
fn rows_across(gap: Int) -> List<Aim> {
  List.filled_by(6, i => Aim { east: gap * (i - 2) - 1, north: 6, axis: :north_south })
}

// Some squares, and how many of them hide a crevasse.
type Tally { squares: Int = 0, cracked: Int = 0 }

fn Tally.add(edit self, is_cracked: Bool) {
  @squares += 1
  @cracked += Int(is_cracked)
}

fn Tally.is_under_one_in(self, odds: Int) -> Bool { @cracked * odds < @squares }

// The calm squares are counted all together, and then by where they lie.
type Survey {
  calm: Tally = Tally {},
  among: Tally = Tally {},
  outside: Tally = Tally {},
  breaking: Tally = Tally {},
}

// Whether this square is on or within the rectangle of the outermost stakes.
fn is_among(staked: [Spot], spot: Spot) -> Bool {
  staked.any(stake => stake.x <= spot.x)
    and staked.any(stake => stake.x >= spot.x)
    and staked.any(stake => stake.y <= spot.y)
    and staked.any(stake => stake.y >= spot.y)
}

// Plants by the game's own rules, sleeps, and counts the crevasses under the morning's shading.
fn Survey.add(edit self, truth: Glacier, aims: [Aim]) {
  var season = Game.new(truth)
  for aim in aims {
    middle = truth.hut.offset(aim.east, -aim.north) else continue
    _ = season.plant(StakeRow { middle, axis: aim.axis }) catch :nowhere_to_plant { continue }
  }

  _ = season.sleep()
  staked = season.stakes.planted.keys()
  for spot in grid.spots.filter(spot => truth.terrain.at(spot) is :ice) {
    is_cracked = truth.ice.crevasses.has(spot)
    match strain(season.stakes.readings, spot) {
      some(:calm) => {
        @calm.add(is_cracked)
        if is_among(staked, spot) { @among.add(is_cracked) } else { @outside.add(is_cracked) }
      }
      some(:breaking(_)) => @breaking.add(is_cracked)
      some(:unsure) | none => {}
    }
  }
}

const readme: [u8] = embed "../README.md"

// The limits in this row of README.md's table, for calm ice among the stakes and outside them.
fn limits_in_readme(kind: Str) -> (Int, Int) {
  row = readme.utf8_lossy().lines().first_where(line => line.trim().starts_with("| {kind} |"))
    else panic("README.md gives no limits for that kind of survey")
  [1, among, 1, outside] =
    row.words().filter_map(word => word.to_int()) else panic("that row hasn't two limits")
  (among, outside)
}

test "one day's survey finds calm ice, and a crevasse under it is as rare as README.md says" {
  set_time_limit(120s)
  var rng = random.new(0), close = List.filled(4, Survey {}), sparse = List.filled(5, Survey {})
  for seed in 0..100 {
    truth = Glacier.new(u32(seed))
    scattered = List.filled_by(6, _ => Aim {
      east: rng.between(-8, 8),
      north: rng.between(1, 10),
      axis: if rng.chance(0.5) { :east_west } else { :north_south },
    })

    // Starting a season at an instrument stands in for walking there.
    from_site = Glacier { ..truth, hut: truth.sites[seed % 4].spot }
    close[0].add(truth, lines_along([2, 5, 8]))
    close[1].add(truth, rows_across(3))
    close[2].add(from_site, lines_along([-3, 0, 3]))
    close[3].add(truth, single_rows)
    sparse[0].add(truth, lines_along([2, 6, 10]))
    sparse[1].add(truth, rows_across(4))
    sparse[2].add(from_site, lines_along([-4, 0, 4]))
    sparse[3].add(truth, lines_along([3, 6]))
    sparse[4].add(truth, scattered)
  }

  for (kind, surveys) in [("Close", close), ("Sparse", sparse)] {
    (among, outside) = limits_in_readme(kind)
    for survey in surveys {
      expect survey.among.is_under_one_in(among) and survey.outside.is_under_one_in(outside)
    }
  }

  // The guide advises a close survey, and says that its edge is several times riskier.
  for Survey { among, outside, .. } in close {
    expect outside.cracked * among.squares > 3 * among.cracked * outside.squares
  }

  // The single rows have the most edge, so they're riskier overall than the other close surveys.
  expect close[3].among == Tally { squares: 2422, cracked: 26 }
  expect close[3].outside == Tally { squares: 1262, cracked: 76 }
  for survey in close[..3] { expect survey.calm.is_under_one_in(40) }
  for survey in sparse { expect survey.calm.is_under_one_in(25) }

  // Shading that never said calm would meet those limits too.
  for survey in close + sparse {
    expect survey.calm.squares > 25 * 100 and survey.breaking.cracked * 4 > survey.breaking.squares
  }
}
