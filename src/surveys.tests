// How often the shading is wrong after one day's survey, for the nine that README.md describes.
import random { Rng }
import ./game { Game }
import ./glacier { Glacier }
import ./grid { Axis, Spot }
import ./notebook { strain }
import ./stakes { StakeRow }

const glacier_count = 100

// `spacing` is the survey's row in README.md's table.
table Survey                 | spacing: Str {
  single_rows                | "Close"
  close_lines                | "Close"
  close_lines_at_instrument  | "Close"
  close_rows_across          | "Close"
  sparse_lines               | "Sparse"
  sparse_lines_at_instrument | "Sparse"
  sparse_rows_across         | "Sparse"
  two_lines                  | "Sparse"
  scattered_rows             | "Sparse"
}

// A row, and how many squares east and north of the sledge its middle is.
type Aim { east: Int, north: Int, axis: Axis }

// Two rows end to end on each of these lines.
fn lines_along(norths: [Int]) -> List<Aim> {
  norths.flat_map(north => [-5, 5].map(east => Aim { east, north, axis: :east_west }))
}

// Six rows side by side, across the valley.
fn rows_across(gap: Int) -> List<Aim> {
  List.filled_by(6, i => Aim { east: gap * (i - 2) - 1, north: 6, axis: :north_south })
}

fn Survey.aims(self, edit rng: Rng) -> List<Aim> {
  match self {
    :single_rows => [2, 5, 8].map(north => Aim { east: 0, north, axis: :east_west })
    :close_lines => lines_along([2, 5, 8])
    :close_lines_at_instrument => lines_along([-3, 0, 3])
    :close_rows_across => rows_across(3)
    :sparse_lines => lines_along([2, 6, 10])
    :sparse_lines_at_instrument => lines_along([-4, 0, 4])
    :sparse_rows_across => rows_across(4)
    :two_lines => lines_along([3, 6])
    :scattered_rows => List.filled_by(6, _ => Aim {
      east: rng.between(-8, 8),
      north: rng.between(1, 10),
      axis: if rng.chance(0.5) { :east_west } else { :north_south },
    })
  }
}

fn Survey.sledge(self, truth: Glacier, seed: Int) -> Spot {
  is_at_instrument = self is :close_lines_at_instrument | :sparse_lines_at_instrument
  if is_at_instrument { truth.sites[seed % 4].spot } else { truth.hut }
}

// Some squares, and how many of them hide a crevasse.
type Tally { squares: Int = 0, cracked: Int = 0 }

fn Tally.add(edit self, is_cracked: Bool) {
  @squares += 1
  @cracked += Int(is_cracked)
}

fn Tally.is_under_one_in(self, odds: Int) -> Bool { @cracked * odds < @squares }

// The calm squares among the stakes and outside them, and the hatched ones.
type Findings { among: Tally = Tally {}, outside: Tally = Tally {}, hatched: Tally = Tally {} }

fn Findings.all_calm(self) -> Tally {
  Tally { squares: @among.squares + @outside.squares, cracked: @among.cracked + @outside.cracked }
}

// Whether this square is on or within the rectangle of the outermost stakes.
fn is_among(staked: [Spot], spot: Spot) -> Bool {
  staked.any(stake => stake.x <= spot.x)
    and staked.any(stake => stake.x >= spot.x)
    and staked.any(stake => stake.y <= spot.y)
    and staked.any(stake => stake.y >= spot.y)
}

// Plants by the game's own rules, sleeps, and counts the crevasses under the morning's shading.
fn Findings.add(edit self, truth: Glacier, aims: [Aim]) {
  var season = Game.new(truth)
  for aim in aims {
    middle = truth.hut.offset(aim.east, -aim.north) else continue
    _ = season.plant(StakeRow { middle, axis: aim.axis }) catch :nowhere_to_plant { continue }
  }

  _ = season.sleep()
  staked = season.stakes.planted.keys()
  for spot in grid.spots.filter(spot => truth.terrain.at(spot) is :ice) {
    is_cracked = truth.ice.crevasses.has(spot)
    match strain(season.stakes.readings, spot) {
      some(:calm) => if is_among(staked, spot) {
        @among.add(is_cracked)
      } else {
        @outside.add(is_cracked)
      }
      some(:breaking(_)) => @hatched.add(is_cracked)
      some(:unsure) | none => {}
    }
  }
}

// What each of these surveys finds, over all of the glaciers.
fn findings_of(surveys: [Survey]) -> Map<Survey, Findings> {
  var findings = Map<Survey, Findings>(), rng = random.new(0)
  for seed in 0..glacier_count {
    truth = Glacier.new(u32(seed))
    for survey in surveys {
      // Moving the hut to the sledge stands in for walking there.
      start = Glacier { ..truth, hut: survey.sledge(truth, seed) }
      findings.get_or_insert(survey, Findings {}).add(start, survey.aims(edit rng))
    }
  }

  findings
}

const readme: [u8] = embed "../README.md"

// The limits in this row of README.md's table, for calm ice among the stakes and outside them.
fn limits_in_readme(spacing: Str) -> (Int, Int) {
  row = readme.utf8_lossy().lines().first_where(line => line.trim().starts_with("| {spacing} |"))
    else panic("README.md gives no limits for that kind of survey")
  [1, among, 1, outside] =
    row.words().filter_map(word => word.to_int()) else panic("that row hasn't two limits")
  (among, outside)
}

test "each survey finds calm ice, and crevasses are as rare or as common as README.md says" {
  set_time_limit(120s)
  for survey, found in findings_of(Survey.all) {
    (among, outside) = limits_in_readme(survey.spacing)
    expect found.among.is_under_one_in(among) and found.outside.is_under_one_in(outside)
    expect found.hatched.cracked * 4 > found.hatched.squares

    // Shading that never said calm would meet those limits too.
    expect found.all_calm().squares > 25 * glacier_count
  }
}

test "the edge of a close survey is several times riskier, as the guide says" {
  set_time_limit(120s)
  for _, Findings { among, outside, .. } in findings_of(
    Survey.all.filter(survey => survey.spacing == "Close")
  ) {
    expect outside.cracked * among.squares > 3 * among.cracked * outside.squares
  }
}

// These limits are for the calm ice among the stakes and outside them together. README.md doesn't
// give them. They catch shading that gets worse while it stays within the limit for each part.
test "of all calm ice, under 1 in 40 squares is cracked after a close survey, and 1 in 25 otherwise" {
  set_time_limit(120s)
  for survey, found in findings_of(Survey.all.filter(survey => survey != :single_rows)) {
    expect found.all_calm().is_under_one_in(if survey.spacing == "Close" { 40 } else { 25 })
  }
}

test "the single rows have the most edge, so they miss 1 in 40, and are held to their exact counts" {
  set_time_limit(120s)
  found = findings_of([:single_rows])[:single_rows]
  expect found.among == Tally { squares: 2422, cracked: 26 }
  expect found.outside == Tally { squares: 1262, cracked: 76 }
}
