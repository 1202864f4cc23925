import ./flow { Drift }
import ./grid { grid_of }
import ./valley { Valley }

// Cracks ice whose eastward speed grows by these amounts with each square east and south.
fn cracked(per_column: Int, per_row: Int) -> CrackedIce {
  var rng = random.new(1)
  drift =
    grid_of(spot => some(Drift { east: i32(spot.x * per_column + spot.y * per_row), south: 0 }))
  CrackedIce.new(Flow { drift }, edit rng)
}

fn has_only(ice: CrackedIce, expected: Axis) -> Bool {
  ice.crevasses.size > 100 and ice.crevasses.all((_, run) => run == expected)
}

test "ice that moves as one, is squeezed or barely stretches stays whole" {
  expect cracked(each(0, -100, 24), 0).crevasses.is_empty()
}

test "ice that speeds up cracks across the valley" { expect has_only(cracked(25, 0), :north_south) }

test "sheared ice cracks diagonally" {
  expect has_only(cracked(0, 50), :rising)
  expect has_only(cracked(0, -50), :falling)
}

test "most squares of a crevasse lead on to another, so a player can follow it" {
  var rng = random.new(each(0..10))
  ice = CrackedIce.new(Flow.new(Valley.new(edit rng)), edit rng)
  continued = ice.crevasses.count((spot, run) => [-1, 1].any(side => {
    spot.offset(side * run.dx, side * run.dy) is some(next) and ice.crevasses.has(next)
  }))

  expect continued * 100 > ice.crevasses.size * 75
}

// Whether the crevasse runs from one of these squares straight into the other. It may bend there.
fn is_joined(ice: CrackedIce, one: Spot, other: Spot) -> Bool {
  step = (other.x - one.x, other.y - one.y)
  [ice.crevasses[one], ice.crevasses[other]].any(run => {
    step == (run.dx, run.dy) or step == (-run.dx, -run.dy)
  })
}

fn expect_separate_lines(ice: CrackedIce) {
  expect not ice.crevasses.is_empty()
  for spot, _ in ice.crevasses {
    expect ice.crevasses.any((other, _) => is_joined(ice, spot, other))
    expect ice.crevasses.all((other, _) => spot.steps_to(other) != 1 or is_joined(ice, spot, other))
  }
}

test "a crevasse is at least two squares long, and shares no side with another" {
  set_time_limit(120s)
  for seed in 0..50 {
    var rng = random.new(seed)
    expect_separate_lines(CrackedIce.new(Flow.new(Valley.new(edit rng)), edit rng))
  }
}

test "that holds even where all of the ice is breaking" {
  (per_column, per_row) = each((25, 0), (0, 50), (0, -50))
  expect_separate_lines(cracked(per_column, per_row))
}

test "a lone square of stretching ice stays whole" {
  var rng = random.new(1)
  drift = grid_of(spot => {
    if spot.y == 8 {
      some(Drift { east: i32(40 * (spot.x - 4).sign()), south: 0 })
    } else {
      none
    }
  })

  ice = CrackedIce.new(Flow { drift }, edit rng)
  expect crack_line(ice.flow, Spot { x: 4, y: 8 }) == :north_south and ice.crevasses.is_empty()
}
