import ./flow { Drift }
import ./grid { grid_of }
import ./valley { Valley }

// Cracks ice whose eastward speed grows by these amounts with each square east and south.
fn cracked(per_column: Int, per_row: Int) -> CrackedIce {
  var rng = random.new(1)
  drift =
    grid_of(spot => some(Drift { east: i32(spot.x * per_column + spot.y * per_row), south: 0 }))
  CrackedIce.new(Flow { drift }, edit rng)
}

fn has_only(ice: CrackedIce, expected: Axis) -> Bool {
  ice.crevasses.size > 100 and ice.crevasses.all((_, run) => run == expected)
}

test "ice that moves as one, is squeezed or barely stretches stays whole" {
  expect cracked(each(0, -100, 24), 0).crevasses.is_empty()
}

test "ice that speeds up cracks across the valley" { expect has_only(cracked(25, 0), :north_south) }

test "sheared ice cracks diagonally" {
  expect has_only(cracked(0, 50), :rising)
  expect has_only(cracked(0, -50), :falling)
}

test "most squares of a crevasse lead on to another, so a player can follow it" {
  var rng = random.new(each(0..10))
  ice = CrackedIce.new(Flow.new(Valley.new(edit rng)), edit rng)
  continued = ice.crevasses.count((spot, run) => [-1, 1].any(side => {
    spot.offset(side * run.dx, side * run.dy) is some(next) and ice.crevasses.has(next)
  }))

  expect continued * 100 > ice.crevasses.size * 75
}
