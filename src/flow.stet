// How the ice moves. The crevasses and the stakes' readings both come from this one field.
import ./grid { Axis, Grid, Spot, grid_of }
import ./valley { Valley }

// How far the ice moves in a day, in millimeters.
pub data Drift { east: i32, south: i32 }

// Rock and water have no drift.
pub data Flow { drift: Grid<Drift?> }

// How many millimeters a 40 m line grows in a day, if it lies along `axis` with its middle at
// `spot`. Squares are 20 m wide, so it's measured between the squares on either side. It's negative
// where the ice is squeezed, and none unless all three squares are ice.
pub fn Flow.stretch(self, spot: Spot, axis: Axis) -> Int? {
  if @drift.at(spot) is none { return none }
  behind = try @drift.at(try spot.offset(-axis.dx, -axis.dy))
  ahead = try @drift.at(try spot.offset(axis.dx, axis.dy))
  stretch_between(behind, ahead, axis)
}

// The stretch between two points that are two squares apart along `axis`.
pub fn stretch_between(behind: Drift, ahead: Drift, axis: Axis) -> Int {
  // It's their relative drift along the line, scaled down on a diagonal, which is longer than 40 m.
  claim result
    == ((ahead.east - behind.east) * axis.dx + (ahead.south - behind.south) * axis.dy)
      / (axis.dx * axis.dx + axis.dy * axis.dy)

  east = Int(ahead.east) - behind.east
  south = Int(ahead.south) - behind.south
  match axis {
    :east_west => east
    :north_south => south
    :rising => (east - south) / 2
    :falling => (east + south) / 2
  }
}

// The simulation treats the ice as a thick fluid. Each square is joined to its eight neighbors by
// links that resist growing or shrinking, and it moves at the speed at which those, the bed's drag
// and the pull of gravity balance.
const viscosity = 1.0
const wall_grip = 0.12  // A link to rock is weaker than one to ice, so the margins can slide.
const sweeps = 120
const millimeters_per_unit = 440.0

type Velocity { east: F64 = 0.0, south: F64 = 0.0 }

pub fn Flow.new(valley: Valley) -> Flow {
  claim every spot: Spot {
    if valley.terrain.at(spot) is not :ice { result.drift.at(spot) is none }
  }

  var field = grid_of(_ => Velocity {})
  for _ in 0..sweeps {
    for spot in grid.spots {
      if valley.terrain.at(spot) is :ice { field.set(spot, balanced(valley, field, spot)) }
    }
  }

  Flow { drift: grid_of(spot => drift_at(valley, field, spot)) }
}

fn drift_at(valley: Valley, field: Grid<Velocity>, spot: Spot) -> Drift? {
  if valley.terrain.at(spot) is not :ice { return none }
  Drift { east: millimeters(field.at(spot).east), south: millimeters(field.at(spot).south) }
}

fn millimeters(speed: F64) -> i32 {
  i32((speed * millimeters_per_unit).round().to_int() else panic("the flow didn't settle"))
}

// The velocity at which the forces on a square cancel, if its neighbors keep theirs.
fn balanced(valley: Valley, field: Grid<Velocity>, spot: Spot) -> Velocity {
  bed = valley.bed.at(spot)

  // The resistance is a symmetric 2 by 2 matrix.
  var xx = bed.drag, xy = 0.0, yy = bed.drag
  var force_east = bed.pull_east, force_south = bed.pull_south
  for axis in Axis.all {
    (dx, dy) = (F64(axis.dx), F64(axis.dy))
    for side in [-1, 1] {
      other = spot.offset(side * axis.dx, side * axis.dy) else continue
      strength = match valley.terrain.at(other) {
        :ice => viscosity
        :rock => viscosity * wall_grip
        :water => 0.0
      }

      link = strength / (dx * dx + dy * dy).powi(2)
      pull = link * (field.at(other).east * dx + field.at(other).south * dy)
      force_east += pull * dx
      force_south += pull * dy
      xx += link * dx * dx
      xy += link * dx * dy
      yy += link * dy * dy
    }
  }

  determinant = xx * yy - xy * xy
  Velocity {
    east: (force_east * yy - force_south * xy) / determinant,
    south: (force_south * xx - force_east * xy) / determinant,
  }
}
