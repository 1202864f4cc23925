// The land that the glacier lies in: a winding valley that falls eastward to a fjord.
import math { tau }
import random { Rng }
import ./grid { Grid, Spot, grid_of }

pub type Terrain = ice | rock | water

// What's under a square of ice: gravity's pull down the slope, and the bed's resistance to sliding.
pub data Bed { pull_east: F64, pull_south: F64, drag: F64 }

pub data Valley { terrain: Grid<Terrain>, bed: Grid<Bed> }

// The column near which the ice ends.
const shore = 35.5
const patch_count = 6

type Wave { size: F64, length: F64, phase: F64 }

// A round part of the bed that's steeper than the rest, or flatter if `steepness` is negative.
type Patch { x: F64, y: F64, radius: F64, steepness: F64 }

// A peak that stands out of the ice.
type Nunatak { x: F64, y: F64 }

type Shape {
  north_wall: Wave,
  south_wall: Wave,
  front: Wave,
  nunatak: Nunatak,
  patches: List<Patch>,
}

pub fn Valley.new(edit rng: Rng) -> Valley {
  shape = Shape.new(edit rng)
  Valley { terrain: grid_of(spot => shape.terrain(spot)), bed: grid_of(spot => shape.bed(spot)) }
}

fn between(edit rng: Rng, low: F64, high: F64) -> F64 { low + (high - low) * rng.float() }

fn Wave.new(edit rng: Rng, size: F64, length: F64) -> Wave {
  Wave { size, length: length * between(edit rng, 0.75, 1.25), phase: tau * rng.float() }
}

fn Wave.at(self, along: F64) -> F64 { @size * (tau * along / @length + @phase).sin() }

fn Shape.new(edit rng: Rng) -> Shape {
  // Each patch has its own length of the valley, so that they don't all gather at one end.
  patches = List.filled_by(patch_count, i => Patch {
    x: (F64(i) + rng.float()) * shore / F64(patch_count),
    y: between(edit rng, 2.0, 14.0),
    radius: between(edit rng, 2.2, 3.6),
    steepness: if rng.chance(0.65) { between(edit rng, 0.7, 1.2) } else { -0.8 },
  })

  Shape {
    north_wall: Wave.new(edit rng, 1.3, 24.0),
    south_wall: Wave.new(edit rng, 1.3, 28.0),
    front: Wave.new(edit rng, 1.2, 11.0),
    nunatak: Nunatak { x: between(edit rng, 6.0, 28.0), y: between(edit rng, 5.5, 9.5) },
    patches,
  }
}

fn Shape.terrain(self, spot: Spot) -> Terrain {
  (x, y) = (F64(spot.x), F64(spot.y))
  if y < 1.35 + @north_wall.at(x) or y > 14.65 + @south_wall.at(x) { return :rock }
  if ((x - @nunatak.x) / 1.8).hypot((y - @nunatak.y) / 1.2) < 1.0 { return :rock }
  if x > shore + @front.at(y) { :water } else { :ice }
}

fn Shape.bed(self, spot: Spot) -> Bed {
  (x, y) = (F64(spot.x), F64(spot.y))
  var slope = 1.0
  for patch in @patches {
    distance = (x - patch.x).hypot(y - patch.y) / patch.radius
    slope *= 1.0 + patch.steepness * (-distance * distance).exp()
  }

  // The slope follows the valley's bends, and the sea starts to float the ice near the shore.
  bend = @middle(x + 0.5) - @middle(x - 0.5)
  afloat = min(((x - shore) / 3.0).exp(), 1.0)
  Bed { pull_east: slope, pull_south: slope * bend, drag: 1.0 - 0.6 * afloat }
}

// How far south of the map's center the middle of the valley is.
fn Shape.middle(self, x: F64) -> F64 { (@north_wall.at(x) + @south_wall.at(x)) / 2.0 }

test "the ice lies between rock walls, and slopes down to a fjord" (seed: u32) {
  var rng = random.new(seed)
  valley = Valley.new(edit rng)
  expect valley.terrain.at(Spot { x: 0, y: 8 }) is :ice
  expect valley.terrain.at(Spot { x: grid.width - 1, y: 8 }) is :water
  for spot in grid.spots {
    if spot.y == 0 or spot.y == grid.height - 1 { expect valley.terrain.at(spot) is :rock }
    expect valley.bed.at(spot).pull_east > 0.0 and valley.bed.at(spot).drag > 0.0
  }
}
