import random
import ./valley { Bed, Terrain }

// A straight valley with an even slope, apart from an icefall at columns 18 to 21.
fn flow_over_an_icefall() -> Flow {
  Flow.new(Valley {
    terrain: grid_of(spot => if spot.y == 0 or spot.y == 16 { Terrain.rock } else { Terrain.ice }),
    bed: grid_of(spot => Bed {
      pull_east: if 18 <= spot.x <= 21 { 2.0 } else { 1.0 },
      pull_south: 0.0,
      drag: 1.0,
    }),
  })
}

test "ice stretches above an icefall, and is squeezed below it" {
  flow = flow_over_an_icefall()
  expect flow.stretch(Spot { x: 17, y: 8 }, :east_west) is some(above) and above > 100
  expect flow.stretch(Spot { x: 22, y: 8 }, :east_west) is some(below) and below < -100
  expect flow.stretch(Spot { x: 5, y: 8 }, :east_west) is some(even) and even.abs() <= 2
}

test "the walls hold the margins back, which stretches them diagonally" {
  flow = flow_over_an_icefall()
  (north, south) = (Spot { x: 6, y: 2 }, Spot { x: 6, y: 14 })
  expect flow.stretch(north, :falling) is some(pulled) and pulled > 0
  expect flow.stretch(north, :rising) is some(squeezed) and squeezed < 0

  // The two margins are mirror images.
  expect flow.stretch(south, :rising) == flow.stretch(north, :falling)
  expect flow.stretch(south, :falling) == flow.stretch(north, :rising)
}

test "nothing stretches between ice and rock" {
  expect flow_over_an_icefall().stretch(Spot { x: 6, y: 1 }, :north_south) is none
}

test "all the ice flows toward the fjord, and nothing else moves" {
  var rng = random.new(each(0..10))
  land = Valley.new(edit rng)
  flow = Flow.new(land)
  for spot in grid.spots {
    match flow.drift.at(spot) {
      some(drift) => expect land.terrain.at(spot) is :ice and 0 < drift.east < 3000
      none => expect land.terrain.at(spot) is not :ice
    }
  }
}
