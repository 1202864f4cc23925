// Glaciers for tests, simple enough to work out by hand.
import random
import ./crevasses { CrackedIce }
import ./flow { Drift, Flow }
import ./glacier { Glacier, Site }
import ./grid { Spot, grid_of }
import ./snow { Depth }
import ./valley { Terrain }

// A channel of ice in rows 8 and 9, under an even layer of snow. The ice moves 100 cm a day west of
// column 4 and 108 east of it, so there's one crevasse, in that column. H is the hut, and R the
// radar.
//
//     H...|.R.......~~
//     #...|.........~~
pub fn channel(depth: Depth) -> Glacier {
  var rng = random.new(0)
  Glacier {
    terrain: grid_of(channel_terrain),
    ice: CrackedIce.new(Flow { drift: grid_of(channel_drift) }, edit rng),
    snow_depth: grid_of(_ => depth),
    hut: column(0),
    sites: [Site { instrument: :radar, spot: column(6) }],
  }
}

// A square in the hut's row.
pub fn column(x: grid.Column) -> Spot { Spot { x, y: 8 } }

// The hut in the middle of the south edge of a sheet of ice, which drifts as it's told to.
pub fn sheet(drift_at: fn(Spot) -> Drift) -> Glacier {
  var rng = random.new(0)
  terrain = grid_of(spot => if spot.y < 16 { Terrain.ice } else { Terrain.rock })
  drift = grid_of(spot => if spot.y < 16 { some(drift_at(spot)) } else { none })
  Glacier {
    terrain,
    ice: CrackedIce.new(Flow { drift }, edit rng),
    snow_depth: grid_of(_ => 90),
    hut: Spot { x: 20, y: 16 },
    sites: [Site { instrument: :radar, spot: Spot { x: 0, y: 0 } }],
  }
}

// A sheet that doesn't move, and so has no crevasses.
pub fn still_sheet() -> Glacier { sheet(_ => Drift { east: 0, south: 0 }) }

fn channel_terrain(spot: Spot) -> Terrain {
  if spot.x == 0 or spot.y is not 8..=9 { :rock } else if spot.x < 30 { :ice } else { :water }
}

fn channel_drift(spot: Spot) -> Drift? {
  if channel_terrain(spot) is not :ice { return none }
  Drift { east: i32(1040 + 40 * (spot.x - 4).sign()), south: 0 }
}
