// Everything that's true of one season's glacier, whether or not the surveyor knows it.
import math { tau }
import random { Rng }
import ./crevasses { CrackedIce }
import ./day
import ./flow { Flow }
import ./grid { Grid, Spot, grid_of }
import ./snow { Depth, Snow }
import ./valley { Terrain, Valley }

// Each instrument stands somewhere between its two columns.
pub table Instrument | letter: Str | title: Str        | first_column: Int | last_column: Int {
  weather_station    | "W"         | "weather station" | 1                 | 7
  radar              | "R"         | "radar"           | 11                | 19
  seismometer        | "S"         | "seismometer"     | 22                | 27
  calving_camera     | "C"         | "calving camera"  | 30                | 36
}

pub data Site { instrument: Instrument, spot: Spot }

pub data Glacier {
  terrain: Grid<Terrain>,
  ice: CrackedIce,
  snow_depth: Grid<Depth>,
  hut: Spot,
  sites: List<Site>,
}

// A site is far enough from the hut to need a survey, and near enough for a day trip.
const nearest_site = 15
const longest_route = 40
const most_stretching_squares = 4

// Each instrument has a site, on ice that can't crack and at least 15 steps from the hut, with a
// route of at most 40 steps that crosses at most four squares of stretching ice.
spec fn Glacier.has_fair_sites(self) -> Bool {
  @sites.map(site => site.instrument) == Instrument.all and every site in @sites {
    not crevasses.can_crack(@ice.flow, site.spot)
      and (site.spot.x - @hut.x).abs() + (site.spot.y - @hut.y).abs() >= 15
      and has_route(@ground(), site.spot, 40, 4)
  }
}

// No crevasse runs under the hut or an instrument.
pub spec fn Glacier.has_solid_landmarks(self) -> Bool {
  not @ice.crevasses.has(@hut) and every site in @sites { not @ice.crevasses.has(site.spot) }
}

// What a route depends on.
spec data Ground { terrain: Grid<Terrain>, ice: CrackedIce, snow_depth: Grid<Depth>, hut: Spot }

spec fn Glacier.ground(self) -> Ground {
  Ground { terrain: @terrain, ice: @ice, snow_depth: @snow_depth, hut: @hut }
}

// Whether there's a way between this square and the hut, within these limits, that holds all day.
spec fn has_route(ground: Ground, spot: Spot, steps: Int, stretching: Int) -> Bool {
  decreases steps

  if steps < 0 or stretching < 0 { return false }
  if spot == ground.hut { return true }
  if steps == 0 or ground.terrain.at(spot) is not :ice { return false }
  if ground.ice.crevasses.has(spot) and ground.snow_depth.at(spot) < 80 { return false }
  left = if crevasses.can_crack(ground.ice.flow, spot) { stretching - 1 } else { stretching }
  any next: Spot {
    (next.x - spot.x).abs() + (next.y - spot.y).abs() == 1
      and has_route(ground, next, steps - 1, left)
  }
}

proof fn route_fits_wider_limits(
  ground: Ground,
  spot: Spot,
  steps: Int,
  stretching: Int,
  more_steps: Int,
  more_stretching: Int,
) {
  require steps <= more_steps and stretching <= more_stretching
  claim if has_route(ground, spot, steps, stretching) {
    has_route(ground, spot, more_steps, more_stretching)
  }

  decreases steps

  if steps > 0 {
    spec used = if crevasses.can_crack(ground.ice.flow, spot) { 1 } else { 0 }
    prove every next: Spot {
      if has_route(ground, next, steps - 1, stretching - used) {
        has_route(ground, next, more_steps - 1, more_stretching - used)
      }
    } by {
      route_fits_wider_limits(
        ground,
        next,
        steps - 1,
        stretching - used,
        more_steps - 1,
        more_stretching - used,
      )
    }
  }
}

// The same seed always gives the same glacier.
pub fn Glacier.new(seed: u32) -> Glacier {
  claim result.has_fair_sites() and result.has_solid_landmarks()

  var rng = random.new(seed)
  loop {
    if try_glacier(edit rng) is some(glacier) { return glacier }
  }
}

pub fn Glacier.snow(self, spot: Spot) -> Snow {
  Snow { depth: @snow_depth.at(spot), is_bridge: @ice.crevasses.has(spot) }
}

// The hut stands on the only rock that isn't too steep for a sledge.
pub fn Glacier.is_walkable(self, spot: Spot) -> Bool { @terrain.at(spot) is :ice or spot == @hut }

// Returns none if the crevasses leave no fair place for one of the instruments, or are so far out
// of the way that the player could ignore them.
fn try_glacier(edit rng: Rng) -> Glacier? {
  claim if result is some(found) { found.has_fair_sites() and found.has_solid_landmarks() }

  land = Valley.new(edit rng)
  var glacier = Glacier {
    terrain: land.terrain,
    ice: CrackedIce.new(Flow.new(land), edit rng),
    snow_depth: snowfall(edit rng),
    hut: try hut_spot(land.terrain, edit rng),
    sites: [],
  }

  in_reach = glacier.fairly_reached()
  spec ground = glacier.ground()
  for at, instrument in Instrument.all {
    invariant glacier.sites.map(site => site.instrument) == Instrument.all[..at]
    invariant every site in glacier.sites {
      not crevasses.can_crack(ground.ice.flow, site.spot)
        and (site.spot.x - ground.hut.x).abs() + (site.spot.y - ground.hut.y).abs() >= 15
        and has_route(ground, site.spot, 40, 4)
    }

    choices = in_reach.filter(spot => glacier.suits(instrument, spot))
    glacier.sites.push(Site { instrument, spot: try rng.choice(choices) })
  }

  guarded = glacier.sites.count(site => glacier.is_behind_crevasse(site.spot))
  if guarded >= 3 { glacier } else { none }
}

// Whether the straight line from the hut crosses a crevasse.
fn Glacier.is_behind_crevasse(self, spot: Spot) -> Bool {
  steps = spot.steps_to(@hut)
  line = List.filled_by(steps, step => Spot {
    x: @hut.x + (spot.x - @hut.x) * step / steps,
    y: @hut.y + (spot.y - @hut.y) * step / steps,
  })

  line.any(crossed => @ice.crevasses.has(crossed))
}

// The wind lays the snow in long drifts, which take no notice of the crevasses under them.
fn snowfall(edit rng: Rng) -> Grid<Depth> {
  (wind, phase) = (tau * rng.float(), tau * rng.float())
  grid_of(spot => {
    drift = (0.8 * (F64(spot.x) * wind.cos() + F64(spot.y) * wind.sin()) + phase).sin()
    mean = (54.0 + 24.0 * drift).to_int() else panic("a sine is finite")
    Depth(mean + rng.between(-18, 18))
  })
}

// A ledge on the south wall, about halfway down the valley.
fn hut_spot(terrain: Grid<Terrain>, edit rng: Rng) -> Spot? {
  claim if result is some(hut) { terrain.at(hut) is not :ice }

  x = rng.between(14, 22)
  var ledge: Spot? = none
  for y in reverse 0..grid.height {
    spot = Spot { x, y }
    if terrain.at(spot) is :ice { return ledge }
    ledge = spot
  }

  none
}

fn Glacier.suits(self, instrument: Instrument, spot: Spot) -> Bool {
  instrument.first_column <= spot.x <= instrument.last_column
    and spot.steps_to(@hut) >= nearest_site
    and crevasses.crack_line(@ice.flow, spot) is none
    and spot.neighbors().all(other => @terrain.at(other) is not :rock)
}

// The squares that have a short route from the hut on snow that holds all day, with so little
// stretching ice along it that someone who has found it by stakes has time to probe the rest.
fn Glacier.fairly_reached(self) -> List<Spot> {
  claim every spot in result { has_route(@ground(), spot, 40, 4) }

  is_stretching = grid_of(spot => crevasses.crack_line(@ice.flow, spot) is not none)

  var fewest = Map.of_pairs([(@hut, 0)]), frontier: List<(Spot, Int)> = [(@hut, 0)]
  for steps in 0..longest_route {
    invariant every spot, count in fewest { count <= 4 and has_route(@ground(), spot, 40, 4) }
    invariant every entry in frontier { has_route(@ground(), entry.0, steps, entry.1) }

    for (from, so_far) in replace(edit frontier, []) {
      for spot in from.neighbors() {
        if not @is_walkable(spot) or not @snow(spot).holds(day.dusk) { continue }
        crossed = if is_stretching.at(spot) { so_far + 1 } else { so_far }
        if crossed < (fewest.get(spot) else (most_stretching_squares + 1)) {
          prove (from.x - spot.x).abs() + (from.y - spot.y).abs() == 1
          prove has_route(@ground(), spot, steps + 1, crossed)
          proof route_fits_wider_limits(@ground(), spot, steps + 1, crossed, 40, 4)
          fewest[spot] = crossed
          frontier.push((spot, crossed))
        }
      }
    }
  }

  fewest.keys()
}
