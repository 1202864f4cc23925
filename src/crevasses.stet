// Where the flow tears the ice open.
import random { Rng }
import ./flow { Flow }
import ./grid { Axis, Spot, across }

// Ice can crack where a 40 m line grows by this many millimeters a day.
pub const breaking_stretch = 50

pub type CrackedIce {
  pub readonly flow: Flow,
  // The squares that a crevasse passes through, and the way that it runs in each.
  pub readonly crevasses: Map<Spot, Axis>,
}
  claim every spot, run in @crevasses { runs_across_stretch(@flow, spot, run) }

// The ice is stretched to breaking at right angles to `run`, and no harder in any other direction.
spec fn runs_across_stretch(flow: Flow, spot: Spot, run: Axis) -> Bool {
  stretch = flow.stretch(spot, across(run)) else return false
  stretch >= 50 and every axis: Axis { (flow.stretch(spot, axis) else 0) <= stretch }
}

pub spec fn can_crack(flow: Flow, spot: Spot) -> Bool {
  any axis: Axis { (flow.stretch(spot, axis) else 0) >= 50 }
}

claim every axis: Axis { axis.dx * across(axis).dx + axis.dy * across(axis).dy == 0 }

// No crevasse can hide between two stakes whose gap holds steady or closes.
pub proof fn sides_drift_apart(ice: CrackedIce, spot: Spot, run: Axis) {
  require ice.crevasses.get(spot) == run

  spec line = across(run)
  claim spot.offset(-line.dx, -line.dy) is some(one_side)
    and spot.offset(line.dx, line.dy) is some(other_side)
    and ice.flow.drift.at(one_side) is some(one)
    and ice.flow.drift.at(other_side) is some(other)
    and (other.east - one.east) * line.dx + (other.south - one.south) * line.dy >= 50
}

// The way that a crevasse would run through this square, or none if the ice here can't crack.
pub fn crack_line(flow: Flow, spot: Spot) -> Axis? {
  claim if result is some(run) { runs_across_stretch(flow, spot, run) }
  claim (result is not none) == can_crack(flow, spot)

  var run: Axis? = none, greatest = breaking_stretch - 1
  for axis in Axis.all {
    if flow.stretch(spot, axis) is some(stretch) and stretch > greatest {
      run = across(axis)
      greatest = stretch
    }
  }

  run
}

pub fn CrackedIce.new(take flow: Flow, edit rng: Rng) -> CrackedIce {
  claim identical(result.flow, old flow)

  var ice = CrackedIce { flow, crevasses: Map() }
  for flaw in rng.sample(grid.spots, grid.spots.size) {
    if ice.is_relieved(flaw) { continue }
    run = crack_line(ice.flow, flaw) else continue
    var line: List<Spot> = [flaw]
    ice.extend(edit line, flaw, (run.dx, run.dy), rng.between(1, 4))
    ice.extend(edit line, flaw, (-run.dx, -run.dy), rng.between(1, 4))

    // A hole of one square would have no direction for the player to work out.
    if line.size < 2 { continue }
    for spot in line { ice.crack(spot) }
  }

  ice
}

fn CrackedIce.crack(edit self, spot: Spot) {
  @crevasses[spot] = crack_line(@flow, spot) else panic("a crack left the stretched ice")
}

// A crevasse takes the strain off the ice beside it, so no other one opens there.
fn CrackedIce.is_relieved(self, spot: Spot) -> Bool {
  spot.neighbors().any(other => @crevasses.has(other))
}

// Runs one tip of a crack onward, bending with the stretch, until the ice ahead won't tear.
fn CrackedIce.extend(self, edit line: List<Spot>, from: Spot, heading: (Int, Int), length: Int) {
  var tip = from, dx = heading.0, dy = heading.1
  for _ in 0..length {
    tip = tip.offset(dx, dy) else return
    run = crack_line(@flow, tip) else return
    onward = (run.dx * dx + run.dy * dy).sign()
    if onward == 0 or @is_relieved(tip) { return }
    line.push(tip)
    (dx, dy) = (run.dx * onward, run.dy * onward)
  }
}
