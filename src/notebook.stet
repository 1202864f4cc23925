// What the surveyor can work out from the stakes' readings, and from nothing else.
import ./crevasses { breaking_stretch }
import ./flow { Drift }
import ./grid { Axis, Spot, across }

// `breaking` holds the way that crevasses should run there.
pub type Strain = calm | unsure | breaking(Axis)

// This leaves a wide margin, since the stretch can change between one stake and the next.
const calm_stretch = 25.0

// Stakes count toward a square's estimate from this many squares away.
const reach = 4

// How fast a stake's weight falls with its distance. The stretch changes from square to square, so
// the nearest stakes decide: one counts 2/3 from a square away, 1/5 from two and 1/37 from three.
const weight_falloff = 2.5

// Stakes cover an area if their weighted variance, in squares squared, is above this in every
// direction. One row has none across it, and a second row at the edge of `reach` gives just enough.
const least_variance = 0.02

// The greatest stretch measured straight across this square, by a stake on each side of it.
pub fn gap_growth(readings: Map<Spot, Drift>, spot: Spot) -> Int? {
  Axis.all
    .filter_map(axis => {
      behind = try readings.get(try spot.offset(-axis.dx, -axis.dy))
      ahead = try readings.get(try spot.offset(axis.dx, axis.dy))
      some(flow.stretch_between(behind, ahead, axis))
    })
    .max()
}

// An estimate for a square that has a read stake on it or beside it. Stakes in a single line can
// show that ice is breaking, but never that it's calm, since it may be stretching across the line.
pub fn strain(readings: Map<Spot, Drift>, spot: Spot) -> Strain? {
  samples = samples_around(readings, spot)
  if samples.size < 2 or samples.all(s => max(s.x.abs(), s.y.abs()) > 1.0) { return none }

  axis = try Axis.all.max_by(line => fitted_stretch(samples, line))
  stretch = fitted_stretch(samples, axis)
  is_measured_breaking = gap_growth(readings, spot) is some(growth) and growth >= breaking_stretch
  if is_measured_breaking or stretch >= F64(breaking_stretch) { return :breaking(across(axis)) }
  if stretch < calm_stretch and covers_an_area(samples) { :calm } else { :unsure }
}

// A stake near the square in question, which is at (0, 0).
type Sample { x: F64, y: F64, east: F64, south: F64, weight: F64 }

fn samples_around(readings: Map<Spot, Drift>, spot: Spot) -> List<Sample> {
  var samples = List<Sample>()
  for dy in -reach..=reach {
    for dx in -reach..=reach {
      drift = readings.get(spot.offset(dx, dy) else continue) else continue
      (x, y) = (F64(dx), F64(dy))
      weight = (-(x * x + y * y) / weight_falloff).exp()
      samples.push(Sample { x, y, east: F64(drift.east), south: F64(drift.south), weight })
    }
  }

  samples
}

fn mean(samples: [Sample], value: fn(Sample) -> F64) -> F64 {
  samples.sum(sample => sample.weight * value(sample)) / samples.sum(sample => sample.weight)
}

fn covariance(samples: [Sample], a: fn(Sample) -> F64, b: fn(Sample) -> F64) -> F64 {
  mean(samples, sample => a(sample) * b(sample)) - mean(samples, a) * mean(samples, b)
}

// Whether the stakes are spread out in every direction, and not all in a line.
fn covers_an_area(samples: [Sample]) -> Bool {
  xx = covariance(samples, s => s.x, s => s.x)
  yy = covariance(samples, s => s.y, s => s.y)
  xy = covariance(samples, s => s.x, s => s.y)
  narrowest = (xx + yy) / 2.0 - ((xx - yy) / 2.0).hypot(xy)
  narrowest > least_variance
}

// How fast a value changes with each square east and south, by weighted least squares. Stakes in
// one line say nothing about the change across it, and `damping` makes that come out as zero.
fn gradient(samples: [Sample], value: fn(Sample) -> F64) -> (F64, F64) {
  damping = 0.002
  xx = covariance(samples, s => s.x, s => s.x) + damping
  yy = covariance(samples, s => s.y, s => s.y) + damping
  xy = covariance(samples, s => s.x, s => s.y)
  (along_x, along_y) = (covariance(samples, s => s.x, value), covariance(samples, s => s.y, value))
  determinant = xx * yy - xy * xy
  ((along_x * yy - along_y * xy) / determinant, (along_y * xx - along_x * xy) / determinant)
}

// The stretch of a 40 m line, in the same terms as `Flow.stretch`.
fn fitted_stretch(samples: [Sample], axis: Axis) -> F64 {
  (dx, dy) = (F64(axis.dx), F64(axis.dy))
  (per_column, per_row) = gradient(samples, s => s.east * dx + s.south * dy)
  2.0 * (per_column * dx + per_row * dy) / (dx * dx + dy * dy)
}
