// How a workshop's sherds vary in all their log ratios, and how far a fragment lies from them.
import math
import ./f_distribution
import ./matrix { Matrix, Vector }

// With fewer sherds than this, there's no telling how much a workshop varies.
pub const min_sherds = 3

// The share of a workshop's own pots that should fall within its limit.
const coverage = 0.95

// The usual rule of thumb for how many sherds a covariance needs.
const sherds_per_ratio = 3

// No reading is trusted to better than 1%. This also gives a spread to a ratio that's the same in
// every sherd, as when two elements are always below the detection limit.
const reading_variance = 0.01 * 0.01

// An element's variance is averaged with the typical element's, which counts as this many sherds.
// Otherwise a few sherds that agree by chance would turn away the workshop's other pots.
const typical_weight = 2.0

// An independent variance is at most this many times the one that medians give.
const ceiling_factor = 1.5

// `limit` is the greatest distance at which a fragment is a likely match.
pub type Spread { sherds: Int, center: Vector, covariance_root: Matrix, pub readonly limit: F64 }

// Takes the centered log ratios of a workshop's sherds. Returns none if there are too few.
pub fn Spread.fit(points: [Vector]) -> Spread? {
  if points.size < min_sherds { return none }
  center = matrix.centroid(points)
  ratios = center.size - 1
  covariance = topped_up_covariance(points, center)
  Spread {
    sherds: points.size,
    center,
    covariance_root: matrix.cholesky(covariance_over_last(covariance)),
    limit: prediction_limit(coverage, points.size, ratios),
  }
}

// The distance that this share of the workshop's own pots should fall within.
pub fn Spread.limit_for(self, share: F64) -> F64 {
  prediction_limit(share, @sherds, @center.size - 1)
}

fn degrees_of_freedom(sherds: Int, ratios: Int) -> Int {
  max(sherds - 1, sherds_per_ratio * ratios)
}

// The Mahalanobis distance: how many of the workshop's standard deviations away the point is.
pub fn Spread.distance(self, point: [F64]) -> F64 {
  matrix.length(@standardized(matrix.difference(point, @center)))
}

// The same offset, in coordinates where the distance is the ordinary length.
fn Spread.standardized(self, offset: [F64]) -> Vector {
  matrix.solve_lower(@covariance_root, over_last(offset))
}

// For each element, the unit vector along which more of it moves a standardized offset.
pub fn Spread.element_directions(self) -> Matrix {
  List.filled_by(@center.size, element => {
    step = @standardized(List.filled_by(@center.size, i => if i == element { 1.0 } else { 0.0 }))
    length = matrix.length(step)
    step.map(part => part / length)
  })
}

// For each element, the lowest distance that the point can be given by changing that one alone.
// `directions` are the `element_directions`, which are too slow to work out for every point.
pub fn Spread.remaining_distances(self, point: [F64], directions: Matrix) -> Vector {
  claim result.size == directions.size
  claim every remaining in result { not (remaining > @distance(point)) }

  offset = @standardized(matrix.difference(point, @center))
  unchanged = matrix.length(offset)

  // One choice is to leave the element as it is, which rounding could otherwise make seem better.
  directions.map(direction => min(matrix.length_across(offset, direction), unchanged))
}

// A few sherds seem not to vary at all in most directions. So the degrees of freedom that they
// lack are made up by imagined sherds, whose elements vary as much as theirs, but independently.
fn topped_up_covariance(points: [Vector], center: [F64]) -> Matrix {
  scatter = matrix.scatter(points, center)
  freedom = F64(degrees_of_freedom(points.size, center.size - 1))
  imagined_share = 1.0 - F64(points.size - 1) / freedom

  var covariance = scatter.map(row => row.map(entry => entry / freedom))
  for i, variance in independent_variances(points, center, scatter) {
    covariance[i][i] += variance * imagined_share + reading_variance
  }

  covariance
}

// How much each element varies in the imagined sherds.
fn independent_variances(points: [Vector], center: [F64], scatter: Matrix) -> Vector {
  claim result.size == center.size
  claim every i, variance in result { not (variance > variance_ceilings(points, center)[i]) }

  squares = List.filled_by(center.size, i => scatter[i][i])
  variances = smoothed_variances(squares, matrix.average(squares), points.size)
  ceilings = variance_ceilings(points, center)
  List.filled_by(center.size, i => min(variances[i], ceilings[i]))
}

// One element that varies widely would seem to make all the others vary too, since it moves both
// the mean that log ratios are taken from and the mean of the variances. It hardly moves a median.
fn variance_ceilings(points: [Vector], center: [F64]) -> Vector {
  offsets = points.map(point => {
    offset = matrix.difference(point, center)
    middle = matrix.median(offset)
    offset.map(part => part - middle)
  })

  squares = List.filled_by(center.size, i => math.sum_of(offsets, offset => offset[i].powi(2)))
  variances = smoothed_variances(squares, matrix.median(squares), points.size)
  variances.map(variance => ceiling_factor * variance)
}

// Takes each element's sum of squares, and a typical element's. Averages their variances, and makes
// up for what taking ratios removes.
fn smoothed_variances(squares: [F64], typical_squares: F64, sherds: Int) -> Vector {
  observed = F64(sherds - 1)
  typical = typical_squares / observed
  squares.map(own => {
    variance = (own + typical_weight * typical) / (observed + typical_weight)
    variance * F64(squares.size) / F64(squares.size - 1)
  })
}

// Centered log ratios add up to zero, so their covariance has no inverse. Ratios to the last
// element say the same with one number fewer, and any other element would give the same distances.
fn over_last(point: [F64]) -> Vector {
  last = point.size - 1
  point[..last].map(log => log - point[last])
}

fn covariance_over_last(covariance: Matrix) -> Matrix {
  rows = covariance.map(row => over_last(row))
  last = rows.size - 1
  rows[..last].map(row => matrix.difference(row, rows[last]))
}

// Hotelling's T² limit for one new member of the group.
fn prediction_limit(share: F64, sherds: Int, ratios: Int) -> F64 {
  freedom = degrees_of_freedom(sherds, ratios)
  spare = freedom - ratios + 1
  t_squared = f_distribution.quantile(share, ratios, spare) * F64(freedom * ratios) / F64(spare)
  (t_squared * (1.0 + 1.0 / F64(sherds))).sqrt()
}
