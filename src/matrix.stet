// The linear algebra that the axes and the distances need. A vector is a list of floats, and a
// matrix is a list of rows.
import math

// Jacobi's method doubles its correct digits with each sweep, so it needs about ten.
const max_sweeps = 100

pub type Vector = List<F64>
pub type Matrix = List<Vector>

// A unit vector, and the matrix's eigenvalue along it.
pub data Eigenpair { value: F64, direction: Vector }

pub fn average(values: [F64]) -> F64 { math.sum(values) / F64(values.size) }

// Of an even number of values, this is the average of the middle two.
pub fn median(take values: Vector) -> F64 {
  require values.size > 0

  values.sort_by(value => value)
  (values[(values.size - 1) / 2] + values[values.size / 2]) / 2.0
}

pub fn difference(a: [F64], b: [F64]) -> Vector {
  require a.size == b.size

  List.filled_by(a.size, i => a[i] - b[i])
}

pub fn length(vector: [F64]) -> F64 { math.dot(vector, vector).sqrt() }

// The length that's left once the part along a unit vector is taken away. Subtracting the squares
// of the two lengths would be quicker, but would lose a short result to rounding.
pub fn length_across(vector: [F64], unit: [F64]) -> F64 {
  along = math.dot(vector, unit)
  math.sum_of_pairs(vector, unit, (part, step) => (part - along * step).powi(2)).sqrt()
}

pub fn centroid(points: [Vector]) -> Vector {
  require points.size > 0

  List.filled_by(points[0].size, i => math.sum_of(points, point => point[i]) / F64(points.size))
}

// The sums of squares and products about `center`, which is the covariance before it's divided.
pub fn scatter(points: [Vector], center: [F64]) -> Matrix {
  offsets = List.filled_by(center.size, i => points.map(point => point[i] - center[i]))
  offsets.map(row => offsets.map(column => math.dot(row, column)))
}

// Returns all the eigenpairs of a symmetric matrix, largest first, by Jacobi's method.
pub fn eigenpairs(take matrix: Matrix) -> List<Eigenpair> {
  size = matrix.size
  negligible = F64.epsilon() * math.sum_of(matrix, row => math.dot(row, row)).sqrt()
  var directions =
    List.filled_by(size, i => List.filled_by(size, j => if i == j { 1.0 } else { 0.0 }))
  for _ in 0..max_sweeps {
    if not sweep(edit matrix, edit directions, negligible) {
      pairs = List.filled_by(size, i => Eigenpair { value: matrix[i][i], direction: directions[i] })
      return pairs.sorted_by(pair => -pair.value)
    }
  }

  panic("Jacobi's method converges on any finite symmetric matrix")
}

// Rotates away each entry off the diagonal in turn. Returns false if all were negligible already.
fn sweep(edit matrix: Matrix, edit directions: Matrix, negligible: F64) -> Bool {
  var has_rotated = false
  for p in 0..matrix.size {
    for q in p + 1..matrix.size {
      if matrix[p][q].abs() <= negligible { continue }
      angle = (2.0 * matrix[p][q] / (matrix[p][p] - matrix[q][q])).atan() / 2.0
      (cos, sin) = (angle.cos(), angle.sin())
      for edit row in matrix { (row[p], row[q]) = rotated(row[p], row[q], cos, sin) }
      rotate_rows(edit matrix, p, q, cos, sin)
      rotate_rows(edit directions, p, q, cos, sin)
      matrix[p][q] = 0.0
      matrix[q][p] = 0.0
      has_rotated = true
    }
  }

  has_rotated
}

fn rotate_rows(edit matrix: Matrix, p: Int, q: Int, cos: F64, sin: F64) {
  for i in 0..matrix.size {
    (matrix[p][i], matrix[q][i]) = rotated(matrix[p][i], matrix[q][i], cos, sin)
  }
}

fn rotated(a: F64, b: F64, cos: F64, sin: F64) -> (F64, F64) {
  (cos * a + sin * b, cos * b - sin * a)
}

// Returns the lower triangle L for which L times its transpose is `matrix`, which has to be
// positive definite. Row i has i + 1 entries.
pub fn cholesky(matrix: Matrix) -> Matrix {
  var lower = Matrix()
  for i, entries in matrix {
    var row = solve_lower(lower, entries[..i])
    remainder = entries[i] - math.dot(row, row)
    if not (remainder > 0.0) { panic("the matrix is positive definite") }
    row.push(remainder.sqrt())
    lower.push(row)
  }

  lower
}

// Returns the vector that `lower`, a result of `cholesky`, multiplies into `product`.
pub fn solve_lower(lower: Matrix, product: [F64]) -> Vector {
  require lower.size == product.size

  var solution = Vector()
  for i, row in lower {
    solution.push((product[i] - math.dot(row[..i], solution)) / row[i])
  }

  solution
}
