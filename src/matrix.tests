test "the centroid and the scatter of a few points" {
  points: Matrix = [[1.0, 2.0], [3.0, 2.0], [5.0, 8.0]]
  expect centroid(points) == [3.0, 4.0]
  expect scatter(points, [3.0, 4.0]) == [[8.0, 12.0], [12.0, 24.0]]
}

test "a matrix with equal diagonal entries has its known eigenvalues" {
  pairs = eigenpairs([[2.0, 1.0], [1.0, 2.0]])
  expect pairs[0].value.is_near(3.0, 1e-12) and pairs[1].value.is_near(1.0, 1e-12)
}

test "eigenpairs are sorted, orthonormal, and solve their equation" (cells: [[i8; 5]; 5]) {
  matrix = List.filled_by(5, i => List.filled_by(5, j => F64(cells[min(i, j)][max(i, j)])))
  pairs = eigenpairs(matrix)
  for i, pair in pairs {
    if i > 0 { expect pairs[i - 1].value >= pair.value }
    for j, other in pairs {
      expect math.dot(pair.direction, other.direction)
        .is_near(if i == j { 1.0 } else { 0.0 }, 1e-12)
      expect math.dot(matrix[j], pair.direction).is_near(pair.value * pair.direction[j], 1e-10)
    }
  }
}

test "a Cholesky factor and a solution, worked by hand" {
  lower = cholesky([[4.0, 12.0, -16.0], [12.0, 37.0, -43.0], [-16.0, -43.0, 98.0]])
  expect lower == [[2.0], [6.0, 1.0], [-8.0, 5.0, 3.0]]
  expect solve_lower(lower, [2.0, 8.0, 11.0]) == [1.0, 2.0, 3.0]
}

expect length_across([3.0, 4.0, 12.0], [0.0, 0.0, 1.0]) == 5.0
expect length_across([1e5, 1e-5], [1.0, 0.0]).is_near(1e-5, 1e-15)

expect median([9.0, 1.0, 2.0]) == 2.0
expect median([9.0, 1.0, 4.0, 2.0]) == 3.0
