// The two directions in which samples vary most: their first two principal components.
import math
import vectors { Vec2, vec2 }
import ./matrix { Eigenpair, Vector }

// Variances and loadings that differ by less than this may differ only by rounding.
const rounding = 1e-12

pub type Point = Vec2<F64>

// `loadings` is a unit vector, and `share` is the part of all variation that lies along it.
pub data Axis { loadings: Vector, share: F64 }

pub data Axes { center: Vector, across: Axis, up: Axis }

pub table NoAxes | message: Str {
  too_few_sherds | "at least 3 samples of known origin are needed to find two axes"
  too_alike      | "the samples of known origin vary in fewer than two directions"
}

pub fn Axes.fit(points: [Vector]) -> Axes {
  if points.size < 3 { fail NoAxes.too_few_sherds }
  center = matrix.centroid(points)
  pairs = matrix.eigenpairs(matrix.scatter(points, center))
  total = math.sum_of(pairs, pair => pair.value)
  if pairs[1].value <= rounding * (1.0 + total) { fail NoAxes.too_alike }
  Axes { center, across: oriented(pairs[0], total), up: oriented(pairs[1], total) }
}

// A direction and its opposite fit equally well, so a rule has to choose: the element that weighs
// most points right or up. Of elements that tie, the first does.
fn oriented(pair: Eigenpair, total: F64) -> Axis {
  var heaviest = 0.0
  for loading in pair.direction {
    if loading.abs() > heaviest.abs() + rounding { heaviest = loading }
  }

  Axis {
    loadings: pair.direction.map(loading => loading * heaviest.sign()),
    share: pair.value / total,
  }
}

// Neither axis is stretched, so a distance between two results is one between log ratios.
pub fn Axes.flatten(self, point: [F64]) -> Point {
  offset = matrix.difference(point, @center)
  vec2(math.dot(offset, @across.loadings), math.dot(offset, @up.loadings))
}

// How far a sample moves on the plot when this element's logarithm rises by 1.
pub fn Axes.arrow(self, element: Int) -> Point {
  vec2(@across.loadings[element], @up.loadings[element])
}
