// The line around a workshop on the plot: the convex hull of its sherds, with a rounded margin.
import math { tau }
import vectors { vec2 }
import ./axes { Point }

// How many straight pieces make up a full turn of the border.
const pieces_per_turn = 60

// `corners` run counterclockwise. There are only one or two if the sherds lie on a point or a line.
pub type Outline { corners: List<Point>, pub readonly margin: F64 }

pub fn Outline.around(points: [Point], margin: F64) -> Outline {
  require points.size > 0

  Outline { corners: hull(points), margin }
}

// The outer edge of the margin, as a polygon.
pub fn Outline.border(self) -> List<Point> {
  circle = List.filled_by(pieces_per_turn, i => {
    angle = tau * F64(i) / F64(pieces_per_turn)
    vec2(angle.cos(), angle.sin()) * @margin
  })

  hull(@corners.flat_map(corner => circle.map(offset => corner + offset)))
}

fn hull(points: [Point]) -> List<Point> {
  var ordered = points.sorted_by(point => (point.x, point.y))
  ordered.dedup()
  if ordered.size == 1 { return ordered }
  half_hull(ordered) + half_hull(ordered.reversed())
}

// One side of Andrew's monotone chain, without its last point, where the other side begins.
fn half_hull(points: [Point]) -> List<Point> {
  var chain = List<Point>()
  for point in points {
    while chain.size >= 2 and not is_left_of(point, chain[chain.size - 2], chain[chain.size - 1]) {
      _ = chain.pop()
    }

    chain.push(point)
  }

  _ = chain.pop()
  chain
}

pub fn sides_of(polygon: [Point]) -> List<(Point, Point)> {
  List.filled_by(polygon.size, i => (polygon[i], polygon[(i + 1) % polygon.size]))
}

pub fn Outline.contains(self, point: Point) -> Bool {
  sides = sides_of(@corners)

  // Only the two sides that are level with the point are asked. From far along a thin hull's line,
  // rounding could put the point to the left of every side.
  sides.count(((from, to)) => is_level_with(point, from, to) and is_left_of(point, from, to)) == 2
    or sides.any(((from, to)) => distance_to_side(point, from, to) <= @margin)
}

fn is_level_with(point: Point, from: Point, to: Point) -> Bool {
  (from.y <= point.y) != (to.y <= point.y)
}

// This takes the step from `to`, and not from `from`, so that it keeps its direction even if two
// sherds differ only by rounding. Otherwise the hull could turn the wrong way there.
fn is_left_of(point: Point, from: Point, to: Point) -> Bool { (to - from).cross(point - to) > 0.0 }

fn distance_to_side(point: Point, from: Point, to: Point) -> F64 {
  side = to - from
  along = (point - from).dot(side)
  if along <= 0.0 { return (point - from).length() }
  if along >= side.length_squared() { return (point - to).length() }
  side.cross(point - from).abs() / side.length()
}
