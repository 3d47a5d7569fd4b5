// The line around a workshop on the plot: the convex hull of its sherds, with a rounded margin.
import ./axes { Point }

// `corners` run counterclockwise. There are only one or two if the sherds lie on a point or a line.
pub type Outline { pub readonly corners: List<Point>, pub readonly margin: F64 }

pub fn Outline.around(points: [Point], margin: F64) -> Outline {
  require points.size > 0

  var ordered = points.sorted_by(point => (point.x, point.y))
  ordered.dedup()
  if ordered.size == 1 { return Outline { corners: ordered, margin } }
  Outline { corners: half_hull(ordered) + half_hull(ordered.reversed()), margin }
}

// One side of Andrew's monotone chain, without its last point, where the other side begins.
fn half_hull(points: [Point]) -> List<Point> {
  var chain = List<Point>()
  for point in points {
    while chain.size >= 2 and not is_left_of(point, chain[chain.size - 2], chain[chain.size - 1]) {
      _ = chain.pop()
    }

    chain.push(point)
  }

  _ = chain.pop()
  chain
}

pub fn Outline.sides(self) -> List<(Point, Point)> {
  List.filled_by(@corners.size, i => (@corners[i], @corners[(i + 1) % @corners.size]))
}

pub fn Outline.contains(self, point: Point) -> Bool {
  sides = @sides()
  sides.all(((from, to)) => is_left_of(point, from, to))
    or sides.any(((from, to)) => distance_to_side(point, from, to) <= @margin)
}

fn is_left_of(point: Point, from: Point, to: Point) -> Bool {
  (to - from).cross(point - from) > 0.0
}

fn distance_to_side(point: Point, from: Point, to: Point) -> F64 {
  side = to - from
  along = (point - from).dot(side)
  if along <= 0.0 { return (point - from).length() }
  if along >= side.length_squared() { return (point - to).length() }
  side.cross(point - from).abs() / side.length()
}
