// With so few places, points often coincide or line up.
type Coordinate = Int where 0 <= it <= 4
type Places = List<(Coordinate, Coordinate)> where it.size > 0

fn points_at(places: [(Coordinate, Coordinate)]) -> List<Point> {
  places.map(((x, y)) => vec2(F64(x), F64(y)))
}

test "a square keeps only its corners, and its margin is rounded" {
  outline = Outline.around(points_at([(4, 4), (2, 2), (0, 0), (2, 0), (0, 4), (4, 0)]), 1.0)
  expect outline.corners == points_at([(0, 0), (4, 0), (4, 4), (0, 4)])
  expect outline.contains(each(vec2(2.0, 2.0), vec2(4.9, 2.0), vec2(4.7, 4.7)))
  expect not outline.contains(each(vec2(5.1, 2.0), vec2(4.8, 4.8), vec2(2.0, -1.1)))
}

test "sherds on a line or at one point still have an outline" {
  outline = Outline.around(points_at([(2, 2), (2, each(2, 3, 4)), (2, 2)]), 0.5)
  expect outline.contains(vec2(2.4, 2.0))
  expect not outline.contains(each(vec2(2.6, 2.0), vec2(2.0, 1.4), vec2(2.0, 9.0)))
}

test "an outline holds its sherds and what's between them, and nothing beyond" (places: Places) {
  points = points_at(places)
  outline = Outline.around(points, 0.01)
  for a in points {
    for b in points { expect outline.contains(a.mix(b, 0.3)) }
  }

  for turn in 0..12 {
    heading = vec2((F64(turn) / 2.0).cos(), (F64(turn) / 2.0).sin())
    farthest = points.max_by(point => point.dot(heading)) else panic("there's a point")
    expect not outline.contains(farthest + heading * 0.02)
  }
}

test "the border that's drawn is the edge of what the outline contains" (places: Places) {
  outline = Outline.around(points_at(places), 0.5)
  for (from, to) in sides_of(outline.border()) {
    // Rounding can leave a side too short to have a direction.
    if (to - from).length() < 1e-9 { continue }
    nudge = (from - to).perpendicular().normalize_or_zero() * 0.001
    expect outline.contains(from.mix(to, 0.5) - nudge)
    expect not outline.contains(from.mix(to, 0.5) + nudge)
  }
}
