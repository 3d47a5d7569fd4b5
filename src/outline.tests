import random

// With so few places, points often coincide or line up.
type Coordinate = Int where 0 <= it <= 4
type Places = List<(Coordinate, Coordinate)> where it.size > 0

fn points_at(places: [(Coordinate, Coordinate)]) -> List<Point> {
  places.map(((x, y)) => vec2(F64(x), F64(y)))
}

test "a square keeps only its corners, and its margin is rounded" {
  outline = Outline.around(points_at([(4, 4), (2, 2), (0, 0), (2, 0), (0, 4), (4, 0)]), 1.0)
  expect outline.corners == points_at([(0, 0), (4, 0), (4, 4), (0, 4)])
  expect outline.contains(each(vec2(2.0, 2.0), vec2(4.9, 2.0), vec2(4.7, 4.7)))
  expect not outline.contains(each(vec2(5.1, 2.0), vec2(4.8, 4.8), vec2(2.0, -1.1)))
}

test "sherds on a line or at one point still have an outline" {
  outline = Outline.around(points_at([(2, 2), (2, each(2, 3, 4)), (2, 2)]), 0.5)
  expect outline.contains(vec2(2.4, 2.0))
  expect not outline.contains(each(vec2(2.6, 2.0), vec2(2.0, 1.4), vec2(2.0, 9.0)))
}

test "an outline holds its sherds and what's between them, and nothing beyond" (places: Places) {
  points = points_at(places)
  outline = Outline.around(points, 0.01)
  for a in points {
    for b in points { expect outline.contains(a.mix(b, 0.3)) }
  }

  for turn in 0..12 {
    heading = vec2((F64(turn) / 2.0).cos(), (F64(turn) / 2.0).sin())
    farthest = points.max_by(point => point.dot(heading)) else panic("there's a point")
    expect not outline.contains(farthest + heading * 0.02)
  }
}

test "the border that's drawn is the edge of what the outline contains" (places: Places) {
  outline = Outline.around(points_at(places), 0.5)
  for (from, to) in sides_of(outline.border()) {
    // Rounding can leave a side too short to have a direction.
    if (to - from).length() < 1e-9 { continue }
    nudge = (from - to).perpendicular().normalize_or_zero() * 0.001
    expect outline.contains(from.mix(to, 0.5) - nudge)
    expect not outline.contains(from.mix(to, 0.5) + nudge)
  }
}

// A sherd and a diluted copy of it have the same log ratios, apart from rounding.
test "sherds that differ only by rounding leave no hole or dent in an outline" {
  var rng = random.new(1)
  for _ in 0..2000 {
    [a, b, c] = List.filled_by(3, _ => vec2(rng.normal(), rng.normal())) else panic("it has three")
    middle = (a + b + c) / 3.0
    points = [a, b, c, middle].flat_map(point => List.filled_by(3, _ => {
      point + vec2(F64(rng.below(5) - 2), F64(rng.below(5) - 2)) * 1e-16
    }))

    outline = Outline.around(points, 1e-6)
    for edge in [a.mix(b, 0.5), b.mix(c, 0.5), c.mix(a, 0.5)] {
      expect outline.contains(edge.mix(middle, 0.5))
    }
  }
}

test "an outline of sherds on a slanting line doesn't reach along the rest of that line" {
  var rng = random.new(1)
  for _ in 0..2000 {
    (from, to) = (vec2(rng.normal(), rng.normal()), vec2(rng.normal(), rng.normal()))
    outline = Outline.around([0.0, 0.3, 0.7, 1.0].map(share => from.mix(to, share)), 1e-6)
    expect not outline.contains(from.mix(to, 3.0)) and not outline.contains(from.mix(to, -2.0))
  }
}
