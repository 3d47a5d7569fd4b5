// These spread 5 each way along (3, -4, 0), 2 along (0, 0, 1) and 1 along (4, 3, 0).
const star: List<Vector> = [
  [3.0, -4.0, 7.0],
  [-3.0, 4.0, 7.0],
  [0.0, 0.0, 9.0],
  [0.0, 0.0, 5.0],
  [0.8, 0.6, 7.0],
  [-0.8, -0.6, 7.0],
]

fn is_at(point: Point, x: F64, y: F64) -> Bool { (point - vec2(x, y)).length() < 1e-9 }

test "the axes follow the two widest spreads, with the heaviest element pointing right or up" {
  axes = Axes.fit(each(star, star.reversed()))
  expect is_at(axes.arrow(0), -0.6, 0.0)
  expect is_at(axes.arrow(1), 0.8, 0.0)
  expect is_at(axes.arrow(2), 0.0, 1.0)
  expect axes.across.share.is_near(25.0 / 30.0, 1e-12)
  expect axes.up.share.is_near(4.0 / 30.0, 1e-12)
}

test "flattening keeps lengths in the plane, and loses what's off it" {
  axes = Axes.fit(star)
  expect is_at(axes.flatten(star[0]), -5.0, 0.0)
  expect is_at(axes.flatten(star[2]), 0.0, 2.0)
  expect is_at(axes.flatten([40.0, 30.0, 7.0]), 0.0, 0.0)
}

test "of two elements that weigh the same, the first points right" {
  axes = Axes.fit([[2.0, -2.0, 0.0], [-2.0, 2.0, 0.0], [0.0, 0.0, 1.0], [0.0, 0.0, -1.0]])
  expect axes.arrow(0).x > 0.0 and axes.arrow(1).x < 0.0
}

test "samples that can't give two axes are refused" {
  expect Axes.fit(star[..each(0..3)]) fails :too_few_sherds
  expect Axes.fit([star[4], star[4], star[4]]) fails :too_alike
  expect Axes.fit([star[0], star[1], star[0]]) fails :too_alike
}
