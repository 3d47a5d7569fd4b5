import vectors { vec2 }
import ./survey { Sample }

// How far a fragment is from the plot's middle, where 100 is at the edge.
type Percent = Int where -150 <= it <= 150

test "a fragment is drawn where it lies, or if that's off the plot, pinned in that direction" (
  across: Percent,
  up: Percent,
) {
  view = Frame.around(vec2(-1.0, -1.0), vec2(1.0, 1.0))
  edge = vec2(frame.right - frame.left, frame.bottom - frame.top) / 2.0 / view.scale
  point = vec2(F64(across) * edge.x, F64(up) * edge.y) / 100.01
  at = place(Finding { sample: Sample { name: "f", readings: [] }, point, comparisons: [] }, view)
  expect at.is_pinned == (max(across.abs(), up.abs()) > 100)
  expect frame.left < at.pixel.x < frame.right and frame.top < at.pixel.y < frame.bottom
  heading = (at.pixel - frame.middle()).normalize_or_zero()
  expect (heading - frame.flipped(point).normalize_or_zero()).length() < 1e-9
}
