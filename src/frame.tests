type Side = Int where 1 <= it <= 100_000

test "a step across is as long as a step up, and the box fits" (width: Side, height: Side) {
  low = vec2(-0.0005, -0.0001)
  high = low + vec2(F64(width), F64(height)) / 1000.0
  frame = Frame.around(low, high)
  across = frame.pixel(vec2(1.0, 0.0)) - frame.pixel(vec2(0.0, 0.0))
  up = frame.pixel(vec2(0.0, 1.0)) - frame.pixel(vec2(0.0, 0.0))
  expect across.x > 0.0 and across.y == 0.0 and up.x == 0.0
  expect across.x.is_near(-up.y, 1e-6)
  for corner in [frame.pixel(low), frame.pixel(high)] {
    expect left + 50.0 < corner.x < right - 50.0 and top + 50.0 < corner.y < bottom - 50.0
  }

  (bottom_ticks, side_ticks) = frame.ticks()
  expect (bottom_ticks[1].position - bottom_ticks[0].position).is_near(
    side_ticks[0].position - side_ticks[1].position,
    1e-6,
  )
}

test "ticks are round numbers" {
  (_, up) = Frame.around(vec2(-0.3, -0.3), vec2(0.3, 0.3)).ticks()
  expect up.map(tick => tick.label) == ["−0.3", "−0.2", "−0.1", "0", "0.1", "0.2", "0.3"]
}

expect steps_to_edge(middle(), vec2(10.0, 0.0), 50.0) == 40.0
expect steps_to_edge(middle(), vec2(1.0, -10.0), 20.0) == 30.0
