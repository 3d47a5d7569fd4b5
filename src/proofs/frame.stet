// The lemmas behind the claims in frame.stet, which bound the rounding along each axis.
part of frame

proof fn scaling_keeps_steps(a: F64, b: F64, center: F64, scale: F64) {
  require 0.0 <= scale <= 1e20, a.abs() <= 1e20, b.abs() <= 1e20, center.abs() <= 1e20
  require ((a - center) * scale).abs() <= 1000.0, ((b - center) * scale).abs() <= 1000.0

  claim ((b - center) * scale - (a - center) * scale - (b - a) * scale).abs() <= 1e-9 by {
    cases a - center >= 0.0
    cases b - center >= 0.0
    cases b - a >= 0.0
  }
}

proof fn flipping_reverses_steps(a: F64, b: F64, center: F64, scale: F64) {
  require 0.0 <= scale <= 1e20, a.abs() <= 1e20, b.abs() <= 1e20, center.abs() <= 1e20
  require (-(a - center) * scale).abs() <= 1000.0, (-(b - center) * scale).abs() <= 1000.0

  claim (-(b - center) * scale - -(a - center) * scale + (b - a) * scale).abs() <= 1e-9 by {
    cases a - center >= 0.0
    cases b - center >= 0.0
    cases b - a >= 0.0
  }
}
