// Where the plot is on the page, and how a point on the axes becomes a pixel.
part proofs/frame

import vectors { Vec2, vec2 }
import ./axes { Point }

// The plot's edges, in pixels.
pub const left = 72.0
pub const right = 972.0
pub const top = 84.0
pub const bottom = 724.0

// The room around the sherds, as a share of their width or height, whichever is greater. It's more
// than an outline's margin, so every outline is drawn whole.
const padding_share = 0.12

const min_tick_pixels = 56.0

// Its y runs down the page, where a Point's runs up.
pub type Pixel = Vec2<F64>

// Both axes share the one `scale`, in pixels for each unit of log ratio.
pub type Frame { center: Point, pub readonly scale: F64 }

pub fn middle() -> Pixel { vec2((left + right) / 2.0, (top + bottom) / 2.0) }

// Returns the closest view of the box that has these corners.
pub fn Frame.around(low: Point, high: Point) -> Frame {
  size = high - low
  padding = 2.0 * padding_share * size.max_abs_component()
  Frame {
    center: low.mix(high, 0.5),
    scale: min((right - left) / (size.x + padding), (bottom - top) / (size.y + padding)),
  }
}

pub fn Frame.pixel(self, point: Point) -> Pixel {
  claim identical(result.x, middle().x + (point.x - @center.x) * @scale)
  claim identical(result.y, middle().y + -(point.y - @center.y) * @scale)

  middle() + flipped(point - @center) * @scale
}

// Between any two points on the plot, a unit across and a unit up are both `scale` pixels long.
pub proof fn both_axes_have_one_scale(view: Frame, a: Point, b: Point) {
  require 0.0 <= view.scale <= 1e20, is_moderate(view.center), is_moderate(a), is_moderate(b)
  require is_on_plot(view.pixel(a)), is_on_plot(view.pixel(b))

  spec step = view.pixel(b) - view.pixel(a)
  claim (step.x - (b.x - a.x) * view.scale).abs() <= 1e-6
  claim (step.y + (b.y - a.y) * view.scale).abs() <= 1e-6

  scaling_keeps_steps(a.x, b.x, view.center.x, view.scale)
  flipping_reverses_steps(a.y, b.y, view.center.y, view.scale)
}

// No centered log ratio is over 1,500, so this is far more than a sample can reach.
spec fn is_moderate(point: Point) -> Bool { point.x.abs() <= 1e20 and point.y.abs() <= 1e20 }

pub spec fn is_on_plot(pixel: Pixel) -> Bool {
  left <= pixel.x <= right and top <= pixel.y <= bottom
}

pub fn flipped(step: Point) -> Pixel { vec2(step.x, -step.y) }

// How many times `step` can be taken from `start` before it comes within `inset` of an edge.
pub fn steps_to_edge(start: Pixel, step: Pixel, inset: F64) -> F64 {
  room_across = if step.x < 0.0 { start.x - left } else { right - start.x }
  room_down = if step.y < 0.0 { start.y - top } else { bottom - start.y }
  min((room_across - inset) / step.x.abs(), (room_down - inset) / step.y.abs())
}

pub data Tick { label: Text, position: F64 }

// The ticks along the bottom and up the side. They're equally far apart, so the grid is square.
pub fn Frame.ticks(self) -> (List<Tick>, List<Tick>) {
  across = @tick_values(@center.x, right - left)
  up = @tick_values(@center.y, bottom - top)
  (
    across.map(value => Tick { label: tick_label(value), position: @pixel(vec2(value, 0.0)).x }),
    up.map(value => Tick { label: tick_label(value), position: @pixel(vec2(0.0, value)).y }),
  )
}

fn Frame.tick_values(self, center: F64, pixels: F64) -> List<F64> {
  step = round_step(min_tick_pixels / @scale)
  reach = pixels / 2.0 / @scale
  first = ((center - reach) / step).ceil()
  count = (((center + reach) / step).floor() - first + 1.0).to_int() else panic("it's finite")
  List.filled_by(count, i => (first + F64(i)) * step)
}

// The smallest number that's at least `least`, and is 1, 2 or 5 times a power of ten.
fn round_step(least: F64) -> F64 {
  power = F64(10.0).pow(least.log10().floor())
  multiple = [1.0, 2.0, 5.0].first_where(multiple => multiple * power >= least) else 10.0
  multiple * power
}

fn tick_label(value: F64) -> Text { value.round_to(12).without_exponent().replace("-", "−") }
