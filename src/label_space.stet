// Finds room on the plot for labels, so that they cover neither the symbols nor one another.
import math { tau }
import vectors { vec2 }
import ./frame { Pixel }

// Space is tracked in squares of this many pixels, so a search costs the same on a crowded plot.
const cell_pixels = 3.0

// How far a label may be from its symbol, in pixels, and in how many directions it's tried.
const gaps = [2.0, 7.0, 14.0, 24.0, 36.0, 52.0, 72.0, 96.0, 128.0]
const directions = 16

pub data Area { low: Pixel, high: Pixel }

pub fn Area.around(center: Pixel, size: Pixel) -> Area {
  Area { low: center - size / 2.0, high: center + size / 2.0 }
}

pub fn Area.center(self) -> Pixel { @low.mix(@high, 0.5) }

pub fn Area.nearest_to(self, pixel: Pixel) -> Pixel { pixel.max(@low).min(@high) }

fn Area.is_on_plot(self) -> Bool {
  frame.left <= @low.x
    and @high.x <= frame.right
    and frame.top <= @low.y
    and @high.y <= frame.bottom
}

// What a label names: a symbol of this radius, which the label would best sit `heading` from.
pub data Target { center: Pixel, radius: F64, heading: Pixel }

pub type LabelSpace { taken_cells: Set<(Int, Int)> }

pub fn LabelSpace.new() -> LabelSpace { LabelSpace { taken_cells: Set() } }

fn cell_of(position: F64) -> Int {
  (position / cell_pixels).floor().to_int() else panic("it's on the page")
}

pub fn LabelSpace.reserve(edit self, area: Area) {
  for row in cell_of(area.low.y)..=cell_of(area.high.y) {
    for column in cell_of(area.low.x)..=cell_of(area.high.x) { _ = @taken_cells.add((row, column)) }
  }
}

pub fn LabelSpace.reserve_line(edit self, from: Pixel, to: Pixel) {
  steps = cell_of((to - from).length()) + 1
  for step in 0..=steps {
    pixel = from.mix(to, F64(step) / F64(steps))
    @reserve(Area { low: pixel, high: pixel })
  }
}

fn LabelSpace.is_free(self, area: Area) -> Bool {
  if not area.is_on_plot() { return false }
  for row in cell_of(area.low.y)..=cell_of(area.high.y) {
    for column in cell_of(area.low.x)..=cell_of(area.high.x) {
      if @taken_cells.has((row, column)) { return false }
    }
  }

  true
}

// Reserves and returns the nearest free area of this size, or returns none if there's none near.
pub fn LabelSpace.find_room(edit self, target: Target, size: Pixel) -> Area? {
  best_angle = target.heading.y.atan2(target.heading.x)
  for gap in gaps {
    for attempt in 0..directions {
      // This swings ever wider, to one side and then the other.
      turns = if attempt % 2 == 0 { attempt / 2 } else { -(attempt + 1) / 2 }
      angle = best_angle + tau * F64(turns) / F64(directions)
      area = beside(target.center, vec2(angle.cos(), angle.sin()), target.radius + gap, size)
      if @is_free(area) {
        @reserve(area)
        return area
      }
    }
  }

  none
}

// The area whose nearest side or corner is `distance` from `center`.
fn beside(center: Pixel, heading: Pixel, distance: F64, size: Pixel) -> Area {
  outward = heading / heading.max_abs_component()
  Area.around(center + heading * distance + outward * size / 2.0, size)
}
