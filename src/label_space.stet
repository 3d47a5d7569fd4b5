// Finds room on the plot for labels, so that they cover neither the symbols nor one another.
import math { tau }
import vectors { vec2 }
import ./frame { Pixel }

// Space is tracked in squares of this many pixels, so a search costs the same on a crowded plot.
const cell_pixels = 3.0

// How far a label may be from its symbol, in pixels, and in how many directions it's tried.
const gaps = [2.0, 7.0, 14.0, 24.0, 36.0, 52.0, 72.0, 96.0, 128.0, 168.0, 216.0]
const directions = 16

pub data Area { low: Pixel, high: Pixel }

pub fn Area.around(center: Pixel, size: Pixel) -> Area {
  Area { low: center - size / 2.0, high: center + size / 2.0 }
}

pub fn Area.center(self) -> Pixel { @low.mix(@high, 0.5) }

pub fn Area.nearest_to(self, pixel: Pixel) -> Pixel { pixel.max(@low).min(@high) }

fn Area.is_on_plot(self) -> Bool {
  frame.left <= @low.x
    and @high.x <= frame.right
    and frame.top <= @low.y
    and @high.y <= frame.bottom
}

// What a label names: a symbol of this radius, which the label would best sit `heading` from.
pub data Target { center: Pixel, radius: F64, heading: Pixel }

// No label may cover either kind, but the line that ties a label to its symbol may cross a light
// one.
pub type Obstacle = light | solid

pub type LabelSpace { cells: Map<(Int, Int), Obstacle> }

pub fn LabelSpace.new() -> LabelSpace { LabelSpace { cells: Map() } }

fn cell_of(position: F64) -> Int {
  (position / cell_pixels).floor().to_int() else panic("it's on the page")
}

fn pixels_along(from: Pixel, to: Pixel) -> List<Pixel> {
  steps = cell_of((to - from).length()) + 1
  List.filled_by(steps + 1, step => from.mix(to, F64(step) / F64(steps)))
}

pub fn LabelSpace.reserve(edit self, area: Area, obstacle: Obstacle) {
  for row in cell_of(area.low.y)..=cell_of(area.high.y) {
    for column in cell_of(area.low.x)..=cell_of(area.high.x) {
      if @cells.get((row, column)) != :solid { @cells[(row, column)] = obstacle }
    }
  }
}

pub fn LabelSpace.reserve_line(edit self, from: Pixel, to: Pixel) {
  for pixel in pixels_along(from, to) { @reserve(Area { low: pixel, high: pixel }, :light) }
}

// A tie that ran through another label or fragment would seem to belong to that one.
fn LabelSpace.can_tie(self, target: Target, area: Area) -> Bool {
  pixels_along(target.center, area.nearest_to(target.center)).all(pixel => {
    is_on_target = (pixel - target.center).max_abs_component() <= target.radius + cell_pixels
    is_on_target or @cells.get((cell_of(pixel.y), cell_of(pixel.x))) != :solid
  })
}

fn LabelSpace.is_free(self, area: Area) -> Bool {
  if not area.is_on_plot() { return false }
  for row in cell_of(area.low.y)..=cell_of(area.high.y) {
    for column in cell_of(area.low.x)..=cell_of(area.high.x) {
      if @cells.has((row, column)) { return false }
    }
  }

  true
}

// Reserves and returns the nearest free area of this size, or returns none if there's none near.
pub fn LabelSpace.find_room(edit self, target: Target, size: Pixel) -> Area? {
  best_angle = target.heading.y.atan2(target.heading.x)
  for gap in gaps {
    for attempt in 0..directions {
      // This swings ever wider, to one side and then the other.
      turns = if attempt % 2 == 0 { attempt / 2 } else { -(attempt + 1) / 2 }
      angle = best_angle + tau * F64(turns) / F64(directions)
      area = beside(target.center, vec2(angle.cos(), angle.sin()), target.radius + gap, size)
      if @is_free(area) and @can_tie(target, area) {
        @reserve(area, :solid)
        return area
      }
    }
  }

  none
}

// The area whose nearest side or corner is `distance` from `center`.
fn beside(center: Pixel, heading: Pixel, distance: F64, size: Pixel) -> Area {
  outward = heading / heading.max_abs_component()
  Area.around(center + heading * distance + outward * size / 2.0, size)
}
