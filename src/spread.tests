import random

// A made-up clay. Each element has its own noise, and all of them follow one shared impurity.
data Clay { noise: Vector, impurity: Vector }

fn Clay.draw(edit rng: random.Rng, elements: Int) -> Clay {
  noise = List.filled_by(elements, _ => 0.03 + 0.15 * rng.float())
  Clay { noise, impurity: noise.map(size => size * rng.normal()) }
}

fn Clay.pot(self, edit rng: random.Rng) -> Vector {
  shared = rng.normal()
  centered(List.filled_by(@noise.size, i => @noise[i] * rng.normal() + @impurity[i] * shared))
}

fn centered(logs: [F64]) -> Vector { logs.map(log => log - matrix.average(logs)) }

fn spread_of(points: [Vector]) -> Spread { Spread.fit(points) else panic("there are enough") }

// The share of fresh pots that their own workshop accepts, once `change` is added to one logarithm.
fn accepted_share(elements: Int, sherds: Int, change: F64) -> F64 {
  var rng = random.new(1), accepted = 0
  for _ in 0..100 {
    clay = Clay.draw(edit rng, elements)
    spread = spread_of(List.filled_by(sherds, _ => clay.pot(edit rng)))
    for _ in 0..20 {
      var logs = clay.pot(edit rng)
      logs[rng.below(elements)] += change
      if spread.distance(centered(logs)) <= spread.limit { accepted += 1 }
    }
  }

  F64(accepted) / 2000.0
}

test "a well-sampled workshop accepts about 95 in 100 of its own pots" {
  expect accepted_share(each(3, 6, 12), 40, 0.0).is_near(0.95, 0.02)
}

// With only three sherds, the ceilings turn away a few more, as METHOD.md says.
test "a small workshop accepts about 9 in 10 of its own pots, or more" {
  (sherds, least) = each((3, 0.88), (5, 0.9), (12, 0.9))
  expect accepted_share(each(3, 6, 20), sherds, 0.0) >= least
}

// Some of these elements vary by 50% within the clay, and a few sherds can't show that they vary
// together. So a small workshop can't always tell a tenfold change in one of them from chance.
test "a workshop turns away nearly all pots with ten times as much of one element" {
  (sherds, tolerated) = each((3, 0.03), (5, 0.02), (12, 0.02), (40, 0.001))
  expect accepted_share(each(3, 6, 20), sherds, F64(10.0).ln()) <= tolerated
}

// The logarithms of a pot whose elements are steady to within 5%, apart from the first.
fn glazed_pot(edit rng: random.Rng, elements: Int, wildness: F64) -> Vector {
  List.filled_by(elements, i => (2.0 * rng.float() - 1.0) * if i == 0 { wildness } else { 0.05 })
}

test "however widely one element varies, it hides no difference in the others" (seed: u32) {
  var rng = random.new(seed)
  (elements, wildness) = (3 + rng.below(10), each(1.0, 3.0, 30.0, 700.0))
  sherds =
    List.filled_by(3 + rng.below(30), _ => centered(glazed_pot(edit rng, elements, wildness)))
  spread = spread_of(sherds)

  // This pot has twice as much of one steady element, and half as much of another.
  var logs = glazed_pot(edit rng, elements, wildness)
  logs[1] += F64(2.0).ln()
  logs[2] -= F64(2.0).ln()
  expect spread.distance(centered(logs)) > spread.limit
}

test "a workshop with one widely varying element still accepts 9 in 10 of its own pots" {
  (elements, sherds) = (each(3, 6, 20), each(3, 5, 12))
  var rng = random.new(1), accepted = 0
  for _ in 0..500 {
    pots = List.filled_by(sherds + 1, _ => centered(glazed_pot(edit rng, elements, 3.0)))
    spread = spread_of(pots[1..])
    if spread.distance(pots[0]) <= spread.limit { accepted += 1 }
  }

  expect accepted >= 450
}

test "a distance is counted in the workshop's own standard deviations" {
  // Along (1, -1, 0) the variance is 8/7, and along (1, 1, -2) it's 24/7.
  corners: Matrix = [[1.0, -1.0, 0.0], [-1.0, 1.0, 0.0], [1.0, 1.0, -2.0], [-1.0, -1.0, 2.0]]
  spread = spread_of(corners + corners)
  expect spread.distance([0.0, 0.0, 0.0]) == 0.0
  expect spread.distance([2.0, -2.0, 0.0]).is_near(F64(8.0 / (8.0 / 7.0 + 1e-4)).sqrt(), 1e-9)
  expect spread.distance([1.0, 1.0, -2.0]).is_near(F64(6.0 / (24.0 / 7.0 + 1e-4)).sqrt(), 1e-9)

  // F(2, 6) is 5.1433 at 95%, and 10.9248 at 99%.
  expect spread.limit.is_near(F64(5.1433 * 14.0 / 6.0 * 9.0 / 8.0).sqrt(), 1e-4)
  expect spread.limit_for(0.99).is_near(F64(10.9248 * 14.0 / 6.0 * 9.0 / 8.0).sqrt(), 1e-4)
}

test "the order of the elements doesn't change a distance" (seed: u32) {
  var rng = random.new(seed)
  clay = Clay.draw(edit rng, 5)
  sherds = List.filled_by(4, _ => clay.pot(edit rng))
  fragment = clay.pot(edit rng)
  mirrored = spread_of(sherds.map(sherd => sherd.reversed())).distance(fragment.reversed())
  expect spread_of(sherds).distance(fragment).is_near(mirrored, 1e-9)
}

test "identical sherds accept only what's within a few percent of them" {
  spread = spread_of(List.filled_by(3, _ => centered([1.0, 2.0, 3.0])))
  expect spread.distance(centered([1.01, 2.0, 3.0])) < spread.limit
  expect spread.distance(centered([1.2, 2.0, 3.0])) > spread.limit
}

fn with_more(point: [F64], element: Int, change: F64) -> Vector {
  var logs = copy point
  logs[element] += change
  centered(logs)
}

// The distance has just one dip as an element changes, so this closes in on it by thirds.
fn lowest_by_search(spread: Spread, point: [F64], element: Int) -> F64 {
  var low = -100.0, high = 100.0
  for _ in 0..100 {
    (left, right) = (low + (high - low) / 3.0, high - (high - low) / 3.0)
    is_left_lower = spread.distance(with_more(point, element, left))
      < spread.distance(with_more(point, element, right))
    if is_left_lower { high = right } else { low = left }
  }

  spread.distance(with_more(point, element, low))
}

test "what remains is the lowest distance that a search over that element finds" (seed: u32) {
  var rng = random.new(seed)
  elements = 3 + rng.below(6)
  clay = Clay.draw(edit rng, elements)
  spread = spread_of(List.filled_by(3 + rng.below(30), _ => clay.pot(edit rng)))
  point = with_more(clay.pot(edit rng), rng.below(elements), 3.0 * rng.normal())
  remaining = spread.remaining_distances(point, spread.element_directions())
  expect remaining.size == elements
  for element, distance in remaining {
    expect distance.is_near(lowest_by_search(spread, point, element), 1e-9)
  }
}

test "nothing remains of even the wildest slip in one element" {
  center = centered([1.0, 2.0, 3.0, 4.0])
  spread = spread_of([center, center, center])
  element = each(0..4)
  point = with_more(center, element, each(-700.0, 0.0, 700.0))
  expect spread.remaining_distances(point, spread.element_directions())[element] < 1e-10
}

expect Spread.fit([[1.0, -1.0, 0.0], [-1.0, 1.0, 0.0]]) is none
