import random
import ./samples { bay, bay_of_three, valley }
import ./survey { Survey }

// Each workshop's strays, with their figures.
fn strays_in(text: Str) -> List<Text> {
  Survey.parse(text).groups
    .flat_map(group => sift(group.sherds).strays)
    .map(stray => "{stray.sample.name} {stray.distance.to_fixed(2)} {stray.limit.to_fixed(2)}")
}

fn names_in(text: Str) -> List<Text> { strays_in(text).map(stray => copy stray.cut(' ').0) }

test "the valley has no strays, until a sherd is put in the wrong workshop" {
  expect names_in(valley) == []
  expect names_in(valley.replace("HB-01,Harbour", "HB-01,Hill Kilns")) == ["HB-01"]
}

test "two strays don't hide each other" {
  rows = "B5,Bay,8.4,6.1,2.5,135\nB6,Bay,8.7,5.8,2.8,126"
  expect strays_in(bay + rows) == ["B5 9.77 6.38", "B6 7.80 6.38"]
}

test "a sherd that's too far at first is kept once others have joined" {
  expect strays_in(bay + "B6,Bay,8.3,4.4,8.7,82").size == 1
  expect strays_in(bay + "B5,Bay,8.2,4.5,5.1,60\nB6,Bay,8.3,4.4,8.7,82") == []
}

test "four sherds are checked, and three are all kept however they differ" {
  wild = "B4,Bay,9.5,3.1,<2.3,<30"
  expect strays_in(bay_of_three + wild) == ["B4 26.93 6.59"]
  sifted = sift(Survey.parse(bay_of_three.replace("B3,Bay", "B3,") + wild).groups[0].sherds)
  expect sifted.kept.size == 3 and sifted.spread is not none and not sifted.is_checked()
}

type Dilution = Int where 1 <= it <= 1000

// All four are equally far from the medians, but temper changes how their log ratios are rounded.
test "of sherds that tie for the last place, the first by name is kept" (times: [Dilution; 4]) {
  var text = "sample,workshop,Al,Ca,Cs,Fe,K,Mn,Ni,Ti"
  for index, name in ["d", "c", "b", "a"] {
    amounts = List.filled_by(8, i => times[index] * if i == index { 90 } else { 1 })
    text.add("\n{name},Bay,{amounts.map(amount => "{amount}").join(",")}")
  }

  points = Survey.parse(text).groups[0].sherds.map(sherd => sherd.log_ratios())
  expect middle_half(points) == [true, true, true, false]
}

test "identical sherds are all kept" {
  rows = List.filled_by(each(4, 5, 9), i => "\ns{i},Bay,3,<2,1").join("")
  expect names_in("sample,workshop,Al,Ca,Fe" + rows) == []
}

fn draw_sherd(edit rng: random.Rng, name: Str, elements: Int, shift: F64) -> Sample {
  logs = List.filled_by(elements, i => 0.08 * rng.normal() + if i == 0 { shift } else { 0.0 })
  Sample { name, readings: logs.map(log => :measured(log.exp())) }
}

test "no more than a few true sherds in 100 are called strays" {
  (elements, size) = (each(3, 10), each(4, 8, 40))
  var rng = random.new(1), called = 0
  for _ in 0..2000 / size {
    called += sift(
      List.filled_by(size, _ => draw_sherd(edit rng, "true", elements, 0.0))
    ).strays.size
  }

  expect called <= 100
}

// The readings are near 1, so these limits hide about a quarter, a half or three quarters of them.
test "nor are more called strays when a detection limit runs through the workshop's readings" {
  (elements, size, limit) = (each(3, 10), each(4, 8, 40), each(0.95, 1.0, 1.05))
  var rng = random.new(1), called = 0
  for _ in 0..2000 / size {
    var sherds = List.filled_by(size, _ => draw_sherd(edit rng, "true", elements, 0.0))
    for edit sherd in sherds {
      if sherd.readings[0].log_amount() < limit.ln() { sherd.readings[0] = :below_limit(limit) }
    }

    called += sift(sherds).strays.size
  }

  expect called <= 100
}

test "sherds of a very different clay are all found while they're less than half" (seed: u32) {
  size = each(4, 5, 12, 13)
  wrong = (size - 1) / 2
  var rng = random.new(seed)
  sherds = List.filled_by(size, i => {
    if i < wrong {
      draw_sherd(edit rng, "wrong", 6, 5.0)
    } else {
      draw_sherd(edit rng, "true", 6, 0.0)
    }
  })

  expect sift(sherds).kept.all(sherd => sherd.name == "true")
}
