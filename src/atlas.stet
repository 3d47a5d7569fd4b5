// All that's learned from the samples of known origin. Fragments are placed on it afterwards.
import ./axes { Axes, Point }
import ./outline { Outline }
import ./spread { Spread }
import ./survey { Group, Sample }

// An outline's margin, as a share of the width or height of all the sherds, whichever is greater.
const margin_share = 0.03

pub data Sherd { sample: Sample, point: Point }

// What a workshop covers on the plot, and what it covers in all the elements.
pub data Territory { outline: Outline, spread: Spread }

// `key` is its group's. A workshop with too few sherds to measure has no territory.
pub data Workshop { name: Text, key: Text, sherds: List<Sherd>, territory: Territory? }

pub fn Workshop.samples(self) -> List<Sample> {
  claim result.size == @sherds.size
  claim every index, sherd in @sherds { identical(result[index], sherd.sample) }

  @sherds.map(sherd => sherd.sample)
}

// `low` and `high` are opposite corners of the smallest box that holds every sherd.
pub type Atlas {
  pub readonly axes: Axes,
  pub readonly workshops: List<Workshop>,
  pub readonly low: Point,
  pub readonly high: Point,
  positions: Map<Text, Int>,
}
  claim every key, position in @positions {
    0 <= position < @workshops.size and @workshops[position].key == key
  }

pub fn Atlas.fit(groups: [Group]) -> Atlas {
  // Each group becomes a workshop, and its sherds are placed on the same axes as the fragments.
  claim if succeeds {
    result.workshops.size == groups.size
      and every index, group in groups { is_placed(result.workshops[index], group, result.axes) }
  }

  // The box holds every sherd.
  claim if succeeds {
    every workshop in result.workshops {
      every sherd in workshop.sherds { not is_outside(sherd.point, result.low, result.high) }
    }
  }

  ratios = groups.flat_map(group => group.sherds.map(sample => sample.log_ratios()))
  axes = Axes.fit(ratios)
  var low = axes.flatten(ratios[0]), high = low
  points = ratios.map(each_ratios => axes.flatten(each_ratios))
  for index, point in points {
    invariant every done in points[..index] { not is_outside(done, low, high) }

    low = low.min(point)
    high = high.max(point)
  }

  margin = margin_share * (high - low).max_abs_component()
  workshops = groups.map(group => place_workshop(group, axes, margin))
  positions = positions_by_key(workshops)
  Atlas { axes, workshops, low, high, positions }
}

fn positions_by_key(workshops: [Workshop]) -> Map<Text, Int> {
  claim every workshop in workshops { result.has(workshop.key) }
  claim every key, position in result {
    0 <= position < workshops.size and workshops[position].key == key
  }

  var positions = Map<Text, Int>()
  for position, workshop in workshops { positions[workshop.key] = position }
  positions
}

// Where the workshop that has this key is in `workshops`.
pub fn Atlas.position_of(self, key: Str) -> Int {
  claim @workshops[result].key == key

  @positions.get(key) else panic("setting strays aside never removes a workshop")
}

spec fn is_outside(point: Point, low: Point, high: Point) -> Bool {
  point.x < low.x or point.x > high.x or point.y < low.y or point.y > high.y
}

spec fn is_placed(workshop: Workshop, group: Group, axes: Axes) -> Bool {
  workshop.name == group.name
    and workshop.key == group.key
    and (workshop.territory is none) == (group.sherds.size < 3)
    and workshop.sherds.size == group.sherds.size
    and every index, sherd in workshop.sherds {
      identical(sherd.sample, group.sherds[index])
        and identical(sherd.point, axes.flatten(sherd.sample.log_ratios()))
    }
}

fn place_workshop(group: Group, axes: Axes, margin: F64) -> Workshop {
  claim is_placed(result, group, axes)

  sherds = group.sherds.map(sample => Sherd { sample, point: axes.flatten(sample.log_ratios()) })
  territory = Spread.fit(group.sherds.map(sample => sample.log_ratios())).map(spread => Territory {
    outline: Outline.around(sherds.map(sherd => sherd.point), margin),
    spread,
  })

  Workshop { name: group.name, key: group.key, sherds, territory }
}
