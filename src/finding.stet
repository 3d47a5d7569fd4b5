// What the program concludes about one fragment.
import ./atlas { Atlas, Territory, Workshop }
import ./axes { Point }
import ./survey { Sample }

// A lookalike is inside the workshop's outline on the plot, but too far from it on all elements.
pub type Verdict = likely | lookalike | apart

// `workshop` is a position in the atlas.
pub data Comparison { workshop: Int, distance: F64, limit: F64, verdict: Verdict }

// There's a comparison for each workshop that has a territory, nearest first.
pub data Finding { sample: Sample, point: Point, comparisons: List<Comparison> }

// The distance as a multiple of the limit, which can be compared between workshops.
pub fn Comparison.remoteness(self) -> F64 { @distance / @limit }

table verdict(is_within_limit: Bool, is_inside_outline: Bool) -> Verdict {
  true  | _     => :likely
  false | true  => :lookalike
  false | false => :apart
}

spec fn is_close(sample: Sample, workshop: Workshop) -> Bool {
  workshop.territory is some(territory)
    and territory.spread.distance(sample.log_ratios()) <= territory.spread.limit
}

spec fn looks_close(point: Point, workshop: Workshop) -> Bool {
  workshop.territory is some(territory) and territory.outline.contains(point)
}

spec fn is_right(
  comparison: Comparison,
  sample: Sample,
  point: Point,
  workshops: [Workshop],
) -> Bool {
  workshop = workshops.get(comparison.workshop) else return false
  territory = workshop.territory else return false
  identical(comparison.distance, territory.spread.distance(sample.log_ratios()))
    and identical(comparison.limit, territory.spread.limit)
    and (comparison.verdict is :likely) == is_close(sample, workshop)
    and (comparison.verdict is :lookalike)
      == (looks_close(point, workshop) and not is_close(sample, workshop))
}

spec fn is_nearer(a: Comparison, b: Comparison) -> Bool {
  a.distance / a.limit < b.distance / b.limit
}

pub fn Finding.of(sample: Sample, atlas: Atlas) -> Finding {
  claim identical(result.sample, sample)
  claim identical(result.point, atlas.axes.flatten(sample.log_ratios()))

  // Each workshop that can be measured is compared once, by its own distance and limit.
  claim every comparison in result.comparisons {
    is_right(comparison, sample, result.point, atlas.workshops)
  }

  claim every index, workshop in atlas.workshops {
    result.comparisons.any(comparison => comparison.workshop == index)
      == (workshop.territory is not none)
  }

  claim result.comparisons.all_distinct(comparison => comparison.workshop)
  claim every rank, later in result.comparisons {
    every earlier in result.comparisons[..rank] { not is_nearer(later, earlier) }
  }

  claim every index, workshop in atlas.workshops {
    result.workshops(:likely).has(index) == is_close(sample, workshop)
  }

  claim every index, workshop in atlas.workshops {
    result.workshops(:lookalike).has(index)
      == (looks_close(result.point, workshop) and not is_close(sample, workshop))
  }

  // Being the nearest workshop is never enough.
  claim if every workshop in atlas.workshops { not is_close(sample, workshop) } {
    result.workshops(:likely).is_empty()
  }

  ratios = sample.log_ratios()
  point = atlas.axes.flatten(ratios)
  var comparisons = List<Comparison>()
  for index, workshop in atlas.workshops {
    invariant every comparison in comparisons {
      is_right(comparison, sample, point, atlas.workshops)
    }

    invariant every comparison in comparisons { comparison.workshop < index }
    invariant comparisons.all_distinct(comparison => comparison.workshop)
    invariant every done in 0..index {
      atlas.workshops[done].territory is none
        or any comparison in comparisons { comparison.workshop == done }
    }

    if workshop.territory is some(territory) {
      comparisons.push(compare(ratios, point, index, territory))
    }
  }

  comparisons.sort_by(comparison => comparison.remoteness())
  Finding { sample, point, comparisons }
}

fn compare(ratios: [F64], point: Point, workshop: Int, territory: Territory) -> Comparison {
  distance = territory.spread.distance(ratios)
  limit = territory.spread.limit
  Comparison {
    workshop,
    distance,
    limit,
    verdict: verdict(distance <= limit, territory.outline.contains(point)),
  }
}

// The workshops that got this verdict, nearest first.
pub fn Finding.workshops(self, wanted: Verdict) -> List<Int> {
  claim every index: Int {
    result.has(index) == any comparison in @comparisons {
      comparison.workshop == index and comparison.verdict == wanted
    }
  }

  @comparisons
    .filter(comparison => comparison.verdict == wanted)
    .map(comparison => comparison.workshop)
}

pub fn Finding.is_lookalike(self) -> Bool { not @workshops(:lookalike).is_empty() }
