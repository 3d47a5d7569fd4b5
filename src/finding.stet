// What the program concludes about one fragment.
import ./atlas { Atlas, Territory }
import ./axes { Point }
import ./survey { Sample }

// A lookalike is inside the workshop's outline on the plot, but too far from it on all elements.
pub type Verdict = likely | lookalike | apart

// `workshop` is a position in the atlas.
pub data Comparison { workshop: Int, distance: F64, limit: F64, verdict: Verdict }

// There's a comparison for each workshop that has a territory, nearest first.
pub data Finding { sample: Sample, point: Point, comparisons: List<Comparison> }

// The distance as a multiple of the limit, which can be compared between workshops.
pub fn Comparison.remoteness(self) -> F64 { @distance / @limit }

table verdict(is_within_limit: Bool, is_inside_outline: Bool) -> Verdict {
  true  | _     => :likely
  false | true  => :lookalike
  false | false => :apart
}

pub fn Finding.of(sample: Sample, atlas: Atlas) -> Finding {
  ratios = sample.log_ratios()
  point = atlas.axes.flatten(ratios)
  var comparisons = List<Comparison>()
  for index, workshop in atlas.workshops {
    if workshop.territory is some(territory) {
      comparisons.push(compare(ratios, point, index, territory))
    }
  }

  comparisons.sort_by(comparison => comparison.remoteness())
  Finding { sample, point, comparisons }
}

fn compare(ratios: [F64], point: Point, workshop: Int, territory: Territory) -> Comparison {
  distance = territory.spread.distance(ratios)
  limit = territory.spread.limit
  Comparison {
    workshop,
    distance,
    limit,
    verdict: verdict(distance <= limit, territory.outline.contains(point)),
  }
}

// The workshops that got this verdict, nearest first.
pub fn Finding.workshops(self, wanted: Verdict) -> List<Int> {
  @comparisons
    .filter(comparison => comparison.verdict == wanted)
    .map(comparison => comparison.workshop)
}
