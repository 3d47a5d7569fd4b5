// Finds the sherds that don't fit the rest of their workshop, such as mislabeled or mistyped ones.
import math
import ./matrix { Vector }
import ./spread { Spread }
import ./survey { Sample }

// With fewer sherds than this, the check would start from too few to measure.
pub const min_sherds = 4

// The share of a workshop's own sherds that should be kept.
const coverage = 0.99

// Distances from the medians that differ by less than this may differ only by rounding.
const rounding = 1e-9

// Its distance, and the limit that this is beyond, come from its workshop's kept sherds.
pub data Stray { sample: Sample, distance: F64, limit: F64 }

// One workshop's sherds after the check, in the order that they came in. `spread` is that of the
// kept ones, or none if they're too few to measure.
pub data Sifted { kept: List<Sample>, spread: Spread?, strays: List<Stray> }

pub fn Sifted.is_checked(self) -> Bool { @kept.size + @strays.size >= min_sherds }

// Takes one workshop's sherds, sorted by name.
pub fn sift(sherds: [Sample]) -> Sifted {
  points = sherds.map(sherd => sherd.log_ratios())
  if sherds.size < min_sherds {
    return Sifted { kept: copy sherds, spread: Spread.fit(points), strays: [] }
  }

  var is_kept = middle_half(points)
  loop {
    kept = positions_of(true, is_kept)
    rest = positions_of(false, is_kept)
    spread = Spread.fit(kept.map(at => points[at])) else panic("at least three are kept")
    limit = spread.limit_for(coverage)
    joining = rest.filter(at => spread.distance(points[at]) <= limit)
    if joining.is_empty() {
      strays =
        rest.map(at => Stray { sample: sherds[at], distance: spread.distance(points[at]), limit })
      return Sifted { kept: kept.map(at => sherds[at]), spread, strays }
    }

    for at in joining { is_kept[at] = true }
  }
}

fn positions_of(wanted: Bool, flags: [Bool]) -> List<Int> {
  List.filled_by(flags.size, at => at).filter(at => flags[at] == wanted)
}

// Flags just over half of the points, which are those nearest the medians. Strays can hide each
// other by widening the spread, but a few of them can't move the medians far.
fn middle_half(points: [Vector]) -> List<Bool> {
  medians = List.filled_by(points[0].size, i => matrix.median(points.map(point => point[i])))
  distances = points.map(point => {
    offset = matrix.difference(point, medians)
    math.dot(offset, offset).sqrt()
  })

  // The sort is stable, so of the points that tie for the last places, the first ones get them.
  count = points.size / 2 + 1
  farthest = distances.sorted_by(distance => distance)[count - 1]
  ranked = List.filled_by(points.size, at => at).sorted_by(at => {
    if (distances[at] - farthest).abs() <= rounding { farthest } else { distances[at] }
  })

  var flags = List.filled(points.size, false)
  for at in ranked[..count] { flags[at] = true }
  flags
}
