// Finds the sherds that don't fit the rest of their workshop, such as mislabeled or mistyped ones.
part proofs/strays

import math
import ./matrix { Vector }
import ./reading { Reading }
import ./spread { Spread }
import ./survey { Sample }

// With fewer sherds than this, the check would start from too few to measure.
pub const min_sherds = 4

// The share of a workshop's own sherds that should be kept.
const coverage = 0.99

// Distances from the medians that differ by less than this may differ only by rounding.
const rounding = 1e-9

// Its distance, and the limit that this is beyond, come from its workshop's kept sherds.
pub data Stray { sample: Sample, distance: F64, limit: F64 }

// One workshop's sherds after the check, in the order that they came in. `spread` is that of the
// kept ones, or none if they're too few to measure.
pub data Sifted { kept: List<Sample>, spread: Spread?, strays: List<Stray> }

pub fn Sifted.is_checked(self) -> Bool { @kept.size + @strays.size >= min_sherds }

spec fn Sifted.sherds(self) -> [Sample] { @kept + @strays.map(stray => stray.sample) }

// Takes one workshop's sherds, sorted by name.
pub fn sift(sherds: [Sample]) -> Sifted {
  // Each sherd is either kept or a stray, and a workshop that's too small to check keeps them all.
  claim is_permutation(result.sherds(), sherds)
  claim result.is_checked() == (sherds.size >= 4)
  claim if sherds.size < 4 { result.strays.is_empty() }

  // No workshop loses as many as half of its sherds.
  claim result.strays.is_empty() or result.strays.size < result.kept.size

  // A stray is beyond the 99% limit of the sherds that are finally kept.
  claim identical(result.spread, Spread.fit(result.kept.map(sherd => sherd.log_ratios())))
  claim every stray in result.strays {
    result.spread is some(spread)
      and identical(stray.distance, spread.distance(stray.sample.log_ratios()))
      and identical(stray.limit, spread.limit_for(0.99))
      and not (stray.distance <= stray.limit)
  }

  // It's also beyond that limit if readings below a detection limit count as the limit itself.
  claim every stray in result.strays {
    Spread.fit(result.kept.map(sherd => log_ratios_at_limits(sherd))) is some(spread)
      and not (spread.distance(log_ratios_at_limits(stray.sample)) <= stray.limit)
  }

  points = sherds.map(sherd => sherd.log_ratios())
  if sherds.size < min_sherds {
    return Sifted { kept: copy sherds, spread: Spread.fit(points), strays: [] }
  }

  // A stand-in may lie far below a measured reading that's nearly the same, so a sherd can also
  // join by the detection limits themselves.
  at_limits = sherds.map(sherd => log_ratios_at_limits(sherd))
  var is_kept = middle_half(points)
  loop {
    invariant is_kept.size == sherds.size and 2 * is_kept.count(flag => flag) > sherds.size

    kept = positions_of(true, is_kept)
    rest = positions_of(false, is_kept)
    spread = Spread.fit(kept.map(at => points[at])) else panic("at least three are kept")
    spread_at_limits = Spread.fit(kept.map(at => at_limits[at])) else panic("as many are kept")
    limit = spread.limit_for(coverage)
    joining = rest.filter(at => {
      spread.distance(points[at]) <= limit or spread_at_limits.distance(at_limits[at]) <= limit
    })

    if joining.is_empty() {
      strays =
        rest.map(at => Stray { sample: sherds[at], distance: spread.distance(points[at]), limit })
      kept_sherds = kept.map(at => sherds[at])
      proof flags_share_out(sherds, is_kept, sherds.size)
      prove identical(kept_sherds, flagged(sherds, is_kept, true, sherds.size))
      prove identical(
        strays.map(stray => stray.sample),
        flagged(sherds, is_kept, false, sherds.size),
      )
      prove identical(kept_sherds.map(sherd => sherd.log_ratios()), kept.map(at => points[at]))
      prove identical(
        kept_sherds.map(sherd => log_ratios_at_limits(sherd)),
        kept.map(at => at_limits[at]),
      )
      prove every stray in strays {
        not (spread_at_limits.distance(log_ratios_at_limits(stray.sample)) <= stray.limit)
      }

      return Sifted { kept: kept_sherds, spread, strays }
    }

    for at in joining { is_kept[at] = true }
  }
}

// The sherd's log ratios if each reading below a detection limit were the limit itself.
fn log_ratios_at_limits(sherd: Sample) -> Vector {
  readings = sherd.readings.map(reading => match reading {
    :measured(amount) | :below_limit(amount) => Reading.measured(amount)
  })

  Sample { ..sherd, readings }.log_ratios()
}

fn positions_of(wanted: Bool, flags: [Bool]) -> List<Int> {
  claim result == range_list(0, flags.size).filter(at => flags[at] == wanted)
  claim result.size == flags.count(flag => flag == wanted)

  List.filled_by(flags.size, at => at).filter(at => flags[at] == wanted)
}

// Flags just over half of the points, which are those nearest the medians. Strays can hide each
// other by widening the spread, but a few of them can't move the medians far.
fn middle_half(points: [Vector]) -> List<Bool> {
  claim result.size == points.size and result.count(flag => flag) == points.size / 2 + 1

  medians = List.filled_by(points[0].size, i => matrix.median(points.map(point => point[i])))
  distances = points.map(point => {
    offset = matrix.difference(point, medians)
    math.dot(offset, offset).sqrt()
  })

  // The sort is stable, so of the points that tie for the last places, the first ones get them.
  count = points.size / 2 + 1
  farthest = distances.sorted_by(distance => distance)[count - 1]
  ranked = List.filled_by(points.size, at => at).sorted_by(at => {
    if (distances[at] - farthest).abs() <= rounding { farthest } else { distances[at] }
  })

  var flags = List.filled(points.size, false)
  for rank, at in ranked[..count] {
    invariant every later in ranked[rank..] { not flags[later] }

    flags[at] = true
  }

  flags
}
