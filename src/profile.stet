// Finds which element does most to keep a fragment from matching a workshop. This is only a hint,
// and no finding depends on it.
import ./atlas { Workshop }
import ./finding { Comparison, Finding }
import ./matrix { Matrix }
import ./reading { Range, Reading }
import ./spread { Spread }
import ./study { Study }
import ./survey { Sample }

// Distances that differ by no more than this tie.
const tie = 1e-9

// What's worked out once for a workshop. Both lists follow the order of the survey's elements.
pub type Profile { spread: Spread, directions: Matrix, ranges: List<Range> }

spec fn is_profile_of(profile: Profile, workshop: Workshop) -> Bool {
  workshop.territory is some(territory)
    and identical(profile.spread, territory.spread)
    and identical(profile.directions, territory.spread.element_directions())
    and every element, range in profile.ranges {
      identical(range, Range.of(workshop.sherds.map(sherd => sherd.sample.readings[element])))
    }
}

// `element` is a position in the survey's elements. `reading` is the fragment's, `range` is the
// workshop's, and `remaining` is the lowest distance that changing that reading could give.
pub data OddElement { element: Int, reading: Reading, range: Range, remaining: F64 }

// Returns none if the workshop has too few sherds to measure.
pub fn Profile.of(workshop: Workshop) -> Profile? {
  claim (result is none) == (workshop.territory is none)
  claim if result is some(profile) { is_profile_of(profile, workshop) }

  territory = try workshop.territory
  directions = territory.spread.element_directions()
  ranges = List.filled_by(directions.size, element => {
    Range.of(workshop.sherds.map(sherd => sherd.sample.readings[element]))
  })

  Profile { spread: territory.spread, directions, ranges }
}

pub fn Profile.odd_element(self, fragment: Sample) -> OddElement {
  spec choices = @spread.remaining_distances(fragment.log_ratios(), @directions)
  claim identical(result.remaining, choices[result.element])
  claim identical(result.reading, fragment.readings[result.element])
  claim identical(result.range, @ranges[result.element])

  // No other element would bring the distance lower, ties apart, and no earlier one ties.
  claim every other in choices { result.remaining <= other + 0.000000001 }
  claim every earlier in choices[..result.element] {
    any other in choices { earlier > other + 0.000000001 }
  }

  // What remains is never more than the distance.
  claim not (result.remaining > @spread.distance(fragment.log_ratios()))

  remaining = @spread.remaining_distances(fragment.log_ratios(), @directions)
  element = first_of_lowest(remaining)
  OddElement {
    element,
    reading: fragment.readings[element],
    range: @ranges[element],
    remaining: remaining[element],
  }
}

// A study with the profile of each of its workshops, which are too slow to work out for every
// fragment.
pub type ProfiledStudy { pub readonly study: read Study, profiles: List<Profile?> }
  claim @profiles.size == @study.atlas.workshops.size
  claim every index, workshop in @study.atlas.workshops {
    identical(@profiles[index], Profile.of(workshop))
  }

pub fn ProfiledStudy.of(study: Study) -> ProfiledStudy {
  claim identical(result.study, study)

  ProfiledStudy { study, profiles: study.atlas.workshops.map(workshop => Profile.of(workshop)) }
}

// The fragment's odd element for the workshop that it's compared with.
pub fn ProfiledStudy.odd_element(self, finding: Finding, comparison: Comparison) -> OddElement {
  claim Profile.of(@study.atlas.workshops[comparison.workshop]) is some(own)
    and identical(result, own.odd_element(finding.sample))

  profile = @profiles[comparison.workshop] else panic("only measured workshops are compared")
  profile.odd_element(finding.sample)
}

// The elements are sorted by name, so the first of those that tie is the first by name.
fn first_of_lowest(distances: [F64]) -> Int {
  claim 0 <= result < distances.size
  claim every other in distances { distances[result] <= other + tie }
  claim every earlier in distances[..result] {
    any other in distances { earlier > other + tie }
  }

  lowest = distances.min() else panic("there are elements")
  distances.find_where(distance => distance <= lowest + tie) else panic("distances are numbers")
}
