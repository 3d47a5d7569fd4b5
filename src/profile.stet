// Finds which element does most to keep a fragment from matching a workshop. This is only a hint,
// and no finding depends on it.
import ./atlas { Workshop }
import ./matrix { Matrix }
import ./reading { Range, Reading }
import ./spread { Spread }
import ./survey { Sample }

// Distances that differ by no more than this tie.
const tie = 1e-9

// What's worked out once for a workshop. Both lists follow the order of the survey's elements.
pub type Profile { spread: Spread, directions: Matrix, ranges: List<Range> }

// `element` is a position in the survey's elements. `reading` is the fragment's, `range` is the
// workshop's, and `remaining` is the lowest distance that changing that reading could give.
pub data OddElement { element: Int, reading: Reading, range: Range, remaining: F64 }

// Returns none if the workshop has too few sherds to measure.
pub fn Profile.of(workshop: Workshop) -> Profile? {
  territory = try workshop.territory
  directions = territory.spread.element_directions()
  ranges = List.filled_by(directions.size, element => {
    Range.of(workshop.sherds.map(sherd => sherd.sample.readings[element]))
  })

  Profile { spread: territory.spread, directions, ranges }
}

pub fn Profile.odd_element(self, fragment: Sample) -> OddElement {
  remaining = @spread.remaining_distances(fragment.log_ratios(), @directions)
  element = first_of_lowest(remaining)
  OddElement {
    element,
    reading: fragment.readings[element],
    range: @ranges[element],
    remaining: remaining[element],
  }
}

// The elements are sorted by name, so the first of those that tie is the first by name.
fn first_of_lowest(distances: [F64]) -> Int {
  lowest = distances.min() else panic("there are elements")
  distances.find_where(distance => distance <= lowest + tie) else panic("distances are numbers")
}
