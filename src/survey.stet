// Sorts the file's samples into the workshops' sherds and the loose fragments.
part proofs/survey

import ./matrix { Vector }
import ./origin { is_empty_or_queried, is_fragment }
import ./reading { Reading }
import ./sheet { Row, Sheet }

// `readings` follows the order of the survey's elements.
pub data Sample { name: Text, readings: List<Reading> }

// The sherds, which are the samples of known origin, from one workshop. `key` is that of their
// rows' origins.
pub data Group { name: Text, key: Text, sherds: List<Sample> }

// Every list is sorted by name, so that no later step can depend on the order of the file's rows or
// columns, even through rounding.
pub data Survey { elements: List<Text>, groups: List<Group>, fragments: List<Sample> }

pub fn Sample.has_substitutes(self) -> Bool {
  claim result == any reading in @readings { reading is :below_limit(_) }

  @readings.any(reading => reading.is_substituted())
}

// The elements that are substituted in any of these samples, in the order of `elements`.
pub fn substituted_in(samples: [Sample], elements: [Text]) -> List<Text> {
  claim every name: Text {
    result.has(name) == any index, element in elements {
      element == name
        and any sample in samples { sample.readings.get(index) is some(:below_limit(_)) }
    }
  }

  // None is named twice.
  claim result.size == range_list(0, elements.size).count(index => {
    any sample in samples { sample.readings.get(index) is some(:below_limit(_)) }
  })

  var names = List<Text>()
  for index, element in elements {
    if samples.any(sample => sample.readings[index].is_substituted()) { names.push(element) }
  }

  names
}

// Centered log ratios: the logarithm of each amount over the geometric mean of them all. Temper
// that dilutes every element alike leaves these unchanged.
pub fn Sample.log_ratios(self) -> Vector {
  logs = @readings.map(reading => reading.log_amount())
  mean = matrix.average(logs)
  logs.map(log => log - mean)
}

pub fn Survey.parse(text: Str) -> Survey {
  claim if succeeds { identical(result, Survey.of(Sheet.parse(text))) }

  // No sherd comes from a line of the file whose workshop cell is empty or has a question mark.
  claim if succeeds {
    every group in result.groups {
      every sherd in group.sherds {
        any origin: Text {
          sheet.has_line(text, sherd.name, origin) and not is_empty_or_queried(origin)
        }
      }
    }
  }

  Survey.of(Sheet.parse(text))
}

pub fn Survey.of(sheet: Sheet) -> Survey {
  claim result.elements == sheet.elements

  // The fragments are just the rows of unknown origin.
  claim is_permutation(
    result.fragments,
    sheet.rows.filter(row => is_fragment(row.origin)).map(row => row.sample),
  )

  // Each other row is in one workshop, once, and a workshop has only the rows that name it.
  spec sherd_rows = sheet.rows.filter(row => not is_fragment(row.origin))
  claim result.groups.all_distinct(group => group.key)
  claim every row in sherd_rows { result.groups.any(group => group.key == row.origin.key) }
  claim every group in result.groups {
    is_permutation(group.sherds, sherds_with(group.key, sherd_rows))
      and sherd_rows.any(row => row.origin.key == group.key and row.origin.cell == group.name)
  }

  // No sherd comes from a row whose workshop cell is empty or has a question mark.
  claim every group in result.groups {
    every sherd in group.sherds {
      any row in sheet.rows {
        row.sample.name == sherd.name and not is_empty_or_queried(row.origin.cell)
      }
    }
  }

  // No fragment turns up among the sherds.
  claim every fragment in result.fragments {
    every group in result.groups {
      every sherd in group.sherds { sherd.name != fragment.name }
    }
  }

  known = by_name(sheet.rows.filter(row => not row.origin.is_unknown()))
  unknown = by_name(sheet.rows.filter(row => row.origin.is_unknown()))
  proof sorting_keeps_origins(sheet, known, unknown)
  Survey {
    elements: sheet.elements,
    groups: group_sherds(known),
    fragments: unknown.map(row => row.sample),
  }
}

// The workshops, from which the whole atlas is worked out, are the same whatever fragments the file
// has, and whatever order its rows are in.
pub proof fn only_known_rows_make_workshops(a: Sheet, b: Sheet) {
  require is_permutation(
    a.rows.filter(row => not row.origin.is_unknown()),
    b.rows.filter(row => not row.origin.is_unknown()),
  )

  claim identical(Survey.of(a).groups, Survey.of(b).groups)

  one_order_by_name(a, b, row => not row.origin.is_unknown())
}

// Every later step is given just the survey, so none of them can tell what order the rows were in.
pub proof fn row_order_is_ignored(a: Sheet, b: Sheet) {
  require a.elements == b.elements, is_permutation(a.rows, b.rows)

  claim identical(Survey.of(a), Survey.of(b))

  permutation_filter(a.rows, b.rows, row => not row.origin.is_unknown())
  permutation_filter(a.rows, b.rows, row => row.origin.is_unknown())
  one_order_by_name(a, b, row => not row.origin.is_unknown())
  one_order_by_name(a, b, row => row.origin.is_unknown())
}

// A workshop's sherds, from which alone its strays are found, come in the same order whatever other
// rows the file has, and whatever order its rows are in.
pub proof fn other_rows_leave_a_workshop_alone(a: Sheet, b: Sheet, in_a: Int, in_b: Int) {
  require 0 <= in_a < Survey.of(a).groups.size, 0 <= in_b < Survey.of(b).groups.size
  require is_permutation(Survey.of(a).groups[in_a].sherds, Survey.of(b).groups[in_b].sherds)

  claim identical(Survey.of(a).groups[in_a].sherds, Survey.of(b).groups[in_b].sherds)

  sherds_go_by_name(a, in_a)
  sherds_go_by_name(b, in_b)
  permutation_sorted(
    Survey.of(a).groups[in_a].sherds,
    Survey.of(b).groups[in_b].sherds,
    (p, q) => p.name < q.name,
  )
}

fn by_name(take rows: List<Row>) -> List<Row> {
  claim is_permutation(result, old rows)

  rows.sorted_by(row => row.sample.name[..])
}

// "Harbour" and "harbour" are one workshop, which is spelled as its first sherd spells it.
fn group_sherds(rows: [Row]) -> List<Group> {
  claim every group in result { identical(group.sherds, sherds_with(group.key, rows)) }
  claim every row in rows { result.any(group => group.key == row.origin.key) }
  claim result.all_distinct(group => group.key)
  claim every group in result {
    rows.any(row => row.origin.key == group.key and row.origin.cell == group.name)
  }

  rows
    .group_by(row => row.origin.key)
    .map((key, members) => Group {
      name: members[0].origin.cell,
      key,
      sherds: members.map(row => row.sample),
    })
    .sorted_by(group => group.key[..])
}

spec fn sherds_with(key: Text, rows: [Row]) -> [Sample] {
  claim every sherd in result {
    any row in rows { identical(row.sample, sherd) and row.origin.key == key }
  }

  claim every row in rows {
    if row.origin.key == key {
      any sherd in result { identical(sherd, row.sample) }
    }
  }

  rows.filter(row => row.origin.key == key).map(row => row.sample)
}
