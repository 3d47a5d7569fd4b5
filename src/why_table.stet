// The odd element of each fragment, for every workshop that it doesn't match, as CSV.
import ./csv_table
import ./finding { Comparison, Finding }
import ./profile { Profile, ProfiledStudy }
import ./study { Study }

const header: List<Text> = [
  "fragment", "workshop", "distance", "limit", "element", "reading", "lowest", "highest",
  "remaining",
]

type Why { profiled: ProfiledStudy }

fn Why.of(study: Study) -> Why {
  claim identical(result.profiled.study, study)

  Why { profiled: ProfiledStudy.of(study) }
}

pub fn render(study: Study) -> Text {
  // This makes csv_table's claims cover the whole study.
  claim result == csv_table.of_findings(header, study.findings, Why.of(study))

  csv_table.of_findings(header, study.findings, Why.of(study))
}

Why is csv_table.FindingRows {
  fn rows_for(self, finding: Finding) -> List<List<Text>> {
    // Each comparison that isn't a match has a row, however little remains, and no other has.
    spec mismatches =
      finding.comparisons.filter(comparison => comparison.verdict is :apart | :lookalike)
    claim result.size == mismatches.size
    claim every rank, comparison in mismatches {
      result[rank] == row_for(@profiled, finding, comparison)
    }

    finding.comparisons
      .filter(comparison => comparison.verdict is not :likely)
      .map(comparison => row_for(@profiled, finding, comparison))
  }
}

fn row_for(profiled: ProfiledStudy, finding: Finding, comparison: Comparison) -> List<Text> {
  spec workshop = profiled.study.atlas.workshops[comparison.workshop]
  claim result.size == header.size
    and result[0] == finding.sample.name
    and result[1] == workshop.name
    and result[2] == comparison.distance.to_fixed(2)
    and result[3] == comparison.limit.to_fixed(2)

  // The rest is about this fragment and the workshop that the row names.
  claim Profile.of(workshop) is some(own) and {
    expected = own.odd_element(finding.sample)
    result[4] == profiled.study.elements[expected.element]
      and result[5] == finding.sample.readings[expected.element].written()
      and result[6] == expected.range.lowest.written()
      and result[7] == expected.range.highest.written()
      and result[8] == expected.remaining.to_fixed(2)
  }

  study = profiled.study
  odd = profiled.odd_element(finding, comparison)
  [
    finding.sample.name,
    study.atlas.workshops[comparison.workshop].name,
    comparison.distance.to_fixed(2),
    comparison.limit.to_fixed(2),
    study.elements[odd.element],
    odd.reading.written(),
    odd.range.lowest.written(),
    odd.range.highest.written(),
    odd.remaining.to_fixed(2),
  ]
}
