// The odd element of each fragment, for every workshop that it doesn't match, as CSV.
import csv
import ./finding { Comparison, Finding }
import ./profile { Profile }
import ./study { Study }

const header: List<Text> = [
  "fragment", "workshop", "distance", "limit", "element", "reading", "lowest", "highest",
  "remaining",
]

pub fn render(study: Study) -> Text {
  // Just these rows are written, in this order.
  spec table = [header]
    + study.findings.flat_map(finding => rows_for(study, finding, profile.all_in(study.atlas)))
  claim before csv.Writer.write_row(_, cells) {
    table.get(csv.Writer.write_row.calls.size) == cells
  }

  claim csv.Writer.write_row.calls.size == table.size

  profiles = profile.all_in(study.atlas)
  var writer = csv.Writer.for_people(',', line_ending: :lf)
  writer.write_row(header)
  for index, finding in study.findings {
    invariant csv.Writer.write_row.calls.size
      == 1 + study.findings[..index].flat_map(done => rows_for(study, done, profiles)).size

    spec start = 1 + study.findings[..index].flat_map(done => rows_for(study, done, profiles)).size
    rows = rows_for(study, finding, profiles)
    for at, row in rows {
      invariant csv.Writer.write_row.calls.size == start + at

      writer.write_row(row)
    }
  }

  writer.take_text()
}

fn rows_for(study: Study, finding: Finding, profiles: [Profile?]) -> List<List<Text>> {
  proved require identical(profiles, profile.all_in(study.atlas))

  // Each comparison that isn't a match has a row, however little remains, and no other has.
  spec mismatches =
    finding.comparisons.filter(comparison => comparison.verdict is :apart | :lookalike)
  claim result.size == mismatches.size
  claim every rank, comparison in mismatches {
    result[rank] == row_for(study, finding, comparison, profiles)
  }

  finding.comparisons
    .filter(comparison => comparison.verdict is not :likely)
    .map(comparison => row_for(study, finding, comparison, profiles))
}

fn row_for(
  study: Study,
  finding: Finding,
  comparison: Comparison,
  profiles: [Profile?],
) -> List<Text> {
  proved require identical(profiles, profile.all_in(study.atlas))

  spec workshop = study.atlas.workshops[comparison.workshop]
  claim result.size == header.size
    and result[0] == finding.sample.name
    and result[1] == workshop.name
    and result[2] == comparison.distance.to_fixed(2)
    and result[3] == comparison.limit.to_fixed(2)

  // The rest is about this fragment and the workshop that the row names.
  claim Profile.of(workshop) is some(own) and {
    expected = own.odd_element(finding.sample)
    result[4] == study.elements[expected.element]
      and result[5] == finding.sample.readings[expected.element].written()
      and result[6] == expected.range.lowest.written()
      and result[7] == expected.range.highest.written()
      and result[8] == expected.remaining.to_fixed(2)
  }

  measured = profiles[comparison.workshop] else panic("only measured workshops are compared")
  odd = measured.odd_element(finding.sample)
  [
    finding.sample.name,
    study.atlas.workshops[comparison.workshop].name,
    comparison.distance.to_fixed(2),
    comparison.limit.to_fixed(2),
    study.elements[odd.element],
    odd.reading.written(),
    odd.range.lowest.written(),
    odd.range.highest.written(),
    odd.remaining.to_fixed(2),
  ]
}
