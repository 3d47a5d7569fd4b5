// The odd element of each fragment, for every workshop that it doesn't match, as CSV.
import csv
import ./finding { Comparison, Finding }
import ./profile { Profile }
import ./study { Study }

const header: List<Text> = [
  "fragment", "workshop", "distance", "limit", "element", "reading", "lowest", "highest",
  "remaining",
]

pub fn render(study: Study) -> Text {
  profiles = study.atlas.workshops.map(workshop => Profile.of(workshop))
  var writer = csv.Writer.for_people(',', line_ending: :lf)
  writer.write_row(header)
  for finding in study.findings {
    for row in rows_for(study, finding, profiles) { writer.write_row(row) }
  }

  writer.take_text()
}

fn rows_for(study: Study, finding: Finding, profiles: [Profile?]) -> List<List<Text>> {
  finding.comparisons
    .filter(comparison => comparison.verdict is not :likely)
    .map(comparison => row_for(study, finding, comparison, profiles))
}

fn row_for(
  study: Study,
  finding: Finding,
  comparison: Comparison,
  profiles: [Profile?],
) -> List<Text> {
  profile = profiles[comparison.workshop] else panic("only measured workshops are compared")
  odd = profile.odd_element(finding.sample)
  [
    finding.sample.name,
    study.atlas.workshops[comparison.workshop].name,
    comparison.distance.to_fixed(2),
    comparison.limit.to_fixed(2),
    study.elements[odd.element],
    odd.reading.written(),
    odd.range.lowest.written(),
    odd.range.highest.written(),
    odd.remaining.to_fixed(2),
  ]
}
