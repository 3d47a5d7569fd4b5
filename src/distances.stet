// Every fragment's distance from every workshop, as CSV.
import csv
import ./finding { Verdict }
import ./study { Study }

table word_for(verdict: Verdict) -> Str {
  :likely    => "likely"
  :lookalike => "lookalike"
  :apart     => "no"
}

pub fn render(study: Study) -> Text {
  var writer = csv.Writer.for_people(',', line_ending: :lf)
  writer.write_row(["fragment", "workshop", "distance", "limit", "match", "substituted"])
  for finding in study.findings {
    fragment = finding.sample.name
    substituted = study.substituted_elements(finding.sample).join(" ")
    for comparison in finding.comparisons {
      writer.write_row([
        fragment,
        study.atlas.workshops[comparison.workshop].name,
        comparison.distance.to_fixed(2),
        comparison.limit.to_fixed(2),
        word_for(comparison.verdict),
        substituted,
      ])
    }

    for workshop in study.atlas.workshops {
      if workshop.territory is none {
        writer.write_row([fragment, workshop.name, "", "", "too few sherds", substituted])
      }
    }
  }

  writer.take_text()
}
