// Every fragment's distance from every workshop, as CSV.
import ./csv_table
import ./finding { Finding, Verdict }
import ./study { Study }
import ./survey { substituted_in }

const header: List<Text> = [
  "fragment", "workshop", "distance", "limit", "match", "substituted", "workshop_substituted",
]

table word_for(verdict: Verdict) -> Str {
  :likely    => "likely"
  :lookalike => "lookalike"
  :apart     => "no"
}

// A study with the last cell of each workshop's rows, which is the same for every fragment.
type Distances { study: read Study, last_cells: List<Text> }
  claim @last_cells == workshop_cells(@study)

fn Distances.of(study: Study) -> Distances {
  claim identical(result.study, study)

  Distances { study, last_cells: workshop_cells(study) }
}

fn workshop_cells(study: Study) -> List<Text> {
  study.atlas.workshops.map(
    workshop => substituted_in(workshop.samples(), study.elements).join("|")
  )
}

pub fn render(study: Study) -> Text {
  // This makes csv_table's claims cover the whole study.
  claim result == csv_table.of_findings(header, study.findings, Distances.of(study))

  csv_table.of_findings(header, study.findings, Distances.of(study))
}

Distances is csv_table.FindingRows {
  fn rows_for(self, finding: Finding) -> List<List<Text>> {
    spec workshops = @study.atlas.workshops
    claim result.size
      == finding.comparisons.size + workshops.count(workshop => workshop.territory is none)
    claim every row in result {
      row.size == header.size
        and row[0] == finding.sample.name
        and row[5] == substituted_in([finding.sample], @study.elements).join("|")
    }

    // Each row ends with the substituted elements of the workshop that it names.
    claim every row in result {
      any workshop in workshops {
        row[1] == workshop.name
          and row[6] == substituted_in(workshop.samples(), @study.elements).join("|")
      }
    }

    // The comparisons come first, in their own order.
    claim every rank, comparison in finding.comparisons {
      result[rank][1] == workshops[comparison.workshop].name
        and result[rank][2] == comparison.distance.to_fixed(2)
        and result[rank][3] == comparison.limit.to_fixed(2)
        and (result[rank][4] == "likely") == (comparison.verdict is :likely)
        and (result[rank][4] == "lookalike") == (comparison.verdict is :lookalike)
    }

    claim every row in result[finding.comparisons.size..] { row[4] == "too few sherds" }

    fragment = finding.sample.name
    substituted = substituted_in([finding.sample], @study.elements).join("|")
    var rows = List<List<Text>>()
    for comparison in finding.comparisons {
      rows.push([
        fragment,
        @study.atlas.workshops[comparison.workshop].name,
        comparison.distance.to_fixed(2),
        comparison.limit.to_fixed(2),
        word_for(comparison.verdict),
        substituted,
        @last_cells[comparison.workshop],
      ])
    }

    for index, workshop in @study.atlas.workshops {
      if workshop.territory is none {
        rows.push([
          fragment,
          workshop.name,
          "",
          "",
          "too few sherds",
          substituted,
          @last_cells[index],
        ])
      }
    }

    rows
  }
}
