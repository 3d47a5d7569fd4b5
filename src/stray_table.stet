// Every stray, and every sherd that couldn't be checked, as CSV.
import csv
import ./screening { Screening }
import ./survey

const header: List<Text> = [
  "sherd", "workshop", "distance", "limit", "status", "likely", "substituted",
  "workshop_substituted",
]

pub fn render(screening: Screening) -> Text {
  var rows = List<List<Text>>()
  for workshop in 0..screening.workshops.size { rows.append(rows_for(screening, workshop)) }
  rows.sort_by(row => row[0][..])

  var writer = csv.Writer.for_people(',', line_ending: :lf)
  writer.write_row(header)
  for row in rows { writer.write_row(row) }
  writer.take_text()
}

fn rows_for(screening: Screening, workshop: Int) -> List<List<Text>> {
  name = screening.names[workshop]
  sifted = screening.workshops[workshop]
  in_kept = substituted_cell(screening, sifted.kept)
  if not sifted.is_checked() {
    return sifted.kept.map(sherd => [
      sherd.name,
      name,
      "",
      "",
      "too few sherds",
      "",
      substituted_cell(screening, [sherd]),
      in_kept,
    ])
  }

  sifted.strays.map(stray => [
    stray.sample.name,
    name,
    stray.distance.to_fixed(2),
    stray.limit.to_fixed(2),
    "stray",
    screening.likely_workshops(stray.sample).map(likely => screening.names[likely]).join("|"),
    substituted_cell(screening, [stray.sample]),
    in_kept,
  ])
}

fn substituted_cell(screening: Screening, samples: [survey.Sample]) -> Text {
  survey.substituted_in(samples, screening.elements).join("|")
}
