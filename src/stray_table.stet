// Every stray, and every sherd that couldn't be checked, as CSV.
import ./csv_table
import ./screening { Screened, Screening }
import ./survey { substituted_in }

const header: List<Text> = [
  "sherd", "workshop", "distance", "limit", "status", "likely", "substituted",
  "workshop_substituted",
]

pub fn render(screening: Screening) -> Text {
  var rows = List<List<Text>>()
  for workshop in screening.workshops { rows.append(rows_for(screening, workshop)) }
  rows.sort_by(row => row[0][..])

  var writer = csv_table.new_writer()
  writer.write_row(header)
  for row in rows { writer.write_row(row) }
  writer.take_text()
}

fn rows_for(screening: Screening, workshop: Screened) -> List<List<Text>> {
  // There's a row for each of the workshop's strays, or if it wasn't checked, for each sherd.
  spec checked = workshop.sifted
  spec listed = if checked.is_checked() {
    checked.strays.map(stray => stray.sample)
  } else {
    checked.kept
  }

  claim result.size == listed.size
  claim every index, row in result {
    row.size == header.size
      and row[0] == listed[index].name
      and row[1] == workshop.name
      and (row[4] == "stray") == checked.is_checked()
      and row[6] == substituted_in([listed[index]], screening.elements).join("|")
      and row[7] == substituted_in(checked.kept, screening.elements).join("|")
  }

  claim if checked.is_checked() {
    every index, stray in checked.strays {
      result[index][2] == stray.distance.to_fixed(2) and result[index][3] == stray.limit.to_fixed(2)
    }
  }

  sifted = workshop.sifted
  in_kept = substituted_in(sifted.kept, screening.elements).join("|")
  if not sifted.is_checked() {
    return sifted.kept.map(sherd => [
      sherd.name,
      workshop.name,
      "",
      "",
      "too few sherds",
      "",
      substituted_in([sherd], screening.elements).join("|"),
      in_kept,
    ])
  }

  sifted.strays.map(stray => [
    stray.sample.name,
    workshop.name,
    stray.distance.to_fixed(2),
    stray.limit.to_fixed(2),
    "stray",
    screening.likely_workshops(stray.sample).join("|"),
    substituted_in([stray.sample], screening.elements).join("|"),
    in_kept,
  ])
}
