import csv
import ./generated { Line, Pick, file_of, sample_name }
import ./samples { study_of, valley }

test "the distances from Red Quarry are shown to rest on its substituted Cs" {
  rows = csv.rows(render(study_of(valley)), ',')
  expect rows[0].last() == "workshop_substituted"
  for row in rows[1..] {
    expect row[6] == if row[1] == "Red Quarry" { "Cs" } else { "" }
  }
}

test "substituted elements are named once each, and apart, even with too few sherds" {
  study = study_of("""
    sample,workshop,Al %,Fe %,Ni ppm,Cs ppm
    B1,Bay,8.1,4.4,80,3.9
    B2,Bay,8.4,4.3,92,4.2
    B3,Bay,7.9,4.6,85,3.6
    R1,Ridge,8.3,6.1,140,<2.3
    R2,Ridge,8.9,5.7,131,<2.3
    R3,Ridge,8.0,6.2,124,2.4
    S1,Shore,9.0,3.0,<30,5.1
    S2,Shore,9.2,3.2,33,<2.3
    jug,,8.3,4.5,84,4.0
    tile,,9.5,3.1,<30,<2.3
    """)
  expect render(study) == """
    fragment,workshop,distance,limit,match,substituted,workshop_substituted
    jug,Bay,0.67,4.73,likely,,
    jug,Ridge,6.03,4.73,no,,Cs ppm
    jug,Shore,,,too few sherds,,Cs ppm|Ni ppm
    tile,Ridge,17.86,4.73,no,Cs ppm|Ni ppm,Cs ppm
    tile,Bay,26.93,4.73,no,Cs ppm|Ni ppm,
    tile,Shore,,,too few sherds,Cs ppm|Ni ppm,Cs ppm|Ni ppm

    """
}

// These are in the order of their names. The file's columns are in the opposite one.
const elements: List<Text> = ["Al %", "Cs ppm", "Ni, total", "Zr"]

// Bay's first three sherds are enough to give the plot its axes.
const start = """
  sample,workshop,Zr,"Ni, total",Cs ppm,Al %
  a,Bay,3,1,1,1
  b,Bay,1,3,1,1
  c,Bay,1,1,3,1

  """

fn names_below(lines: [Line]) -> Text {
  below = List.filled_by(4, at => at).filter(at => lines.any(line => line.cells[3 - at] == "<2"))
  below.map(at => elements[at]).join("|")
}

test "each row names just the elements that are substituted in its fragment and its workshop" (
  samples: List<(Pick, [Bool; 4])>,
) {
  lines = samples.map(((pick, flags)) => Line {
    workshop: pick.among(["Bay", "Cove", "Ridge", ""]),
    cells: flags.map(is_below => if is_below { "<2" } else { "2" }),
  })

  names = List.filled_by(lines.size, position => sample_name(position))
  study = study_of(file_of(start, lines))
  rows = csv.rows(render(study), ',')
  expect rows.size == 1 + lines.count(line => line.workshop == "") * study.atlas.workshops.size
  for row in rows[1..] {
    fragment = lines[names.find(row[0]) else panic("the file has that name")]
    sherds = lines.filter(line => line.workshop == row[1])
    expect row[5..] == [names_below([fragment]), names_below(sherds)]
  }
}
