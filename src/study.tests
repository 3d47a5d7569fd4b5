import ./axes { NoAxes }
import ./finding { Verdict }
import ./generated { Line, Pick, file_of, sample_name }
import ./samples { bare_header, one_stray, row_like, study_of, valley }

type Amount = Int where 1 <= it <= 1_000_000

fn Study.names(self, fragment: Int, verdict: Verdict) -> Text {
  @findings[fragment].workshops(verdict).map(index => @atlas.workshops[index].name).join(", ")
}

test "the valley's fragments are traced to the clays that they were made from" {
  study = study_of(valley)
  expect List.filled_by(8, fragment => study.names(fragment, :likely))
    == ["Harbour", "Hill Kilns", "Red Quarry", "River Bend", "", "", "", ""]
  expect List.filled_by(8, fragment => study.names(fragment, :lookalike))
    == ["", "", "", "", "Harbour", "Hill Kilns", "", ""]
  expect survey.substituted_in([study.findings[2].sample], study.elements) == ["Cs"]
}

test "another fragment changes neither the atlas nor the other findings" (amounts: [Amount; 10]) {
  before = study_of(valley)
  after = study_of(valley + "F9,,{amounts.map(amount => "{amount}").join(",")}")
  expect after.atlas == before.atlas
  expect after.findings[..8] == before.findings
}

test "a fragment with ten times too much or too little of any element stays unassigned" {
  var survey = Survey.parse(valley)
  fragment = each(0..4)
  edit reading = survey.fragments[fragment].readings[each(0..10)]
  reading = :measured(reading.log_amount().exp() * each(0.1, 10.0))
  expect Study.of(survey).names(fragment, :likely) == ""
}

test "an element's unit changes no distance and no place on the plot" {
  var survey = Survey.parse(valley)
  before = Study.of(survey)
  for edit group in survey.groups {
    for edit sherd in group.sherds { percent_to_ppm(edit sherd) }
  }

  for edit fragment in survey.fragments { percent_to_ppm(edit fragment) }
  for index, after in Study.of(survey).findings {
    expect (after.point - before.findings[index].point).length() < 1e-9
    for rank, comparison in before.findings[index].comparisons {
      expect after.comparisons[rank].distance.is_near(comparison.distance, 1e-9)
    }
  }
}

fn percent_to_ppm(edit sample: Sample) {
  sample.readings[0] = :measured(sample.readings[0].log_amount().exp() * 10_000.0)
}

test "a fragment that fits two workshops gets both, nearest first" {
  twins = List.filled_by(9, i => row_like("HB-0{i + 1}", "T{i}", "Twin")).join("")
  study = study_of(valley + twins)
  expect study.names(0, :likely).split_text(", ").sorted() == ["Harbour", "Twin"]
  expect study.findings[0].comparisons.map(comparison => comparison.remoteness()).is_sorted()
}

test "a workshop of two sherds is plotted, but nothing is matched to it" {
  study = study_of(valley + row_like("F7", "A1", "Annex") + row_like("F7", "A2", "Annex"))
  expect study.atlas.workshops[0].sherds.size == 2 and study.atlas.workshops[0].territory is none
  expect study.findings[6].comparisons.size == 4 and study.names(6, :likely) == ""
}

test "fragments that are marked ?? are fragments, and leave the axes alone" {
  expect study_of(valley.replace(",,", ",??,")).findings.size == 8
  expect study_of(valley.replace(",,", ",??,")).atlas == study_of(valley).atlas
}

test "fragments that are marked NULL, or with a guess, get the same answer as with blank cells" {
  cell = each("NULL", "NaN", "none", "Harbour?")
  study = study_of(valley.replace(",,", ",{cell},").replace("F7 tile,{cell},", "F7 tile,,"))
  expect study.findings.size == 8
  expect study == study_of(valley)
}

test "a no-break space in some of a workshop's rows doesn't split it in two" {
  study = study_of(valley.replace("Red Quarry,8", "Red\u{a0}Quarry,8"))
  expect study.findings[2].workshops(:likely).size == 1
  expect study.atlas.workshops.size == 4
}

test "setting a mislabeled sherd aside undoes its false matches" {
  text = valley.replace("HB-01,Harbour", "HB-01,Hill Kilns")
  expect [0, 3].all(fragment => study_of(text).names(fragment, :likely).contains("Hill Kilns"))
  study = Study.setting_aside(text)
  expect [0, 3, 8].map(fragment => study.names(fragment, :likely))
    == ["Harbour", "River Bend", "Harbour"]
}

test "a workshop doesn't keep the spelling of a stray that's set aside" {
  text = one_stray.replace("B5,Bay", "A5,BAY")
  expect study_of(text).atlas.workshops[0].name == "BAY"
  expect Study.setting_aside(text).atlas.workshops[0].name == "Bay"
}

// Most readings are close together, so that the few others make strays.
fn cell_for(amount: u8) -> Text {
  if amount % 16 == 1 { "<900" } else { "{50 + amount % 8}" }
}

test "setting strays aside gives just what blanking their cells does" (
  rows: List<(Pick, [u8; 3])>,
) {
  var lines = rows.map(((pick, amounts)) => Line {
    workshop: pick.among(["Bay", "BAY", "Cove", ""]),
    cells: amounts.map(amount => cell_for(amount)),
  })

  text = file_of(bare_header, lines)
  found = Screening.of(Survey.parse(text)).strays()
  stray_names = found.map(one => one.stray.sample.name)
  for position in 0..lines.size {
    if stray_names.has(sample_name(position)) { lines[position].workshop = "" }
  }

  expected = study_of(file_of(bare_header, lines)) catch NoAxes(_) {
    expect Study.setting_aside(text) fails NoAxes(_)
    return
  }

  study = Study.setting_aside(text)
  expect study.atlas == expected.atlas and study.findings == expected.findings
  expect study.counted_strays.is_empty() and study.set_aside.size == found.size
}
