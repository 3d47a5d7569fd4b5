// The order of a file's rows and columns must not show in anything that the program makes, even
// where a tie leaves a choice.
import random
import ./axes { NoAxes }
import ./distances
import ./generated { Line, Pick, file_of }
import ./picture
import ./samples { study_of, three_strays, valley }
import ./screening { Screening }
import ./stray_table
import ./study { Study }
import ./survey { Survey }
import ./why_table

// The table of strays, and then what's shown of the study, or the reason why there's no study.
// That comes with the strays counted, and again with them set aside.
fn outputs_of(text: Str) -> List<Text> {
  strays = stray_table.render(Screening.of(Survey.parse(text)))
  study = study_of(text) catch NoAxes(reason) { return [strays, reason.message] }
  outputs = [strays] + shown(study)
  aside = Study.setting_aside(text) catch NoAxes(reason) { return outputs + [reason.message] }
  outputs + shown(aside)
}

fn shown(study: Study) -> List<Text> {
  [picture.render(study), distances.render(study), why_table.render(study)]
}

// Shuffles the samples' rows and the elements' columns.
fn shuffled(text: Str, seed: u32) -> Text {
  var rng = random.new(seed), rows = text.lines().map(row => row.split(',').list())
  var columns = List.filled_by(rows[0].size, i => i)
  rng.shuffle(edit rows[1..])
  rng.shuffle(edit columns[2..])
  rows.map(row => columns.map(column => row[column]).join(",")).join("\n")
}

// The sherds vary equally in every direction, so any two at right angles would do as axes.
const tied_axes = """
  sample,workshop,Al,Ca,Fe
  a,Bay,3,1,1
  b,Bay,1,3,1
  c,Bay,1,1,3
  f,,2,1,<1
  """

// Al and Ca weigh the same on the first axis, and pull opposite ways.
const tied_loadings = """
  sample,workshop,Ca,Al,Fe
  a,Bay,7,1,3
  b,Bay,1,7,3
  c,Bay,2,2,3
  d,Bay,2,2,5
  f,,1,5,3
  """

// Two workshops have the same sherds, and each is spelled in several ways. Two fragments are alike.
const twins = """
  sample,workshop,Al,Ca,Fe
  a1,bay,1,2,3
  a2,BAY,3,1,2
  a3,Bay,1,1,<1
  a4,Bay,1,1,<1
  B1,COVE,1,2,3
  b1,cove,3,1,2
  b2,Cove,1,1,<1
  b3,cove,1,1,<1
  f,,2,2,2
  F,?,2,2,2
  """

test "reordering the rows and the elements' columns changes nothing" (seed: u32) {
  text = each(valley, tied_axes, tied_loadings, twins, three_strays)
  outputs = outputs_of(text)
  expect outputs.size == 7 and outputs_of(shuffled(text, seed)) == outputs
}

test "axes that tie are still at right angles, and keep the distances between sherds" {
  atlas = study_of(tied_axes).atlas
  expect atlas.axes.across.share.is_near(0.5, 1e-12) and atlas.axes.up.share.is_near(0.5, 1e-12)
  sherds = atlas.workshops[0].sherds
  from = each(0..3)
  side = sherds[from].point - sherds[(from + 1) % 3].point
  expect side.length().is_near(F64(3.0).ln() * F64(2.0).sqrt(), 1e-12)
}

// Sherds are taken in the order of their names, so new names change the rounding.
test "of two elements that tie, the first by name points right, however the sherds are named" (
  seed: u32,
) {
  var rows = shuffled(tied_loadings, seed).lines().map(row => copy row)
  for number in 1..rows.size { rows[number] = "{number}{rows[number]}" }
  axes = study_of(rows.join("\n")).atlas.axes
  half = F64(0.5).sqrt()
  expect axes.arrow(0).x.is_near(half, 1e-12) and axes.arrow(1).x.is_near(-half, 1e-12)
}

test "a workshop is spelled as its first sherd by name spells it, and a tie goes by its name" {
  rows = distances.render(study_of(twins))
    .lines()[1..]
    .map(row => row.split(',').list().map(cell => copy cell))
  expect rows.map(row => "{row[0]} {row[1]}") == ["F bay", "F COVE", "f bay", "f COVE"]
  expect rows.all(row => row[2..] == rows[0][2..])
}

// With so few choices, samples often coincide, and axes, loadings and distances often tie.
table Cell | text: Str {
  one      | "1"
  two      | "2"
  four     | "4"
  below    | "<2"
}

test "reordering a survey that's full of ties changes nothing" (
  rows: List<(Pick, [Cell; 3])>,
  seed: u32,
) {
  lines = rows.map(((pick, cells)) => Line {
    workshop: pick.among(["Bay", "BAY", "cove", "Cove", "", "Unknown"]),
    cells: cells.map(cell => cell.text),
  })

  text = file_of("sample,workshop,Fe,Al,al\n", lines)
  expect outputs_of(shuffled(text, seed)) == outputs_of(text)
}
