import csv
import ./axes { NoAxes }
import ./distances
import ./generated { OddRow, odd_file }
import ./samples { bay, bay_and_ridge, bay_and_ridge_sherds, study_of, valley }

fn lines_of(text: Str) -> List<Text> { render(study_of(text)).lines()[1..].map(line => copy line) }

test "a slipped decimal point leaves little, and a workshop that isn't measured has no rows" {
  added = """
    cup,,8.3,45.0,4.0,84
    lid,,8.5,6.0,2.7,1.2e3
    pot,,8.2,4.5,4.10e-3,83
    Q1,Quay,9.1,3.0,7.5,45
    Q2,Quay,9.3,3.2,8.1,41
    """
  expect lines_of(bay_and_ridge_sherds + added) == [
    "cup,Ridge,28.53,4.58,Fe,45,5.7,6.2,6.76",
    "cup,Bay,33.81,4.58,Fe,45,4.3,4.7,0.14",
    "lid,Ridge,26.86,4.58,Ni,1200,118,140,0.07",
    "lid,Bay,30.92,4.58,Ni,1200,78,92,7.40",
    "pot,Ridge,72.38,4.58,Cs,0.0041,2.4,3,4.56",
    "pot,Bay,95.85,4.58,Cs,0.0041,3.6,4.4,0.09",
  ]
}

test "a tie goes to the first element by name" {
  text = """
    sample,workshop,Ni,Cr,Al,Fe,K
    A1,Ash,100,110,8,4.4,2.1
    A2,Ash,110,100,8,4.4,2.1
    A3,Ash,104,104,8.9,4.1,2.4
    bowl,,210,210,8.3,4.3,2.2
    """
  expect lines_of(text) == ["bowl,Ash,13.29,5.08,Cr,210,100,110,10.21"]
}

test "a fragment that matches every workshop has no rows" {
  expect lines_of(bay + "jug,,8.3,4.5,4.0,84").is_empty()
}

test "a lookalike has a row" {
  expect lines_of(valley).any(line => {
    line.starts_with("F5 amphora toe,Harbour,") and line.ends_with(",Ti,0.738,0.404,0.524,7.75")
  })
}

test "a detection limit is never passed off as a measured reading" {
  text = bay_and_ridge.replace("6.2,2.4", "6.2,<3.50") + "cup,,8.3,4.5,<0.20,84"
  rows = csv.rows(render(study_of(text)), ',').filter(row => row[0] == "cup")
  expect rows.map(row => "{row[1]}: {row[4..8].join(" ")}")
    == ["Ridge: Cs <0.2 <3.5 3", "Bay: Cs <0.2 3.6 4.4"]
}

fn number_in(cell: Str) -> F64 { cell.to_float() else panic("{cell} isn't a number") }

test "with odd readings too, each mismatch has a row, and no more remains than its distance" (
  samples: List<OddRow>,
) {
  study = study_of(odd_file(samples)) catch NoAxes(_) { return }
  rows = csv.rows(render(study), ',')[1..]
  mismatches =
    csv.rows(distances.render(study), ',').filter(row => row[4] == "no" or row[4] == "lookalike")
  expect rows.map(row => copy row[..4]) == mismatches.map(row => copy row[..4])
  for row in rows { expect 0.0 <= number_in(row[8]) <= number_in(row[2]) }
}

test "a stand-in ranks just below a reading that equals it in the file's decimals" {
  (a, b, c, jug, row) = each(
    ("<3", "1.95", "2.2", "20", "jug,Bay,39.25,4.30,Cs,20,<3,2.2,0.23"),
    ("<0.012", "0.0078", "0.007", "0.08", "jug,Bay,39.79,4.30,Cs,0.08,0.007,0.0078,0.23"),
  )
  text = """
    sample,workshop,Al,Fe,Cs
    a,Bay,8.1,4.4,{a}
    b,Bay,8.4,4.3,{b}
    c,Bay,7.9,4.6,{c}
    jug,,8.2,4.4,{jug}
    """
  expect csv.rows(render(study_of(text)), ',')[1..].map(cells => cells.join(",")) == [row]
}
