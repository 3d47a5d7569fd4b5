import ./generated { Line, Pick, file_of }
import ./samples { bay_and_ridge, bay_of_three, one_stray, three_strays }
import ./survey { Survey }

// The rows below the header.
fn rows_of(text: Str) -> List<Text> {
  render(Screening.of(Survey.parse(text))).lines()[1..].map(row => copy row)
}

test "each stray has a row, with the workshops that it would match" {
  expect rows_of(three_strays) == [
    "B5,Bay,9.77,6.38,stray,Ridge,,",
    "B6,Bay,7.80,6.38,stray,Ridge,,",
    "R5,Ridge,27.81,6.38,stray,,,",
  ]
}

test "with no strays there's only the header" {
  expect rows_of(bay_and_ridge + "B5,Bay,8.2,4.5,5.1,60\nB6,Bay,8.3,4.4,8.7,82") == []
}

test "a stray is matched to kept sherds alone, and the nearest workshop comes first" {
  hill = """
    A1,Hill,8.5,6.2,2.2,150
    A2,Hill,8.1,6.4,2.5,146
    A3,Hill,8.6,6.0,2.3,139
    A4,Hill,8.2,5.9,2.5,157
    A5,Hill,8.2,4.5,4.1,83
    """
  expect rows_of(one_stray + hill)
    == ["A5,Hill,16.62,6.38,stray,Bay,,", "B5,Bay,9.77,6.38,stray,Ridge|Hill,,"]
}

test "unchecked sherds are sorted among the strays, and substitutes are named for kept sherds" {
  text = bay_of_three + """
    B4,Bay,9.5,3.1,<2.3,<30
    R1,Ridge,8.3,6.1,<2.3,140
    R2,Ridge,8.9,5.7,2.4,131
    R3,Ridge,8.0,6.2,2.4,124
    A1,Shore,9.0,3.0,5.1,<30
    """
  expect rows_of(text) == [
    "A1,Shore,,,too few sherds,,Ni,Ni",
    "B4,Bay,26.93,6.59,stray,,Cs|Ni,",
    "R1,Ridge,,,too few sherds,,Cs,Cs",
    "R2,Ridge,,,too few sherds,,,Cs",
    "R3,Ridge,,,too few sherds,,,Cs",
  ]
}

test "a stray can match a workshop of three, which is too small to check" {
  expect rows_of(one_stray.replace("R4,Ridge", "R4,"))[0] == "B5,Bay,9.77,6.38,stray,Ridge,,"
}

type Amount = Int where 1 <= it <= 200

test "no fragment or other workshop changes which of Bay's sherds are strays" (
  others: List<(Pick, [Amount; 4])>,
) {
  lines = others.map(((pick, amounts)) => Line {
    workshop: pick.among(["Ridge", "Cove", ""]),
    cells: amounts.map(amount => "{amount}"),
  })

  text = file_of(three_strays, lines)
  expect rows_of(text).filter(row => row.starts_with("B")).map(row => row.cut_text(",stray,").0)
    == ["B5,Bay,9.77,6.38", "B6,Bay,7.80,6.38"]
}
