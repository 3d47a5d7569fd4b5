import ./samples { bare_header }
import ./survey { Survey }

fn problem_with(text: Str) -> Text {
  _ = Survey.parse(text) catch error { return "{error}" }
  "none"
}

test "a spreadsheet's export is read" {
  survey = Survey.parse("\u{feff}Sample,Workshop,Fe,Al,Cs\r\n\"pit 4, rim\",, 1 ,2,3\r\n,,,,\r\n")
  expect survey.fragments.map(fragment => fragment.name) == ["pit 4, rim"]
}

test "a spreadsheet whose first row is empty is read" {
  expect problem_with(",,,,\n" + bare_header + "f,,1,2,3") == "none"
}

test "blank rows change nothing, wherever they are" (places: List<u8>) {
  var lines: List<Text> = ["sample,workshop,Fe,Al,Cs", "a,Bay,1,2,3", "f,,3,2,<1"]
  expected = Survey.parse(lines.join("\n"))
  blank = each("", " ", ",", ",,,,", " ,\t,\"\"")
  for place in places { lines.insert(Int(place) % (lines.size + 1), blank) }
  expect Survey.parse(lines.join("\n")) == expected
  expect problem_with("{blank}\n".repeat(places.size)) == "line 1: there's no header"
}

test "a bad header is refused" {
  expect problem_with("") == "line 1: there's no header"
  expect problem_with(each("sample,workshop,Fe,Al", "sample,Ca,Fe,Al,Cs", "k1,workshop,1,2,3"))
    == "line 1: the header must be sample,workshop and then at least 3 elements"
  expect problem_with("sample,workshop,Fe,,Cs") == "line 1: column 4 has no name"
  expect problem_with("sample,workshop,Fe,Cs,Fe") == "line 1: Fe has two columns"
}

test "a bad row is refused, with its line" {
  expect problem_with(bare_header + "a,,1,2") == "line 2: expected 5 cells, but found 4"
  expect problem_with(bare_header + "a,,1,2,3,5") == "line 2: expected 5 cells, but found 6"
  expect problem_with(bare_header + ",Bay,1,2,3") == "line 2: the sample has no name"
  expect problem_with(bare_header + "a,,1,2,3\n\na,Bay,1,2,3") == "line 4: a is already on line 2"
  expect problem_with(bare_header + "\"a,,1,2,3") == "line 2: a quote isn't closed"
  cell = each("", "0", "-2", "n.d.")
  expect problem_with(bare_header + "a,,1,{cell},3")
    == "line 2: Al is \"{cell}\", not a number above 0 or a limit such as <0.5"
}
