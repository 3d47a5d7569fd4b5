import ./samples { bay_and_ridge, study_of, valley }

fn odd_one(text: Str, fragment: Str, workshop: Str) -> (Text, OddElement) {
  study = study_of(text)
  finding = study.findings.first_where(one => one.sample.name == fragment) else panic("it's there")
  wanted = study.atlas.workshops.first_where(one => one.name == workshop) else panic("it's there")
  odd = (Profile.of(wanted) else panic("it's measured")).odd_element(finding.sample)
  (study.elements[odd.element], odd)
}

test "the odd element comes with the fragment's reading and the workshop's range" {
  (name, odd) = odd_one(bay_and_ridge, "jug", "Ridge")
  expect name == "Cs" and odd.reading == :measured(4.0)
  expect odd.range == Range { lowest: :measured(2.4), highest: :measured(3.0) }
  expect odd.remaining.is_near(4.61, 0.005)
}

test "a slipped decimal point is found in any element, and what remains is within the limit" {
  rows = valley.lines().map(line => line.split(',').list())
  (jug, column) = (rows[58], each(2..12))
  var cells = jug.map(cell => copy cell)
  cells[0] = "slip"
  cells[column].add(each("e1", "e-1"))
  (name, odd) = odd_one(valley + cells.join(","), "slip", "Harbour")
  expect name == rows[0][column] and odd.remaining < 5.74
}

// The two elements play the same part, so only rounding could tell them apart.
test "of two elements that tie, the first by name is odd, however far off they are" {
  (columns, amount) = (each("Ni,Cr", "Cr,Ni"), each("210", "3", "1e9", "1e300", "1e-300"))
  text = """
    sample,workshop,{columns},Al,Fe,K
    A1,Ash,100,110,8,4.4,2.1
    A2,Ash,110,100,8,4.4,2.1
    A3,Ash,104,104,8.9,4.1,2.4
    bowl,,{amount},{amount},8.3,4.3,2.2
    """
  expect odd_one(text, "bowl", "Ash").0 == "Cr"
}

expect first_of_lowest([3.0, 2.0, 2.0]) == 1
expect first_of_lowest([2.0 + 0.9e-9, 2.0]) == 0
expect first_of_lowest([2.0 + 1.1e-9, 2.0]) == 1

// A tie is with the lowest, and doesn't pass along a chain.
expect first_of_lowest([2.0 + 1.6e-9, 2.0 + 0.8e-9, 2.0]) == 1
