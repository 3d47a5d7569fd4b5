// Builds files of readings from the values that a test is given.

// Chooses a row's workshop cell from a test's own list. Generated numbers lean toward zero, but
// cases come evenly, and twelve of them share out evenly among three, four or six cells.
pub type Pick = a | b | c | d | e | f | g | h | i | j | k | l

pub fn Pick.among(self, workshops: [Str]) -> Text { workshops[Int(self) % workshops.size] }

pub data Line { workshop: Text, cells: List<Text> }

// Names that differ only in case are different samples, so these come in such pairs.
pub fn sample_name(position: Int) -> Text { "{["a", "A"][position % 2]}{position / 2}" }

// Adds a row for each line to `start`, which has the header and any rows that are always there.
pub fn file_of(start: Str, lines: [Line]) -> Text {
  var text = copy start
  for position, line in lines {
    text.add("{sample_name(position)},{line.workshop},{line.cells.join(",")}\n")
  }

  text
}

// With so few choices, samples often coincide or line up, elements often tie or are constant, and
// distances can be huge.
pub table OddCell | text: Str {
  one             | "1"
  two             | "2"
  nearly_one      | "1.00001"
  below           | "<1"
  huge            | "1e308"
  tiny            | "<5e-324"
}

pub data OddRow { pick: Pick, cells: [OddCell; 4] }

pub fn OddRow.workshop(self) -> Text { @pick.among(["A", "B", ""]) }

pub fn odd_file(rows: [OddRow]) -> Text {
  lines =
    rows.map(row => Line { workshop: row.workshop(), cells: row.cells.map(cell => cell.text) })
  file_of("sample,workshop,W,X,Y,Z\n", lines)
}
