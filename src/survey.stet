// Reads the conservator's CSV file, which has a row for each sample and a column for each element.
import csv
import unicode
import ./matrix { Vector }
import ./reading { Reading }

// Two elements have only one ratio between them, which can't fill two axes.
const min_elements = 3

// What people write in the workshop column of a loose fragment, in lower case.
const unknown_origins: List<Text> = ["", "?", "-", "unknown", "na", "n/a"]

// `readings` follows the order of the survey's elements.
pub data Sample { name: Text, readings: List<Reading> }

// The sherds, which are the samples of known origin, from one workshop.
pub data Group { name: Text, sherds: List<Sample> }

// Every list is sorted by name, so that no later step can depend on the order of the file's rows or
// columns, even through rounding.
pub data Survey { elements: List<Text>, groups: List<Group>, fragments: List<Sample> }

pub data BadLine { line: Int, problem: Text }

BadLine is Shown {
  fn text(self) -> Text { "line {@line}: {@problem}" }
}

data Column { element: Text, position: Int }
data Row { sample: Sample, origin: Text }

pub fn Sample.has_substitutes(self) -> Bool { @readings.any(reading => reading.is_substituted()) }

// Centered log ratios: the logarithm of each amount over the geometric mean of them all. Temper
// that dilutes every element alike leaves these unchanged.
pub fn Sample.log_ratios(self) -> Vector {
  logs = @readings.map(reading => reading.log_amount())
  mean = matrix.average(logs)
  logs.map(log => log - mean)
}

pub fn Survey.parse(text: Str) -> Survey {
  read_survey(text) catch csv.ParseError(error) {
    fail BadLine { line: error.line, problem: "{error.kind.message()}" }
  }
}

fn read_survey(text: Str) -> Survey {
  var reader = csv.reader(text, ',')
  if not reader.next() { fail BadLine { line: 1, problem: "there's no header" } }
  columns = parse_header(trimmed(reader.row), reader.line)

  var rows = List<Row>(), lines_by_name = Map<Text, Int>()
  while reader.next() {
    cells = trimmed(reader.row)
    if cells.all(cell => cell.is_empty()) { continue }
    row = parse_row(cells, columns, reader.line)
    if lines_by_name.get(row.sample.name) is some(earlier) {
      fail BadLine { line: reader.line, problem: "{row.sample.name} is already on line {earlier}" }
    }

    lines_by_name[row.sample.name] = reader.line
    rows.push(row)
  }

  rows.sort_by(row => row.sample.name[..])
  Survey {
    elements: columns.map(column => column.element),
    groups: group_sherds(rows.filter(row => not is_unknown(row.origin))),
    fragments: rows.filter(row => is_unknown(row.origin)).map(row => row.sample),
  }
}

fn trimmed(cells: [Text]) -> List<Text> { cells.map(cell => copy unicode.trim(cell)) }

fn is_unknown(origin: Str) -> Bool { unknown_origins.has(origin.lower_ascii()) }

fn parse_header(cells: [Text], line: Int) -> List<Column> {
  if cells.size < 2 + min_elements
      or cells[0].lower_ascii() != "sample"
      or cells[1].lower_ascii() != "workshop" {
    problem = "the header must be sample,workshop and then at least {min_elements} elements"
    fail BadLine { line, problem }
  }

  var columns = List<Column>(), seen = Set<Text>()
  for position in 2..cells.size {
    element = cells[position]
    if element.is_empty() {
      fail BadLine { line, problem: "column {position + 1} has no name" }
    }

    if not seen.add(element) { fail BadLine { line, problem: "{element} has two columns" } }
    columns.push(Column { element, position })
  }

  columns.sorted_by(column => column.element[..])
}

fn parse_row(cells: [Text], columns: [Column], line: Int) -> Row {
  if cells.size != 2 + columns.size {
    fail BadLine { line, problem: "expected {2 + columns.size} cells, but found {cells.size}" }
  }

  if cells[0].is_empty() { fail BadLine { line, problem: "the sample has no name" } }
  readings = columns.map(column => {
    cell = cells[column.position]
    Reading.parse(cell) else fail BadLine {
      line,
      problem: "{column.element} is \"{cell}\", not a number above 0 or a limit such as <0.5",
    }
  })

  Row { sample: Sample { name: cells[0], readings }, origin: cells[1] }
}

// "Harbour" and "harbour" are one workshop, which is spelled as its first sherd spells it.
fn group_sherds(rows: [Row]) -> List<Group> {
  var groups = List<Group>()
  for _, members in rows.group_by(row => unicode.name_key(row.origin)) {
    groups.push(Group { name: members[0].origin, sherds: members.map(row => row.sample) })
  }

  groups.sorted_by(group => unicode.name_key(group.name))
}
