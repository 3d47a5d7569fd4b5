// Reads the conservator's CSV file, which has a row for each sample and a column for each element.
import csv
import unicode
import ./origin { Origin }
import ./reading { Reading }
import ./survey { Sample }

// Two elements have only one ratio between them, which can't fill two axes.
const min_elements = 3

pub data BadLine { line: Int, problem: Text }

BadLine is Shown {
  fn text(self) -> Text { "line {@line}: {@problem}" }
}

pub data Row { sample: Sample, origin: Origin }

// The file so far. `elements` is sorted by name, and `rows` is in the file's order.
pub type Sheet {
  header: List<Text>,
  pub readonly elements: List<Text>,
  positions: List<Int>,  // Where each element is in the header.
  pub readonly rows: List<Row> = [],
  lines_by_name: Map<Text, Int> = Map(),
}
  claim @header.size == 2 + @elements.size and @positions.size == @elements.size
  claim every index, position in @positions {
    2 <= position < @header.size and @header[position] == @elements[index]
  }
  claim every position in 2..@header.size { @positions.has(position) }
  claim @elements.all_distinct(element => element)
  claim every name: Text {
    @lines_by_name.has(name) == @rows.any(row => row.sample.name == name)
  }
  claim @rows.all_distinct(row => row.sample.name)

// The file's lines, as the CSV library's own specification splits them.
spec fn records_in(text: Str) -> List<List<List<u8>>> {
  csv.table_of(csv.without_bom(text, true), ',')
}

spec fn trims_to(bytes: [u8], cell: Str) -> Bool {
  any written: Text { written.bytes == bytes and unicode.trim(written) == cell }
}

// A line of the file begins with these two cells, but for the spaces around them.
pub spec fn has_line(text: Str, name: Str, origin: Str) -> Bool {
  any record in records_in(text) {
    record.size >= 2 and trims_to(record[0], name) and trims_to(record[1], origin)
  }
}

pub fn Sheet.parse(text: Str) -> Sheet {
  claim if succeeds {
    every row in result.rows { has_line(text, row.sample.name, row.origin.cell) }
  }

  read_sheet(text) catch csv.ParseError(error) {
    fail BadLine { line: error.line, problem: "{error.kind.message()}" }
  }
}

fn read_sheet(text: Str) -> Sheet {
  // Each line, once it's split and trimmed, is the header, is blank or becomes a row.
  claim if succeeds {
    every trimmed(_) returned cells {
      cells == result.header
        or cells.all(cell => cell.is_empty())
        or any row in result.rows { is_read_from(row, cells, result.header, result.elements) }
    }
  }

  // There are no other rows.
  claim if succeeds {
    every row in result.rows {
      any trimmed(_) returned cells { is_read_from(row, cells, result.header, result.elements) }
    }
  }

  claim if succeeds {
    every row in result.rows { has_line(text, row.sample.name, row.origin.cell) }
  }

  var reader = csv.reader(text, ',')
  header = read_header(edit reader)
  var sheet = Sheet.new(header, reader.line)
  while reader.next() {
    invariant reader.separator_byte() == ',' and not reader.is_exact()
    invariant every record in csv.table_of(reader.remaining(), ',') { records_in(text).has(record) }
    invariant every row in sheet.rows { has_line(text, row.sample.name, row.origin.cell) }

    cells = trimmed(reader.row)
    if not is_blank(cells) { sheet.add(cells, reader.line) }
  }

  sheet
}

// The first row that isn't blank.
pub fn read_header(edit reader: csv.Reader) -> List<Text> {
  var header = List<Text>()
  while is_blank(header) {
    if not reader.next() { fail BadLine { line: 1, problem: "there's no header" } }
    header = trimmed(reader.row)
  }

  header
}

pub fn has_opening_cells(header: [Text]) -> Bool {
  header.size >= 2 and header[0].lower_ascii() == "sample" and header[1].lower_ascii() == "workshop"
}

fn trimmed(cells: [Text]) -> List<Text> {
  claim result.size == cells.size
  claim every index, cell in cells { result[index] == unicode.trim(cell) }

  cells.map(cell => copy unicode.trim(cell))
}

fn is_blank(cells: [Text]) -> Bool { cells.all(cell => cell.is_empty()) }

fn Sheet.new(header: [Text], line: Int) -> Sheet {
  claim if succeeds { result.header == header and result.rows.is_empty() }

  if header.size < 2 + min_elements or not has_opening_cells(header) {
    problem = "the header must be sample,workshop and then at least {min_elements} elements"
    fail BadLine { line, problem }
  }

  var positions = List<Int>(), seen = Set<Text>()
  for position in 2..header.size {
    invariant positions == range_list(2, position)
    invariant every done in 2..position { seen.has(header[done]) }
    invariant every later in 2..position {
      every earlier in 2..later { header[earlier] != header[later] }
    }

    element = header[position]
    if element.is_empty() {
      fail BadLine { line, problem: "column {position + 1} has no name" }
    }

    if not seen.add(element) { fail BadLine { line, problem: "{element} has two columns" } }
    positions.push(position)
  }

  positions.sort_by(position => header[position][..])
  Sheet { header: copy header, elements: positions.map(position => header[position]), positions }
}

// Each cell has become the reading of the element that heads its column, and is flagged as below
// the detection limit just if it begins with "<".
spec fn is_read_from(row: Row, cells: [Text], header: [Text], elements: [Text]) -> Bool {
  2 <= cells.size == header.size
    and row.sample.name == cells[0]
    and row.origin.cell == cells[1]
    and row.origin.key == origin.key_of(cells[1])
    and row.sample.readings.size == elements.size
    and every position in 2..cells.size {
      elements.has(header[position]) and every index, reading in row.sample.readings {
        if elements[index] == header[position] {
          Reading.parse(cells[position]) == reading
            and (reading is :below_limit(_)) == cells[position].starts_with("<")
        }
      }
    }
}

fn Sheet.add(edit self, cells: [Text], line: Int) {
  claim @header == old @header and @elements == old @elements
  claim if succeeds {
    @rows.last() is some(row)
      and identical(@rows, old @rows + [row])
      and is_read_from(row, cells, @header, @elements)
  }

  // A good row is never refused.
  claim succeeds
    == (cells.size == @header.size
      and not cells[0].is_empty()
      and not (old @rows).any(row => row.sample.name == cells[0])
      and every position in 2..cells.size { Reading.parse(cells[position]) is not none })

  if cells.size != @header.size {
    fail BadLine { line, problem: "expected {@header.size} cells, but found {cells.size}" }
  }

  name = cells[0]
  if name.is_empty() { fail BadLine { line, problem: "the sample has no name" } }
  readings = @positions.map(position => {
    cell = cells[position]
    Reading.parse(cell) else fail BadLine {
      line,
      problem: "{@header[position]} is \"{cell}\", not a number above 0 or a limit such as <0.5",
    }
  })

  if @lines_by_name.get(name) is some(earlier) {
    fail BadLine { line, problem: "{name} is already on line {earlier}" }
  }

  @lines_by_name[name] = line
  @rows.push(Row { sample: Sample { name, readings }, origin: Origin.of(cells[1]) })
}

// The same file, but with the workshop cells of these samples left blank.
pub fn Sheet.blanking(take self, names: Set<Text>) -> Sheet {
  claim result.elements == old @elements and result.rows.size == (old @rows).size
  claim every index, row in old @rows {
    if names.has(row.sample.name) {
      identical(result.rows[index].sample, row.sample) and result.rows[index].origin.cell == ""
    } else {
      identical(result.rows[index], row)
    }
  }

  for edit row in @rows {
    if names.has(row.sample.name) { row.origin = Origin.of("") }
  }

  self
}
