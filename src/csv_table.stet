// Writes the program's tables as CSV.
import csv
import ./finding { Finding }

// This puts an apostrophe before any cell that a spreadsheet would run as a formula.
pub fn new_writer() -> csv.Writer { csv.Writer.for_people(',', line_ending: :lf) }

// A table that has some rows for each fragment.
pub trait FindingRows { rows_for(self, finding: Finding) -> List<List<Text>> }

// There may be millions of rows in all, so only one finding's are held at a time.
pub fn of_findings<T: FindingRows>(header: List<Text>, findings: [Finding], source: T) -> Text {
  // Just these rows are written, in this order.
  spec table = [header] + findings.flat_map(finding => source.rows_for(finding))
  claim before csv.Writer.write_row(_, cells) {
    table.get(csv.Writer.write_row.calls.size) == cells
  }

  claim csv.Writer.write_row.calls.size == table.size

  var writer = new_writer()
  writer.write_row(header)
  for index, finding in findings {
    invariant csv.Writer.write_row.calls.size
      == 1 + findings[..index].flat_map(done => source.rows_for(done)).size

    spec start = csv.Writer.write_row.calls.size
    rows = source.rows_for(finding)
    for at, row in rows {
      invariant csv.Writer.write_row.calls.size == start + at

      writer.write_row(row)
    }
  }

  writer.take_text()
}
