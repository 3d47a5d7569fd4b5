// Recognizes a file of readings by how it opens, so that --out can spare it. The rest of the file
// may be damaged, or not yet read.
import csv
import ./sheet

// Whether a file's header begins with sample,workshop, whatever follows. `start` is the whole file,
// or enough of it to have a `deciding_size`.
pub fn begins_like_readings(start: [u8]) -> Bool {
  opening = start[..deciding_size(start) else start.size].utf8() else return false
  var reader = csv.reader(opening, ',')
  header = sheet.read_header(edit reader) catch _ { return false }
  sheet.has_opening_cells(header)
}

// How many bytes show whether a file's header begins with sample,workshop, or none if that takes
// more than `start`. The CSV reader rejects a whole row for damage in any of its cells, so this
// stops where those two would end, or as soon as there's too much text for them.
pub fn deciding_size(start: [u8]) -> Int? {
  var letters_left = "sample".size + "workshop".size, is_quoted = false
  for at, byte in start {
    if byte == '"' {
      is_quoted = not is_quoted
    } else if byte is ',' | '\r' | '\n' {
      if letters_left == 0 and not is_quoted { return at }
    } else if byte < 0x80 and not Char(byte).is_space() {  // Other bytes may be part of a space.
      if letters_left == 0 { return at + 1 }
      letters_left -= 1
    }
  }

  none
}

expect deciding_size("sample,workshop,Al") == "sample,workshop".size
expect deciding_size(each("", " ,\n", "sample,workshop", "sample,\"workshop\n")) is none
expect deciding_size(List.filled(1000, u8(0))) == 15
