// Estimates how much room text takes. The viewer chooses the font, so this errs on the wide side.
import unicode
import unicode/wrapping

pub const line_height = 14.0

fn char_width(c: Char) -> F64 {
  match c {
    ' ' | ',' | '.' | ':' | ';' | 'f' | 'i' | 'j' | 'l' | 't' | 'I' => 3.8
    'm' | 'w' | 'M' | 'W' | '…' => 11.5
    'A'..='Z' => 8.8
    else => 7.0 * F64(unicode.char_width(c))
  }
}

// In pixels, at the picture's usual size.
pub fn width(text: Str) -> F64 {
  var total = 0.0
  for c in text.chars { total += char_width(c) }
  total
}

// Breaks text into lines that fit, at its spaces where it can. Nothing is ever cut off.
pub fn wrapped(text: Str, max_width: F64) -> List<Text> {
  wrapping.at_spaces(text, max_width, word => width(word)).flat_map(line => broken(line, max_width))
}

// An accession number or a Chinese name may have no space to break at.
fn broken(text: Str, max_width: F64) -> List<Text> {
  var lines = List<Text>(), line = "", used = 0.0
  for letter in unicode.graphemes(text) {
    if used + width(letter) > max_width and not line.is_empty() {
      lines.push(replace(edit line, ""))
      used = 0.0
    }

    line.add(letter)
    used += width(letter)
  }

  lines + [line]
}

expect wrapped("banana", 42.0) == ["banana"]
expect wrapped("banana", 41.0) == ["banan", "a"]
expect wrapped("a banana", 45.0) == ["a", "banana"]
expect wrapped("景德镇窑", 41.0) == ["景德", "镇窑"]
