// Estimates how much room text takes. The viewer chooses the font, so this errs on the wide side.
import unicode
import unicode/wrapping

pub const line_height = 14.0

// No less than the character takes in Arial or Liberation Sans, in bold or italic and with kerning.
// An accent is counted apart from its letter, since it may stand beside it, as in ď or Ή.
fn char_width(c: Char) -> F64 {
  match c {
    '\u{313}' | '\u{314}' => 4.0  // Greek breathings.
    '\u{300}'..='\u{36f}' => 2.0
    ' ' | ',' | '.' | 'i' | 'j' | 'l' | 'I' | 'ı' | 'ł' | 'і' | 'ј' | 'І' => 3.8
    ':' | ';' | 'f' | 't' | '‘' | '’' => 4.3
    'b' | 'd' | 'g' | 'h' | 'n' | 'o' | 'p' | 'q' | 'u' | 'ß' | 'ð' | 'ø' | 'þ' | 'đ' => 7.4
    '+' | '<' | '=' | '>' | '?' | '^' | '~' | '–' | '“' | '”' | '«' | '»' => 7.4
    'G' | 'O' | 'Q' | 'Ø' | 'Đ' | 'Ł' | 'π' | 'σ' | 'φ' | 'ψ' | 'ж' | 'м' | 'ъ' => 9.4
    'm' | 'w' | 'M' | 'W' | '%' | 'æ' | 'œ' | 'ω' | 'Μ' | 'Φ' | 'Ψ' => 11.5
    'т' | 'ф' | 'ш' | 'щ' | 'ы' | 'ю' | 'М' | 'Ф' | 'Ъ' => 11.5
    '@' | 'љ' | 'њ' | 'Ж' | 'Ш' | 'Щ' | 'Ы' | 'Ю' => 12.8
    'A'..='Z' | '&' => 8.8
    '!'..='~' => 7.0
    'α'..='ω' | 'а'..='џ' => 7.9
    'Α'..='Ω' | 'А'..='Я' => 9.7
    else => rare_char_width(c)
  }
}

// Allows for the widest of each kind, such as Ǆ and №. Other scripts' widths are only a guess.
fn rare_char_width(c: Char) -> F64 {
  columns = unicode.char_width(c)
  if columns == 0 { return 0.0 }
  match unicode.script(c) {
    :latin | :greek | :cyrillic => 19.0
    :common => 14.0
    else => 7.0 * F64(columns)
  }
}

// In pixels, at the picture's usual size.
pub fn width(text: Str) -> F64 {
  var total = 0.0
  for c in unicode.nfd(text).chars { total += char_width(c) }
  total
}

// Breaks text into lines that fit, at its spaces where it can. Nothing is ever cut off.
pub fn wrapped(text: Str, max_width: F64) -> List<Text> {
  wrapping.at_spaces(text, max_width, word => width(word)).flat_map(line => broken(line, max_width))
}

// An accession number or a Chinese name may have no space to break at.
fn broken(text: Str, max_width: F64) -> List<Text> {
  var lines = List<Text>(), line = "", used = 0.0
  for letter in unicode.graphemes(text) {
    if used + width(letter) > max_width and not line.is_empty() {
      lines.push(replace(edit line, ""))
      used = 0.0
    }

    line.add(letter)
    used += width(letter)
  }

  lines + [line]
}

expect wrapped("banana", 44.0) == ["banana"]
expect wrapped("banana", 43.0) == ["banan", "a"]
expect wrapped("a banana", 45.0) == ["a", "banana"]
expect wrapped("景德镇窑", 41.0) == ["景德", "镇窑"]
