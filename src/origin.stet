// What a workshop cell means: which workshop it names, or that the sample's origin is unknown.
import unicode

// What people write in the workshop column of a loose fragment, as `bare_key` gives it.
const unknown_origins: List<Text> = [
  "", "unknown", "unassigned", "na", "n/a", "n.a", "none", "null", "nan",
]

const dot_above = '\u{307}'

// `cell` is as it's written, and `key` is the same for cells that read the same.
pub type Origin { pub readonly cell: Text, pub readonly key: Text }
  claim if @cell == "" { @key == "" }

pub fn Origin.of(cell: Str) -> Origin {
  claim result.cell == cell and result.key == key_of(cell)

  Origin { cell, key: key_of(cell) }
}

// Leaves out case, invisible characters, and the kind and number of spaces between words.
pub fn key_of(name: Str) -> Text {
  claim if name == "" { result == "" }

  if name.is_empty() { return "" }  // The calls below make no claim about an empty text.
  var visible = ""
  for c in name.chars {
    if not unicode.is_default_ignorable(c) { visible.push_char(c) }
  }

  with_plain_letters(unicode.name_key(unicode.words(visible).join(" ")))
}

// Leaves out what a lowercase name may gain or lose in capitals. In Turkish, the capitals of i and
// ı are İ and I, and Greek capitals drop their accents.
fn with_plain_letters(lowercase: Str) -> Text {
  var plain = "", letter = ' '
  for c in unicode.nfd(lowercase).chars {
    if unicode.category(c) is not :nonspacing_mark {
      letter = if c == 'ı' { 'i' } else { c }
      plain.push_char(letter)
    } else if not (unicode.script(letter) is :greek or (letter == 'i' and c == dot_above)) {
      plain.push_char(c)
    }
  }

  unicode.nfc(plain)
}

// This looks at the cell itself, so that a slip in `bare_key` or in `key_of` breaks a claim.
pub spec fn is_empty_or_queried(cell: Str) -> Bool {
  cell == "" or cell.contains("?") or cell.contains("？")
}

// This repeats the list in README.md, so that a slip in `unknown_origins` breaks a claim.
pub spec fn is_fragment(origin: Origin) -> Bool {
  word = origin.bare_key()
  is_empty_or_queried(origin.cell)
    or word == ""
    or word == "unknown"
    or word == "unassigned"
    or word == "na"
    or word == "n/a"
    or word == "n.a"
    or word == "none"
    or word == "null"
    or word == "nan"
}

pub fn Origin.is_unknown(self) -> Bool {
  claim result == is_fragment(self)

  @is_doubtful() or unknown_origins.has(@bare_key())
}

fn Origin.is_doubtful(self) -> Bool { @cell.contains("?") or @cell.contains("？") }

// The key without the punctuation around it, so "??" is "" and "#N/A" is "n/a".
fn Origin.bare_key(self) -> Text { unicode.trim_where(@key, c => is_filler(c)) }

// Unicode counts the minus sign as a symbol. Other symbols are kept, as they may be potters' marks.
fn is_filler(c: Char) -> Bool {
  c.is_space() or c == '−' or unicode.category(c).label.starts_with("P")
}
