// Estimates how much room text takes. The viewer chooses the font, so this errs on the wide side.
import unicode

pub const line_height = 14.0

fn char_width(c: Char) -> F64 {
  match c {
    ' ' | ',' | '.' | ':' | ';' | 'f' | 'i' | 'j' | 'l' | 't' | 'I' => 3.8
    'm' | 'w' | 'M' | 'W' | '…' => 11.5
    'A'..='Z' => 8.8
    else => 7.0 * F64(unicode.char_width(c))
  }
}

// In pixels, at the picture's usual size.
pub fn width(text: Str) -> F64 {
  var total = 0.0
  for c in text.chars { total += char_width(c) }
  total
}

// Cuts off what doesn't fit, and shows that with an ellipsis.
pub fn shortened(text: Str, max_width: F64) -> Text {
  if width(text) <= max_width { return text }
  var kept = "", used = width("…")
  for c in text.chars {
    used += char_width(c)
    if used > max_width { break }
    kept.push_char(c)
  }

  kept + "…"
}

expect shortened("banana", 42.0) == "banana"
expect shortened("banana", 41.0) == "bana…"
expect shortened("景德镇窑", 41.0) == "景德…"
