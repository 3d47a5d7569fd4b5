// The key under the plot, which explains its symbols.
import markup
import vectors { vec2 }
import ./frame { Pixel }
import ./lettering { line_height }
import ./marks { Section, ink, muted }
import ./reading
import ./spread
import ./strays
import ./study { Study }
import ./survey

const row_height = 26.0
const columns = 3
const caption_indent = 20.0

table Entry  | words: Str {
  sherd      | "Sherd of known origin"
  likely     | "Likely match, in its workshop's color"
  lookalike  | "Only looks close: a trick of the flattening"
  arrow      | "Direction in which an element's share rises"
  unassigned | "Unassigned fragment"
  pinned     | "Fragment that lies off the plot, this way"
}

pub fn draw(study: Study, top: F64) -> Section {
  var parts = List<Html>()
  for index, entry in Entry.all {
    at = symbol_place(top, index / columns, index % columns)
    parts.push("{symbol(entry, at)}{caption(at, [entry.words])}")
  }

  var bottom = top + F64(Entry.all.size.ceil_div(columns)) * row_height
  for (drawn_symbol, words) in notes(study) {
    at = symbol_place(bottom, 0, 0)
    lines = lettering.wrapped(words, frame.right - at.x - caption_indent)
    parts.push("<g transform='translate({marks.pair(at)})'>{drawn_symbol}</g>{caption(at, lines)}")
    bottom += row_height + F64(lines.size - 1) * line_height
  }

  Section { drawn: "<g id='key'>{parts}</g>", bottom }
}

fn symbol_place(top: F64, row: Int, column: Int) -> Pixel {
  column_width = (frame.right - frame.left) / F64(columns)
  vec2(frame.left + 12.0 + F64(column) * column_width, top + (F64(row) + 0.5) * row_height)
}

fn caption(at: Pixel, lines: [Text]) -> Html {
  marks.paragraph(at + vec2(caption_indent, 0.0), lines, line_height)
}

fn symbol(entry: Entry, at: Pixel) -> Html {
  match entry {
    :sherd => marks.dot(at, marks.workshop_color(0), false)
    :likely => marks.diamond(at, marks.workshop_color(0), false)
    :lookalike => "{marks.warning_ring(at)}{marks.diamond(at, ink, false)}"
    :arrow => marks.arrow(at - vec2(11.0, 0.0), at + vec2(11.0, 0.0))
    :unassigned => marks.diamond(at, ink, false)
    :pinned => marks.pointer(at, vec2(1.0, 0.0), ink, false)
  }
}

// The entries that only some surveys need. Each symbol is drawn around (0, 0).
fn notes(study: Study) -> List<(Html, Text)> {
  var entries = List<(Html, Text)>()
  if not study.counted_strays.is_empty() {
    boxed: Html =
      "{marks.stray_box(vec2(0.0, 0.0))}{marks.dot(vec2(0.0, 0.0), marks.workshop_color(0), false)}"
    entries.push((boxed, "Stray sherd: it doesn't fit the rest of its workshop, but still counts"))
  }

  substituted = survey.substituted_in(study.samples(), study.elements)
  if not substituted.is_empty() {
    hollow: Html =
      "{marks.dot(vec2(-8.0, 0.0), muted, true)}{marks.diamond(vec2(6.0, 0.0), muted, true)}"
    words = "Hollow: a reading below the detection limit was substituted by "
      + "{reading.substituted_share} times that limit ({substituted.join(", ")})"
    entries.push((hollow, words))
  }

  for index, workshop in study.atlas.workshops {
    if workshop.territory is not none { continue }
    words = "Fewer than {spread.min_sherds} sherds, so not outlined or measured: {workshop.name}"
    entries.push((marks.dot(vec2(0.0, 0.0), marks.workshop_color(index), false), words))
  }

  unchecked = study.screening.unchecked_workshops()
  if not unchecked.is_empty() {
    words = "Fewer than {strays.min_sherds} sherds, so too small to check for strays: {unchecked.join(", ")}"
    entries.push(("", words))
  }

  entries
}
