// One entry in either of the lists under the key.
import markup
import vectors { vec2 }
import ./frame { Pixel }
import ./lettering
import ./marks { Section, muted }

const line_spacing = 15.0
const padding = 4.0
const words_left = frame.left + 32.0

// A symbol and its words, which reach as far as `right`. It's as tall as they need. Each of the
// details begins on a line of its own.
pub fn draw(
  summary: Str,
  details: [Text],
  top: F64,
  right: F64,
  symbol_at: fn(Pixel) -> Html,
) -> Section {
  summary_lines = lettering.wrapped(summary, right - words_left)
  details_lines = details.flat_map(detail => lettering.wrapped(detail, right - words_left))
  summary_at = vec2(words_left, top + padding + line_spacing / 2.0)
  details_at = summary_at + vec2(0.0, F64(summary_lines.size) * line_spacing)
  upper = marks.paragraph(summary_at, summary_lines, line_spacing)
  lower = marks.paragraph(details_at, details_lines, line_spacing, muted)

  bottom = top + F64(summary_lines.size + details_lines.size) * line_spacing + 2.0 * padding
  rule = marks.line(vec2(frame.left, top), vec2(frame.right, top), "#e2dacd")
  symbol = symbol_at(vec2(frame.left + 12.0, (top + bottom) / 2.0))
  Section { drawn: "{rule}{symbol}{marks.bold(upper)}{lower}", bottom }
}
