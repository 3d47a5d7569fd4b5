// The list under the key. It has a row for each fragment, with its finding in words, and a strip
// that shows its distance from every workshop.
import markup
import vectors { vec2 }
import ./entry
import ./finding { Comparison, Finding }
import ./fragments { Place }
import ./frame { Frame }
import ./marks { Section, muted }
import ./profile { ProfiledStudy }
import ./study { Study }
import ./wording

const heading_height = 46.0
const strip_left = 660.0
const strip_right = frame.right - 12.0

// The strip is logarithmic, and runs between these multiples of a workshop's limit. Anything nearer
// or farther is drawn at its end.
const nearest_shown = 0.25
const farthest_shown = 16.0

pub fn draw(study: Study, view: Frame, top: F64) -> Section {
  if study.findings.is_empty() { return Section { drawn: "", bottom: top } }
  profiled = ProfiledStudy.of(study)
  rows_top = top + heading_height
  var rows = List<Html>(), bottom = rows_top
  for finding in study.findings {
    row = draw_row(profiled, finding, view, bottom)
    rows.push(row.drawn)
    bottom = row.bottom
  }

  Section { drawn: "<g id='ledger'>{draw_heading(rows_top, bottom)}{rows}</g>", bottom }
}

fn strip_position(remoteness: F64) -> F64 {
  share = (remoteness.clamp(nearest_shown, farthest_shown) / nearest_shown).ln()
    / (farthest_shown / nearest_shown).ln()
  strip_left + share * (strip_right - strip_left)
}

fn draw_heading(rows_top: F64, bottom: F64) -> Html {
  title = marks.text(vec2(frame.left, rows_top - 12.0), "Fragments")
  caption = marks.text(
    vec2(strip_left - 12.0, rows_top - 29.0),
    "Distance from each workshop, on all the elements",
  )
  ticks = [
    (0.5, "match"),
    (1.0, "limit"),
    (2.0, "2×"),
    (4.0, "4×"),
    (8.0, "8×"),
    (farthest_shown, "16×+"),
  ].map(
    ((remoteness, words)) => marks.text(
      vec2(strip_position(remoteness), rows_top - 11.0),
      words,
      "middle",
      muted,
    )
  )
  limit = marks.px(strip_position(1.0))
  """
    <g font-size='15'>{marks.bold(title)}</g>{marks.bold(caption)}{ticks}
    <path d='M{strip_left - 12.0},{rows_top}H{limit}V{bottom}H{strip_left - 12.0}Z' fill='#f2ede2'/>
    {marks.line(vec2(limit, rows_top), vec2(limit, bottom), muted)}
    """
}

fn draw_row(profiled: ProfiledStudy, finding: Finding, view: Frame, top: F64) -> Section {
  study = profiled.study
  summary = wording.summary(study, finding)
  details = wording.details(profiled, finding, fragments.place(finding, view).is_pinned)
  words = entry.draw(summary, details, top, strip_left - 20.0, pixel => {
    fragments.symbol(finding, Place { pixel, is_pinned: false })
  })

  // The nearest is drawn last, so that nothing hides it.
  middle = (top + words.bottom) / 2.0
  dots = finding.comparisons.reversed().map(comparison => draw_distance(study, comparison, middle))
  Section { drawn: "{words.drawn}{dots}\n", bottom: words.bottom }
}

fn draw_distance(study: Study, comparison: Comparison, y: F64) -> Html {
  at = vec2(strip_position(comparison.remoteness()), y)
  ring: Html = if comparison.verdict is :lookalike { marks.warning_ring(at) } else { "" }
  dot = marks.dot(at, marks.workshop_color(comparison.workshop), false)
  "<g><title>{wording.measurement(study, comparison)}</title>{ring}{dot}</g>"
}

expect strip_position(each(0.0, 0.25)) == strip_left
expect strip_position(each(16.0, 1e9)) == strip_right
