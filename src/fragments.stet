// Draws the fragments over the atlas.
import markup
import ./finding { Finding }
import ./frame { Frame, Pixel }
import ./marks
import ./study { Study }
import ./wording

// How far inside the plot's edge a fragment is pinned, if it lies off the plot.
const pin_inset = 10.0

pub fn draw(study: Study, view: Frame) -> Html {
  symbols = study.findings.map(finding => draw_fragment(study, finding, view))
  "<g id='fragments'>{symbols}</g>"
}

pub data Place { pixel: Pixel, is_pinned: Bool }

// Zooming out for a distant fragment would let it change the axes, so it's pinned to the edge.
pub fn place(finding: Finding, view: Frame) -> Place {
  claim result.is_pinned == not frame.is_on_plot(view.pixel(finding.point))
  claim result.is_pinned or identical(result.pixel, view.pixel(finding.point))

  pixel = view.pixel(finding.point)
  if frame.left <= pixel.x <= frame.right and frame.top <= pixel.y <= frame.bottom {
    return Place { pixel, is_pinned: false }
  }

  step = pixel - frame.middle()
  share = frame.steps_to_edge(frame.middle(), step, pin_inset)
  Place { pixel: frame.middle() + step * share, is_pinned: true }
}

fn draw_fragment(study: Study, finding: Finding, view: Frame) -> Html {
  at = place(finding, view)
  title = wording.summary(study, finding) + wording.remarks(study, finding, at.is_pinned)
  "<g><title>{title}</title>{symbol(finding, at)}</g>\n"
}

pub fn symbol(finding: Finding, at: Place) -> Html {
  claim (marks.warning_ring called)
    == any comparison in finding.comparisons { comparison.verdict is :lookalike }
  claim before marks.warning_ring(center) { identical(center, at.pixel) }
  claim before marks.diamond(is_hollow: hollow) { hollow == finding.sample.has_substitutes() }
  claim before marks.pointer(is_hollow: hollow) { hollow == finding.sample.has_substitutes() }

  is_hollow = finding.sample.has_substitutes()
  shape = if at.is_pinned {
    marks.pointer(at.pixel, at.pixel - frame.middle(), color(finding), is_hollow)
  } else {
    marks.diamond(at.pixel, color(finding), is_hollow)
  }

  if finding.is_lookalike() { "{marks.warning_ring(at.pixel)}{shape}" } else { shape }
}

// Only a likely match takes a workshop's color.
pub fn color(finding: Finding) -> Text {
  finding.workshops(:likely).first().map(workshop => marks.workshop_color(workshop)) else marks.ink
}
