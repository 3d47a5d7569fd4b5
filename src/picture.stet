// Puts the whole SVG page together.
import markup
import vectors { vec2 }
import ./fragments
import ./frame { Frame }
import ./key
import ./labels
import ./ledger
import ./marks
import ./plot
import ./stray_list
import ./study { Study }

const width = 1000.0

pub fn render(study: Study) -> Text {
  // Everything is placed through one frame, which only the sherds have a say in.
  claim before Frame.pixel(used, _) {
    identical(used, Frame.around(study.atlas.low, study.atlas.high))
  }

  view = Frame.around(study.atlas.low, study.atlas.high)
  labeling = labels.draw(study, view)
  legend = key.draw(study, frame.bottom + 56.0)
  strays = stray_list.draw(study, legend.bottom + 12.0)
  listing = ledger.draw(study, view, strays.bottom)
  height = listing.bottom + 20.0
  page: Html = """
    <svg xmlns='http://www.w3.org/2000/svg' width='{width}' height='{height}' viewBox='0 0 {width} {height}' font-family='Helvetica, Arial, sans-serif' font-size='12'>
    <rect width='100%' height='100%' fill='{marks.paper}'/>
    {draw_heading(study)}
    {plot.draw(study, view)}{stray_list.draw_marks(study, view)}
    {fragments.draw(study, view)}
    {labeling.drawn}{draw_omissions(labeling.omitted)}
    {legend.drawn}{strays.drawn}
    {listing.drawn}
    </svg>

    """
  page.xml()
}

fn draw_heading(study: Study) -> Html {
  workshops = study.atlas.workshops
  sherds = workshops.sum(workshop => workshop.sherds.size)
  hidden = 100.0 * (1.0 - study.atlas.axes.across.share - study.atlas.axes.up.share)
  summary = "The axes come from {study.elements.size} elements in {sherds} sherds of "
    + "{workshops.size.with_noun("known workshop", "known workshops")}. "
    + "They hide {hidden.abs().to_fixed(1)}% of the variation, so matches are judged on all the elements."
  """
    <g font-size='21' font-weight='bold'>{marks.text(vec2(frame.left, 36.0), "Pottery clay biplot")}</g>
    <g font-size='13'>{marks.text(vec2(frame.left, 62.0), summary, color: marks.muted)}</g>{draw_set_aside(study.set_aside.size)}
    """
}

fn draw_set_aside(count: Int) -> Html {
  if count == 0 { return "" }
  words = count.with_noun(
    "stray sherd was set aside, and is treated as a fragment",
    "stray sherds were set aside, and are treated as fragments",
  )
  "<g font-size='13'>{marks.bold(marks.text(vec2(frame.right, 38.0), words, "end"))}</g>"
}

fn draw_omissions(omitted: Int) -> Html {
  if omitted == 0 { return "" }
  words = "No room for {omitted.with_noun("label", "labels")}"
  marks.text(vec2(frame.right, frame.bottom + 35.0), words, "end", marks.muted)
}
