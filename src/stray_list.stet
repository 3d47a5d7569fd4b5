// Marks the strays that still count on the plot, and lists them under the key.
import markup
import vectors { vec2 }
import ./frame { Frame, Pixel }
import ./ledger
import ./marks { Section }
import ./plot
import ./strays { Stray }
import ./study { Study }

const heading_height = 30.0

// Where the stray's dot is drawn.
pub fn place(study: Study, stray: Stray, view: Frame) -> Pixel {
  view.pixel(study.atlas.axes.flatten(stray.sample.log_ratios()))
}

pub fn draw_marks(study: Study, view: Frame) -> Html {
  boxes = study.counted_strays().map(((_, stray)) => marks.stray_box(place(study, stray, view)))
  if boxes.is_empty() { "" } else { "<g id='stray-marks'>{boxes}</g>" }
}

pub fn draw(study: Study, top: F64) -> Section {
  var rows = List<Html>(), bottom = top + heading_height
  for (workshop, stray) in study.counted_strays() {
    row = draw_row(study, workshop, stray, bottom)
    rows.push(row.drawn)
    bottom = row.bottom
  }

  if rows.is_empty() { return Section { drawn: "", bottom: top } }
  title =
    marks.text(vec2(frame.left, top + heading_height - 12.0), "Stray sherds, which still count")
  Section {
    drawn: "<g id='strays'><g font-size='15'>{marks.bold(title)}</g>{rows}</g>",
    bottom: bottom + 12.0,
  }
}

fn draw_row(study: Study, workshop: Int, stray: Stray, top: F64) -> Section {
  workshops = study.atlas.workshops
  likely = study.screening.likely_workshops(stray.sample).map(index => workshops[index].name)
  finding = if likely.is_empty() { "matches no workshop" } else { "likely {likely.join(" or ")}" }
  summary = "{stray.sample.name}: stray in {workshops[workshop].name}, {finding}"
  details = "At {stray.distance.to_fixed(2)} from the kept sherds "
    + "(99% limit {stray.limit.to_fixed(2)}){plot.substitution_note(study, stray.sample)}"

  color = marks.workshop_color(workshop)
  ledger.draw_entry(summary, details, top, frame.right, at => {
    "{marks.stray_box(at)}{marks.dot(at, color, stray.sample.has_substitutes())}"
  })
}
