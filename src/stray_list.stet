// Marks the strays that still count on the plot, and lists them under the key.
import markup
import vectors { vec2 }
import ./entry
import ./frame { Frame, Pixel }
import ./marks { Section }
import ./screening { WorkshopStray }
import ./strays { Stray }
import ./study { Study }
import ./wording

const heading_height = 30.0

// Where the stray's dot is drawn.
pub fn place(study: Study, stray: Stray, view: Frame) -> Pixel {
  view.pixel(study.atlas.axes.flatten(stray.sample.log_ratios()))
}

pub fn color(study: Study, found: WorkshopStray) -> Text {
  marks.workshop_color(study.atlas.position_of(found.workshop_key))
}

pub fn draw_marks(study: Study, view: Frame) -> Html {
  boxes = study.counted_strays.map(found => marks.stray_box(place(study, found.stray, view)))
  if boxes.is_empty() { "" } else { "<g id='stray-marks'>{boxes}</g>" }
}

pub fn draw(study: Study, top: F64) -> Section {
  var rows = List<Html>(), bottom = top + heading_height
  for found in study.counted_strays {
    row = draw_row(study, found, bottom)
    rows.push(row.drawn)
    bottom = row.bottom
  }

  if rows.is_empty() { return Section { drawn: "", bottom: top } }
  title =
    marks.text(vec2(frame.left, top + heading_height - 12.0), "Stray sherds, which still count")
  Section {
    drawn: "<g id='strays'><g font-size='15'>{marks.bold(title)}</g>{rows}</g>",
    bottom: bottom + 12.0,
  }
}

fn draw_row(study: Study, found: WorkshopStray, top: F64) -> Section {
  summary = wording.stray_summary(study, found)
  details = wording.stray_details(study, found.stray)
  entry.draw(summary, [details], top, frame.right, at => {
    "{marks.stray_box(at)}{marks.dot(at, color(study, found), found.stray.sample.has_substitutes())}"
  })
}
