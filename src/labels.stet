// Names the workshops, the elements and the fragments on the plot.
import markup
import vectors { vec2 }
import ./atlas { Workshop }
import ./finding { Finding }
import ./fragments
import ./frame { Frame, Pixel }
import ./label_space { Area, LabelSpace, Target }
import ./lettering { line_height }
import ./marks
import ./outline
import ./plot
import ./screening { WorkshopStray }
import ./stray_list
import ./study { Study }
import ./wording

const max_label_width = 230.0

// A label that's farther than this from its symbol is tied to it by a line, which is dashed so that
// it can't pass for an arrow.
const max_untied_gap = 9.0

data Line { words: Text, color: Text }

// The name is bold, and the finding goes below it.
data Label { target: Target, name: List<Line>, finding: List<Line> = [], is_italic: Bool = false }

fn Label.lines(self) -> List<Line> { @name + @finding }

// `omitted` counts the labels that there was no room for.
pub data Labeling { drawn: Html, omitted: Int }

pub fn draw(study: Study, view: Frame) -> Labeling {
  var space = space_around_symbols(study, view), drawn = List<Html>(), omitted = 0
  for label in labels_by_priority(study, view) {
    // A name alone is better than nothing, since the list under the plot says the rest.
    placed = place(label, edit space) else place(Label { ..label, finding: [] }, edit space)
    if placed is some(html) { drawn.push(html) } else { omitted += 1 }
  }

  Labeling { drawn: "<g id='labels'>{drawn}</g>", omitted }
}

fn place(label: Label, edit space: LabelSpace) -> Html? {
  lines = label.lines()
  widest = lines.map(line => lettering.width(line.words)).max() else panic("there's a name")
  size = vec2(widest + 4.0, F64(lines.size) * line_height)
  area = try space.find_room(label.target, size)
  draw_label(label, area, edit space)
}

fn lines_of(text: Str, color: Str) -> List<Line> {
  lettering.wrapped(text, max_label_width).map(words => Line { words, color })
}

fn space_around_symbols(study: Study, view: Frame) -> LabelSpace {
  var space = LabelSpace.new()
  for workshop in study.atlas.workshops {
    if workshop.territory is some(territory) {
      for (from, to) in outline.sides_of(territory.outline.border()) {
        space.reserve_line(view.pixel(from), view.pixel(to))
      }
    }

    for sherd in workshop.sherds {
      space.reserve(Area.around(view.pixel(sherd.point), vec2(7.0, 7.0)), :light)
    }
  }

  for found in study.counted_strays {
    space.reserve(Area.around(stray_list.place(study, found.stray, view), vec2(15.0, 15.0)), :light)
  }

  for finding in study.findings {
    target = fragment_target(finding, view)
    space.reserve(Area.around(target.center, vec2(1.5, 1.5) * target.radius), :solid)
  }

  for tip in plot.arrow_tips(study, view) { space.reserve_line(plot.origin(view), tip) }
  space
}

fn labels_by_priority(study: Study, view: Frame) -> List<Label> {
  var labels = List<Label>()
  for index, tip in plot.arrow_tips(study, view) {
    target = Target { center: tip, radius: 3.0, heading: tip - plot.origin(view) }
    labels.push(Label { target, name: lines_of(study.elements[index], marks.muted) })
  }

  for index, workshop in study.atlas.workshops {
    target = workshop_target(workshop, view)
    labels.push(Label {
      target,
      name: lines_of(workshop.name, marks.workshop_color(index)),
      is_italic: true,
    })
  }

  for found in study.counted_strays { labels.push(stray_label(study, found, view)) }

  // Findings that could mislead come first, and those that say least come last.
  ranked = study.findings.sorted_by(finding => {
    (not finding.is_lookalike(), finding.workshops(:likely).is_empty())
  })

  labels + ranked.map(finding => fragment_label(study, finding, view))
}

// A workshop is named beyond its outermost sherd, where other workshops are least likely to be.
fn workshop_target(workshop: Workshop, view: Frame) -> Target {
  outermost =
    workshop.sherds.max_by(sherd => sherd.point.length()) else panic("a workshop has a sherd")
  radius = if workshop.territory is some(territory) {
    territory.outline.margin * view.scale + 2.0
  } else {
    5.0
  }

  Target { center: view.pixel(outermost.point), radius, heading: frame.flipped(outermost.point) }
}

fn stray_label(study: Study, found: WorkshopStray, view: Frame) -> Label {
  center = stray_list.place(study, found.stray, view)
  color = stray_list.color(study, found)
  Label {
    target: Target { center, radius: 10.0, heading: vec2(1.0, 0.0) },
    name: lines_of(found.stray.sample.name, color),
    finding: lines_of(wording.stray_label(study, found), color),
  }
}

fn fragment_target(finding: Finding, view: Frame) -> Target {
  radius = if finding.is_lookalike() { 13.0 } else { 8.0 }
  Target { center: fragments.place(finding, view).pixel, radius, heading: vec2(1.0, 0.0) }
}

fn fragment_label(study: Study, finding: Finding, view: Frame) -> Label {
  color = fragments.color(finding)
  var lines = lines_of(wording.assignment(study, finding), color)
  if finding.is_lookalike() {
    lines += lines_of(wording.warning(study, finding), marks.warning)
  }

  name = lines_of(finding.sample.name, color)
  Label { target: fragment_target(finding, view), name, finding: lines }
}

fn draw_label(label: Label, area: Area, edit space: LabelSpace) -> Html {
  var parts = List<Html>()
  center = label.target.center
  end = area.nearest_to(center)
  if (end - center).length() > label.target.radius + max_untied_gap {
    start = center + (end - center).normalize_or_zero() * label.target.radius
    space.reserve_line(start, end)
    parts.push("<g stroke-dasharray='2 2'>{marks.line(start, end, label.name[0].color)}</g>")
  }

  // The text keeps to the side that's nearest its symbol, since its width is only an estimate.
  (x, anchor) = if center.x <= area.low.x {
    (area.low.x + 2.0, "start")
  } else if center.x >= area.high.x {
    (area.high.x - 2.0, "end")
  } else {
    (area.center().x, "middle")
  }

  for index, line in label.lines() {
    y = area.low.y + (F64(index) + 0.5) * line_height
    text = marks.text(vec2(x, y), line.words, anchor, line.color)
    parts.push(if index < label.name.size { marks.bold(text) } else { text })
  }

  if label.is_italic { "<g font-style='italic'>{parts}</g>" } else { "{parts}" }
}
