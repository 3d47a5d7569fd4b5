// Draws the atlas: the grid, each workshop's outline and sherds, and each element's arrow.
import markup
import vectors { vec2 }
import ./atlas { Sherd }
import ./axes { Axis }
import ./frame { Frame, Pixel, bottom, left, right, top }
import ./marks { muted }
import ./outline { Outline }
import ./study { Study }
import ./wording

const max_arrow_pixels = 280.0

// The room that an arrow leaves for its label.
const arrow_inset = 32.0

pub fn draw(study: Study, view: Frame) -> Html {
  var outlines = List<Html>(), sherds = List<Html>()
  for index, workshop in study.atlas.workshops {
    color = marks.workshop_color(index)
    if workshop.territory is some(territory) {
      outlines.push(draw_outline(territory.outline, view, color))
    }

    for sherd in workshop.sherds {
      sherds.push(draw_sherd(study, sherd, workshop.name, view, color))
    }
  }

  arrows = arrow_tips(study, view).map(tip => marks.arrow(origin(view), tip))
  """
    {draw_grid(view)}{draw_axis_titles(study.atlas.axes.across, study.atlas.axes.up)}
    <g id='outlines' fill-opacity='0.11' stroke-width='1.3'>{outlines}</g>
    <g id='arrows'>{arrows}</g>
    <g id='sherds'>{sherds}</g>
    """
}

// The grid, the outlines, the arrows and the sherds are drawn the same whatever the fragments are.
pub proof fn findings_are_ignored(a: Study, b: Study, view: Frame) {
  require identical(a.atlas, b.atlas), a.elements == b.elements

  claim identical(draw(a, view), draw(b, view))
}

// Where the average sherd lies.
pub fn origin(view: Frame) -> Pixel { view.pixel(vec2(0.0, 0.0)) }

// All the arrows are stretched alike, as far as the plot has room for.
pub fn arrow_tips(study: Study, view: Frame) -> List<Pixel> {
  steps = List.filled_by(study.elements.size, i => frame.flipped(study.atlas.axes.arrow(i)))
  var stretch = F64.infinity()
  for step in steps {
    room = frame.steps_to_edge(origin(view), step, arrow_inset)
    stretch = min(stretch, min(room, max_arrow_pixels / step.length()))
  }

  steps.map(step => origin(view) + step * stretch)
}

fn draw_grid(view: Frame) -> Html {
  (across, up) = view.ticks()
  var parts = List<Html>()
  for tick in across {
    parts.push(marks.line(vec2(tick.position, top), vec2(tick.position, bottom), "#efe9df"))
    parts.push(marks.text(vec2(tick.position, bottom + 13.0), tick.label, "middle", muted))
  }

  for tick in up {
    parts.push(marks.line(vec2(left, tick.position), vec2(right, tick.position), "#efe9df"))
    parts.push(marks.text(vec2(left - 7.0, tick.position), tick.label, "end", muted))
  }

  """
    <g id='grid'>{parts}</g>
    <rect x='{left}' y='{top}' width='{right - left}' height='{bottom - top}' fill='none' stroke='#bdb3a6'/>
    """
}

fn draw_axis_titles(across: Axis, up: Axis) -> Html {
  below = marks.text(vec2(frame.middle().x, bottom + 35.0), axis_title("First", across), "middle")
  beside = marks.text(vec2(-frame.middle().y, 18.0), axis_title("Second", up), "middle")
  "{below}<g transform='rotate(-90)'>{beside}</g>"
}

fn axis_title(ordinal: Str, axis: Axis) -> Text {
  "{ordinal} axis: {(100.0 * axis.share).to_fixed(1)}% of the variation in log ratios"
}

fn draw_outline(outline: Outline, view: Frame, color: Str) -> Html {
  points = outline.border().map(point => marks.pair(view.pixel(point))).join(" ")
  "<polygon points='{points}' fill='{color}' stroke='{color}'/>\n"
}

fn draw_sherd(study: Study, sherd: Sherd, workshop: Str, view: Frame, color: Str) -> Html {
  claim before marks.dot(at, _, is_hollow) {
    identical(at, view.pixel(sherd.point)) and is_hollow == sherd.sample.has_substitutes()
  }

  dot = marks.dot(view.pixel(sherd.point), color, sherd.sample.has_substitutes())
  note = wording.substitution_note(study, sherd.sample)
  "<g><title>{sherd.sample.name}: from {workshop}{note}</title>{dot}</g>\n"
}
