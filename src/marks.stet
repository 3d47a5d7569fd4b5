// The colors and symbols that the picture is drawn with.
import markup
import vectors { vec2 }
import ./frame { Pixel }

pub const ink = "#2b2622"
pub const muted = "#6f665d"
pub const paper = "#fffdf9"
pub const warning = "#cc2a1e"

// There's no red, which is kept for warnings. Workshops are named on the plot, so colors can
// repeat.
const palette: List<Text> = [
  "#1f6fb2",
  "#1b8a5a",
  "#b87400",
  "#8a4fb0",
  "#0f8f9e",
  "#7d5a3c",
  "#6f7f14",
  "#43489c",
]

// `bottom` is where the next part of the page can begin.
pub data Section { drawn: Html, bottom: F64 }

pub fn workshop_color(workshop: Int) -> Text { palette[workshop % palette.size] }

// A tenth of a pixel is as fine as anyone can see.
pub fn px(length: F64) -> F64 { length.round_to(1) }

pub fn pair(pixel: Pixel) -> Text { "{px(pixel.x)},{px(pixel.y)}" }

// A symbol is hollow if any of its sample's readings is substituted.
fn fill(color: Str, is_hollow: Bool) -> Text {
  if is_hollow { paper } else { color }
}

pub fn dot(at: Pixel, color: Str, is_hollow: Bool) -> Html {
  "<circle cx='{px(at.x)}' cy='{px(at.y)}' r='3.4' fill='{fill(color, is_hollow)}' stroke='{color}' stroke-width='1.4'/>"
}

pub fn diamond(at: Pixel, color: Str, is_hollow: Bool) -> Html {
  corners = [vec2(0.0, -6.5), vec2(6.5, 0.0), vec2(0.0, 6.5), vec2(-6.5, 0.0)]
  polygon(corners.map(corner => at + corner), color, is_hollow)
}

// A triangle that points along `heading`.
pub fn pointer(at: Pixel, heading: Pixel, color: Str, is_hollow: Bool) -> Html {
  ahead = heading.normalize_or_zero() * 7.5
  side = ahead.perpendicular() * 0.65
  polygon([at + ahead, at - ahead + side, at - ahead - side], color, is_hollow)
}

// A rim of paper sets the shape off from any dots beneath it.
fn polygon(corners: [Pixel], color: Str, is_hollow: Bool) -> Html {
  points = corners.map(corner => pair(corner)).join(" ")
  rim: Html = "<polygon points='{points}' fill='none' stroke='{paper}' stroke-width='4'/>"
  "{rim}<polygon points='{points}' fill='{fill(color, is_hollow)}' stroke='{color}' stroke-width='1.6'/>"
}

pub fn warning_ring(at: Pixel) -> Html {
  "<circle cx='{px(at.x)}' cy='{px(at.y)}' r='11.5' fill='none' stroke='{warning}' stroke-width='2' stroke-dasharray='4 2'/>"
}

// Square, unbroken and black, so that it's unlike the ring even without color.
pub fn stray_box(at: Pixel) -> Html {
  "<rect x='{px(at.x - 7.0)}' y='{px(at.y - 7.0)}' width='14' height='14' fill='none' stroke='{ink}' stroke-width='1.6'/>"
}

pub fn line(from: Pixel, to: Pixel, color: Str) -> Html {
  "<path d='M{pair(from)}L{pair(to)}' stroke='{color}'/>"
}

pub fn arrow(from: Pixel, to: Pixel) -> Html {
  // An element that doesn't vary in this plane has an arrow of no length, and so no head.
  back = (from - to).normalize_or_zero() * 8.0
  side = back.perpendicular() * 0.35
  head = "{pair(to)} {pair(to + back + side)} {pair(to + back - side)}"
  "{line(from, to, "#a39a8f")}<polygon points='{head}' fill='{muted}'/>"
}

// `anchor` is "start", "middle" or "end". The text is centered on the height of `at`.
pub fn text(at: Pixel, words: Str, anchor: Str = "start", color: Str = ink) -> Html {
  baseline = at + vec2(0.0, 4.2)
  "<text x='{px(baseline.x)}' y='{px(baseline.y)}' text-anchor='{anchor}' fill='{color}'>{words}</text>\n"
}

// The first line is centered on the height of `at`, and each of the others is `spacing` lower.
pub fn paragraph(at: Pixel, lines: [Text], spacing: F64, color: Str = ink) -> Html {
  drawn =
    List.filled_by(lines.size, i => text(at + vec2(0.0, F64(i) * spacing), lines[i], color: color))
  "{drawn}"
}

pub fn bold(text: Html) -> Html { "<g font-weight='bold'>{text}</g>" }
