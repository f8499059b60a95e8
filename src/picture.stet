// Draws a study as an SVG picture.
part legend, overlays

import markup
import ./layout { Layout, Point, Span, margin }
import ./movements
import ./pavement { Curve, Pavement, Strip }
import ./road { Level, Ramp }
import ./study { Study }
import ./trails { Piece, Trail }
import ./weaving { Stretch }

const style: Html = embed "style.html"

// This is only for a study that asks for room.
const room_style: Html = embed "room_style.html"

const columns_top = 78

const dash_period = 22  // A dash and a gap, as in style.html.

const directions =
  "Traffic runs from left to right, with the driver's left at the top. Lengths are not to scale."

pub fn draw(study: Study) -> Text {
  page = Layout(study)
  paving = pavement.pave(study, page)
  routes = List.filled_by(study.routes.size, index => trails.trace_route(study, page, index))
  traced = routes.filter_map(trail => trail)
  title = study.title else "Lane continuity"
  note: Text = if study.room is some(room) {
    "{directions} Each lane change needs {room} m of room."
  } else {
    directions
  }

  styles: Html = if study.room is none { style } else { "{style}{room_style}" }

  brackets = weave_brackets(study, page)

  var parts = columns(page)
  parts.append(weave_highlights(page, brackets))
  parts.append(headings(study, page))
  for level in levels(paving) {
    parts.push(layer(paving, level))
    parts.append(trail_lines(traced, level))
  }

  parts.append(lane_labels(study, page))
  parts.append(signs(study, page))
  parts.append(trail_marks(traced))

  var key = legend(study, below_brackets(page, brackets) + margin)
  key.add_movements(study)
  parts.append(key.parts)

  var right = max(key.right, page.sections[study.road.joints.size].right)
  right = max(right, margin + layout.text_width(title, layout.title_size))
  right = max(right, margin + layout.text_width(note, layout.note_size))
  for bracket in brackets { right = max(right, bracket.right()) }
  width = right + margin
  height = key.bottom + margin
  svg: Html = """
    <svg xmlns="http://www.w3.org/2000/svg" width="{width}" height="{height}" viewBox="0 0 {width} {height}">
    <title>{title}</title>
    {styles}<rect class="paper" width="{width}" height="{height}"/>
    <text class="title" x="{margin}" y="42">{title}</text>
    <text class="note" x="{margin}" y="62">{note}</text>
    {parts}</svg>

    """
  svg.xml()
}

fn columns_bottom(page: Layout) -> Int { page.bottom + 20 }

// Each section has a shaded column.
fn columns(page: Layout) -> List<Html> {
  height = columns_bottom(page) - columns_top
  var parts = List<Html>()
  for span in page.sections {
    parts.push(
      "<rect class='column' x='{span.left}' y='{columns_top}' width='{span.right - span.left}' height='{height}'/>\n"
    )
  }

  parts
}

fn headings(study: Study, page: Layout) -> List<Html> {
  var parts = List<Html>()
  for at, section in study.road.sections {
    x = page.sections[at].middle()
    parts.push("""
      <text class="heading middle" x="{x}" y="{columns_top + 19}">{section.name}</text>
      <text class="note middle" x="{x}" y="{columns_top + 35}">{layout.length_label(study, at)}</text>

      """)
  }

  parts
}

fn levels(paving: Pavement) -> List<Level> {
  Set.of(paving.strips.map(strip => strip.level)).keys().sorted()
}

// Every strip's edges are drawn first. The surfaces then cover those that lie within the pavement,
// which leaves one outline around it, with a gore wherever lanes part.
fn layer(paving: Pavement, level: Level) -> Html {
  strips =
    paving.strips.filter(strip => strip.level == level).sorted_by(strip => Int(strip.surface))
  edges = path(strips.flat_map(strip => [strip.top, strip.bottom]))
  var parts = List<Html>()
  borders: List<Text> = if level == 0 {
    ["shoulder", "edge"]
  } else {
    ["shadow", "parapet", "edge"]
  }

  for border in borders { parts.push("<path class='{border}' d='{edges}'/>\n") }
  for strip in strips {
    parts.push("<path class='{strip.surface.name}' d='{outline(strip)}'/>\n")
  }

  for marking in paving.markings.filter(each => each.level == level) {
    class = if marking.is_solid { "solid" } else { "dashed" }

    // This fits a whole number of dashes to the line, so that they stay even from one to the next.
    length = (marking.curve.span.right - marking.curve.span.left).round_up(dash_period)
    parts.push("<path class='{class}' pathLength='{length}' d='{path([marking.curve])}'/>\n")
  }

  "<g class='level'>\n{parts}</g>\n"
}

fn path(curves: [Curve]) -> Text {
  curves.map(curve => "M {curve.span.left} {curve.start_y} {forward(curve)}").join(" ")
}

fn forward(curve: Curve) -> Text {
  middle = curve.span.middle()
  "C {middle} {curve.start_y} {middle} {curve.end_y} {curve.span.right} {curve.end_y}"
}

fn outline(strip: Strip) -> Text {
  Curve { span, start_y, end_y } = strip.bottom
  backward = "C {span.middle()} {end_y} {span.middle()} {start_y} {span.left} {start_y}"
  "{path([strip.top])} V {end_y} {backward} Z"
}

fn lane_labels(study: Study, page: Layout) -> List<Html> {
  var parts = List<Html>()
  for at, section in study.road.sections {
    for lane, name in section.lanes {
      label = layout.lane_label(name, study.prospects[at][lane])
      y = page.y(at, lane) - layout.half_lane + 12
      parts.push("<text class='lane' x='{page.sections[at].left + 6}' y='{y}'>{label}</text>\n")
    }
  }

  parts
}

fn signs(study: Study, page: Layout) -> List<Html> {
  var parts = List<Html>()
  for at, joint in study.road.joints {
    for ramp in joint.ramps { parts.push(sign(page, at, ramp, study.warns_of(ramp))) }
  }

  parts
}

// A ramp's name stands at its far end, and any warning mark beyond that.
fn sign(page: Layout, at: Int, ramp: Ramp, is_warned_of: Bool) -> Html {
  y = ramp.connections.sum(each => pavement.tail(page, at, ramp, each).start_y)
    / ramp.connections.size
  tail = page.tail(at, ramp.kind)
  width = layout.sign_width(ramp.name)
  left = if ramp.kind is :exit { tail.right + 8 } else { tail.left - 8 - width }
  beyond = layout.caution_width / 2 + 2
  x = if ramp.kind is :exit { left + width + beyond } else { left - beyond }
  mark: Html = if is_warned_of { caution(Point { x, y }) } else { "" }
  """
    <g class="{ramp.kind.name}"><rect x="{left}" y="{y - 12}" width="{width}" height="24" rx="5"/>
    <text class="middle" x="{left + width / 2}" y="{y + 5}">{ramp.name}</text></g>
    {mark}
    """
}
