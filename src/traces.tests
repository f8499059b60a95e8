// Reads the journeys back from a drawing, following each from its number to its arrowhead or dot.
import ./drawings { Drawing, Element, Rect, Sweep }
import ./routing { Leg }
import ./sketches { End, Errand, LinkKind, Sketch }

// One curve of a journey's line. `layer` and `order` are those of its element.
pub data Piece { sweep: Sweep, colour: Text, is_dotted: Bool, layer: Int, order: Int }

// `class` is "journey" for the lines themselves, or "faint" for their copies on top of bridges.
pub fn pieces_of(drawing: Drawing, class: Str) -> List<Piece> {
  (drawing.all("path", class) + drawing.all("path", "{class} tight")).flat_map(path => {
    (colour, is_dotted) = (path.get("stroke"), path.get("class") != class)
    (layer, order) = (path.layer, path.order)
    path.sweeps().map(sweep => Piece { sweep, colour, is_dotted, layer, order })
  })
}

// One journey's own line. If it ends at a dot, `host` is the number of the one that it runs into.
pub data Trace { number: Int, colour: Text, pieces: List<Piece>, host: Int? = none }

// The legend has marks too, but it's below the road.
pub fn is_on_road(drawing: Drawing, y: Int) -> Bool { y < drawing.columns[0].bottom }

// Every piece of a journey's line has to be reached from one number, with no gap on the way.
pub fn of(drawing: Drawing) -> List<Trace> {
  var loose = pieces_of(drawing, "journey")
  var found = List<Trace>()
  for i, badge in drawing.elements {
    if not badge.is_a("circle", "mark") or not is_on_road(drawing, badge.number("cy")) { continue }
    colour = badge.get("fill")
    var pieces = List<Piece>(), reached = (badge.number("cx"), badge.number("cy"))
    while loose.find_where(
      each => each.colour == colour and (each.sweep.left, each.sweep.start) == reached
    ) is some(next) {
      piece = loose.remove(next)
      expect piece.sweep.left < piece.sweep.right
      reached = (piece.sweep.right, piece.sweep.end)
      pieces.push(piece)
    }

    host = found.first_where(other => {
      other.pieces.any(piece => (piece.sweep.left, piece.sweep.start) == reached)
    })?.number

    if host is none {
      expect marks(drawing, "mark", colour).has((reached.0 - 2, reached.1))
    } else {
      expect dots(drawing).any(dot => {
        dot.get("fill") == colour and (dot.number("cx"), dot.number("cy")) == reached
      })
    }

    number = drawings.to_number(drawing.elements[i + 1].text)
    found.push(Trace { number, colour, pieces, host })
  }

  expect loose.is_empty()
  expect drawing.all("polygon", "mark").size == found.count(trace => trace.host is none)
  expect dots(drawing).size == found.count(trace => trace.host is not none)
  found
}

pub fn dots(drawing: Drawing) -> List<Element> {
  drawing.all("circle", "mark join").filter(dot => is_on_road(drawing, dot.number("cy")))
}

// Follows a journey along its own line, and then along those that it joins.
pub fn followed(all: [Trace], trace: Trace) -> Trace {
  host = all.first_where(each => each.number == trace.host) else return trace
  joined_at = trace.pieces[trace.pieces.size - 1].sweep.right
  rest = followed(all, host).pieces.filter(piece => piece.sweep.left >= joined_at)
  Trace { ..trace, pieces: trace.pieces + rest, host: none }
}

// Returns where each arrowhead or diamond of one colour is, by the middle of its upright line.
pub fn marks(drawing: Drawing, class: Str, colour: Str) -> List<(Int, Int)> {
  drawing.all("polygon", class).filter(each => each.get("fill") == colour).map(polygon => {
    corners = polygon.get("points").words().map(corner => {
      [x, y] = corner.split(',').map(word => drawings.to_number(word)) else panic("not a point")
      (x, y)
    })

    top = corners.min_by(corner => corner.1) else panic("a mark has corners")
    bottom = corners.max_by(corner => corner.1) else panic("a mark has corners")
    (top.0, (top.1 + bottom.1) / 2)
  })
}

// Counts the diamonds of a piece's colour that are centred on it, to the nearest pixel.
pub fn diamonds_on(drawing: Drawing, piece: Piece) -> Int {
  marks(drawing, "mark change", piece.colour).count(((x, y)) => piece.sweep.passes(x, y, 0.6))
}

// Counts the diamonds that a trace passes in section `at`.
pub fn diamonds_in(drawing: Drawing, trace: Trace, at: Int) -> Int {
  column = drawing.columns[at]
  trace.pieces
    .filter(piece => column.left <= piece.sweep.left and piece.sweep.right <= column.right)
    .sum(piece => diamonds_on(drawing, piece))
}

pub fn holding(rects: [Rect], y: Int) -> Int {
  rects.find_where(rect => rect.top < y < rect.bottom) else panic("a journey is off the pavement")
}

// Returns the lanes by which a trace enters and leaves section `at`, if it drives through it.
pub fn leg_in(drawing: Drawing, trace: Trace, at: Int) -> Leg? {
  first = try trace.pieces.first_where(piece => piece.sweep.left == drawing.columns[at].left)
  last = try trace.pieces.first_where(piece => piece.sweep.right == drawing.columns[at].right)
  lanes = drawing.lanes(at).map(band => band.rect())
  Leg { enter: holding(lanes, first.sweep.start), leave: holding(lanes, last.sweep.end) }
}

// Returns what the legend says after each journey's lane changes.
pub fn legend_endings(drawing: Drawing) -> List<Text> {
  drawing.elements.filter(each => each.tag == "tspan").map(each => each.after)
}

// Returns the lanes of the ramp that `end` names, if it names one.
pub fn ramp_lanes(sketch: Sketch, drawing: Drawing, end: End, kind: LinkKind) -> List<Rect>? {
  :ramp(name) = end else return none
  section = sketch.locate(end, kind).0
  at = if kind is :entrance { section - 1 } else { section }
  link = sketch.links(at, kind).first_where(each => each.name == name) else panic("it's listed")
  if kind is :entrance {
    link.from.map(lane => drawing.leading_in(at)[sketches.index_in(sketch.leading_in(at), lane)])
  } else {
    link.to.map(lane => drawing.leading_out(at)[sketches.index_in(sketch.leading_out(at), lane)])
  }
}

fn is_inside(lanes: [Rect], x: Int, y: Int) -> Bool {
  lanes.any(lane => lane.left < x < lane.right and lane.top < y < lane.bottom)
}

pub fn expect_ends(sketch: Sketch, drawing: Drawing, errand: Errand, trace: Trace) {
  first = trace.pieces[0].sweep
  match ramp_lanes(sketch, drawing, errand.from, :entrance) {
    some(lanes) => expect is_inside(lanes, first.left, first.start)
    none => expect first.right == drawing.columns[0].left
  }

  last = trace.pieces[trace.pieces.size - 1].sweep
  match ramp_lanes(sketch, drawing, errand.to, :exit) {
    some(lanes) => expect is_inside(lanes, last.right, last.end)
    none => expect last.right == drawing.columns[sketch.joints.size].right
  }
}
