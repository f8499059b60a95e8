// Draws the findings over the road.
part of picture

// These are light enough for dark pavement. Journeys also have numbers, as the colours may repeat.
const colours: List<Text> = [
  "#4fd2ff", "#ffe04a", "#ff8ad8", "#7dee7a", "#ff9b54", "#bba6ff", "#4ff0cf", "#ff7b7b",
]

fn colour(number: Int) -> Str { colours[(number - 1) % colours.size] }

// Returns a line for each journey, along those of its pieces that are wanted.
fn lines_along(all: [Trail], kind: Str, is_wanted: fn(Piece) -> Bool) -> List<Html> {
  var parts = List<Html>()
  for trail in all {
    curves = trail.pieces.filter(piece => is_wanted(piece)).map(piece => piece.curve)
    if curves.is_empty() { continue }
    class: Text = if trail.is_too_tight { "{kind} tight" } else { kind }
    parts.push("<path class='{class}' stroke='{colour(trail.number)}' d='{path(curves)}'/>\n")
  }

  parts
}

// Returns what goes on top of one level's pavement: the journeys that show through it, and then
// those that are on it. A faint line goes just on a joint's top level, so that it's as faint under
// one bridge as under several. Beside the bridges it lies on its own plain line, and can't be seen.
fn trail_lines(all: [Trail], level: Level) -> List<Html> {
  faint = lines_along(all, "faint", piece => piece.level < level and piece.top_level == level)
  var parts = List<Html>()
  if not faint.is_empty() { parts.push("<g class='under'>\n{faint}</g>\n") }
  parts.append(lines_along(all, "journey", piece => piece.level == level))
  parts
}

// Returns each journey's number, a diamond for each of its lane changes, and its arrowhead or the
// dot where it joins another.
fn trail_marks(all: [Trail]) -> List<Html> {
  var parts = List<Html>()
  for trail in all {
    fill = colour(trail.number)
    parts.push(if trail.joins { dot(trail.end(), fill) } else { arrowhead(trail.end(), fill) })
    for change in trail.changes { parts.push(diamond(change, fill)) }
  }

  for trail in all { parts.push(badge(trail.start(), trail.number)) }
  parts
}

fn arrowhead(at: Point, fill: Str) -> Html {
  Point { x, y } = at
  "<polygon class='mark' fill='{fill}' points='{x - 2},{y - 5} {x + 9},{y} {x - 2},{y + 5}'/>\n"
}

fn dot(at: Point, fill: Str) -> Html {
  "<circle class='mark join' cx='{at.x}' cy='{at.y}' r='5' fill='{fill}'/>\n"
}

fn diamond(at: Point, fill: Str) -> Html {
  Point { x, y } = at
  "<polygon class='mark change' fill='{fill}' points='{x - 8},{y} {x},{y - 8} {x + 8},{y} {x},{y + 8}'/>\n"
}

// A triangle with an exclamation mark.
fn caution(at: Point) -> Html {
  Point { x, y } = at
  """
    <polygon class="caution" points="{x - 11},{y + 10} {x},{y - 10} {x + 11},{y + 10}"/>
    <path class="exclamation" d="M {x} {y - 3} v 5 m 0 4 v 0.1"/>

    """
}

fn badge(at: Point, number: Int) -> Html {
  """
    <circle class="mark" cx="{at.x}" cy="{at.y}" r="9" fill="{colour(number)}"/>
    <text class="number middle" x="{at.x}" y="{at.y + 4}">{number}</text>

    """
}

const bracket_height = 30

// A weave's bracket under the road. Brackets that would overlap go in different rows.
data Bracket { span: Span, label: Text, row: Size }

// A label is centred under its bracket, unless that would take it off the page.
fn Bracket.label_span(self) -> Span {
  width = layout.text_width(@label, layout.warning_size)
  left = max(margin, @span.middle() - width / 2)
  Span { left, right: left + width }
}

fn Bracket.left(self) -> Int { min(@span.left, @label_span().left) }
fn Bracket.right(self) -> Int { max(@span.right, @label_span().right) }

fn weave_brackets(study: Study, page: Layout) -> List<Bracket> {
  var brackets = List<Bracket>(), row_ends = List<Int>()
  for weave in study.weaves {
    Stretch { first, last } = weave.stretch
    span = Span { left: page.sections[first].left, right: page.sections[last].right }
    var bracket = Bracket { span, label: weave.summary(), row: 0 }
    left = bracket.left()
    bracket.row = row_ends.find_where(end => end + 12 < left) else row_ends.size
    row_ends.grow_to(bracket.row + 1, 0)
    row_ends[bracket.row] = bracket.right()
    brackets.push(bracket)
  }

  brackets
}

// Returns where the rows of brackets end.
fn below_brackets(page: Layout, brackets: [Bracket]) -> Int {
  columns_bottom(page) + bracket_height * (brackets.map(bracket => bracket.row + 1).max() else 0)
}

// These go behind the road.
fn weave_highlights(page: Layout, brackets: [Bracket]) -> List<Html> {
  var parts = List<Html>()
  for bracket in brackets {
    Span { left, right } = bracket.span
    y = columns_bottom(page) + bracket.row * bracket_height
    parts.push("""
      <rect class="weave" x="{left}" y="{columns_top}" width="{right - left}" height="{columns_bottom(page) - columns_top}"/>
      <path class="bracket" d="M {left} {y} v 8 H {right} v -8"/>
      <text class="warning middle" x="{bracket.label_span().middle()}" y="{y + 23}">{bracket.label}</text>

      """)
  }

  parts
}
