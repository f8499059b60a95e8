// Draws the findings over the road.
part of picture

// These are light enough for dark pavement. Journeys also have numbers, as the colours may repeat.
const colours: List<Text> = [
  "#4fd2ff", "#ffe04a", "#ff8ad8", "#7dee7a", "#ff9b54", "#bba6ff", "#4ff0cf", "#ff7b7b",
]

fn colour(number: Int) -> Str { colours[(number - 1) % colours.size] }

// Returns the parts of the journeys that are on one level, so that a bridge hides those below it.
fn trail_lines(all: [Trail], level: Level) -> List<Html> {
  var parts = List<Html>()
  for trail in all {
    curves = trail.pieces.filter(piece => piece.level == level).map(piece => piece.curve)
    if curves.is_empty() { continue }
    parts.push("<path class='journey' stroke='{colour(trail.number)}' d='{path(curves)}'/>\n")
  }

  parts
}

// Returns each journey's number, a diamond for each of its lane changes, and its arrowhead.
fn trail_marks(all: [Trail]) -> List<Html> {
  var parts = List<Html>()
  for trail in all {
    fill = colour(trail.number)
    end = trail.end()
    parts.push(
      "<polygon class='mark' fill='{fill}' points='{end.x - 2},{end.y - 5} {end.x + 9},{end.y} {end.x - 2},{end.y + 5}'/>\n"
    )
    for change in trail.changes { parts.push(diamond(change, fill)) }
  }

  for trail in all { parts.push(badge(trail.start(), trail.number)) }
  parts
}

fn diamond(at: Point, fill: Str) -> Html {
  Point { x, y } = at
  "<polygon class='mark change' fill='{fill}' points='{x - 8},{y} {x},{y - 8} {x + 8},{y} {x},{y + 8}'/>\n"
}

fn badge(at: Point, number: Int) -> Html {
  """
    <circle class="mark" cx="{at.x}" cy="{at.y}" r="9" fill="{colour(number)}"/>
    <text class="number middle" x="{at.x}" y="{at.y + 4}">{number}</text>

    """
}
