// Lists the journeys under the road, beside a key to the colours and lines.
part of picture

const legend_row = 24

table KeyEntry    | meaning: Str {
  continuing      | "Lane continues to the end"
  one_change      | "+1: one lane change to stay on"
  several_changes | "+2 or more lane changes to stay on"
  stranded        | "No permitted way to the end"
  solid           | "Solid line, never crossed"
  change          | "A journey changes lanes"
  join            | "A journey joins another and follows it"
  weave           | "Short section where traffic must cross"
  too_tight       | "Too tight: no room for its lane changes"
}

fn KeyEntry.applies_to(self, study: Study) -> Bool {
  self is not :too_tight or study.room is not none
}

const key_width = 310

// `right` and `bottom` say how far it reaches on the page.
data Legend { parts: List<Html>, right: Int, bottom: Int }

fn legend(study: Study, top: Int) -> Legend {
  var parts = List<Html>(), right = margin + key_width
  entries = KeyEntry.all.filter(entry => entry.applies_to(study))
  for row, entry in entries {
    y = top + row * legend_row
    parts.push(key_sample(entry, y))
    parts.push("<text x='{margin + 40}' y='{y + 4}'>{entry.meaning}</text>\n")
  }

  left = margin + key_width + 24
  for row, route in study.routes {
    y = top + row * legend_row
    label = "{route.journey.label}: "
    class = if route.legs is none or route.fit is :too_tight(_) { "warning" } else { "heading" }
    joins = route.join.map(join => ", joins {join.host + 1}") else ""
    parts.push(badge(Point { x: left, y }, row + 1))
    parts.push(
      "<text x='{left + 18}' y='{y + 4}'>{label}<tspan class='{class}'>{route.summary()}</tspan>{joins}</text>\n"
    )
    right =
      max(right, left + 18 + layout.text_width(label + route.summary() + joins, layout.name_size))
  }

  Legend { parts, right, bottom: top + legend_row * (max(entries.size, study.routes.size) - 1) }
}

fn key_sample(entry: KeyEntry, y: Int) -> Html {
  match entry {
    :continuing | :one_change | :several_changes | :stranded | :weave => swatch(entry.name, y)
    :solid => "{swatch("continuing", y)}<path class='solid' d='M {margin} {y} h 30'/>\n"
    :change => diamond(Point { x: margin + 15, y }, "#fff")
    :join => dot(Point { x: margin + 15, y }, "#fff")
    :too_tight => "{swatch("continuing", y)}<path class='sample tight' stroke='#fff' d='M {margin + 3} {y} h 25'/>\n"
  }
}

fn swatch(class: Str, y: Int) -> Html {
  "<rect class='{class}' x='{margin}' y='{y - 7}' width='30' height='14'/>\n"
}
