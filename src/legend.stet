// Lists the journeys under the road, beside a key to the colours and lines, and then any
// movements that lack room.
part of picture

const legend_row = 24

table KeyEntry    | meaning: Str {
  continuing      | "Lane continues to the end"
  one_change      | "+1: one lane change to stay on"
  several_changes | "+2 or more lane changes to stay on"
  stranded        | "No permitted way to the end"
  solid           | "Solid line, never crossed"
  change          | "A journey changes lanes"
  join            | "A journey joins another and follows it"
  weave           | "Short section where traffic must cross"
  too_tight       | "Too tight: a journey that lacks room"
  caution         | "Ramp of a movement in the list below"
}

fn KeyEntry.applies_to(self, study: Study) -> Bool {
  study.room is not none or self is not :too_tight | :caution
}

const key_width = 310

// `right` and `bottom` say how far it reaches on the page.
data Legend { parts: List<Html>, right: Int, bottom: Int }

fn legend(study: Study, top: Int) -> Legend {
  var parts = List<Html>(), right = margin + key_width
  entries = KeyEntry.all.filter(entry => entry.applies_to(study))
  for row, entry in entries {
    y = top + row * legend_row
    parts.push(key_sample(entry, y))
    parts.push("<text x='{margin + 40}' y='{y + 4}'>{entry.meaning}</text>\n")
  }

  left = margin + key_width + 24
  for row, route in study.routes {
    y = top + row * legend_row
    label = "{route.journey.label}: "
    outcome = route.outcome.text()
    class = if route.outcome is :has_room(_) { "heading" } else { "warning" }
    joins = route.join.map(join => ", joins {join.host + 1}") else ""
    parts.push(badge(Point { x: left, y }, row + 1))
    parts.push(
      "<text x='{left + 18}' y='{y + 4}'>{label}<tspan class='{class}'>{outcome}</tspan>{joins}</text>\n"
    )
    right = max(right, left + 18 + layout.text_width(label + outcome + joins, layout.name_size))
  }

  Legend { parts, right, bottom: top + legend_row * (max(entries.size, study.routes.size) - 1) }
}

fn Legend.add_movements(edit self, study: Study) {
  room = study.room else return
  @bottom += legend_row / 2
  @add_line("heading", movements.heading(room))
  if study.lacking_room.is_empty() { @add_line("movement", "none") }
  for each in study.lacking_room { @add_line("movement", each.text()) }
}

fn Legend.add_line(edit self, class: Str, text: Str) {
  @bottom += legend_row
  @parts.push("<text class='{class}' x='{margin}' y='{@bottom + 4}'>{text}</text>\n")
  @right = max(@right, margin + layout.text_width(text, layout.name_size))
}

fn key_sample(entry: KeyEntry, y: Int) -> Html {
  match entry {
    :continuing | :one_change | :several_changes | :stranded | :weave => swatch(entry.name, y)
    :solid => "{swatch("continuing", y)}<path class='solid' d='M {margin} {y} h 30'/>\n"
    :change => diamond(Point { x: margin + 15, y }, "#fff")
    :caution => caution(Point { x: margin + 15, y })
    :join => dot(Point { x: margin + 15, y }, "#fff")
    :too_tight => "{swatch("continuing", y)}<path class='sample tight' stroke='{colour(1)}' d='M {margin + 3} {y} h 25'/>\n"
  }
}

fn swatch(class: Str, y: Int) -> Html {
  "<rect class='{class}' x='{margin}' y='{y - 7}' width='30' height='14'/>\n"
}
