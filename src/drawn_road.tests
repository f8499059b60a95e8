// Compares the road in the SVG with the plan as it was written.
import ./drawings { Drawing }
import ./layout
import ./models
import ./samples

test "sections are drawn in order, each under its name and length" (seed: u64) {
  sketch = samples.random_sketch(seed)
  drawing = drawings.of(sketch)
  expect drawing.columns.size == sketch.sections.size
  for at, column in drawing.columns {
    if at > 0 { expect drawing.columns[at - 1].right < column.left }
    section = sketch.sections[at]
    headings = drawing.all("text", "heading middle") + drawing.all("text", "note middle")
    expect headings.filter(each => each.is_in(column)).map(each => each.text)
      == [section.name, "{section.length} m"]
  }
}

// Returns the class of a lane's surface, and how its label ends.
fn shading(changes: Int?) -> (Text, Text) {
  match changes {
    none => ("stranded", " · no way on")
    some(0) => ("continuing", "")
    some(1) => ("one_change", " · +1")
    some(several) => ("several_changes", " · +{several}")
  }
}

test "lanes are drawn and named from left to right, and show what it takes to stay on" (seed: u64) {
  for sketch in samples.batch(seed) {
    drawing = drawings.of(sketch)
    road = samples.road_of(sketch)
    for at, section in sketch.sections {
      lanes = drawing.lanes(at)
      expect lanes.size == section.lanes.size
      for lane, name in section.lanes {
        (class, ending) = shading(models.changes_to_stay_on(road, at, lane))
        fate = models.fate(sketch, at, name).map(words => " · {words}") else ""
        label = drawing.label(lanes[lane])
        expect label.text == "{name}{fate}{ending}" and label.order > lanes[lane].order
        expect lanes[lane].class == class and lanes[lane].layer == 0
      }
    }
  }
}

// Reads what's between each two lanes of section `at`, as a plan would write it.
fn markings_seen(drawing: Drawing, at: Int) -> List<Text> {
  lanes = drawing.lanes(at)
  List.filled_by(lanes.size - 1, i => {
    gap = lanes[i + 1].top.start - lanes[i].bottom.start
    painted = drawing.lines.filter(line => {
      line.sweep == lanes[i].bottom
        and line.layer == 0
        and line.order > max(lanes[i].order, lanes[i + 1].order)
    })

    match (gap, painted.map(line => line.class).join(" and ")[..]) {
      (0, "dashed") => ":"
      (0, "solid") => "|"
      (48, "") => "||"
      (_, classes) => "a gap of {gap} with {classes}"
    }
  })
}

test "the lines between a section's lanes are those that were written" (seed: u64) {
  for sketch in samples.batch(seed) {
    drawing = drawings.of(sketch)
    for at, section in sketch.sections {
      expect markings_seen(drawing, at) == section.markings
      expect drawing.lines.count(line => line.sweep.spans(drawing.columns[at]))
        == section.markings.count(marking => marking != "||")
    }
  }
}

test "all pavement has an edge line on both sides, under the surfaces of its level" (seed: u64) {
  drawing = drawings.of(samples.random_sketch(seed))
  edges = drawing.all("path", "edge")
  for band in drawing.bands {
    edge = edges[band.layer]
    expect edge.order < band.order
      and edge.sweeps().has(band.top)
      and edge.sweeps().has(band.bottom)
  }
}

// Returns what the style sheet gives a class for one property.
fn styled(drawing: Drawing, class: Str, property: Str) -> Text? {
  (_, rest) = drawing.style.cut_text(" .{class} \{")
  (_, value) = (try rest).cut('}').0.cut_text(" {property}: ")
  (try value).cut(';').0.trim()
}

test "only a dashed line is styled with gaps, and each kind of surface has its own colour" {
  drawing = drawings.of(samples.random_sketch(0))
  expect styled(drawing, "dashed", "stroke-dasharray") == "10 12"
  expect drawing.style.count("dasharray") == 1

  surfaces = ["continuing", "one_change", "several_changes", "stranded", "ramp"]
  fills = surfaces.filter_map(class => styled(drawing, class, "fill"))
  expect Set.of(fills).size == surfaces.size
  for line in ["solid", "dashed", "edge"] {
    expect styled(drawing, line, "stroke") is some(colour) and not fills.has(colour)
  }

  expect styled(drawing, "weave", "fill") is not none
}

test "text is styled in the sizes that the layout leaves space for" {
  drawing = drawings.of(samples.random_sketch(0))
  (class, size) = each(
    ("lane", layout.lane_label_size),
    ("title", layout.title_size),
    ("note", layout.note_size),
    ("warning", layout.warning_size),
  )
  expect styled(drawing, class, "font-size") == "{size}px"
  expect drawing.style.contains("sans-serif; font-size: {layout.name_size}px;")
}

// test/visible.sh looks at the pixels, but only where there's a browser.
test "solid lines, journeys and weaves are styled so that they show" {
  drawing = drawings.of_plan("""
    section "Quay" 900m a : b
    feed a b
    entrance right "Mill Road" to c
    section "Weir" 400m a | b : c
    feed a b
    exit right "Port" from c
    section "Moor" 700m a : b
    journey from "Mill Road" to end
    """)
  (class, property, least) = each(
    ("solid", "stroke-width", 4.0),
    ("dashed", "stroke-width", 1.5),
    ("journey", "stroke-width", 3.0),
    ("weave", "fill-opacity", 0.2),
  )
  expect drawing.elements.any(element => element.get("class") == class)
  expect styled(drawing, class, property)?.to_float() is some(value) and value >= least
}

test "with room, the picture says how much, and where each section starts" {
  text = """
    section "A" 800m a
    feed a
    section "B" 550m a
    feed a
    section "C" 1900m a
    """
  drawing = drawings.of_plan(text, room: 200)
  expect drawing.all("text", "note")[0].text.ends_with("Each lane change needs 200 m of room.")
  expect drawing.all("text", "note middle").map(each => each.text)
    == ["800 m, starts at 0 m", "550 m, starts at 800 m", "1,900 m, starts at 1,350 m"]
}

test "room changes no lane's height, shading or label" (seed: u64) {
  sketch = samples.cramped_sketch(seed)
  [without, with_room] = [drawings.of(sketch), drawings.of(sketch, room: 1 + Int(seed % 8))].map(
    drawing => {
      bands = drawing.bands.map(band => (band.top.start, band.top.end, band.class))
      (bands, drawing.all("text", "lane").map(label => label.text))
    }
  ) else panic("there are two drawings")
  expect with_room == without
}

test "a journey that's too tight differs by more than colour, and the key shows how" {
  drawing = drawings.of(samples.cramped_sketch(0), room: 5)
  expect styled(drawing, "tight", "stroke-dasharray") == "0.1 8"
  expect styled(drawing, "tight", "stroke-linecap") == "round"
  expect styled(drawing, "tight", "stroke-width") == "5"
  at = drawing.elements.find_where(each => each.text.starts_with("Too tight"))
    else panic("it's in the key")
  expect drawing.elements[at - 1].is_a("path", "sample tight")
}
