import ./drawings
import ./plan
import ./samples

fn drawn(text: Str) -> Text { draw(Study(plan.parse(text), 600)) }

test "names are escaped" {
  svg = drawn("""
    title "<script>"
    section "R&D" 100m <a>
    feed <a>
    exit left "</text>" from <a>
    section "B" 100m <a>
    """)
  expect ["&lt;script&gt;", "R&amp;D", "&lt;a&gt;", "&lt;/text&gt;"].all(name => svg.contains(name))
  expect not svg.contains("<script>") and not svg.contains("<a>")
}

test "a bridge is drawn over the ground, with parapets" {
  svg = drawn("""
    section "A" 100m a : b
    feed a to b bridge
    feed b to a
    section "B" 100m a : b
    """)
  [_, ground, bridge] = svg.split_text("<g class='level'>").list() else panic("expected two levels")
  expect ground.count("class='continuing'") == 5 and not ground.contains("parapet")
  expect bridge.count("<path class='continuing'") == 1 and bridge.contains("parapet")
}

test "each journey that has a way is drawn, with a diamond for each lane change" {
  svg = drawn("""
    section "A" 100m a : b : c | d
    journey from start lane a to end lane c
    journey from start lane a to end lane d
    journey from start to end
    """)
  expect svg.count("class='journey'") == 2
  expect svg.count("class='mark change'") == 2 + 1  // The key has one too.
}

test "each weave is highlighted, and brackets that overlap get rows of their own" {
  study = Study(
    plan.parse("""
      section "A" 900m a : b
      feed a b
      entrance right "In" to b
      section "B" 200m a : b
      feed a b
      exit right "P" from b
      section "C" 200m a : b
      feed a b
      exit right "Q" from b
      section "D" 900m a : b
      """),
    600,
  )
  page = Layout(study)
  expect weave_brackets(study, page) == [
    Bracket { span: page.sections[1], label: "In → P: 200 m weave", row: 0 },
    Bracket {
      span: Span { left: page.sections[1].left, right: page.sections[2].right },
      label: "In → Q: 400 m weave",
      row: 1,
    },
  ]
  expect draw(study).count(`<rect class="weave"`) == 2
}

test "the legend lists every journey, even an impossible one" {
  svg = drawn("""
    section "A" 100m a : b | c
    journey from start lane a to end lane b
    journey from start lane a to end lane c
    """)
  expect svg.contains("Start, lane a → End, lane b: <tspan class='heading'>1 lane change<")
  expect svg.contains("Start, lane a → End, lane c: <tspan class='warning'>no permitted way<")
}

test "any road can be drawn, with a label for each lane" (seed: u64) {
  lanes = samples.random_road(seed).sections.sum(section => section.lanes.size)
  expect drawn(samples.random_plan(seed)).count("<text class='lane'") == lanes
}

test "nothing is cut off by the edge of the page, or hidden by the paper" (seed: u64) {
  drawing = drawings.of(samples.random_sketch(seed), 1200, each(none, 300))
  svg = drawing.elements[0]
  expect svg.get("viewBox") == "0 0 {svg.number("width")} {svg.number("height")}"
  expect drawing.elements[1].tag == "title" and drawing.elements[2].is_a("rect", "paper")

  var points = List<(Int, Int)>()
  for each in drawing.elements[3..] {
    match each.tag[..] {
      "rect" => points.extend([
        (each.rect().left, each.rect().top),
        (each.rect().right, each.rect().bottom),
      ])
      "text" => points.push((each.number("x"), each.number("y")))
      "circle" => points.push((each.number("cx"), each.number("cy")))
      else => {}
    }
  }

  for band in drawing.bands {
    points.extend([(band.top.left, band.top.start), (band.bottom.right, band.bottom.end)])
  }

  expect points.all(((x, y)) => 0 < x < svg.number("width") and 0 < y < svg.number("height"))
}

test "the key shows each meaning beside the class that's drawn for it" {
  elements = drawings.of(samples.random_sketch(0)).elements
  (class, meaning) = each(
    ("continuing", "Lane continues to the end"),
    ("one_change", "+1: one lane change to stay on"),
    ("several_changes", "+2 or more lane changes to stay on"),
    ("stranded", "No permitted way to the end"),
    ("solid", "Solid line, never crossed"),
    ("mark change", "A journey changes lanes"),
    ("mark join", "A journey joins another and follows it"),
    ("weave", "Short section where traffic must cross"),
  )
  at = elements.find_where(element => element.text == meaning) else panic("it's in the key")
  expect elements[at - 1].get("class") == class
}
