import ./plan
import ./samples

fn drawn(text: Str) -> Text { draw(Study(plan.parse(text), 600)) }

test "names are escaped" {
  svg = drawn("""
    title "<script>"
    section "R&D" 100m <a>
    feed <a>
    exit left "</text>" from <a>
    section "B" 100m <a>
    """)
  expect ["&lt;script&gt;", "R&amp;D", "&lt;a&gt;", "&lt;/text&gt;"].all(name => svg.contains(name))
  expect not svg.contains("<script>") and not svg.contains("<a>")
}

test "a bridge is drawn over the ground, with parapets" {
  svg = drawn("""
    section "A" 100m a : b
    feed a to b bridge
    feed b to a
    section "B" 100m a : b
    """)
  [_, ground, bridge] = svg.split_text("<g class='level'>").list() else panic("expected two levels")
  expect ground.count("class='continuing'") == 5 and not ground.contains("parapet")
  expect bridge.count("<path class='continuing'") == 1 and bridge.contains("parapet")
}

test "each journey that has a way is drawn, with a diamond for each lane change" {
  svg = drawn("""
    section "A" 100m a : b : c | d
    journey from start lane a to end lane c
    journey from start lane a to end lane d
    journey from start to end
    """)
  expect svg.count("class='journey'") == 2
  expect svg.count("class='mark change'") == 2 + 1  // The key has one too.
}

test "each weave is highlighted, and brackets that overlap get rows of their own" {
  study = Study(
    plan.parse("""
      section "A" 900m a : b
      feed a b
      entrance right "In" to b
      section "B" 200m a : b
      feed a b
      exit right "P" from b
      section "C" 200m a : b
      feed a b
      exit right "Q" from b
      section "D" 900m a : b
      """),
    600,
  )
  page = Layout(study)
  expect weave_brackets(study, page) == [
    Bracket { span: page.sections[1], label: "In → P: 200 m weave", row: 0 },
    Bracket {
      span: Span { left: page.sections[1].left, right: page.sections[2].right },
      label: "In → Q: 400 m weave",
      row: 1,
    },
  ]
  expect draw(study).count(`<rect class="weave"`) == 2
}

test "the legend lists every journey, even an impossible one" {
  svg = drawn("""
    section "A" 100m a : b | c
    journey from start lane a to end lane b
    journey from start lane a to end lane c
    """)
  expect svg.contains("Start, lane a → End, lane b: <tspan class='heading'>1 lane change<")
  expect svg.contains("Start, lane a → End, lane c: <tspan class='warning'>no permitted way<")
}

test "any road can be drawn, with a label for each lane" (seed: u64) {
  lanes = samples.random_road(seed).sections.sum(section => section.lanes.size)
  expect drawn(samples.random_plan(seed)).count("<text class='lane'") == lanes
}
