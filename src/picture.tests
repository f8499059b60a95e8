import ./plan

fn drawn(text: Str) -> Text { draw(Study(plan.parse(text), 600)) }

test "names are escaped" {
  svg = drawn("""
    title "<script>"
    section "R&D" 100m <a>
    feed <a>
    exit left "</text>" from <a>
    section "B" 100m <a>
    """)
  expect ["&lt;script&gt;", "R&amp;D", "&lt;a&gt;", "&lt;/text&gt;"].all(name => svg.contains(name))
  expect not svg.contains("<script>") and not svg.contains("<a>")
}

test "a bridge is drawn over the ground, with parapets" {
  svg = drawn("""
    section "A" 100m a : b
    feed a to b bridge
    feed b to a
    section "B" 100m a : b
    """)
  [_, ground, bridge] = svg.split_text("<g class='level'>").list() else panic("expected two levels")
  expect ground.count("class='continuing'") == 5 and not ground.contains("parapet")
  expect bridge.count("class='continuing'") == 1 and bridge.contains("parapet")
}

test "each journey that has a way is drawn, with a diamond for each lane change" {
  svg = drawn("""
    section "A" 100m a : b : c | d
    journey from start lane a to end lane c
    journey from start lane a to end lane d
    journey from start to end
    """)
  expect svg.count("class='journey'") == 2
  expect svg.count("class='mark change'") == 2
}
