import ./road { Connection }
import ./samples
import ./sketches { Sketch }

// Parses two sections of lanes a and b, with these lines between them, starting at line 2.
fn joined_by(lines: Str) -> Joint {
  parse(samples.two_sections("a : b", lines, "a : b")).road.joints[0]
}

fn refusal(work: fn() fails Mistake) -> Text {
  work() catch mistake { return "{mistake.line_number}: {mistake.message}" }
  "accepted"
}

fn joint_refusal(lines: Str) -> Text {
  refusal(() => { _ = joined_by(lines) })
}

fn plan_refusal(text: Str) -> Text {
  refusal(() => { _ = parse(text) })
}

test "a section keeps its lanes in the given order" {
  plan = parse("\u{feff}title \"A1\"\r\n\r\nsection \"Quay\" 250m z : b | 3 || a  # busy\r\n")
  expect plan.title == "A1"
  expect plan.road.sections == [
    Section {
      name: "Quay",
      length: 250,
      lanes: ["z", "b", "3", "a"],
      lines: [:dashed, :solid, :divider],
    },
  ]
}

test "a feed pairs lanes in order, and by name if it has no `to`" {
  expect joined_by("feed a b").feeds
    == [Connection { from: 0, to: 0 }, Connection { from: 1, to: 1 }]
  expect joined_by("feed a a to a b").feeds
    == [Connection { from: 0, to: 0 }, Connection { from: 0, to: 1 }]
  expect joined_by("feed b to a bridge 3").feeds == [Connection { from: 1, to: 0, level: 3 }]
}

test "ramps lie outside the lanes, from left to right" {
  joint = joined_by("""
    feed a
    exit left "P" from a a
    exit left "Q" from a
    entrance right "R" to a b
    entrance right "S" to b
    """)
  expect joint.ramps.flat_map(ramp => ramp.connections.map(each => (each.from, each.to)))
    == [(0, -5), (0, -4), (0, -2), (3, 0), (4, 1), (6, 1)]
}

test "a crossing is refused unless it's bridged" {
  expect joint_refusal("feed a to b\nfeed b to a")
    == "3: the feed from b to a crosses the feed from a to b (line 2) without a bridge"
  expect joint_refusal("feed a b\nexit left \"X\" from b")
    == "3: exit \"X\" crosses the feed from a to a (line 2) without a bridge"
  expect joint_refusal("feed a\nentrance right \"X\" to b\nexit right \"X\" from b")
    == "4: exit \"X\" crosses entrance \"X\" (line 3) without a bridge"
  expect joint_refusal("feed a b to b a bridge")
    == "2: the feed from b to a crosses the feed from a to b (line 2) on the same level: put one on a higher bridge"
  expect joint_refusal("feed a\nexit right \"X\" from b a")
    == "3: the lanes of exit \"X\" cross each other: list them from left to right"

  expect joint_refusal("feed a b\nexit left \"X\" from b bridge") == "accepted"
  expect joint_refusal("feed a to b bridge\nfeed b to a bridge 2") == "accepted"
}

test "a missing, repeated or badly written connection is refused at its line" {
  expect joint_refusal("") == "3: no lane of section \"A\" feeds this one"
  expect joint_refusal("feed c to a") == "2: section \"A\" has no lane c"
  expect joint_refusal("feed a\nentrance left \"X\" to c") == "3: section \"B\" has no lane c"
  expect joint_refusal("feed a\nfeed a bridge") == "3: the feed from a to a is listed twice"
  expect joint_refusal("feed a b to a") == "2: a feed needs as many lanes after `to` as before it"
  expect joint_refusal("feed a : b") == "2: expected the end of the line, but found a lane marking"
  expect joint_refusal("exit up") == "2: expected `left` or `right`, but found up"
  expect joint_refusal("exit left \"X\" to a") == "2: expected `from`, but found to"
  expect joint_refusal("exit left \"X\" from a\nexit right \"X\" from b")
    == "3: there's already an exit \"X\""

  level = each("0", "256", "-1")
  expect joint_refusal("feed a bridge {level}")
    == "2: expected a bridge's level, from 1 to 255, but found {level}"
}

test "a badly written section, or a plan that's empty or out of order, is refused at its line" {
  expect plan_refusal("# empty") == "1: the plan has no sections"
  expect plan_refusal("feed a") == "1: a connection needs a section before it"
  expect plan_refusal("section \"A\" 1m a\nfeed a") == "2: a connection needs a section after it"
  expect plan_refusal("title \"A\"\ntitle \"B\"") == "2: the plan already has a title"
  expect plan_refusal("section \"A\" 1m a : a") == "1: there are two lanes called a"
  expect plan_refusal("section \"A\" 1m a :") == "1: expected a lane before the end of the line"
  expect plan_refusal("section \"A\" 1m a b")
    == "1: expected `:`, `|` or `||` between lanes, but found b"
  expect plan_refusal("road").starts_with("1: expected one of title, section, ")

  length = each("0m", "5", "1.5m", "1000000001m", "99999999999999999999m")
  expect plan_refusal("section \"A\" {length} a")
    == "1: expected a length from 1m to 1000000000m, but found {length}"
}

table written(line: Line) -> Str {
  :dashed  => ":"
  :solid   => "|"
  :divider => "||"
}

// Numbers the places that are in use on one side of a joint, from left to right.
fn in_order(section: Section, places: [Int]) -> List<Int> {
  Set.of(section.all_lanes() + places).keys().sorted()
}

fn expect_joint(sketch: Sketch, road: Road, at: Int) {
  joint = road.joints[at]
  feeds = sketch.links(at, :feed).flat_map(link => link.wires())
  expect joint.feeds.map(each => {
    (road.sections[at].lanes[each.from], road.sections[at + 1].lanes[each.to], Int(each.level))
  }) == feeds.map(wire => (wire.from, wire.to, wire.level))

  starts = in_order(road.sections[at], joint.connections().map(each => each.from))
  ends = in_order(road.sections[at + 1], joint.connections().map(each => each.to))
  ramps = sketch.joints[at].filter(link => link.kind is not :feed)
  expect joint.ramps.map(ramp => "{ramp.kind} {ramp.side} {ramp.name}")
    == ramps.map(ramp => "{ramp.kind} {ramp.side} {ramp.name}")
  for index, ramp in joint.ramps {
    expect ramp.connections.map(
      each => (starts.find(each.from), ends.find(each.to), Int(each.level))
    )
      == ramps[index].wires().map(wire => {
        (sketch.leading_in(at).find(wire.from), sketch.leading_out(at).find(wire.to), wire.level)
      })
  }
}

test "a valid plan is accepted, with every lane and ramp where it was written" (seed: u64) {
  for extra in 0..u64(10) {
    sketch = samples.random_sketch(seed +% extra)
    road = parse(sketch.text()).road
    expect road.sections.map(each => (each.name, Int(each.length), each.lanes))
      == sketch.sections.map(each => (each.name, each.length, each.lanes))
    expect road.sections.map(each => each.lines.map(line => written(line)).join(" "))
      == sketch.sections.map(each => each.markings.join(" "))
    for at in 0..road.joints.size { expect_joint(sketch, road, at) }
  }
}

test "a comment can't swallow the line after a lone CR" {
  expect joint_refusal("feed a b  # both\rexit right \"X\" from b")
    == "2: a line can only end with LF or CR LF"
}

// These are all that Unicode counts as ending a line.
const line_endings: List<Text> = [
  "\n",
  "\r\n",
  "\r",
  "\u{b}",
  "\u{c}",
  "\u{85}",
  "\u{2028}",
  "\u{2029}",
]

test "however a line ends, the plan means the same or is refused at that line" (seed: u64) {
  lines = samples.random_plan(seed).lines()
  expected = parse(lines.join("\n"))
  for at in 1..lines.size {
    for comment in ["", " ", " # note"] {
      for ending in line_endings {
        found = parse("{lines[..at].join("\n")}{comment}{ending}{lines[at..].join("\n")}") catch e {
          expect e.line_number == at and not ending.ends_with("\n")
          continue
        }

        expect found == expected
      }
    }
  }
}
