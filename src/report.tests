import ./models
import ./plan
import ./road { Road }
import ./room_models
import ./routing { Trip }
import ./samples
import ./sketches { Sketch }

const sample = """
  title "A1"
  section "Quay" 900m a : b
  feed a b
  entrance right "Mill" to c
  section "Weir" 400m a | b : c
  feed a b
  exit right "Port" from c
  section "Moor" 700m a || b : x
  journey from start to end
  journey from start lane a to "Port"
  journey from "Mill" to end lane a
  """

test "a report gives the title, the lanes, the journeys and the weaves" {
  expect write(Study(plan.parse(sample), 600)) == """
    A1

    Lanes, from left to right
      Quay, 900 m
        a: through lane
        b: through lane
      Weir, 400 m
        a: through lane
        b: through lane
        c: exit only, 1 lane change to stay on
      Moor, 700 m
        a: through lane
        b: through lane
        x: continues to the end

    Journeys
      1. Start → End: no lane changes
      2. Start, lane a → Port: 2 lane changes
           a to b in Quay
           b to c in Weir
      3. Mill → End, lane a: no permitted way

    Weaves of 600 m or less
      Mill → Port: 400 m weave

    """
}

const readme: Str = embed "../README.md"
const quay: Str = embed "../examples/quay.plan"

test "README.md shows its first plan, and the reports of it, as they are" {
  parsed = plan.parse(quay)
  expect readme.contains("```\n{quay}```")
  expect readme.contains("```\n{write(Study(parsed, 600))}```")

  (room, count) = each((200, 3), (500, 1))
  report = write(Study(parsed, 600, room))
  (_, some(journeys)) = report.cut_text("Journeys\n") else panic("a report has journeys")
  expect readme.contains("```\n{journeys.lines()[..count].join("\n")}\n```")
}

const ring_road: Str = embed "../examples/ring-road.plan"
const cloverleaf: Str = embed "../examples/cloverleaf.plan"

fn findings(text: Str) -> List<Text> {
  study = Study(plan.parse(text), 600)
  study.routes.map(route => route.outcome.text()) + study.weaves.map(weave => weave.summary())
}

test "the ring road and the cloverleaf have their lane changes and weaves" {
  expect findings(ring_road) == [
    "no lane changes",
    "2 lane changes",
    "2 lane changes",
    "3 lane changes",
    "1 lane change",
    "Mill Road → Airport: 420 m weave",
  ]
  expect findings(cloverleaf) == [
    "no lane changes",
    "no lane changes",
    "2 lane changes",
    "Southbound loop → Northbound loop: 180 m weave",
  ]
}

fn expected_lanes(sketch: Sketch, road: Road) -> List<Text> {
  chains = models.unbroken_chains(road)
  var lines: List<Text> = ["Lanes, from left to right"]
  for at, section in sketch.sections {
    lines.push("  {section.name}, {section.length} m")
    for lane, name in section.lanes {
      fate = models.fate(sketch, at, name).map(words => "{words}, ") else ""
      prospect: Text = match models.changes_to_stay_on(road, at, lane) {
        _ if chains.any(chain => chain[at] == lane) => "through lane"
        none => "{fate}no permitted way to the end"
        some(0) => "continues to the end"
        some(1) => "{fate}1 lane change to stay on"
        some(changes) => "{fate}{changes} lane changes to stay on"
      }

      lines.push("    {name}: {prospect}")
    }
  }

  lines
}

fn expected_journeys(sketch: Sketch, road: Road) -> List<Text> {
  var lines: List<Text> = ["", "Journeys"]
  for index, errand in sketch.journeys() {
    trip = models.trip_of(sketch, errand)
    way = models.chosen_way(road, trip)
    lines.push("  {index + 1}. {errand.label()}: {models.summary(way)}")
    lines.append(expected_changes(sketch, road, trip))
  }

  lines
}

fn expected_changes(sketch: Sketch, road: Road, trip: Trip) -> List<Text> {
  var lines = List<Text>()
  legs = models.chosen_way(road, trip) else return lines
  for step, section in sketch.sections[trip.first..=trip.last] {
    from = section.lanes[legs[step].enter]
    to = section.lanes[legs[step].leave]
    if from != to { lines.push("       {from} to {to} in {section.name}") }
  }

  lines
}

fn expected_weaves(road: Road, short: Int) -> List<Text> {
  var lines: List<Text> = ["", "Weaves of {short} m or less"]
  weaves = models.weaves(road, short)
  if weaves.is_empty() { lines.push("  none") }
  lines + weaves.map(weave => "  {weave.label}")
}

test "every line of the report is what the plain searches find for the written plan" (seed: u64) {
  for short in 300..=900 by 100 {
    sketch = samples.random_sketch(seed +% u64(short))
    parsed = plan.parse(sketch.text())
    road = parsed.road
    expected =
      expected_lanes(sketch, road) + expected_journeys(sketch, road) + expected_weaves(road, short)
    expect write(Study(parsed, short)) == expected.join("\n") + "\n"
  }
}

test "a name that's written from right to left doesn't turn the words around it" {
  text = """
    section "A" 900m a
    feed a
    entrance right "חיפה" to ב
    section "גשר" 400m a : ב
    feed a
    exit right "עכו" from ב
    section "C" 900m a
    journey from "חיפה" to "עכו"
    """

  // A viewer keeps what's between U+2068 and U+2069 to itself.
  report = write(Study(plan.parse(text), 600)).replace("\u{2068}", "[").replace("\u{2069}", "]")
  expect report.contains("1. [חיפה] → [עכו]: no lane changes\n")
  expect report.contains("[חיפה] → [עכו]: 400 m weave\n")
  expect report.contains("[גשר], 400 m\n") and report.contains("[ב]: exit only")
}

fn expected_journeys_with_room(sketch: Sketch, road: Road, room: Int) -> List<Text> {
  var lines: List<Text> = ["", "Journeys"]
  for index, errand in sketch.journeys() {
    trip = models.trip_of(sketch, errand)
    lines.push("  {index + 1}. {errand.label()}: {room_models.summary(road, trip, room)}")
    way = room_models.chosen_way(road, trip, room) else {
      lines.append(expected_changes(sketch, road, trip))
      continue
    }

    for change in way.changes {
      section = sketch.sections[change.at]
      lanes = "{section.lanes[change.from]} to {section.lanes[change.to]}"
      lines.push("       {lanes} in {section.name}, from {change.start} m to {change.end} m")
    }
  }

  lines
}

test "with room, every line is what the plain searches find, and lanes and weaves ignore it" (
  seed: u64,
) {
  for room in 1..=8 {
    var sketch = samples.cramped_sketch(seed +% u64(room))
    if seed % 4 != 0 { sketch.errands = samples.possible_errands(sketch) }
    parsed = plan.parse(sketch.text())
    road = parsed.road
    expected = expected_lanes(sketch, road)
      + expected_journeys_with_room(sketch, road, room)
      + expected_weaves(road, 6)
      + ["", room_models.movement_lines(sketch, road, room).join("\n  ")]
    expect write(Study(parsed, 6, room)) == expected.join("\n") + "\n"
  }
}

test "movements are in the order of their origins, and ramps in the order that they're listed" {
  text = """
    section "A" 10m a : b
    feed a b
    entrance right "Z" to b
    entrance left "Y" to a
    section "B" 10m a : b : c : d
    feed c to c
    exit right "Z" from d
    exit left "P" from a
    section "C" 10m c
    journey from start to "P"
    """
  expect write(Study(plan.parse(text), 600, 20)).ends_with("""
    Movements without 20 m for each lane change
      Start → Z: 2 lane changes, too tight (5 m at most)
      Start → End: 1 lane change, too tight (10 m at most)
      Z → Z: 2 lane changes, too tight (5 m at most)
      Z → P: 1 lane change, too tight (10 m at most)
      Z → End: 1 lane change, too tight (10 m at most)
      Y → Z: 3 lane changes, too tight (3 m at most)
      Y → End: 2 lane changes, too tight (5 m at most)

    """)
}
