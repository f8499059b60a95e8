// Builds small plans, most of them random, for the tests of other modules.
import random
import ./plan
import ./road { Metres, Road }
import ./sketches { Errand, Link, LinkKind, Sketch, Stretch }

const markings: List<Text> = [":", ":", ":", ":", "|", "||"]

// Each section takes these in its own order, so a lane's name says nothing about its place.
const lane_names: List<Text> = ["a", "b", "c", "1", "2"]

// Returns a plan of sections A and B, with these lanes, and these lines between them from line 2.
pub fn two_sections(before: Str, connections: Str, after: Str, length: Metres = 100) -> Text {
  "section \"A\" {length}m {before}\n{connections}\nsection \"B\" {length}m {after}"
}

pub fn road_of(sketch: Sketch) -> Road { plan.parse(sketch.text()).road }

// Returns a valid plan with up to five sections of up to four lanes. The parser has no say in it.
pub fn random_sketch(seed: u64) -> Sketch {
  var rng = random.new(seed)
  var sketch = Sketch { sections: [random_section(edit rng, 0)], joints: [] }
  for at in 0..rng.below(5) {
    sketch.sections.push(random_section(edit rng, at + 1))
    sketch.joints.push([first_feed(edit rng, sketch, at)])
    for _ in 0..rng.below(16) {
      link = random_link(edit rng, sketch, at)
      sketch.joints[at].push(link)
      if sketch.has_repeat(at) or sketch.has_crossing(at) { _ = sketch.joints[at].pop() }
    }

    // This keeps the ramps in their order, and lets any kind of line come first.
    first = sketch.joints[at].remove(0)
    place = rng.below(sketch.joints[at].size + 1)
    sketch.joints[at].insert(place, first)
  }

  // Some plans ask for no journeys, and get the usual ones.
  count = if rng.below(4) == 0 { 0 } else { 1 + rng.below(12) }
  errands = possible_errands(sketch)
  sketch.errands = rng.sample(errands, min(count, errands.size))
  sketch
}

// Returns a plan with an entrance just before the middle one of five sections, and an exit just
// after it. Bridges are common here, and so are lanes that are cut off from an end of the highway.
pub fn random_interchange(seed: u64) -> Sketch {
  var rng = random.new(seed)
  lanes: List<Text> = ["a", "b", "c", "d"]
  sections = List.filled_by(5, at => {
    kinds: List<Text> = if at == 2 { [":", ":", ":", "|"] } else { [":", "|", "||"] }
    Stretch { name: "S{at}", length: 300, lanes, markings: pick(edit rng, kinds, 3) }
  })

  var sketch = Sketch { sections, joints: [] }
  for at in 0..4 {
    count = 2 + rng.below(2)
    through = rng.sample(lanes, count).sorted()
    sketch.joints.push([Link { kind: :feed, from: through, to: through }])
    if at is 1 | 2 {
      kind: LinkKind = if at == 1 { :entrance } else { :exit }
      side = if rng.below(2) == 0 { "left" } else { "right" }
      sketch.joints[at].push(sketches.ramp(kind, side, "R", pick(edit rng, lanes, 1), 1))
      sketch.joints[at].push(random_feed(edit rng, sketch, at, 1, 2))
      if sketch.has_repeat(at) { _ = sketch.joints[at].pop() }
    }
  }

  sketch
}

// Returns a plan of seven sections, whose three lanes mostly feed straight on. Most lines are
// solid, so traffic often has to cross far from the ramps that it uses.
pub fn random_corridor(seed: u64) -> Sketch {
  var rng = random.new(seed)
  lanes: List<Text> = ["a", "b", "c"]
  sections = List.filled_by(7, at => {
    length = 100 + 100 * rng.below(3)
    Stretch { name: "S{at}", length, lanes, markings: pick(edit rng, [":", "|", "||"], 2) }
  })

  var sketch = Sketch { sections, joints: [] }
  for at in 0..6 {
    through = if rng.below(4) == 0 { rng.sample(lanes, 2).sorted() } else { copy lanes }
    sketch.joints.push([Link { kind: :feed, from: through, to: through }])
    for _ in 0..rng.below(10) {
      link = random_link(edit rng, sketch, at)

      // Each has a level of its own, so it can lead to any lane. Few of them are feeds.
      if link.kind is :feed and rng.below(4) > 0 { continue }
      sketch.joints[at].push(Link { ..link, level: sketch.joints[at].size })
      if sketch.has_repeat(at) or sketch.has_crossing(at) { _ = sketch.joints[at].pop() }
    }
  }

  sketch
}

// Returns a plan with the usual journeys, whose sections are from 1 to 6 m long, so that a model
// can try every metre. Most of its lanes feed on side by side, and some on a bridge.
pub fn cramped_sketch(seed: u64) -> Sketch {
  var rng = random.new(seed)
  sections = List.filled_by(2 + rng.below(4), at => {
    count = 2 + rng.below(3)
    lanes = rng.sample(lane_names, count)
    length = 1 + rng.below(6)
    Stretch { name: "S{at}", length, lanes, markings: pick(edit rng, markings, count - 1) }
  })

  var sketch = Sketch { sections, joints: [] }
  for at in 0..sections.size - 1 {
    (before, after) = (sections[at].lanes, sections[at + 1].lanes)
    shift = rng.between(min(0, after.size - before.size), max(0, after.size - before.size))
    usual_level = rng.below(6) / 5
    sketch.joints.push([])
    for lane, from in before {
      to = after.get(lane + shift) else continue
      level = if rng.below(8) == 0 { 1 - usual_level } else { usual_level }
      if not sketch.joints[at].is_empty() and rng.below(6) == 0 { continue }
      sketch.joints[at].push(Link { kind: :feed, from: [from], to: [to], level })
    }

    for _ in 0..rng.below(7) {
      link = random_link(edit rng, sketch, at)
      sketch.joints[at].push(link)
      if sketch.has_repeat(at) or sketch.has_crossing(at) { _ = sketch.joints[at].pop() }
    }
  }

  sketch
}

// Pairs every start with every end, even one that comes before it.
pub fn every_errand(sketch: Sketch) -> List<Errand> {
  sketch.ends(:entrance).flat_map(from => sketch.ends(:exit).map(to => Errand { from, to }))
}

// Lists every journey that a plan could ask for.
pub fn possible_errands(sketch: Sketch) -> List<Errand> {
  every_errand(sketch).filter(errand => sketch.runs_forward(errand))
}

// Many random roads are small, so a run can try a batch of them.
pub fn batch(seed: u64) -> List<Sketch> {
  List.filled_by(4, extra => random_sketch(seed +% u64(extra)))
}

// Most random plans list their journeys, so this adds one that has the usual ones.
pub fn batch_with_usual(seed: u64) -> List<Sketch> {
  all = batch(seed)
  all + [Sketch { ..all[0], errands: [] }]
}

pub fn random_plan(seed: u64) -> Text { random_sketch(seed).text() }

pub fn random_road(seed: u64) -> Road { road_of(random_sketch(seed)) }

fn random_section(edit rng: random.Rng, at: Int) -> Stretch {
  count = 1 + rng.below(4)
  Stretch {
    name: "S{at}",
    length: 100 + 100 * rng.below(5),
    lanes: rng.sample(lane_names, count),
    markings: pick(edit rng, markings, count - 1),
  }
}

// Returns a line for joint `at`, which may cross or repeat the others.
pub fn random_link(edit rng: random.Rng, sketch: Sketch, at: Int) -> Link {
  side = if rng.below(2) == 0 { "left" } else { "right" }
  level = if rng.below(5) == 0 { 1 + rng.below(2) } else { 0 }
  count = if rng.below(4) == 0 { 2 } else { 1 }
  (kind, section) = match rng.below(6) {
    0 => (LinkKind.entrance, at + 1)
    1 => (LinkKind.exit, at)
    else => return random_feed(edit rng, sketch, at, count, level)
  }

  // Entrances and exits are numbered separately, so many an exit has an entrance's name.
  name = "R{sketch.ends(kind).count(end => end is :ramp(_))}"
  sketches.ramp(kind, side, name, pick(edit rng, sketch.sections[section].lanes, count), level)
}

// One time in three, it takes several lanes on side by side, as most real roads do.
fn first_feed(edit rng: random.Rng, sketch: Sketch, at: Int) -> Link {
  before = sketch.sections[at].lanes
  after = sketch.sections[at + 1].lanes
  count = if rng.below(3) == 0 { min(before.size, after.size) } else { 1 }
  from = rng.between(0, before.size - count)
  to = rng.between(0, after.size - count)
  Link { kind: :feed, from: before[from..from + count], to: after[to..to + count] }
}

fn random_feed(edit rng: random.Rng, sketch: Sketch, at: Int, count: Int, level: Int) -> Link {
  from = pick(edit rng, sketch.sections[at].lanes, count)
  Link { kind: :feed, from, to: pick(edit rng, sketch.sections[at + 1].lanes, count), level }
}

// The same one may be picked twice.
fn pick(edit rng: random.Rng, names: [Text], count: Int) -> List<Text> {
  List.filled_by(count, _ => names[rng.below(names.size)])
}
