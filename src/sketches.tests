// A plan as its author thinks of it, with names and not indexes, for the tests of other modules.
//
// It's written from README.md, and calls none of the program's code, so it can judge the parser.

// `markings[i]` lies between lanes i and i + 1, and is ":", "|" or "||".
pub data Stretch { name: Text, length: Int, lanes: List<Text>, markings: List<Text> }

pub type LinkKind = feed | entrance | exit

// One line of connections, which pairs `from` with `to`. A feed has no name or side. A ramp's own
// lanes have made-up names, which the plan doesn't show.
pub data Link {
  kind: LinkKind,
  name: Text = "",
  side: Text = "",
  from: List<Text>,
  to: List<Text>,
  level: Int = 0,
}

// Leads from one lane to another.
pub data Wire { from: Text, to: Text, level: Int }

// One end of a journey: any lane at that end of the highway, one lane there, or a ramp.
pub type End = highway | lane(Text) | ramp(Text)

pub data Errand { from: End, to: End }

// `joints[i]` has the lines between sections i and i + 1.
pub data Sketch { sections: List<Stretch>, joints: List<List<Link>>, errands: List<Errand> = [] }

pub fn ramp(kind: LinkKind, side: Str, name: Str, lanes: [Text], level: Int) -> Link {
  own = List.filled_by(lanes.size, lane => "{name}/{lane}")
  if kind is :entrance {
    Link { kind, name, side, from: own, to: lanes, level }
  } else {
    Link { kind, name, side, from: lanes, to: own, level }
  }
}

pub fn Stretch.index(self, lane: Str) -> Int { index_in(@lanes, lane) }

pub fn index_in(names: [Text], name: Str) -> Int {
  names.find_where(each => each == name) else panic("there's no {name}")
}

pub fn Link.wires(self) -> List<Wire> {
  List.filled_by(@from.size, i => Wire { from: @from[i], to: @to[i], level: @level })
}

pub fn Sketch.links(self, at: Int, kind: LinkKind) -> List<Link> {
  @joints[at].filter(link => link.kind == kind)
}

pub fn Sketch.wires(self, at: Int) -> List<Wire> { @joints[at].flat_map(link => link.wires()) }

// Names the lanes that lead into joint `at`, from left to right.
pub fn Sketch.leading_in(self, at: Int) -> List<Text> {
  ramps = @links(at, :entrance)
  ramps.filter(each => each.side == "left").flat_map(each => copy each.from)
    + @sections[at].lanes
    + ramps.filter(each => each.side == "right").flat_map(each => copy each.from)
}

// Names the lanes that lead out of joint `at`, from left to right.
pub fn Sketch.leading_out(self, at: Int) -> List<Text> {
  ramps = @links(at, :exit)
  ramps.filter(each => each.side == "left").flat_map(each => copy each.to)
    + @sections[at + 1].lanes
    + ramps.filter(each => each.side == "right").flat_map(each => copy each.to)
}

// Two wires cross if they're on one level, and come out of the joint in the opposite order.
pub fn Sketch.cross(self, at: Int, ours: [Wire], theirs: [Wire]) -> Bool {
  starts = @leading_in(at)
  ends = @leading_out(at)
  ours.any(one => theirs.any(other => {
    before = index_in(starts, one.from) - index_in(starts, other.from)
    after = index_in(ends, one.to) - index_in(ends, other.to)
    one.level == other.level and before * after < 0
  }))
}

pub fn Sketch.has_crossing(self, at: Int) -> Bool { @cross(at, @wires(at), @wires(at)) }

pub fn Sketch.has_repeat(self, at: Int) -> Bool {
  pairs = @wires(at).map(wire => (wire.from, wire.to))
  Set.of(pairs).size < pairs.size
}

// Lists all that a journey could start from if `kind` is an entrance, or else end at.
pub fn Sketch.ends(self, kind: LinkKind) -> List<End> {
  section = @sections[if kind is :entrance { 0 } else { @joints.size }]
  var ends = section.lanes.map(lane => End.lane(lane))
  for at in 0..@joints.size {
    ends.append(@links(at, kind).map(link => End.ramp(link.name)))
  }

  ends + [End.highway]
}

// Returns the section that an end stands for, and its lanes there.
pub fn Sketch.locate(self, end: End, kind: LinkKind) -> (Int, List<Text>) {
  outermost = if kind is :entrance { 0 } else { @joints.size }
  if end is :highway { return (outermost, @sections[outermost].lanes) }
  if end is :lane(name) { return (outermost, [name]) }
  for at in 0..@joints.size {
    for link in @links(at, kind) {
      if end != :ramp(link.name) { continue }
      return if kind is :entrance { (at + 1, link.to) } else { (at, link.from) }
    }
  }

  panic("there's no such ramp")
}

pub fn Sketch.runs_forward(self, errand: Errand) -> Bool {
  @locate(errand.from, :entrance).0 <= @locate(errand.to, :exit).0
}

// Returns the journeys that should be shown, which are the usual ones if it asks for none.
pub fn Sketch.journeys(self) -> List<Errand> {
  if not @errands.is_empty() { return @errands }
  @ends(:entrance).filter(from => from is not :highway).map(from => Errand { from, to: :highway })
}

pub fn Errand.label(self) -> Text { "{@from.label("Start")} → {@to.label("End")}" }

fn End.label(self, highway: Str) -> Text {
  match self {
    :highway => highway
    :lane(name) => "{highway}, lane {name}"
    :ramp(name) => name
  }
}

fn End.text(self, highway: Str) -> Text {
  match self {
    :highway => highway
    :lane(name) => "{highway} lane {name}"
    :ramp(name) => "\"{name}\""
  }
}

pub fn Sketch.text(self) -> Text {
  var text = ""
  for at, section in @sections {
    text.add("section \"{section.name}\" {section.length}m {section.lanes[0]}")
    for i, marking in section.markings { text.add(" {marking} {section.lanes[i + 1]}") }
    text.add("\n")
    if @joints.get(at) is some(links) {
      for link in links { text.add("{link.text()}\n") }
    }
  }

  for errand in @errands {
    text.add("journey from {errand.from.text("start")} to {errand.to.text("end")}\n")
  }

  text
}

fn Link.text(self) -> Text {
  bridge: Text = match @level {
    0 => ""
    1 => " bridge"
    else => " bridge {@level}"
  }

  match @kind {
    :feed if @from == @to => "feed {@from.join(" ")}{bridge}"
    :feed => "feed {@from.join(" ")} to {@to.join(" ")}{bridge}"
    :entrance => "entrance {@side} \"{@name}\" to {@to.join(" ")}{bridge}"
    :exit => "exit {@side} \"{@name}\" from {@from.join(" ")}{bridge}"
  }
}
