// Finds the short stretches where entering and exiting traffic must cross.
//
// From each entrance it follows two drivers: one who enters there, and another who comes along the
// highway or by a second entrance at that joint. At an exit, one of them leaves, and the other
// stays on or takes a second exit there. They must cross if each has a permitted way, but no two
// such ways keep them apart. Drivers are apart as long as they're in different lanes and only swap
// sides at a joint, where that takes a bridge.
import ./names { among_words }
import ./road { Joint, Metres, Ramp, Road, Section }
import ./routing

// Covers the sections from `first` to `last`.
pub data Weave { entrance: Ramp, exit: Ramp, first: Size, last: Size, length: Int }

pub fn Weave.kind(self) -> Str {
  if @entrance.side == @exit.side { "weave" } else { "two-sided weave" }
}

pub fn Weave.summary(self) -> Text {
  "{among_words(@entrance.name)} → {among_words(@exit.name)}: {@length} m {@kind()}"
}

// Where the two drivers can be in one section. A driver can use any lane of a group of lanes with
// only dashed lines between them, so a group stands for its lanes.
type Drivers {
  // Has the leftmost lane of each lane's group.
  groups: List<Int>,
  entering: Set<Int> = Set(),
  other: Set<Int> = Set(),
  // The groups that they can be in while apart, and whether the entering driver is on the left.
  apart: Set<(Int, Int, Bool)> = Set(),
}

fn Drivers.new(section: Section) -> Drivers {
  Drivers { groups: section.all_lanes().map(lane => routing.reach(section, lane).0) }
}

fn Drivers.can_be_apart(self, entering: Int, other: Int) -> Bool {
  entering != other and @apart.has((@groups[entering], @groups[other], entering < other))
}

fn Drivers.allow_apart(edit self, entering: Int, other: Int) {
  if entering != other {
    _ = @apart.add((@groups[entering], @groups[other], entering < other))
  }
}

// Each driver comes into the section by one of the lanes given for them.
fn Drivers.arriving(section: Section, for_entering: [Int], for_other: [Int]) -> Drivers {
  var drivers = Drivers(section)
  for other in for_other { _ = drivers.other.add(drivers.groups[other]) }
  for lane in for_entering {
    _ = drivers.entering.add(drivers.groups[lane])
    for other in for_other { drivers.allow_apart(lane, other) }
  }

  drivers
}

fn Drivers.after_joint(self, joint: Joint, section: Section) -> Drivers {
  var next = Drivers(section)
  for feed in joint.feeds {
    if @entering.has(@groups[feed.from]) { _ = next.entering.add(next.groups[feed.to]) }
    if @other.has(@groups[feed.from]) { _ = next.other.add(next.groups[feed.to]) }
    for beside in joint.feeds {
      if @can_be_apart(feed.from, beside.from) { next.allow_apart(feed.to, beside.to) }
    }
  }

  next
}

// Each driver has to leave the section by one of the lanes given for them.
fn Drivers.must_cross(self, for_entering: [Int], for_other: [Int]) -> Bool {
  for_entering.any(lane => @entering.has(@groups[lane]))
    and for_other.any(lane => @other.has(@groups[lane]))
    and not for_entering.any(lane => for_other.any(other => @can_be_apart(lane, other)))
}

// Returns the lanes of each other road into the section that `ramp` enters, or out of the one that
// it leaves. The highway comes first.
fn alternatives(joint: Joint, ramp: Ramp) -> List<List<Int>> {
  var all: List<List<Int>> = [
    joint.feeds.map(feed => if ramp.kind is :entrance { feed.to } else { feed.from }),
  ]
  for other in joint.ramps {
    if other.kind == ramp.kind and other != ramp { all.push(other.highway_lanes()) }
  }

  all
}

// `pairs` has the entering driver with one from each of the entrance's alternatives.
fn is_weave(pairs: [Drivers], exit: Ramp, joint: Joint) -> Bool {
  leaving = exit.highway_lanes()
  onward = alternatives(joint, exit)

  // Either the other driver takes the exit, or the entering one does, across the through traffic.
  pairs.any(drivers => onward.any(lanes => drivers.must_cross(lanes, leaving)))
    or pairs[0].must_cross(leaving, onward[0])
}

// Returns the weaves that begin at `entrance`, which leads into section `first`.
fn weaves_from(road: Road, entrance: Ramp, first: Size, longest: Metres) -> List<Weave> {
  var weaves = List<Weave>(), length = 0
  var pairs = alternatives(road.joints[first - 1], entrance).map(lanes => {
    Drivers.arriving(road.sections[first], entrance.highway_lanes(), lanes)
  })

  for last in first..road.joints.size {
    length += road.sections[last].length
    if length > longest { break }

    joint = road.joints[last]
    for exit in joint.ramps {
      if exit.kind is :exit and is_weave(pairs, exit, joint) {
        weaves.push(Weave { entrance, exit, first, last, length })
      }
    }

    pairs = pairs.map(drivers => drivers.after_joint(joint, road.sections[last + 1]))
  }

  weaves
}

// Returns the weaves that are no longer than `longest`, in the order of their entrances.
pub fn find_weaves(road: Road, longest: Metres) -> List<Weave> {
  var weaves = List<Weave>()
  for at, joint in road.joints {
    for ramp in joint.ramps {
      if ramp.kind is :entrance { weaves.append(weaves_from(road, ramp, at + 1, longest)) }
    }
  }

  weaves
}
