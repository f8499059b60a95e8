// Finds the short stretches where entering and exiting traffic must cross.
//
// From each entrance it follows two drivers: one who enters there, and another who comes along the
// highway or by a second entrance at that joint. At an exit, one of them leaves, and the other
// stays on or takes a second exit there. They must cross if each has a permitted way, but no two
// such ways keep them apart. Drivers are apart as long as they're in different lanes and only swap
// sides at a joint, where that takes a bridge.
//
// A bridge may only help those who use another ramp further up or down the road. So a driver on the
// highway is also tried as one who came from its first section, or who is bound for its last.
import ./continuity
import ./names { among_words }
import ./road { Joint, Metres, Ramp, Road, Section }
import ./routing

// Covers the sections from `first` to `last`.
pub data Weave { entrance: Ramp, exit: Ramp, first: Size, last: Size, length: Int }

pub fn Weave.kind(self) -> Str {
  if @entrance.side == @exit.side { "weave" } else { "two-sided weave" }
}

pub fn Weave.summary(self) -> Text {
  "{among_words(@entrance.name)} → {among_words(@exit.name)}: {@length} m {@kind()}"
}

// Where the two drivers can be in one section. A driver can use any lane of a group of lanes with
// only dashed lines between them, so a group stands for its lanes.
type Drivers {
  // Has the leftmost lane of each lane's group.
  groups: List<Int>,
  entering: Set<Int> = Set(),
  other: Set<Int> = Set(),
  // The groups that they can be in while apart, and whether the entering driver is on the left.
  apart: Set<(Int, Int, Bool)> = Set(),
}

fn Drivers.new(section: Section) -> Drivers {
  Drivers { groups: section.all_lanes().map(lane => routing.reach(section, lane).0) }
}

fn Drivers.can_be_apart(self, entering: Int, other: Int) -> Bool {
  entering != other and @apart.has((@groups[entering], @groups[other], entering < other))
}

fn Drivers.allow_apart(edit self, entering: Int, other: Int) {
  if entering != other {
    _ = @apart.add((@groups[entering], @groups[other], entering < other))
  }
}

// Each driver comes into the section by one of the lanes given for them.
fn Drivers.arriving(section: Section, for_entering: [Int], for_other: [Int]) -> Drivers {
  var drivers = Drivers(section)
  for other in for_other { _ = drivers.other.add(drivers.groups[other]) }
  for lane in for_entering {
    _ = drivers.entering.add(drivers.groups[lane])
    for other in for_other { drivers.allow_apart(lane, other) }
  }

  drivers
}

fn Drivers.after_joint(self, joint: Joint, section: Section) -> Drivers {
  var next = Drivers(section)
  for feed in joint.feeds {
    if @entering.has(@groups[feed.from]) { _ = next.entering.add(next.groups[feed.to]) }
    if @other.has(@groups[feed.from]) { _ = next.other.add(next.groups[feed.to]) }
    for beside in joint.feeds {
      if @can_be_apart(feed.from, beside.from) { next.allow_apart(feed.to, beside.to) }
    }
  }

  next
}

// Each driver has to leave the section by one of the lanes given for them.
fn Drivers.must_cross(self, for_entering: [Int], for_other: [Int]) -> Bool {
  for_entering.any(lane => @entering.has(@groups[lane]))
    and for_other.any(lane => @other.has(@groups[lane]))
    and not for_entering.any(lane => for_other.any(other => @can_be_apart(lane, other)))
}

// The lanes by which the highway's own traffic leaves the section before a joint, and enters the
// one after it. Each has a list for all of that traffic, and a second if fewer lanes serve those
// who are bound for the last section, or who came from the first.
data Highway { staying: List<List<Int>>, arriving: List<List<Int>> }

// Returns the highway's traffic at each joint.
fn highway_traffic(road: Road) -> List<Highway> {
  prospects = continuity.survey(road)
  reached = continuity.reached_from_start(road)
  List.filled_by(road.joints.size, at => {
    feeds = road.joints[at].feeds
    to_end = feeds.filter(feed => prospects[at + 1][feed.to].changes is not none)
    from_start = feeds.filter(feed => reached[at][feed.from])
    var highway = Highway {
      staying: [feeds.map(feed => feed.from)],
      arriving: [feeds.map(feed => feed.to)],
    }

    _ = highway.staying.push_unique(to_end.map(feed => feed.from))
    _ = highway.arriving.push_unique(from_start.map(feed => feed.to))
    highway
  })
}

// Returns the lanes of each other entrance at the joint, or of each other exit.
fn other_ramps(joint: Joint, ramp: Ramp) -> List<List<Int>> {
  others = joint.ramps.filter(other => other.kind == ramp.kind and other != ramp)
  others.map(other => other.highway_lanes())
}

// `pairs` has the entering driver with one from each other origin, and `highway_pairs` has those of
// them in which the other comes along the highway.
fn is_weave(
  pairs: [Drivers],
  highway_pairs: [Drivers],
  exit: Ramp,
  joint: Joint,
  staying: [List<Int>],
) -> Bool {
  leaving = exit.highway_lanes()
  onward = staying + other_ramps(joint, exit)

  // Either the other driver takes the exit, or the entering one does, across the through traffic.
  pairs.any(drivers => onward.any(lanes => drivers.must_cross(lanes, leaving)))
    or highway_pairs.any(drivers => staying.any(lanes => drivers.must_cross(leaving, lanes)))
}

// Returns the weaves that begin at `entrance`, which leads into section `first`.
fn weaves_from(
  road: Road,
  highway: [Highway],
  entrance: Ramp,
  first: Size,
  longest: Metres,
) -> List<Weave> {
  var weaves = List<Weave>(), length = 0
  arriving = highway[first - 1].arriving
  var pairs = (arriving + other_ramps(road.joints[first - 1], entrance)).map(lanes => {
    Drivers.arriving(road.sections[first], entrance.highway_lanes(), lanes)
  })

  for last in first..road.joints.size {
    length += road.sections[last].length
    if length > longest { break }

    joint = road.joints[last]
    for exit in joint.ramps {
      if exit.kind is :exit
          and is_weave(pairs, pairs[..arriving.size], exit, joint, highway[last].staying) {
        weaves.push(Weave { entrance, exit, first, last, length })
      }
    }

    pairs = pairs.map(drivers => drivers.after_joint(joint, road.sections[last + 1]))
  }

  weaves
}

// Returns the weaves that are no longer than `longest`, in the order of their entrances.
pub fn find_weaves(road: Road, longest: Metres) -> List<Weave> {
  highway = highway_traffic(road)
  var weaves = List<Weave>()
  for at, joint in road.joints {
    for ramp in joint.ramps {
      if ramp.kind is :entrance {
        weaves.append(weaves_from(road, highway, ramp, at + 1, longest))
      }
    }
  }

  weaves
}
