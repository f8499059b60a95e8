// Finds the short stretches where entering and exiting traffic must cross.
//
// From each entrance it follows two drivers: one who enters there, and one who was already on the
// highway. At an exit, one of them leaves and the other stays on. They must cross if each has a
// permitted way, but no two such ways keep them apart. Drivers are apart as long as they're in
// different lanes and only swap sides at a joint, where that takes a bridge.
import ./road { Joint, Metres, Ramp, Road, Section }
import ./routing

// Covers the sections from `first` to `last`.
pub data Weave { entrance: Ramp, exit: Ramp, first: Size, last: Size, length: Int }

pub fn Weave.kind(self) -> Str {
  if @entrance.side == @exit.side { "weave" } else { "two-sided weave" }
}

pub fn Weave.summary(self) -> Text { "{@entrance.name} → {@exit.name}: {@length} m {@kind()}" }

// Where the two drivers can be in one section. A driver can use any lane of a group of lanes with
// only dashed lines between them, so a group stands for its lanes.
type Drivers {
  // Has the leftmost lane of each lane's group.
  groups: List<Int>,
  entering: Set<Int> = Set(),
  already_on: Set<Int> = Set(),
  // The groups that they can be in while apart, and whether the entering driver is on the left.
  apart: Set<(Int, Int, Bool)> = Set(),
}

fn Drivers.new(section: Section) -> Drivers {
  Drivers { groups: section.all_lanes().map(lane => routing.reach(section, lane).0) }
}

fn Drivers.can_be_apart(self, entering: Int, already_on: Int) -> Bool {
  entering != already_on
    and @apart.has((@groups[entering], @groups[already_on], entering < already_on))
}

fn Drivers.allow_apart(edit self, entering: Int, already_on: Int) {
  if entering != already_on {
    _ = @apart.add((@groups[entering], @groups[already_on], entering < already_on))
  }
}

fn Drivers.after_entrance(entrance: Ramp, joint: Joint, section: Section) -> Drivers {
  var drivers = Drivers(section)
  for feed in joint.feeds { _ = drivers.already_on.add(drivers.groups[feed.to]) }
  for lane in entrance.highway_lanes() {
    _ = drivers.entering.add(drivers.groups[lane])
    for feed in joint.feeds { drivers.allow_apart(lane, feed.to) }
  }

  drivers
}

fn Drivers.after_joint(self, joint: Joint, section: Section) -> Drivers {
  var next = Drivers(section)
  for feed in joint.feeds {
    if @entering.has(@groups[feed.from]) { _ = next.entering.add(next.groups[feed.to]) }
    if @already_on.has(@groups[feed.from]) { _ = next.already_on.add(next.groups[feed.to]) }
    for other in joint.feeds {
      if @can_be_apart(feed.from, other.from) { next.allow_apart(feed.to, other.to) }
    }
  }

  next
}

// Each driver has to leave the section by one of the lanes given for them.
fn Drivers.must_cross(self, for_entering: [Int], for_already_on: [Int]) -> Bool {
  for_entering.any(lane => @entering.has(@groups[lane]))
    and for_already_on.any(lane => @already_on.has(@groups[lane]))
    and not for_entering.any(lane => for_already_on.any(other => @can_be_apart(lane, other)))
}

fn Drivers.weave_at(self, exit: Ramp, joint: Joint) -> Bool {
  staying = joint.feeds.map(feed => feed.from)
  @must_cross(staying, exit.highway_lanes()) or @must_cross(exit.highway_lanes(), staying)
}

// Returns the weaves that begin at `entrance`, which leads into section `first`.
fn weaves_from(road: Road, entrance: Ramp, first: Size, longest: Metres) -> List<Weave> {
  var weaves = List<Weave>(), length = 0
  var drivers = Drivers.after_entrance(entrance, road.joints[first - 1], road.sections[first])
  for last in first..road.joints.size {
    length += road.sections[last].length
    if length > longest { break }

    joint = road.joints[last]
    for exit in joint.ramps {
      if exit.kind is :exit and drivers.weave_at(exit, joint) {
        weaves.push(Weave { entrance, exit, first, last, length })
      }
    }

    drivers = drivers.after_joint(joint, road.sections[last + 1])
  }

  weaves
}

// Returns the weaves that are no longer than `longest`, in the order of their entrances.
pub fn find_weaves(road: Road, longest: Metres) -> List<Weave> {
  var weaves = List<Weave>()
  for at, joint in road.joints {
    for ramp in joint.ramps {
      if ramp.kind is :entrance { weaves.append(weaves_from(road, ramp, at + 1, longest)) }
    }
  }

  weaves
}
