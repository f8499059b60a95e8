// Finds the short stretches where entering and exiting traffic must cross.
//
// From each entrance it follows two drivers: one who enters there, and another who comes along the
// highway or by a second entrance at that joint. At an exit, one of them leaves, and the other
// stays on or takes a second exit there. They must cross if each has a permitted way, but no two
// such ways keep them apart. Drivers are apart as long as they're in different lanes and only swap
// sides at a joint, where that takes a bridge.
//
// A bridge may only help those who use another ramp further up or down the road. So a driver on the
// highway is also tried as one who came from its first section, or who is bound for its last.
//
// The two meet in a section if they can drive through it with only dashed lines between them. Their
// weave runs from the first such section to the last, however far away the ramps are.
import ./continuity
import ./names { among_words }
import ./road { Joint, Metres, Ramp, Road, Section }
import ./routing

// Covers the sections from `first` to `last`.
pub data Weave { entrance: Ramp, exit: Ramp, first: Size, last: Size, length: Int }

pub fn Weave.kind(self) -> Str {
  if @entrance.side == @exit.side { "weave" } else { "two-sided weave" }
}

pub fn Weave.summary(self) -> Text {
  "{among_words(@entrance.name)} → {among_words(@exit.name)}: {@length} m {@kind()}"
}

// The sections from `first` to `last`.
data Stretch { first: Size, last: Size }

// Returns the least stretch that covers both.
fn covering(one: Stretch?, other: Stretch?) -> Stretch? {
  a = one else return other
  b = other else return one
  Stretch { first: min(a.first, b.first), last: max(a.last, b.last) }
}

// Says which stretches of a road are short. `starts` has the distance to each section.
data Ruler { starts: List<Int>, longest: Metres }

fn Ruler.length(self, stretch: Stretch) -> Int {
  @starts[stretch.last + 1] - @starts[stretch.first]
}

fn Ruler.is_short(self, stretch: Stretch) -> Bool { @length(stretch) <= @longest }

// A stretch only ever grows, so all that are too long can stand as one, which is the whole road.
fn Ruler.rounded(self, stretch: Stretch) -> Stretch {
  if @is_short(stretch) { stretch } else { Stretch { first: 0, last: @starts.size - 2 } }
}

// Where the two drivers can be in section `at`. A driver can use any lane of a group of lanes with
// only dashed lines between them, so a group stands for its lanes.
type Drivers {
  at: Size,
  // Has the leftmost lane of each lane's group.
  groups: List<Int>,
  // The groups that the entering driver and the other can be in, and the stretch over which they
  // can have met on their ways there.
  met: Map<(Int, Int), Stretch?> = Map(),
  // The groups that they can be in while apart, and whether the entering driver is on the left.
  apart: Set<(Int, Int, Bool)> = Set(),
}

fn Drivers.new(road: Road, at: Size) -> Drivers {
  section = road.sections[at]
  Drivers { at, groups: section.all_lanes().map(lane => routing.reach(section, lane).0) }
}

fn Drivers.can_be_apart(self, entering: Int, other: Int) -> Bool {
  entering != other and @apart.has((@groups[entering], @groups[other], entering < other))
}

// Lets them come into the section by these lanes, having met over the stretch `before`.
fn Drivers.allow(edit self, entering: Int, other: Int, before: Stretch?, are_apart: Bool) {
  groups = (@groups[entering], @groups[other])
  if are_apart and entering != other { _ = @apart.add((groups.0, groups.1, entering < other)) }
  edit met = @met.get_or_insert(groups, none)
  met = covering(met, before)
  if groups.0 == groups.1 { met = covering(met, Stretch { first: @at, last: @at }) }
}

// Each driver comes into section `at` by one of the lanes given for them.
fn Drivers.arriving(road: Road, at: Size, for_entering: [Int], for_other: [Int]) -> Drivers {
  var drivers = Drivers(road, at)
  for lane in for_entering {
    for other in for_other { drivers.allow(lane, other, none, true) }
  }

  drivers
}

fn Drivers.after_joint(self, road: Road, ruler: Ruler) -> Drivers {
  var next = Drivers(road, @at + 1)
  feeds = road.joints[@at].feeds
  for feed in feeds {
    for beside in feeds {
      met = @met.get((@groups[feed.from], @groups[beside.from])) else continue
      before = met.map(stretch => ruler.rounded(stretch))
      next.allow(feed.to, beside.to, before, @can_be_apart(feed.from, beside.from))
    }
  }

  next
}

// Each driver has to leave the section by one of the lanes given for them. If they must then cross,
// this returns the stretch over which they meet.
fn Drivers.crossing(self, for_entering: [Int], for_other: [Int]) -> Stretch? {
  var whole: Stretch? = none
  for lane in for_entering {
    for other in for_other {
      if @can_be_apart(lane, other) { return none }
      met = @met.get((@groups[lane], @groups[other])) else continue
      whole = covering(whole, met)
    }
  }

  whole
}

// The lanes by which the highway's own traffic leaves the section before a joint, and enters the
// one after it. Each has a list for all of that traffic, and a second if fewer lanes serve those
// who are bound for the last section, or who came from the first.
data Highway { staying: List<List<Int>>, arriving: List<List<Int>> }

// Returns the highway's traffic at each joint.
fn highway_traffic(road: Road) -> List<Highway> {
  prospects = continuity.survey(road)
  reached = continuity.reached_from_start(road)
  List.filled_by(road.joints.size, at => {
    feeds = road.joints[at].feeds
    to_end = feeds.filter(feed => prospects[at + 1][feed.to].changes is not none)
    from_start = feeds.filter(feed => reached[at][feed.from])
    var highway = Highway {
      staying: [feeds.map(feed => feed.from)],
      arriving: [feeds.map(feed => feed.to)],
    }

    _ = highway.staying.push_unique(to_end.map(feed => feed.from))
    _ = highway.arriving.push_unique(from_start.map(feed => feed.to))
    highway
  })
}

// Returns the lanes of each other entrance at the joint, or of each other exit.
fn other_ramps(joint: Joint, ramp: Ramp) -> List<List<Int>> {
  others = joint.ramps.filter(other => other.kind == ramp.kind and other != ramp)
  others.map(other => other.highway_lanes())
}

// The traffic from some entrances, which fares alike from here on. `pairs` has the entering driver
// with one from each other origin, and in the first `along_highway` of them that's the highway.
type Party { entrances: List<Size>, pairs: List<Drivers>, along_highway: Size }

// Returns the stretch of each combination that must cross at an exit.
fn Party.crossings(self, exit: Ramp, joint: Joint, staying: [List<Int>]) -> List<Stretch> {
  leaving = exit.highway_lanes()
  onward = staying + other_ramps(joint, exit)

  // Either the other driver takes the exit, or the entering one does, across the through traffic.
  @pairs.flat_map(drivers => onward.filter_map(lanes => drivers.crossing(lanes, leaving)))
    + @pairs[..@along_highway].flat_map(
      drivers => staying.filter_map(lanes => drivers.crossing(leaving, lanes))
    )
}

// All that a party's weaves depend on, from the section that it's in.
data Outlook {
  along_highway: Size,
  met: List<List<((Int, Int), Stretch?)>>,
  apart: List<List<(Int, Int, Bool)>>,
}

fn Party.outlook(self) -> Outlook {
  Outlook {
    along_highway: @along_highway,
    met: @pairs.map(drivers => drivers.met.map((groups, stretch) => (groups, stretch))),
    apart: @pairs.map(drivers => drivers.apart.keys()),
  }
}

// Takes the parties into the next section. Those with the same outlook become one, or else the time
// would grow with the road's length times its entrances.
fn after_joint(take parties: List<Party>, road: Road, ruler: Ruler) -> List<Party> {
  var next = List<Party>(), known = Map<Outlook, Size>()
  for edit party in parties {
    party.pairs = party.pairs.map(drivers => drivers.after_joint(road, ruler))
  }

  for party in take parties {
    index = known.get_or_insert(party.outlook(), next.size)
    if index < next.size { next[index].entrances.extend(party.entrances) } else { next.push(party) }
  }

  next
}

// Returns the weaves that are no longer than `longest`, in the order of their entrances.
pub fn find_weaves(road: Road, longest: Metres) -> List<Weave> {
  highway = highway_traffic(road)
  ruler = Ruler { starts: road.starts(), longest }
  var entrances = List<Ramp>(), weaves = List<List<Weave>>(), parties = List<Party>()
  for at, joint in road.joints {
    for exit in joint.ramps.filter(ramp => ramp.kind is :exit) {
      for party in parties {
        stretches = party.crossings(exit, joint, highway[at].staying)
        shortest = stretches.min_by(each => (ruler.length(each), each.first)) else continue
        if not ruler.is_short(shortest) { continue }
        Stretch { first, last } = shortest
        length = ruler.length(shortest)
        for index in party.entrances {
          weaves[index].push(Weave { entrance: entrances[index], exit, first, last, length })
        }
      }
    }

    parties = after_joint(parties, road, ruler)
    for entrance in joint.ramps.filter(ramp => ramp.kind is :entrance) {
      arriving = highway[at].arriving
      pairs = (arriving + other_ramps(joint, entrance)).map(lanes => {
        Drivers.arriving(road, at + 1, entrance.highway_lanes(), lanes)
      })

      parties.push(Party { entrances: [entrances.size], pairs, along_highway: arriving.size })
      entrances.push(entrance)
      weaves.push([])
    }
  }

  weaves.flat_map(each => each)
}
