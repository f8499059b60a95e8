// Finds the short stretches where entering and exiting traffic must cross.
//
// From each entrance it follows two drivers: one who enters there, and another who comes along the
// highway or by a second entrance at that joint. At an exit, one of them leaves, and the other
// stays on or takes a second exit there. They must cross if each has a permitted way, but no two
// such ways keep them apart. Drivers are apart as long as they're in different lanes and only swap
// sides at a joint, where that takes a bridge.
//
// A bridge may only help those who use another ramp further up or down the road. So a driver on the
// highway is also tried as one who came from its first section, or who is bound for its last.
//
// The two meet in a section if they can drive through it with only dashed lines between them. Their
// weave runs from the first such section to the last, however far away the ramps are.
import ./continuity { Prospect }
import ./names { among_words }
import ./road { Joint, Metres, Ramp, Road }
import ./routing

// The sections from `first` to `last`.
pub data Stretch { first: Size, last: Size }

pub data Weave { entrance: Ramp, exit: Ramp, stretch: Stretch, length: Int }

pub fn Weave.kind(self) -> Str {
  if @entrance.side == @exit.side { "weave" } else { "two-sided weave" }
}

pub fn Weave.summary(self) -> Text {
  "{among_words(@entrance.name)} → {among_words(@exit.name)}: {@length} m {@kind()}"
}

// Where two drivers can have met so far. A stretch only ever grows, so once it's too long for a
// weave, its ends no longer matter.
type Meeting = not_yet | over(Stretch) | too_long

// Returns the least meeting that covers both.
fn covering(one: Meeting, other: Meeting) -> Meeting {
  match (one, other) {
    (:not_yet, _) => other
    (_, :not_yet) => one
    (:over(a), :over(b)) =>
      :over(Stretch { first: min(a.first, b.first), last: max(a.last, b.last) })
    (:too_long, _) | (_, :too_long) => :too_long
  }
}

// Says which stretches of a road are short. `starts` has the distance to each section.
data Ruler { starts: [Int], longest: Metres }

fn Ruler.length(self, stretch: Stretch) -> Int {
  @starts[stretch.last + 1] - @starts[stretch.first]
}

fn Ruler.is_short(self, stretch: Stretch) -> Bool { @length(stretch) <= @longest }

// Traffic that comes into a section, or leaves it, by any of these lanes.
data Stream { lanes: List<Int> }

fn stream_of(ramp: Ramp) -> Stream { Stream { lanes: ramp.highway_lanes() } }

// Returns the traffic of each other entrance at the joint, or of each other exit.
fn other_ramps(joint: Joint, ramp: Ramp) -> List<Stream> {
  others = joint.ramps.filter(other => other.kind == ramp.kind and other != ramp)
  others.map(other => stream_of(other))
}

// The highway's own traffic at a joint, as it leaves the section before and comes into the one
// after. Each has a stream for all of that traffic, and a second if fewer lanes serve those who are
// bound for the last section, or who came from the first.
data Highway { staying: List<Stream>, arriving: List<Stream> }

// Returns the highway's traffic at each joint.
fn highway_traffic(road: Road, prospects: [List<Prospect>]) -> List<Highway> {
  reached = continuity.reached_from_start(road)
  List.filled_by(road.joints.size, at => {
    feeds = road.joints[at].feeds
    to_end = feeds.filter(feed => prospects[at + 1][feed.to].changes is not none)
    from_start = feeds.filter(feed => reached[at][feed.from])
    var highway = Highway {
      staying: [Stream { lanes: feeds.map(feed => feed.from) }],
      arriving: [Stream { lanes: feeds.map(feed => feed.to) }],
    }

    _ = highway.staying.push_unique(Stream { lanes: to_end.map(feed => feed.from) })
    _ = highway.arriving.push_unique(Stream { lanes: from_start.map(feed => feed.to) })
    highway
  })
}

// Where the two drivers can be in section `at`. A driver can use any lane of a group of lanes with
// only dashed lines between them, so a group stands for its lanes.
type Drivers {
  at: Size,
  // Has the leftmost lane of each lane's group.
  groups: List<Int>,
  // The groups that the entering driver and the other can be in, and where they can have met on
  // their ways there.
  met: Map<(Int, Int), Meeting> = Map(),
  // The groups that they can be in while apart, and whether the entering driver is on the left.
  apart: Set<(Int, Int, Bool)> = Set(),
}

fn Drivers.new(road: Road, at: Size) -> Drivers {
  section = road.sections[at]
  Drivers { at, groups: section.all_lanes().map(lane => routing.reach(section, lane).0) }
}

fn Drivers.can_be_apart(self, entering: Int, other: Int) -> Bool {
  entering != other and @apart.has((@groups[entering], @groups[other], entering < other))
}

// Lets them come into the section by these lanes, after the meeting `before`.
fn Drivers.allow(edit self, entering: Int, other: Int, before: Meeting, are_apart: Bool) {
  groups = (@groups[entering], @groups[other])
  if are_apart and entering != other { _ = @apart.add((groups.0, groups.1, entering < other)) }
  edit met = @met.get_or_insert(groups, :not_yet)
  met = covering(met, before)
  if groups.0 == groups.1 {
    met = covering(met, :over(Stretch { first: @at, last: @at }))
  }
}

// Each driver comes into section `at` with their own stream.
fn Drivers.arriving(road: Road, at: Size, entering: Stream, other: Stream) -> Drivers {
  var drivers = Drivers(road, at)
  for lane in entering.lanes {
    for beside in other.lanes { drivers.allow(lane, beside, :not_yet, true) }
  }

  drivers
}

// Takes them into the next section.
fn Drivers.drive_on(edit self, road: Road, ruler: Ruler) {
  for _, edit met in @met {
    if met is :over(stretch) and not ruler.is_short(stretch) { met = :too_long }
  }

  var next = Drivers(road, @at + 1)
  feeds = road.joints[@at].feeds
  for feed in feeds {
    for beside in feeds {
      met = @met.get((@groups[feed.from], @groups[beside.from])) else continue
      next.allow(feed.to, beside.to, met, @can_be_apart(feed.from, beside.from))
    }
  }

  self = next
}

// Each driver has to leave the section with their own stream. If they must then cross, this returns
// the stretch over which they meet, unless that's already known to be too long.
fn Drivers.crossing(self, entering: Stream, other: Stream) -> Stretch? {
  var whole = Meeting.not_yet
  for lane in entering.lanes {
    for beside in other.lanes {
      if @can_be_apart(lane, beside) { return none }
      met = @met.get((@groups[lane], @groups[beside])) else continue
      whole = covering(whole, met)
    }
  }

  if whole is :over(stretch) { stretch } else { none }
}

// All that two drivers' weaves depend on, from the section that they're in, in a form that can be
// a map's key.
data Outlook { met: List<((Int, Int), Meeting)>, apart: List<(Int, Int, Bool)> }

fn Drivers.outlook(self) -> Outlook {
  Outlook { met: @met.map((groups, meeting) => (groups, meeting)), apart: @apart.keys() }
}

// An entrance that has been passed, and its weaves so far.
data Entrance { ramp: Ramp, weaves: List<Weave> = [] }

// The traffic from some entrances, which fares alike from here on.
type Party {
  // These are positions in the list of entrances that have been passed.
  entrances: List<Size>,
  // The entering driver, paired with one from each of the highway's streams.
  with_highway: List<Drivers>,
  // The entering driver, paired with one from each other entrance at the same joint.
  with_ramps: List<Drivers>,
}

// Starts to follow the traffic from an entrance of joint `at`, which has this position among them.
fn Party.new(road: Road, at: Size, highway: Highway, ramp: Ramp, position: Size) -> Party {
  entering = stream_of(ramp)
  others = other_ramps(road.joints[at], ramp)
  Party {
    entrances: [position],
    with_highway: highway.arriving.map(other => Drivers.arriving(road, at + 1, entering, other)),
    with_ramps: others.map(other => Drivers.arriving(road, at + 1, entering, other)),
  }
}

// Returns the stretch of each combination that must cross at an exit.
fn Party.crossings(self, joint: Joint, highway: Highway, exit: Ramp) -> List<Stretch> {
  leaving = stream_of(exit)
  var stretches = List<Stretch>()

  // The other driver takes the exit, and the entering one goes anywhere else.
  for onward in highway.staying + other_ramps(joint, exit) {
    stretches.append(@with_highway.filter_map(drivers => drivers.crossing(onward, leaving)))
    stretches.append(@with_ramps.filter_map(drivers => drivers.crossing(onward, leaving)))
  }

  // The entering driver takes the exit, across the through traffic.
  for staying in highway.staying {
    stretches.append(@with_highway.filter_map(drivers => drivers.crossing(leaving, staying)))
  }

  stretches
}

// Makes one party of those with the same outlooks. Without this, the time would grow with the
// road's length times its entrances.
fn merged(take parties: List<Party>) -> List<Party> {
  var kept = List<Party>(), known = Map<(List<Outlook>, List<Outlook>), Size>()
  for party in take parties {
    outlooks = (
      party.with_highway.map(drivers => drivers.outlook()),
      party.with_ramps.map(drivers => drivers.outlook()),
    )
    index = known.get_or_insert(outlooks, kept.size)
    if index < kept.size { kept[index].entrances.extend(party.entrances) } else { kept.push(party) }
  }

  kept
}

// Returns the weaves that are no longer than `longest`, in the order of their entrances. `starts`
// and `prospects` are the road's own.
pub fn find_weaves(
  road: Road,
  starts: [Int],
  prospects: [List<Prospect>],
  longest: Metres,
) -> List<Weave> {
  ruler = Ruler { starts, longest }
  var passed = List<Entrance>(), parties = List<Party>()
  for at, highway in highway_traffic(road, prospects) {
    joint = road.joints[at]
    for exit in joint.ramps.filter(ramp => ramp.kind is :exit) {
      for party in parties {
        stretches = party.crossings(joint, highway, exit)
        stretch = stretches.min_by(each => (ruler.length(each), each.first)) else continue
        if not ruler.is_short(stretch) { continue }
        length = ruler.length(stretch)
        for position in party.entrances {
          edit entrance = passed[position]
          entrance.weaves.push(Weave { entrance: entrance.ramp, exit, stretch, length })
        }
      }
    }

    for edit party in parties {
      for edit drivers in party.with_highway { drivers.drive_on(road, ruler) }
      for edit drivers in party.with_ramps { drivers.drive_on(road, ruler) }
    }

    parties = merged(parties)

    for ramp in joint.ramps.filter(each => each.kind is :entrance) {
      parties.push(Party(road, at, highway, ramp, passed.size))
      passed.push(Entrance { ramp })
    }
  }

  passed.flat_map(entrance => entrance.weaves)
}
