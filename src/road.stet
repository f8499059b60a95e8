// A highway, as consecutive sections and the joints between them.
//
// Left and right are the driver's. A lane is known by its index in its section, from the left.

pub type Metres = Int where 1 <= it <= 1_000_000_000

// Level 0 is the ground, and anything higher is a bridge.
pub type Level = u8

// What lies between two neighbouring lanes. A divider is a strip of land, one lane wide.
pub type Line = dashed | solid | divider

// `lines[i]` lies between lanes i and i + 1.
pub data Section { name: Text, length: Metres, lanes: List<Text>, lines: List<Line> }
  where lanes.size == lines.size + 1

pub fn Section.all_lanes(self) -> List<Int> { List.filled_by(@lanes.size, lane => lane) }

// Leads from a place at the end of one section to a place at the start of the next. The places of a
// section's lanes are their indexes. A ramp's lanes lie outside those, so they have negative places
// on the left, and places beyond the last lane on the right.
pub data Connection { from: Int, to: Int, level: Level = 0 }

// Has the joint and the two lanes of each feed that's drawn with no sideways bend.
pub type StraightFeeds = Set<(Int, Int, Int)>

pub type Side = left | right
pub type RampKind = entrance | exit

// Has a connection for each of its lanes, from left to right.
pub data Ramp { name: Text, kind: RampKind, side: Side, connections: List<Connection> }

// Returns the lanes of the highway that an entrance feeds, or that feed an exit.
pub fn Ramp.highway_lanes(self) -> List<Int> {
  @connections.map(connection => if @kind is :entrance { connection.to } else { connection.from })
}

// Where one section meets the next. `feeds` are the connections that stay on the highway.
pub type Joint { pub readonly feeds: List<Connection>, pub readonly ramps: List<Ramp> }
  claim has_no_clash(all_connections(@feeds, @ramps))

// Two connections that cross at the same level. `first` starts to the left of `second`.
pub data Clash { first: Connection, second: Connection }

// On each level, a connection that starts to the left of another never ends to its right.
pub spec fn has_no_clash(connections: [Connection]) -> Bool {
  every a in connections {
    every b in connections {
      if a.level == b.level and a.from < b.from { a.to <= b.to }
    }
  }
}

pub spec fn all_connections(feeds: [Connection], ramps: [Ramp]) -> [Connection] {
  feeds + ramps.flat_map(ramp => ramp.connections)
}

fn find_clash(connections: [Connection]) -> Clash? {
  claim (result is none) == has_no_clash(connections)

  for first in connections {
    for second in connections {
      if first.level == second.level and first.from < second.from and first.to > second.to {
        return Clash { first, second }
      }
    }
  }

  none
}

pub fn Joint.new(feeds: [Connection], ramps: [Ramp]) -> Joint {
  claim succeeds == has_no_clash(all_connections(feeds, ramps))
  claim if succeeds { result.feeds == feeds and result.ramps == ramps }

  if find_clash(copy feeds + ramps.flat_map(ramp => ramp.connections)) is some(clash) { fail clash }
  Joint { feeds, ramps }
}

pub fn Joint.connections(self) -> List<Connection> {
  @feeds + @ramps.flat_map(ramp => ramp.connections)
}

// `joints[i]` leads from section i to section i + 1.
pub data Road { sections: List<Section>, joints: List<Joint> }
  where sections.size == joints.size + 1,
    every i in 0..joints.size {
      every feed in joints[i].feeds {
        0 <= feed.from < sections[i].lanes.size and 0 <= feed.to < sections[i + 1].lanes.size
      }
    }

pub spec fn are_starts(road: Road, starts: [Int]) -> Bool {
  starts.size == road.sections.size + 1 and starts[0] == 0 and every at in 0..road.sections.size {
    starts[at + 1] == starts[at] + road.sections[at].length
  }
}

// Returns how far each section is from the start of the highway, and then how far its end is.
pub fn Road.starts(self) -> List<Int> {
  claim are_starts(self, result)

  var starts: List<Int> = [0]
  for at, section in @sections { starts.push(starts[at] + section.length) }
  starts
}
