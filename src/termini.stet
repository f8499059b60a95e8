// Finds the ends of a journey on the road.
import ./joining
import ./road { Ramp, RampKind, Road }
import ./statement { Mistake }

// One end of a journey, as it's written.
pub type Terminus = any_lane | lane(Text) | ramp(Text)

// A terminus that has been found on the road.
pub data Found { label: Text, section: Size, lanes: List<Int>, ramp: Ramp? }

// `ramp` is beside section `at`: an entrance leads into it, and an exit leads out of it.
pub spec fn is_beside(road: Road, ramp: Ramp, at: Int) -> Bool {
  joint = if ramp.kind is :entrance { at - 1 } else { at }
  0 <= joint < road.joints.size and road.joints[joint].ramps.has(ramp)
}

pub spec fn meets(ramp: Ramp, lane: Int) -> Bool {
  any each in ramp.connections {
    lane == if ramp.kind is :entrance { each.to } else { each.from }
  }
}

// A terminus stands for these lanes of section `at`. It's a start if `kind` is an entrance.
pub spec fn stands_for(
  road: Road,
  terminus: Terminus,
  kind: RampKind,
  at: Int,
  lanes: [Int],
  ramp: Ramp?,
) -> Bool {
  outermost = if kind is :entrance { 0 } else { road.sections.size - 1 }
  names = road.sections[outermost].lanes
  match terminus {
    :any_lane => at == outermost
      and ramp is none
      and every lane: Int { lanes.has(lane) == (0 <= lane < names.size) }
    :lane(name) => at == outermost
      and ramp is none
      and lanes is [lane]
      and 0 <= lane < names.size
      and names[lane] == name
    :ramp(name) => ramp is some(named)
      and named.name == name
      and named.kind == kind
      and is_beside(road, named, at)
      and every lane: Int { lanes.has(lane) == meets(named, lane) }
  }
}

// The road has what a terminus names, at section `at`.
pub spec fn is_at(road: Road, terminus: Terminus, kind: RampKind, at: Int) -> Bool {
  outermost = if kind is :entrance { 0 } else { road.sections.size - 1 }
  joint = if kind is :entrance { at - 1 } else { at }
  match terminus {
    :any_lane => at == outermost
    :lane(name) => at == outermost and any lane in road.sections[at].lanes { lane == name }
    :ramp(name) => 0 <= joint < road.joints.size
      and any ramp in road.joints[joint].ramps { ramp.name == name and ramp.kind == kind }
  }
}

pub spec fn is_missing(road: Road, terminus: Terminus, kind: RampKind) -> Bool {
  every at in 0..road.sections.size { not is_at(road, terminus, kind, at) }
}

// Returns the highway's start if `kind` is an entrance, and otherwise its end, with every lane.
pub fn highway_end(road: Road, kind: RampKind) -> Found {
  (label, section) = if kind is :entrance { ("Start", 0) } else { ("End", road.joints.size) }
  Found { label, section, lanes: road.sections[section].all_lanes(), ramp: none }
}

// `ramp` belongs to joint `at`.
pub fn ramp_end(at: Size, ramp: Ramp) -> Found {
  section = if ramp.kind is :entrance { at + 1 } else { at }
  Found { label: ramp.name, section, lanes: ramp.highway_lanes(), ramp }
}

// Finds where a journey begins if `kind` is an entrance, and otherwise where it ends.
pub fn find(road: Road, terminus: Terminus, kind: RampKind, line_number: Int) -> Found {
  claim if succeeds {
    stands_for(road, terminus, kind, result.section, result.lanes, result.ramp)
  }

  claim if succeeds {
    result.section < road.sections.size and is_at(road, terminus, kind, result.section)
  }

  claim if fails { is_missing(road, terminus, kind) }

  match terminus {
    :any_lane => highway_end(road, kind)
    :lane(name) => {
      end = highway_end(road, kind)
      lane = joining.find_lane(road.sections[end.section], name, line_number)
      Found { ..end, label: "{end.label}, lane {name}", lanes: [lane] }
    }
    :ramp(name) => find_ramp(road, name, kind)
      else fail Mistake { line_number, message: "there's no {kind} \"{name}\"" }
  }
}

fn find_ramp(road: Road, name: Str, kind: RampKind) -> Found? {
  for at, joint in road.joints {
    ramp = joint.ramps.first_where(each => each.kind == kind and each.name == name) else continue
    return ramp_end(at, ramp)
  }

  none
}
