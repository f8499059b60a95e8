// What a joint's lines mean, in the plan's own terms. Nothing here mentions a ramp's place, so the
// claims of `join` judge those too.
part of joining

// The lines that are listed between two sections.
pub spec data Listing { before: Section, all: [Listed], after: Section }

// One connection: lane `lane` of `all[at]`.
pub spec data Strand { at: Int, lane: Int }

// Where a strand starts or ends. `zone` is -1 on a left ramp, 0 on the highway and 1 on a right
// ramp. On a ramp, `at` says where that ramp is listed.
pub spec data Spot { zone: Int, at: Int, lane: Int }

// Ramps on one side are listed from left to right, and so are the lanes of each.
pub spec fn is_left_of(a: Spot, b: Spot) -> Bool {
  a.zone < b.zone
    or (a.zone == b.zone and a.at < b.at)
    or (a.zone == b.zone and a.at == b.at and a.lane < b.lane)
}

// This is -1 if the section has no such lane.
pub spec fn lane_index(section: Section, name: Str) -> Int {
  section.lanes.find_where(lane => lane == name) else -1
}

pub spec fn on_highway(section: Section, name: Str) -> Spot {
  Spot { zone: 0, at: 0, lane: lane_index(section, name) }
}

pub spec fn on_ramp(side: Side, strand: Strand) -> Spot {
  Spot { zone: if side is :left { -1 } else { 1 }, at: strand.at, lane: strand.lane }
}

pub spec fn lane_count(listed: Listed) -> Int {
  if listed.kind is :ramp(ramp) { ramp.lanes.size } else { 1 }
}

pub spec fn Listing.has(self, strand: Strand) -> Bool {
  0 <= strand.at < @all.size and 0 <= strand.lane < lane_count(@all[strand.at])
}

pub spec fn Listing.start(self, strand: Strand) -> Spot {
  if not @has(strand) { return Spot { zone: 0, at: 0, lane: -1 } }
  match @all[strand.at].kind {
    :feed(from, _) => on_highway(@before, from)
    :ramp(ramp) if ramp.kind is :exit => on_highway(@before, ramp.lanes[strand.lane])
    :ramp(ramp) => on_ramp(ramp.side, strand)
  }
}

pub spec fn Listing.end(self, strand: Strand) -> Spot {
  if not @has(strand) { return Spot { zone: 0, at: 0, lane: -1 } }
  match @all[strand.at].kind {
    :feed(_, to) => on_highway(@after, to)
    :ramp(ramp) if ramp.kind is :entrance => on_highway(@after, ramp.lanes[strand.lane])
    :ramp(ramp) => on_ramp(ramp.side, strand)
  }
}

pub spec fn Listing.is_known(self, strand: Strand) -> Bool {
  @start(strand).lane >= 0 and @end(strand).lane >= 0
}

// On one level, `a` starts to the left of `b` and ends to its right.
pub spec fn Listing.crosses(self, a: Strand, b: Strand) -> Bool {
  @has(a)
    and @has(b)
    and @all[a.at].level == @all[b.at].level
    and is_left_of(@start(a), @start(b))
    and is_left_of(@end(b), @end(a))
}

pub spec fn Listing.repeats(self, a: Strand, b: Strand) -> Bool {
  @has(a) and @has(b) and a != b and @start(a) == @start(b) and @end(a) == @end(b)
}

pub spec fn Listing.has_crossing(self) -> Bool {
  any a: Strand, b: Strand { @crosses(a, b) }
}

pub spec fn Listing.has_repeat(self) -> Bool {
  any a: Strand, b: Strand { @repeats(a, b) }
}

pub spec fn Listing.has_unknown_lane(self) -> Bool {
  any strand: Strand { @has(strand) and not @is_known(strand) }
}

// A `feed` line names these two lanes.
pub spec fn Listing.has_feed(self, from: Int, to: Int) -> Bool {
  any listed in @all {
    listed.kind is :feed(one, other)
      and lane_index(@before, one) == from
      and lane_index(@after, other) == to
  }
}

// `ramp` is the one on this line, and meets the highway at the lanes that the line names.
pub spec fn Listing.describes(self, listed: Listed, ramp: Ramp) -> Bool {
  listed.kind is :ramp(written)
    and ramp.name == written.name
    and ramp.kind == written.kind
    and ramp.side == written.side
    and ramp.connections.size == written.lanes.size
    and every i in 0..written.lanes.size {
      if ramp.kind is :entrance {
        ramp.connections[i].to == lane_index(@after, written.lanes[i])
      } else {
        ramp.connections[i].from == lane_index(@before, written.lanes[i])
      }
    }
}
