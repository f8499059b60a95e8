// Why the places that ramps are given keep the order in which they were listed.
part of joining

spec fn places_taken(listed: Listed, kind: RampKind, side: Side) -> Int {
  claim result >= 0

  :ramp(ramp) = listed.kind else return 0
  if ramp.kind == kind and ramp.side == side { ramp.lanes.size + 1 } else { 0 }
}

// The place of a spot beside `section`, where the ramps are of this kind.
spec fn place(all: [Listed], spot: Spot, kind: RampKind, section: Section) -> Int {
  if spot.zone == 0 or not (0 <= spot.at < all.size) { return spot.lane }
  if spot.zone < 0 {
    spot.lane - all[spot.at..].sum(other => places_taken(other, kind, :left))
  } else {
    spot.lane
      + section.lanes.size
      + 1
      + all[..spot.at].sum(other => places_taken(other, kind, :right))
  }
}

spec fn Listing.from(self, strand: Strand) -> Int {
  place(@all, @start(strand), :entrance, @before)
}

spec fn Listing.to(self, strand: Strand) -> Int { place(@all, @end(strand), :exit, @after) }

spec fn Listing.is_placed(self, strand: Strand, connection: Connection) -> Bool {
  @has(strand)
    and @is_known(strand)
    and connection.level == @all[strand.at].level
    and connection.from == @from(strand)
    and connection.to == @to(strand)
}

proof fn places_keep_order(listing: Listing, a: Strand, b: Strand) {
  require listing.is_known(a), listing.is_known(b)
  claim is_left_of(listing.start(a), listing.start(b)) == (listing.from(a) < listing.from(b))
  claim is_left_of(listing.end(b), listing.end(a)) == (listing.to(b) < listing.to(a))
}

// `connections` are those of the first `done` lines, in any order.
spec fn Listing.are_placed(self, done: Int, connections: [Connection]) -> Bool {
  (every connection in connections {
    any strand: Strand { @is_placed(strand, connection) }
  })
    and every strand: Strand {
      if @has(strand) and strand.at < done {
        any connection in connections { @is_placed(strand, connection) }
      }
    }
}

// `added` are the connections of line `at`.
spec fn Listing.is_line(self, at: Int, added: [Connection]) -> Bool {
  0 <= at < @all.size
    and added.size == lane_count(@all[at])
    and every lane in 0..added.size { @is_placed(Strand { at, lane }, added[lane]) }
}

proof fn one_more_line(
  listing: Listing,
  at: Int,
  earlier: [Connection],
  added: [Connection],
  now: [Connection],
) {
  require listing.are_placed(at, earlier), listing.is_line(at, added)
  require every each: Connection { now.has(each) == (earlier.has(each) or added.has(each)) }
  claim listing.are_placed(at + 1, now)
}

proof fn clash_is_crossing(listing: Listing, connections: [Connection]) {
  require listing.are_placed(listing.all.size, connections)
  claim has_no_clash(connections) == not listing.has_crossing()

  prove every a: Strand, b: Strand, one: Connection, other: Connection {
    if listing.is_placed(a, one) and listing.is_placed(b, other) {
      listing.crosses(a, b)
        == (one.level == other.level and one.from < other.from and one.to > other.to)
    }
  } by {
    places_keep_order(listing, a, b)
  }
}

spec fn comes_before(a: Strand, b: Strand) -> Bool {
  a.at < b.at or (a.at == b.at and a.lane < b.lane)
}

// A strand that comes before `next` leads between these two places.
spec fn Listing.is_taken(self, next: Strand, from: Int, to: Int) -> Bool {
  any strand: Strand {
    @is_known(strand) and comes_before(strand, next) and @from(strand) == from and @to(strand) == to
  }
}

proof fn taken_is_repeat(listing: Listing, next: Strand) {
  require listing.is_known(next), listing.is_taken(next, listing.from(next), listing.to(next))
  claim listing.has_repeat()
}
