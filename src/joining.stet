// Reads the connections that are listed between two sections, and builds their joint.
part listing, proofs/joining

import ./road {
  Clash, Connection, Joint, Level, Ramp, RampKind, Section, Side, all_connections, has_no_clash,
}
import ./routing { is_fed }
import ./statement { Mistake, Statement }

// A connection as it's written. Its lanes are still names, since the next section isn't known yet.
pub data Listed { line_number: Int, kind: ListedKind, level: Level }

pub type ListedKind = feed(from: Text, to: Text) | ramp(ListedRamp)

pub data ListedRamp { name: Text, kind: RampKind, side: Side, lanes: List<Text> }

// Reads `LANES [to LANES] [bridge [LEVEL]]`, which pairs the lanes in order.
pub fn read_feeds(edit statement: Statement) -> List<Listed> {
  from = statement.lanes()
  to = if statement.eat("to") { statement.lanes() } else { copy from }
  if from.size != to.size {
    fail statement.mistake("a feed needs as many lanes after `to` as before it")
  }

  level = read_level(edit statement)
  List.filled_by(from.size, i => {
    Listed { line_number: statement.line_number, kind: :feed(from[i], to[i]), level }
  })
}

// Reads `SIDE "NAME" to LANES [bridge [LEVEL]]`, where an exit has `from` in place of `to`.
pub fn read_ramp(edit statement: Statement, kind: RampKind) -> Listed {
  side = statement.word_as(Side.from_name) else fail statement.expected("`left` or `right`")
  name = statement.name()
  statement.keyword(if kind is :entrance { "to" } else { "from" })
  ramp = ListedRamp { name, kind, side, lanes: statement.lanes() }
  Listed {
    line_number: statement.line_number,
    kind: :ramp(ramp),
    level: read_level(edit statement),
  }
}

fn read_level(edit statement: Statement) -> Level {
  if not statement.eat("bridge") { return 0 }
  if statement.is_done() { return 1 }
  statement.word_as(bridge_level) else fail statement.expected("a bridge's level, from 1 to 255")
}

fn bridge_level(word: Str) -> Level? {
  level = try Level.of(try word.parse_digits(10))
  if level > 0 { level } else { none }
}

pub fn find_lane(section: Section, name: Str, line_number: Int) -> Int {
  claim succeeds == (lane_index(section, name) >= 0)
  claim if succeeds {
    result == lane_index(section, name) and section.lanes[result] == name
  }

  section.lanes.find_where(lane => lane == name)
    else fail Mistake { line_number, message: "section \"{section.name}\" has no lane {name}" }
}

fn Listed.description(self) -> Text {
  match @kind {
    :feed(from, to) => "the feed from {from} to {to}"
    :ramp(ramp) => "{ramp.kind} \"{ramp.name}\""
  }
}

// Returns the place of the left lane of `ramp`, which is `all[at]`. Ramps of one kind on one side
// are listed from left to right, and an empty place parts each from its neighbour.
fn first_place(all: [Listed], at: Int, ramp: ListedRamp, before: Section, after: Section) -> Int {
  require 0 <= at < all.size
  spec left_lane = on_ramp(ramp.side, Strand { at, lane: 0 })
  claim result
    == place(all, left_lane, ramp.kind, if ramp.kind is :entrance { before } else { after })

  beside = if ramp.kind is :entrance { before } else { after }
  match ramp.side {
    :left => -all[at..].sum(other => places_beside(ramp, other))
    :right => beside.lanes.size + 1 + all[..at].sum(other => places_beside(ramp, other))
  }
}

// Counts the places that `listed` takes among the ramps of this one's kind and side.
fn places_beside(ramp: ListedRamp, listed: Listed) -> Int {
  :ramp(other) = listed.kind else return 0
  if other.kind == ramp.kind and other.side == ramp.side { other.lanes.size + 1 } else { 0 }
}

fn connections_of(all: [Listed], at: Int, before: Section, after: Section) -> List<Connection> {
  require 0 <= at < all.size
  spec listing = Listing { before, all, after }
  claim if succeeds { listing.is_line(at, result) }
  claim if fails {
    any lane in 0..lane_count(all[at]) { not listing.is_known(Strand { at, lane }) }
  }

  level = all[at].level
  line_number = all[at].line_number
  match all[at].kind {
    :feed(from, to) => [
      Connection {
        from: find_lane(before, from, line_number),
        to: find_lane(after, to, line_number),
        level,
      },
    ]
    :ramp(ramp) => {
      first = first_place(all, at, ramp, before, after)
      List.filled_by(ramp.lanes.size, i => match ramp.kind {
        :entrance => Connection {
          from: first + i,
          to: find_lane(after, ramp.lanes[i], line_number),
          level,
        }
        :exit => Connection {
          from: find_lane(before, ramp.lanes[i], line_number),
          to: first + i,
          level,
        }
      })
    }
  }
}

// Builds the joint from `before` to `after`.
pub fn join(before: Section, all: [Listed], after: Section) -> Joint {
  spec listing = Listing { before, all, after }

  // Lines that cross are refused, and sound ones never are.
  claim if listing.has_crossing() { fails }
  claim if fails {
    listing.has_crossing() or listing.has_repeat() or listing.has_unknown_lane()
  }

  // The feeds and the ramps are all those that were listed, and no others.
  claim if succeeds {
    every from: Int, to: Int { is_fed(result, from, to) == listing.has_feed(from, to) }
  }

  claim if succeeds {
    every ramp in result.ramps {
      any listed in all { listing.describes(listed, ramp) }
    }
  }

  claim if succeeds {
    every listed in all {
      if listed.kind is :ramp(_) {
        any ramp in result.ramps { listing.describes(listed, ramp) }
      }
    }
  }

  // Each keeps its level, and its place in the order from left to right.
  claim if succeeds {
    listing.are_placed(all.size, all_connections(result.feeds, result.ramps))
  }

  var feeds = List<Connection>(), ramps = List<Ramp>(), sources = Map<(Int, Int), Size>()
  for at, listed in all {
    invariant listing.are_placed(at, all_connections(feeds, ramps))
    invariant every key, _ in sources { listing.is_taken(Strand { at, lane: 0 }, key.0, key.1) }
    invariant every from: Int, to: Int {
      (any feed in feeds { feed.from == from and feed.to == to })
        == Listing { ..listing, all: all[..at] }.has_feed(from, to)
    }

    invariant every ramp in ramps {
      any each in all { listing.describes(each, ramp) }
    }

    invariant every each in all[..at] {
      if each.kind is :ramp(_) {
        any ramp in ramps { listing.describes(each, ramp) }
      }
    }

    connections = connections_of(all, at, before, after)
    for lane, connection in connections {
      invariant every key, _ in sources { listing.is_taken(Strand { at, lane }, key.0, key.1) }

      if sources.has((connection.from, connection.to)) {
        proof taken_is_repeat(listing, Strand { at, lane })
        fail Mistake {
          line_number: listed.line_number,
          message: "{listed.description()} is listed twice",
        }
      }

      sources[(connection.from, connection.to)] = at
    }

    spec earlier = all_connections(feeds, ramps)
    spec added = connections
    match listed.kind {
      :feed(_, _) => feeds.extend(connections)
      :ramp(ramp) =>
        ramps.push(Ramp { name: ramp.name, kind: ramp.kind, side: ramp.side, connections })
    }

    prove if listed.kind is :ramp(_) { listing.describes(listed, ramps[ramps.size - 1]) }
    proof one_more_line(listing, at, earlier, added, all_connections(feeds, ramps))
  }

  proof clash_is_crossing(listing, all_connections(feeds, ramps))
  Joint(feeds, ramps) catch clash { fail explain(clash, all, sources) }
}

// `sources` says where in `all` the connection between each pair of places was listed.
fn explain(clash: Clash, all: [Listed], sources: Map<(Int, Int), Size>) -> Mistake {
  [a, b] = [clash.first, clash.second].map(connection => {
    sources.get((connection.from, connection.to)) else panic("every connection was listed")
  }) else panic("a clash has two connections")

  earlier = all[min(a, b)]
  later = all[max(a, b)]
  crossing = "{later.description()} crosses {earlier.description()} (line {earlier.line_number})"
  message: Text = if a == b {
    "the lanes of {later.description()} cross each other: list them from left to right"
  } else if later.level == 0 {
    "{crossing} without a bridge"
  } else {
    "{crossing} on the same level: put one on a higher bridge"
  }

  Mistake { line_number: later.line_number, message }
}
