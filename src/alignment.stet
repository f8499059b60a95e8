// Chooses each section's sideways offset, so that through lanes run straight.
//
// Sideways distances are counted in rows, which are one lane wide, and grow to the right.
import ./continuity { Prospect }
import ./road { Connection, Road, Section, StraightFeeds }

// Returns the row of a lane, or of a ramp's place, counting from the section's left lane.
pub fn row(section: Section, place: Int) -> Int {
  lines_to_the_left = section.lines[..place.clamp(0, section.lines.size)]
  place + lines_to_the_left.count(line => line is :divider)
}

// Lanes and ramps keep their left-to-right order, and no two share a row.
pub proof fn rows_keep_their_order(section: Section, left: Int, right: Int) {
  require left < right
  claim row(section, left) < row(section, right)
}

// Neighbouring lanes touch, unless there's a divider between them, which takes one row.
pub proof fn rows_leave_no_gap(section: Section, lane: Int) {
  require 0 <= lane < section.lines.size
  claim row(section, lane + 1) - row(section, lane)
    == if section.lines[lane] is :divider { 2 } else { 1 }
}

// A feed is straight if the next section's offset is greater by `shift`.
pub data Wish { shift: Int, is_through: Bool }

// Returns a wish for each feed of joint `at`.
pub fn wishes(road: Road, prospects: [List<Prospect>], at: Int) -> List<Wish> {
  require prospects.size == road.sections.size
  claim result.size == road.joints[at].feeds.size

  // A feed is a through one exactly if a driver can take it and never change lanes.
  claim if continuity.marks_through_lanes(road, at, prospects[at])
      and continuity.marks_through_lanes(road, at + 1, prospects[at + 1]) {
    every i, feed in road.joints[at].feeds {
      result[i].is_through
        == (continuity.comes_from_start(road, at, feed.from)
          and continuity.runs_to_end(road, at + 1, feed.to))
    }
  }

  // Its shift is the one that puts both of its ends in the same row.
  claim every i, feed in road.joints[at].feeds {
    row(road.sections[at], feed.from) == result[i].shift + row(road.sections[at + 1], feed.to)
  }

  road.joints[at].feeds.map(feed => Wish {
    shift: row(road.sections[at], feed.from) - row(road.sections[at + 1], feed.to),
    is_through: prospects[at][feed.from].is_through and prospects[at + 1][feed.to].is_through,
  })
}

pub spec fn through_bends(all: [Wish], shift: Int) -> Int {
  all.count(wish => wish.is_through and wish.shift != shift)
}

// Bends the fewest through lanes, and then the fewest lanes of any kind. A tie goes to the leftmost
// feed.
fn best_shift(feeds: [Connection], all: [Wish]) -> Int {
  claim every other: Int { through_bends(all, result) <= through_bends(all, other) }

  costs = List.filled_by(all.size, i => {
    through = all.count(wish => wish.is_through and wish.shift != all[i].shift)
    (through, all.count(wish => wish.shift != all[i].shift), feeds[i].from, feeds[i].to)
  })

  best = costs.find_min_by(cost => cost) else panic("a plan is refused if a section has no feed")
  all[best].shift
}

// Returns the row of each section's left lane. One joint's shift doesn't affect another's bends, so
// the best shift for each is also the best for the road.
pub fn offsets(road: Road, prospects: [List<Prospect>]) -> List<Int> {
  claim result.size == road.sections.size
  claim every at in 0..road.joints.size {
    every other: Int {
      through_bends(wishes(road, prospects, at), result[at + 1] - result[at])
        <= through_bends(wishes(road, prospects, at), other)
    }
  }

  var chosen: List<Int> = [0]
  for at, joint in road.joints {
    chosen.push(chosen[at] + best_shift(joint.feeds, wishes(road, prospects, at)))
  }

  chosen
}

pub spec fn is_straight_feed(road: Road, chosen: [Int], at: Int, from: Int, to: Int) -> Bool {
  0 <= at < min(road.joints.size, chosen.size - 1) and any feed in road.joints[at].feeds {
    feed.from == from
      and feed.to == to
      and chosen[at] + row(road.sections[at], from)
        == chosen[at + 1] + row(road.sections[at + 1], to)
  }
}

// Returns the feeds whose two ends these offsets put in the same row.
pub fn straight_feeds(road: Road, chosen: [Int]) -> StraightFeeds {
  require chosen.size == road.sections.size
  claim every at: Int, from: Int, to: Int {
    result.has((at, from, to)) == is_straight_feed(road, chosen, at, from, to)
  }

  var straight = StraightFeeds()
  for at, joint in road.joints {
    for index, feed in joint.feeds {
      invariant every done: Int, from: Int, to: Int {
        straight.has((done, from, to))
          == (is_straight_feed(road, chosen, done, from, to)
            and (done < at
              or (done == at
                and any seen in joint.feeds[..index] { seen.from == from and seen.to == to })))
      }

      before = chosen[at] + row(road.sections[at], feed.from)
      after = chosen[at + 1] + row(road.sections[at + 1], feed.to)
      if before == after { _ = straight.add((at, feed.from, feed.to)) }
    }
  }

  straight
}
