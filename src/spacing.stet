// Says what it takes for a way's lane changes to have room, and where each of them lies.
//
// A change counts in the section that holds its last metre, so a way's legs keep to the lane that
// it leaves until then. A change may be under way at a joint. The number `begun` is then how many
// of its metres lie before the joint, and is negative for a change to the left. Otherwise it's 0.
import ./road { Connection, Metres, Road }
import ./routing { Leg }

// `begun[i]` is for the joint before `legs[i]`.
pub data Way { legs: List<Leg>, begun: List<Int> }

// Leads from one lane of section `at` to the next. `start` and `end` are metres from the start of
// the highway.
pub data LaneChange { at: Int, from: Int, to: Int, start: Int, end: Int }

// Returns how much of a change has to be begun before a section, if each is as late as it can be
// and `after` is begun at its end. It's none if the leg's first change wouldn't reach the section.
pub fn begun_before(length: Metres, room: Metres, leg: Leg, after: Int) -> Int? {
  lacking = leg.changes() * room + after.abs() - length
  if lacking <= 0 { return 0 }
  if lacking >= room { return none }
  is_leftward = if leg.enter == leg.leave { after < 0 } else { leg.leave < leg.enter }
  if is_leftward { -lacking } else { lacking }
}

// A driver can follow this feed of joint `at` with `begun` of a change behind them.
pub fn can_follow(road: Road, at: Int, feed: Connection, begun: Int) -> Bool {
  if begun == 0 { return true }
  beside = Connection { ..feed, from: feed.from + begun.sign(), to: feed.to + begun.sign() }
  road.sections[at].lines.get(min(feed.from, beside.from)) == :dashed
    and road.sections[at + 1].lines.get(min(feed.to, beside.to)) == :dashed
    and road.joints[at].feeds.has(beside)
}

// Lists the changes of a way that begins in section `first`. `starts` has each section's distance
// from the start of the highway.
pub fn Way.lane_changes(self, starts: [Int], first: Int, room: Metres) -> List<LaneChange> {
  var changes = List<LaneChange>()
  for step, leg in @legs {
    at = first + step
    unfinished = if step + 1 < @legs.size { @begun[step + 1].abs() } else { 0 }
    side = (leg.leave - leg.enter).sign()
    for done in 0..leg.changes() {
      start = starts[at + 1] - unfinished - (leg.changes() - done) * room
      from = leg.enter + done * side
      changes.push(LaneChange { at, from, to: from + side, start, end: start + room })
    }
  }

  changes
}
