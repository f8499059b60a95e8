// Places sections and lanes on the page, in pixels.
//
// Traffic runs from left to right, so the driver's left is at the top.
import unicode
import ./alignment
import ./change_layout { ChangeLayout }
import ./continuity { Prospect }
import ./names { among_words }
import ./road { Connection, Level, RampKind, Road, Side }
import ./study { Study }
import ./tracks { Track }

pub const margin = 32
pub const lane_width = 48
pub const half_lane = lane_width / 2
pub const badge_spacing = 20
pub const caution_width = 28  // A warning mark and the gap between it and its sign.
const headings_height = 132

// These font sizes have to match style.html's, and a test checks that they do.
pub const name_size = 13
pub const lane_label_size = 10
pub const title_size = 24
pub const note_size = 12
pub const warning_size = 12

pub data Point { x: Int, y: Int }

pub data Span { left: Int, right: Int }

pub fn Span.middle(self) -> Int { (@left + @right) / 2 }

pub type Layout {
  road: read Road,
  offsets: List<Int>,
  top_row: Int,
  tail_length: Int,  // How far a ramp runs beside the highway.
  track_count: Int,
  pub readonly tracks: List<Track>,
  pub readonly changes: ChangeLayout,
  pub readonly sections: List<Span>,
  pub readonly top_levels: List<Level>,  // The highest level at each joint.
  pub readonly bottom: Int,
}
  claim every track in @tracks { track.index < @track_count }

pub fn Layout.new(study: Study) -> Layout {
  // The page uses the study's offsets, which bend the fewest through lanes.
  claim result.road == study.road and result.offsets == study.offsets

  road = study.road
  offsets = study.offsets
  rows = rows_in_use(road, offsets)
  top_row = rows.min() else panic("a road has a lane")
  bottom_row = rows.max() else panic("a road has a lane")

  // The numbers of journeys line up on the entrances, and before the first section.
  assigned = tracks.assign(study.routes)
  queue_length = badge_spacing * (assigned.map(track => track.queue + 1).max() else 0)
  tail_length = max(60, queue_length + 8)

  changes = ChangeLayout(study)
  var sections = List<Span>(), left = margin + queue_length
  for at in 0..road.sections.size {
    right = left + section_width(study, at, changes.widths[at], tail_length)
    sections.push(Span { left, right })
    if at < road.joints.size { left = right + joint_width(road, offsets, at) }
  }

  bottom = headings_height + (bottom_row - top_row + 1) * lane_width
  track_count = assigned.map(track => track.index + 1).max() else 0
  top_levels = road.joints.map(joint => {
    joint.connections().map(each => each.level).max() else panic("a joint has a feed")
  })

  Layout {
    road,
    offsets,
    top_row,
    tail_length,
    track_count,
    tracks: assigned,
    changes,
    sections,
    top_levels,
    bottom,
  }
}

// Returns the middle of a lane, or of a ramp's place, beside section `at`.
pub fn Layout.y(self, at: Int, place: Int) -> Int {
  headings_height + (row_of(@road, @offsets, at, place) - @top_row) * lane_width + half_lane
}

// On the page, lanes and ramps go down in the driver's left-to-right order, and never overlap.
pub proof fn lanes_keep_their_order(page: Layout, at: Int, left: Int, right: Int) {
  require left < right
  claim if page.y(at, left) returns above and page.y(at, right) returns below {
    above + lane_width <= below
  }
}

// The feeds that journeys take for straight are just those that are drawn level.
pub proof fn straight_feeds_are_level(page: Layout, at: Int, feed: Connection) {
  require 0 <= at < page.road.joints.size, page.road.joints[at].feeds.has(feed)
  claim if page.y(at, feed.from) returns before and page.y(at + 1, feed.to) returns after {
    (before == after) == alignment.is_straight_feed(page.road, page.offsets, at, feed.from, feed.to)
  }
}

pub fn Layout.joint(self, at: Int) -> Span {
  Span { left: @sections[at].right, right: @sections[at + 1].left }
}

// Returns where a ramp of joint `at` runs beside the highway.
pub fn Layout.tail(self, at: Int, kind: RampKind) -> Span {
  joint = @joint(at)
  match kind {
    :entrance => Span { left: joint.left - @tail_length, right: joint.left }
    :exit => Span { left: joint.right, right: joint.right + @tail_length }
  }
}

// Returns how far below the middle of its lanes a route is drawn. However many tracks there are,
// they stay inside the lane and clear of its label.
pub fn Layout.track_offset(self, route: Int) -> Int {
  // A journey's line is up to 5 pixels wide and a solid line is 4, so they don't even touch.
  claim result.abs() + 5 <= half_lane

  gaps = @track_count - 1
  if gaps == 0 { return 3 }
  spread = min(6 * gaps, 24)
  3 - spread / 2 + spread * @tracks[route].index / gaps
}

// Up to nine tracks lie side by side, and none hides another.
pub proof fn tracks_keep_apart(page: Layout, upper: Int, lower: Int) {
  require 0 <= upper < page.tracks.size, 0 <= lower < page.tracks.size
  require page.track_count <= 9, page.tracks[upper].index < page.tracks[lower].index
  claim page.track_offset(upper) + 3 <= page.track_offset(lower)
}

// The viewer chooses the font, so this is a guess that's generous for bold Helvetica and its like.
pub fn text_width(text: Str, size: Int) -> Int {
  (text.char_list().sum(c => letter_width(c)) * size).ceil_div(100)
}

// Returns the width of a character, in hundredths of the font's size.
fn letter_width(c: Char) -> Int {
  match c {
    'M' | 'W' | 'm' | '%' | '@' => 102
    'A'..='Z' | 'w' | '&' => 80
    ' '..='~' => 66
    _ if unicode.char_width(c) == 2 => 132
    _ if unicode.is_upper(c) => 110
    else => 100 * unicode.char_width(c)
  }
}

pub fn sign_width(name: Str) -> Int { text_width(name, name_size) + 16 }

// Returns what a section's heading says under its name.
pub fn length_label(study: Study, at: Int) -> Text {
  length = "{Int(study.road.sections[at].length).with_commas()} m"
  if study.room is none { length } else { "{length}, starts at {study.starts[at].with_commas()} m" }
}

pub fn lane_label(name: Str, prospect: Prospect) -> Text {
  var label = among_words(name)
  if prospect.fate is :exit_only { label.add(" · exit only") }
  if prospect.fate is :ends { label.add(" · ends") }
  match prospect.changes {
    none => "{label} · no way on"
    some(0) => label
    some(changes) => "{label} · +{changes}"
  }
}

fn row_of(road: Road, offsets: [Int], at: Int, place: Int) -> Int {
  offsets[at] + alignment.row(road.sections[at], place)
}

fn rows_in_use(road: Road, offsets: [Int]) -> List<Int> {
  var rows = List<Int>()
  for at, section in road.sections {
    rows.extend([row_of(road, offsets, at, 0), row_of(road, offsets, at, section.lines.size)])
  }

  for at, joint in road.joints {
    for each in joint.connections() {
      rows.extend([row_of(road, offsets, at, each.from), row_of(road, offsets, at + 1, each.to)])
    }
  }

  rows
}

// A joint is wider where a connection has far to go sideways, so that no curve is steep.
fn joint_width(road: Road, offsets: [Int], at: Int) -> Int {
  var most = 2
  for each in road.joints[at].connections() {
    most = max(
      most,
      (row_of(road, offsets, at, each.from) - row_of(road, offsets, at + 1, each.to)).abs(),
    )
  }

  lane_width * (most + 1)
}

// Grows with the square root of the length, so that short and long sections can share a page, and
// then leaves space for all that's written in the section or beside it.
fn section_width(study: Study, at: Int, changes_width: Int, tail_length: Int) -> Int {
  section = study.road.sections[at]
  var width = max(70 + 5 * Int(section.length).isqrt(), text_width(section.name, name_size))
  if study.room is not none {
    width = max(width, text_width(length_label(study, at), note_size))
  }

  for lane, name in section.lanes {
    label = lane_label(name, study.prospects[at][lane])
    width = max(width, text_width(label, lane_label_size) + 16 + changes_width)
  }

  for side in Side.all {
    width = max(
      width,
      ramps_width(study, at - 1, :exit, side, tail_length)
        + ramps_width(study, at, :entrance, side, tail_length),
    )
  }

  width
}

// Returns the width that the tails and signs of some ramps of joint `at` take along the highway.
fn ramps_width(study: Study, at: Int, kind: RampKind, side: Side, tail_length: Int) -> Int {
  joint = study.road.joints.get(at) else return 0
  var width = 0
  for ramp in joint.ramps {
    if ramp.kind == kind and ramp.side == side {
      mark = if study.warns_of(ramp) { caution_width } else { 0 }
      width = max(width, tail_length + sign_width(ramp.name) + mark + 20)
    }
  }

  width
}
