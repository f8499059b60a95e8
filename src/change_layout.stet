// Settles where each lane change is drawn, in pixels.
//
// A leg's changes come one after another, near the end of its section. Each dashed line has slots
// for diamonds, counted back from that end, and no two journeys cross a line in the same slot.
//
// A curve between the middles of two lanes crosses their line halfway along, and that's where the
// slot is. But a journey runs on its track, off the middle, so it would cross sooner or later. Its
// curves are shifted along the road to make up for that, which puts each diamond on its line.
import ./layout { Layout, Point, Span, half_lane, lane_width }
import ./pavement { Curve }
import ./routing { Leg }
import ./study { Study }

const change_length = 56
const slots_per_change = 2
const slot_spacing = change_length / slots_per_change

// The outermost track is 15 pixels off the middle, and its curves are shifted by 10. This leaves
// just over that at the section's end, so that the last change finishes inside the section.
const end_gap = 12

pub type ChangeLayout {
  // For a route and a section where it changes lanes, how far before the section's end it starts
  // to, before any shift.
  leads: Map<(Int, Int), Int>,
  // How much of each section's width its lane changes take.
  pub readonly widths: List<Int>,
}

// Earlier routes get the first pick of the slots.
pub fn ChangeLayout.new(study: Study) -> ChangeLayout {
  var leads = Map<(Int, Int), Int>(), widths = List<Int>.filled(study.road.sections.size, 0)
  var taken = Set<Crossing>()
  for index, route in study.routes {
    for step, leg in route.drawn_legs() {
      if leg.changes() == 0 { continue }
      at = route.journey.trip.first + step
      slot = take_slots(edit taken, at, leg)
      lead = leg.changes() * change_length + slot * slot_spacing + end_gap
      leads[(index, at)] = lead
      widths[at] = max(widths[at], lead)
    }
  }

  ChangeLayout { leads, widths }
}

// A place where a journey crosses a line of section `at`.
data Crossing { at: Int, line: Int, slot: Int }

// Takes a free slot on each line that a leg crosses, as near the section's end as it can. It
// returns that of the leg's last change.
fn take_slots(edit taken: Set<Crossing>, at: Int, leg: Leg) -> Size {
  var wanted = List.filled_by(leg.changes(), from_last => {
    line = if leg.enter < leg.leave { leg.leave - 1 - from_last } else { leg.leave + from_last }
    Crossing { at, line, slot: from_last * slots_per_change }
  })

  var slot: Size = 0
  while wanted.any(crossing => taken.has(crossing)) {
    slot += 1
    for edit crossing in wanted { crossing.slot += 1 }
  }

  taken.extend(wanted)
  slot
}

// `curve` leads from the middle of one lane to the middle of the next. Once it has been moved to
// the journey's track, it passes through `diamond`.
pub data DrawnChange { curve: Curve, diamond: Point }

// Returns the changes of route `index` along its leg in section `at`, in order.
pub fn changes_along(page: Layout, index: Int, at: Int, leg: Leg) -> List<DrawnChange> {
  if leg.changes() == 0 { return [] }
  lead = page.changes.leads.get((index, at)) else panic("a leg that's drawn has its slots")
  first_diamond = page.sections[at].right - lead + change_length / 2
  direction = (leg.leave - leg.enter).sign()
  to_line = distance_to_line(page.track_offset(index) * direction)
  List.filled_by(leg.changes(), done => {
    lane = leg.enter + done * direction
    (start_y, end_y) = (page.y(at, lane), page.y(at, lane + direction))
    diamond = Point { x: first_diamond + done * change_length, y: (start_y + end_y) / 2 }
    left = diamond.x - to_line
    span = Span { left, right: left + change_length }
    DrawnChange { curve: Curve { span, start_y, end_y }, diamond }
  })
}

// Returns how far into a lane change a journey crosses the dashed line, if its track is `toward`
// pixels nearer to that line than the middle of its lane is.
fn distance_to_line(toward: Int) -> Int {
  // As t goes from 0 to 1, a Curve makes 3t² - 2t³ of its way across. This solves that for t.
  part = F64(half_lane - toward) / F64(lane_width)
  t = 0.5 - ((1.0 - 2.0 * part).asin() / 3.0).sin()
  distance = F64(change_length) * (1.5 * t * (1.0 - t) + t * t * t)
  distance.round().to_int() else panic("a track lies inside its lane")
}
