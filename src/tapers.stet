// Finds the tapers of lanes that open or close without a connection.
import ./layout { Layout, Span, half_lane }
import ./road { Road, Section }

// A wedge of pavement in a joint. It's a lane wide where it meets `lane`, and comes to a point at
// the other end of its span.
pub data Taper { lane: Int, span: Span, tip_y: Int }

// A lane with no neighbour to lean on ends in a short nose, which keeps it out of the way of ramps.
const nose_length = 36

// A connection, seen from one of its two sections.
data Link { near: Int, far_y: Int, is_on_ground: Bool }

// Returns a taper for each lane of section `at` that feeds nothing.
pub fn closing(road: Road, page: Layout, at: Int) -> List<Taper> {
  links = road.joints[at].connections().map(each => {
    Link { near: each.from, far_y: page.y(at + 1, each.to), is_on_ground: each.level == 0 }
  })

  joint = page.joint(at)
  tapers(road, page, at, links, joint, Span { ..joint, right: joint.left + nose_length })
}

// Returns a taper for each lane of section `at + 1` that nothing feeds.
pub fn opening(road: Road, page: Layout, at: Int) -> List<Taper> {
  links = road.joints[at].connections().map(each => {
    Link { near: each.to, far_y: page.y(at, each.from), is_on_ground: each.level == 0 }
  })

  joint = page.joint(at)
  tapers(road, page, at + 1, links, joint, Span { ..joint, left: joint.right - nose_length })
}

fn tapers(
  road: Road,
  page: Layout,
  at: Int,
  links: [Link],
  joint: Span,
  nose: Span,
) -> List<Taper> {
  section = road.sections[at]
  loose = section.all_lanes().filter(lane => not links.any(link => link.near == lane))
  loose.map(lane => match tip(section, lane, links) {
    some(tip_y) => Taper { lane, span: joint, tip_y }
    none => Taper { lane, span: nose, tip_y: page.y(at, lane) }
  })
}

// A taper leans on the nearest lane that goes on beside it, and ends on that lane's near edge. It
// returns none for a lane with no such neighbour.
fn tip(section: Section, lane: Int, links: [Link]) -> Int? {
  neighbours = links.filter(link => link.is_on_ground and share_pavement(section, lane, link.near))

  // Where a neighbour forks, the nearer branch counts.
  nearest = try neighbours.min_by(
    link => ((link.near - lane).abs(), link.near, link.far_y * (link.near - lane))
  )
  nearest.far_y + (lane - nearest.near).sign() * half_lane
}

fn share_pavement(section: Section, lane: Int, place: Int) -> Bool {
  0 <= place < section.lanes.size
    and not section.lines[min(lane, place)..max(lane, place)].has(:divider)
}
