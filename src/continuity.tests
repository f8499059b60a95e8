import ./models
import ./plan
import ./samples

test "a lane that runs on for a while may still not continue" {
  road = plan.parse("""
    section "A" 100m a : b : c | d
    feed a b c
    entrance left "Mill" to x
    section "B" 100m x : a : b : c
    feed x a
    exit right "Port" from b
    section "C" 100m x : a
    """).road
  prospects = survey(road)
  expect prospects[0] == [
    Prospect { changes: 0, is_through: true, fate: :goes_on },
    Prospect { changes: 1, is_through: false, fate: :goes_on },
    Prospect { changes: 2, is_through: false, fate: :goes_on },
    Prospect { changes: none, is_through: false, fate: :ends },
  ]
  expect prospects[1] == [
    Prospect { changes: 0, is_through: false, fate: :goes_on },
    Prospect { changes: 0, is_through: true, fate: :goes_on },
    Prospect { changes: 1, is_through: false, fate: :exit_only },
    Prospect { changes: 2, is_through: false, fate: :ends },
  ]
}

test "through lanes are those on an unbroken chain, and each count is a best way's" (seed: u64) {
  road = samples.random_road(seed)
  chains = models.unbroken_chains(road)
  last = road.joints.size
  for at, lanes in survey(road) {
    for lane, prospect in lanes {
      expect prospect.is_through == chains.any(chain => chain[at] == lane)

      trip = Trip {
        first: at,
        last,
        start_lanes: [lane],
        end_lanes: road.sections[last].all_lanes(),
      }

      expect prospect.changes == routing.best_way(road, trip, models.straight_feeds(road))
        .map(legs => legs.sum(leg => leg.changes()))
    }
  }
}
