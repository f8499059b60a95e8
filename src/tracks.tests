import ./plan
import ./study { Study }

test "only journeys that share a lane get different tracks" {
  study = Study(
    plan.parse("""
      section "A" 100m a : b : c | d
      journey from start lane b to end
      journey from start lane d to end
      journey from start lane a to end lane d
      journey from start lane a to end lane c
      journey from start lane a to end
      """),
    600,
  )
  expect assign(study.routes).map(track => (track.index, track.queue))
    == [(0, 0), (0, 0), (0, 0), (1, 0), (0, 1)]
}
