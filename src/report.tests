import ./plan

const sample = """
  title "A1"
  section "Quay" 900m a : b
  feed a b
  entrance right "Mill" to c
  section "Weir" 400m a | b : c
  feed a b
  exit right "Port" from c
  section "Moor" 700m a || b : x
  journey from start to end
  journey from start lane a to "Port"
  journey from "Mill" to end lane a
  """

test "the whole report" {
  expect write(Study(plan.parse(sample), 600)) == """
    A1

    Lanes, from left to right
      Quay, 900 m
        a: through lane
        b: through lane
      Weir, 400 m
        a: through lane
        b: through lane
        c: exit only, 1 lane change to stay on
      Moor, 700 m
        a: through lane
        b: through lane
        x: continues to the end

    Journeys
      1. Start → End: no lane changes
      2. Start, lane a → Port: 2 lane changes
           a to b in Quay
           b to c in Weir
      3. Mill → End, lane a: no permitted way

    Weaves of 600 m or less
      Mill → Port: 400 m weave

    """
}

const ring_road: Str = embed "../examples/ring-road.plan"
const cloverleaf: Str = embed "../examples/cloverleaf.plan"

fn findings(text: Str) -> List<Text> {
  study = Study(plan.parse(text), 600)
  study.routes.map(route => route.summary()) + study.weaves.map(weave => weave.summary())
}

test "the examples" {
  expect findings(ring_road) == [
    "no lane changes",
    "2 lane changes",
    "2 lane changes",
    "3 lane changes",
    "1 lane change",
    "Mill Road → Airport: 420 m weave",
  ]
  expect findings(cloverleaf) == [
    "no lane changes",
    "no lane changes",
    "2 lane changes",
    "Southbound loop → Northbound loop: 180 m weave",
  ]
}
