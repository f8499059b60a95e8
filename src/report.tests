import ./plan

const sample = """
  title "A1"
  section "Quay" 900m a : b
  feed a b
  entrance right "Mill" to c
  section "Weir" 400m a | b : c
  feed a b
  exit right "Port" from c
  section "Moor" 700m a || b
  journey from start to end
  journey from start lane a to "Port"
  journey from "Mill" to end lane a
  """

test "the whole report" {
  expect write(Study(plan.parse(sample))) == """
    A1

    Sections
      Quay, 900 m: a b
      Weir, 400 m: a b c
      Moor, 700 m: a b

    Journeys
      1. Start → End: no lane changes
      2. Start, lane a → Port: 2 lane changes
           a to b in Quay
           b to c in Weir
      3. Mill → End, lane a: no permitted way

    """
}
