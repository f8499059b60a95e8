// Compares the command's whole reports for weaves between solid lines with the owner's.
import server/scenarios
import ./main { expect_report }

test "a weave that solid lines squeeze into 100 m is found, though its ramps are 900 m apart"
    with scenarios {
  text = """
    section "A" 500m a : b
    feed a b
    entrance right "On" to x
    section "B" 400m a : b | x
    feed a b x
    section "Gap" 100m a : b : x
    feed a b x
    section "C" 400m a : b | x
    feed a b
    exit right "Off" from x
    section "D" 500m a : b
    journey from "On" to end
    journey from start to "Off"
    """
  expect_report("", text, """
    Lanes, from left to right
      A, 500 m
        a: through lane
        b: through lane
      B, 400 m
        a: through lane
        b: through lane
        x: 1 lane change to stay on
      Gap, 100 m
        a: through lane
        b: through lane
        x: 1 lane change to stay on
      C, 400 m
        a: through lane
        b: through lane
        x: exit only, no permitted way to the end
      D, 500 m
        a: through lane
        b: through lane

    Journeys
      1. On → End: 1 lane change
           x to b in Gap
      2. Start → Off: 1 lane change
           b to x in Gap

    Weaves of 600 m or less
      On → Off: 100 m weave

    """)
}

test "a weave runs from the first section where its streams meet to the last" with scenarios {
  text = """
    section "A" 500m a : b
    feed a b
    entrance right "On" to x
    section "B" 150m a : b || x
    feed a b x
    section "C" 200m a : b : x
    feed a b x
    section "D" 100m a : b | x
    feed a b x
    section "E" 200m a : b : x
    feed a b x
    section "F" 300m a : b | x
    feed a b
    exit right "Off" from x
    section "G" 500m a : b
    """
  expect_report("", text, """
    Lanes, from left to right
      A, 500 m
        a: through lane
        b: through lane
      B, 150 m
        a: through lane
        b: through lane
        x: 1 lane change to stay on
      C, 200 m
        a: through lane
        b: through lane
        x: 1 lane change to stay on
      D, 100 m
        a: through lane
        b: through lane
        x: 1 lane change to stay on
      E, 200 m
        a: through lane
        b: through lane
        x: 1 lane change to stay on
      F, 300 m
        a: through lane
        b: through lane
        x: exit only, no permitted way to the end
      G, 500 m
        a: through lane
        b: through lane

    Journeys
      1. Start, lane a → End: no lane changes
      2. Start, lane b → End: no lane changes
      3. On → End: 1 lane change
           x to b in E

    Weaves of 600 m or less
      On → Off: 500 m weave

    """)
}

test "a solid line that doesn't part two streams doesn't shorten their weave" with scenarios {
  text = """
    # The solid line in B doesn't part On's traffic from lane b's. See sheet#2.
    section "A" 500m a : b
    feed a b   #both go on
    entrance right "On" to x
    section "B" 400m a | b : x
    feed a b
    section "C" 300m a : b
    feed a b
    exit left "Exit#4" from a
    section "D" 500m a : b
    """
  expect_report("--short 700", text, """
    Lanes, from left to right
      A, 500 m
        a: through lane
        b: through lane
      B, 400 m
        a: through lane
        b: through lane
        x: ends, 1 lane change to stay on
      C, 300 m
        a: through lane
        b: through lane
      D, 500 m
        a: through lane
        b: through lane

    Journeys
      1. Start, lane a → End: no lane changes
      2. Start, lane b → End: no lane changes
      3. On → End: 1 lane change
           x to b in B

    Weaves of 700 m or less
      On → Exit#4: 700 m two-sided weave

    """)
}

test "two entrances each have a weave in one gap of a solid line" with scenarios {
  text = """
    section "A" 500m a : b
    feed a b
    entrance right "P" to x
    section "B" 900m a : b | x
    feed a b x
    entrance right "Q" to x
    section "C" 900m a : b | x
    feed a b x
    section "Gap" 250m a : b : x
    feed a b
    exit right "Off" from x
    section "D" 500m a : b
    journey from "P" to end
    """
  expect_report("--short 250", text, """
    Lanes, from left to right
      A, 500 m
        a: through lane
        b: through lane
      B, 900 m
        a: through lane
        b: through lane
        x: 1 lane change to stay on
      C, 900 m
        a: through lane
        b: through lane
        x: 1 lane change to stay on
      Gap, 250 m
        a: through lane
        b: through lane
        x: exit only, 1 lane change to stay on
      D, 500 m
        a: through lane
        b: through lane

    Journeys
      1. P → End: 1 lane change
           x to b in Gap

    Weaves of 250 m or less
      P → Off: 250 m weave
      Q → Off: 250 m weave

    """)
}
