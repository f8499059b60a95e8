// Compares the command's whole reports with --room with the owner's.
import server/scenarios
import ./main { expect_report }

test "three changes in 550 m are too tight for 200 m each" with scenarios {
  text = """
    section "A" 800m a : b : c
    feed a b c
    entrance left "Link" to x
    section "B" 550m x : a : b : c
    feed x a b c
    exit right "Market" from c
    section "C" 900m x : a : b : c
    journey from "Link" to "Market"
    """
  expect_report("--room 200", text, """
    Lanes, from left to right
      A, 800 m
        a: through lane
        b: through lane
        c: through lane
      B, 550 m
        x: continues to the end
        a: through lane
        b: through lane
        c: through lane
      C, 900 m
        x: continues to the end
        a: through lane
        b: through lane
        c: through lane

    Journeys
      1. Link → Market: 3 lane changes, too tight (183 m at most)
           x to c in B

    Weaves of 600 m or less
      Link → Market: 550 m two-sided weave

    Movements without 200 m for each lane change
      Link → Market: 3 lane changes, too tight (183 m at most)

    """)
}

test "lane changes with room run on from one short section into the next" with scenarios {
  text = """
    section "A" 800m a : b : c
    feed a b c
    entrance left "Link" to x
    section "B1" 150m x : a : b : c
    feed x a b c
    section "B2" 217m x : a : b : c
    feed x a b c
    section "B3" 183m x : a : b : c
    feed x a b c
    exit right "Market" from c
    section "C" 900m x : a : b : c
    journey from "Link" to "Market"
    """
  expect_report("--room 183", text, """
    Lanes, from left to right
      A, 800 m
        a: through lane
        b: through lane
        c: through lane
      B1, 150 m
        x: continues to the end
        a: through lane
        b: through lane
        c: through lane
      B2, 217 m
        x: continues to the end
        a: through lane
        b: through lane
        c: through lane
      B3, 183 m
        x: continues to the end
        a: through lane
        b: through lane
        c: through lane
      C, 900 m
        x: continues to the end
        a: through lane
        b: through lane
        c: through lane

    Journeys
      1. Link → Market: 3 lane changes
           x to a in B2, from 801 m to 984 m
           a to b in B2, from 984 m to 1167 m
           b to c in B3, from 1167 m to 1350 m

    Weaves of 600 m or less
      Link → Market: 550 m two-sided weave

    Movements without 183 m for each lane change
      none

    """)
}

test "a short gap in a solid line is too tight, and a lane behind one has no way" with scenarios {
  text = """
    section "A" 900m hov | a
    feed hov a
    section "Gap" 120m hov : a
    feed hov a
    section "B" 900m hov | a | bus
    feed hov a bus
    exit right "Depot" from bus
    section "C" 400m hov | a | bus
    feed hov a
    exit right "Port" from a
    section "D" 500m hov | a
    journey from start lane hov to "Port"
    journey from start lane a to "Port"
    """
  expect_report("--room 200", text, """
    Lanes, from left to right
      A, 900 m
        hov: through lane
        a: through lane
      Gap, 120 m
        hov: through lane
        a: through lane
      B, 900 m
        hov: through lane
        a: through lane
        bus: no permitted way to the end
      C, 400 m
        hov: through lane
        a: through lane
        bus: ends, no permitted way to the end
      D, 500 m
        hov: through lane
        a: through lane

    Journeys
      1. Start, lane hov → Port: 1 lane change, too tight (120 m at most)
           hov to a in Gap
      2. Start, lane a → Port: no lane changes

    Weaves of 600 m or less
      none

    Movements without 200 m for each lane change
      Start → Depot: no permitted way

    """)
}

test "a change can't run on where only one of its lanes is bridged" with scenarios {
  text = """
    section "A" 500m a : b
    feed a
    feed b bridge
    section "B" 150m a : b
    feed a
    section "C" 600m a
    feed a
    section "D" 90m a : x
    feed a
    exit right "Farm" from x
    section "E" 300m a
    """
  expect_report("--room 200", text, """
    Lanes, from left to right
      A, 500 m
        a: through lane
        b: 1 lane change to stay on
      B, 150 m
        a: through lane
        b: ends, 1 lane change to stay on
      C, 600 m
        a: through lane
      D, 90 m
        a: through lane
        x: exit only, 1 lane change to stay on
      E, 300 m
        a: through lane

    Journeys
      1. Start, lane a → End: no lane changes
      2. Start, lane b → End: 1 lane change
           b to a in A, from 300 m to 500 m

    Weaves of 600 m or less
      none

    Movements without 200 m for each lane change
      Start → Farm: 1 lane change, too tight (90 m at most)

    """)
}

test "two journeys in one lane go different ways if only one has room to change" with scenarios {
  text = """
    section "A" 900m a : b
    feed a b
    entrance right "Mill" to b
    section "B" 120m a : b
    feed a b
    section "C" 500m a | b
    feed a b
    section "D" 800m a : m : b
    feed a
    section "E" 300m a
    """
  expect_report("--room 200", text, """
    Lanes, from left to right
      A, 900 m
        a: through lane
        b: 1 lane change to stay on
      B, 120 m
        a: through lane
        b: 1 lane change to stay on
      C, 500 m
        a: through lane
        b: 2 lane changes to stay on
      D, 800 m
        a: through lane
        m: ends, 1 lane change to stay on
        b: ends, 2 lane changes to stay on
      E, 300 m
        a: through lane

    Journeys
      1. Start, lane a → End: no lane changes
      2. Start, lane b → End: 1 lane change
           b to a in B, from 820 m to 1020 m
      3. Mill → End: 2 lane changes
           b to m in D, from 1920 m to 2120 m
           m to a in D, from 2120 m to 2320 m

    Weaves of 600 m or less
      none

    Movements without 200 m for each lane change
      none

    """)
}

test "one report has a journey with room, one that's too tight and one with no way" with scenarios {
  text = """
    section "A" 300m a : b | bus
    feed a b bus
    entrance left "Link" to x
    section "B" 1m x : a : b | bus
    feed a b bus
    exit right "Market" from b bridge
    section "C" 400m a : b | bus
    feed a b
    exit right "Depot" from bus
    section "D" 200m a : b
    journey from start lane a to "Market"
    journey from "Link" to "Market"
    journey from "Link" to "Depot"
    """
  expect_report("--room 150", text, """
    Lanes, from left to right
      A, 300 m
        a: through lane
        b: through lane
        bus: no permitted way to the end
      B, 1 m
        x: ends, 1 lane change to stay on
        a: through lane
        b: through lane
        bus: no permitted way to the end
      C, 400 m
        a: through lane
        b: through lane
        bus: exit only, no permitted way to the end
      D, 200 m
        a: through lane
        b: through lane

    Journeys
      1. Start, lane a → Market: 1 lane change
           a to b in B, from 151 m to 301 m
      2. Link → Market: 2 lane changes, too tight (0 m at most)
           x to b in B
      3. Link → Depot: no permitted way

    Weaves of 600 m or less
      Link → Market: 1 m two-sided weave

    Movements without 150 m for each lane change
      Link → Market: 2 lane changes, too tight (0 m at most)
      Link → Depot: no permitted way
      Link → End: 1 lane change, too tight (1 m at most)

    """)
}
