// Compares the command's whole reports for roads that fork with the owner's.
import server/scenarios
import ./main { expect_report }

test "a journey keeps out of an express lane that forks off on its left" with scenarios {
  text = """
    section "A" 900m a : b
    feed a a b to e a b
    section "B" 800m e || a : b
    feed e a b
    section "C" 500m e : m : a : b
    journey from start lane a to end lane m
    """
  expect_report("", text, """
    Lanes, from left to right
      A, 900 m
        a: through lane
        b: through lane
      B, 800 m
        e: through lane
        a: through lane
        b: through lane
      C, 500 m
        e: through lane
        m: continues to the end
        a: through lane
        b: through lane

    Journeys
      1. Start, lane a → End, lane m: 1 lane change
           a to m in C

    Weaves of 600 m or less
      none

    """)
}

test "journeys keep straight on between forks to either side" with scenarios {
  text = """
    section "A" 600m a : b
    feed a a b b to e a b x
    section "B" 700m e | a : b | x
    feed e a b x
    section "C" 500m e : m : a : b : n : x
    journey from start lane a to end lane m
    journey from start lane b to end lane n
    """
  expect_report("", text, """
    Lanes, from left to right
      A, 600 m
        a: through lane
        b: through lane
      B, 700 m
        e: through lane
        a: through lane
        b: through lane
        x: through lane
      C, 500 m
        e: through lane
        m: continues to the end
        a: through lane
        b: through lane
        n: continues to the end
        x: through lane

    Journeys
      1. Start, lane a → End, lane m: 1 lane change
           a to m in C
      2. Start, lane b → End, lane n: 1 lane change
           b to n in C

    Weaves of 600 m or less
      none

    """)
}

test "the straight branch is the one that's drawn so, whatever its name" with scenarios {
  text = """
    section "A" 600m a : b : c
    feed a a b c to a n b c
    section "B" 700m a | n : b : c
    feed a n b c
    section "C" 500m a : m : n : b : c
    journey from start lane a to end lane m
    """
  expect_report("", text, """
    Lanes, from left to right
      A, 600 m
        a: through lane
        b: through lane
        c: through lane
      B, 700 m
        a: through lane
        n: through lane
        b: through lane
        c: through lane
      C, 500 m
        a: through lane
        m: continues to the end
        n: through lane
        b: through lane
        c: through lane

    Journeys
      1. Start, lane a → End, lane m: 1 lane change
           n to m in C

    Weaves of 600 m or less
      none

    """)
}

test "a journey takes the left branch if none is straight" with scenarios {
  text = """
    section "A" 600m a : b : c
    feed a a b c to p q b c
    section "B" 700m p : q | n : b : c
    feed p q n b c
    section "C" 500m p : m : q | n : b : c
    journey from start lane a to end lane m
    """
  expect_report("", text, """
    Lanes, from left to right
      A, 600 m
        a: through lane
        b: through lane
        c: through lane
      B, 700 m
        p: through lane
        q: through lane
        n: continues to the end
        b: through lane
        c: through lane
      C, 500 m
        p: through lane
        m: continues to the end
        q: through lane
        n: continues to the end
        b: through lane
        c: through lane

    Journeys
      1. Start, lane a → End, lane m: 1 lane change
           p to m in C

    Weaves of 600 m or less
      none

    """)
}

test "a journey with room keeps straight on at a fork" with scenarios {
  text = """
    section "A" 900m a : b
    feed a a b to e a b
    section "B" 800m e || a : b
    feed e a b
    section "C" 500m e : m : a : b
    journey from start lane a to end lane m
    """
  expect_report("--room 200", text, """
    Lanes, from left to right
      A, 900 m
        a: through lane
        b: through lane
      B, 800 m
        e: through lane
        a: through lane
        b: through lane
      C, 500 m
        e: through lane
        m: continues to the end
        a: through lane
        b: through lane

    Journeys
      1. Start, lane a → End, lane m: 1 lane change
           a to m in C, from 2000 m to 2200 m

    Weaves of 600 m or less
      none

    Movements without 200 m for each lane change
      none

    """)
}

test "a journey that's too tight keeps straight on at a fork" with scenarios {
  text = """
    section "A" 900m a : b
    feed a a b to e a b
    section "B" 800m e || a : b
    feed e a b
    section "C" 150m e : m : a : b
    journey from start lane a to end lane m
    """
  expect_report("--room 200", text, """
    Lanes, from left to right
      A, 900 m
        a: through lane
        b: through lane
      B, 800 m
        e: through lane
        a: through lane
        b: through lane
      C, 150 m
        e: through lane
        m: continues to the end
        a: through lane
        b: through lane

    Journeys
      1. Start, lane a → End, lane m: 1 lane change, too tight (150 m at most)
           a to m in C

    Weaves of 600 m or less
      none

    Movements without 200 m for each lane change
      none

    """)
}
