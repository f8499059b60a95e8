// These tests run the real main on a simulated machine.
import tasks
import server/scenarios { CommandResult, read_file, read_file_bytes, run_command, write_file }
import ./samples

const small_plan = """
  title "A1"
  section "Quay" 900m a : b
  feed a b
  entrance right "Mill" to c
  section "Weir" 400m a | b : c
  feed a b
  exit right "Port" from c bridge
  section "Moor" 700m a || b
  journey from start lane a to "Port"
  journey from "Mill" to end
  """

const crossed_plan = """
  section "Quay" 900m a : b
  feed a b to b a
  section "Weir" 400m a : b
  """

fn with_tool(scene: fn()) {
  scenarios.run(
    main,
    autostart: false,
    files: [("small", small_plan), ("crossed", crossed_plan)],
    scene,
  )
}

test "a plan comes from a file or standard input, and the output is printed or saved"
    with scenarios {
  with_tool(() => {
    printed = run_command("small")
    expect printed.exit_code == 0 and printed.stdout.starts_with("<svg ")
    expect run_command("-", input: small_plan) == printed
    expect run_command("small -o out") == CommandResult {}
    expect read_file("out") == printed.stdout
  })
}

test "--short sets the longest weave that counts" with scenarios {
  with_tool(() => {
    expect run_command("small --report").stdout.contains("400 m weave")
    expect not run_command("small --report --short 399").stdout.contains("400 m weave")
    expect run_command("small --short 400").stdout.contains("400 m weave")
    expect not run_command("small --short 399").stdout.contains("400 m weave")
    expect run_command("small --short 0").exit_code == 2
  })
}

test "without --short, a weave counts up to 600 m" with scenarios {
  (length, is_short) = each((600, true), (601, false))
  with_tool(() => {
    write_file("longer", small_plan.replace("400m", "{length}m"))
    expect run_command("longer").stdout.contains("{length} m weave") == is_short
  })
}

test "--room takes and refuses what --short does" with scenarios {
  (value, exit_code) = each(
    ("1", 0),
    ("1000000000", 0),
    ("0", 2),
    ("-1", 2),
    ("1000000001", 2),
    ("1.5", 2),
    ("200m", 2),
    ("", 2),
  )
  with_tool(() => {
    with_room = run_command("small --report --room {value}")
    with_short = run_command("small --report --short {value}")
    expect with_room.exit_code == exit_code and with_short.exit_code == exit_code
    expect with_room.stderr == with_short.stderr.replace("--short", "--room")
    expect with_room.stdout.contains("Movements without {value} m") == (exit_code == 0)
  })
}

test "a refused plan leaves the output alone" with scenarios {
  with_tool(() => {
    write_file("out", "earlier")
    expect run_command("crossed -o out") == CommandResult {
      exit_code: 1,
      stderr: "lanes: line 2: the feed from b to a crosses the feed from a to b (line 2) without a bridge\n",
    }

    expect read_file("out") == "earlier"
  })
}

test "lanes called L#1, L#2 and L#3 are refused" with scenarios {
  with_tool(() => {
    write_file(
      "plan",
      """
        section "A" 500m L#1 : L#2 : L#3
        feed L#1 L#2
        section "B" 500m L#1 : L#2
        """,
    )
    expect run_command("plan --report") == CommandResult {
      exit_code: 1,
      stderr: "lanes: line 1: a `#` needs a space before it to start a comment, and can't be in a lane's name\n",
    }
  })
}

test "a plan that comes through a pipe isn't overwritten" with scenarios {
  with_tool(() => {
    expect run_command("- -o small", input: small_plan).exit_code == 2
    expect read_file("small") == small_plan
  })
}

fn piped_plan() -> Text {
  samples.two_sections("a : b", "feed a b", "a : b", length: 500) + "\n"
}

test "nor is a draft that a pipe fills in" with scenarios {
  draft = piped_plan().replace("\"B\" 500m", "\"B\" TBD")
  with_tool(() => {
    write_file("plan", draft)
    expect run_command("- -o plan", input: piped_plan()) == CommandResult {
      exit_code: 2,
      stderr: "lanes: won't overwrite plan, which may be where the plan came from\n",
    }

    expect read_file("plan") == draft
  })
}

test "an earlier picture is replaced, though the plan comes through a pipe" with scenarios {
  with_tool(() => {
    write_file(
      "out.svg",
      "<svg xmlns=\"http://www.w3.org/2000/svg\" width=\"10\" height=\"10\"></svg>\n",
    )
    expect run_command("- -o out.svg", input: piped_plan()) == CommandResult {}
    expect read_file("out.svg") == run_command("-", input: piped_plan()).stdout
  })
}

test "with a plan on standard input, -o only replaces an empty file, a picture or a report" (
  beginning: u8,
  kept: u8,
  rest: List<u8>,
) with scenarios {
  beginnings: List<Text> = ["<svg", "Lanes, from left to right", " <svg", "<SVG", small_plan, ""]
  whole = beginnings[Int(beginning) % beginnings.size]
  earlier = concat([whole[..max(0, whole.size - Int(kept) % 3)], rest])
  with_tool(() => {
    write_file("out", earlier)
    result = run_command("- -o out", input: piped_plan())
    if earlier.is_empty() or beginnings[..2].any(each => earlier.starts_with(each)) {
      expect result == CommandResult {}
      expect read_file("out") == run_command("-", input: piped_plan()).stdout
    } else {
      expect result.exit_code == 2 and result.stderr.contains("won't overwrite")
      expect read_file_bytes("out") == earlier
    }
  })
}

test "files that can't be used" with scenarios {
  with_tool(() => {
    write_file("binary", [u8(0xff)])
    expect run_command("binary")
      == CommandResult { exit_code: 1, stderr: "lanes: the plan isn't UTF-8 text\n" }
    expect run_command("x")
      == CommandResult { exit_code: 2, stderr: "lanes: \"x\": no such file or folder\n" }
    expect run_command("small -o ./small")
      == CommandResult { exit_code: 2, stderr: "lanes: --out would overwrite the plan\n" }
    expect run_command("small -o nowhere/out").exit_code == 3
  })
}

// Changes one byte of a valid plan, or cuts the plan there.
test "a damaged plan is handled or refused" (position: u16, new_byte: u8?) {
  var input = copy small_plan.bytes
  index = Int(position) % input.size
  if new_byte is some(byte) { input[index] = byte } else { input.truncate(index) }
  _ = tasks.isolated(limits: tasks.Limits { cpu: :total(1s), memory: 1 << 28 }, () => {
    parsed = plan.parse(input.utf8_lossy()) catch _ { return 0 }
    found = Study(parsed, 600)
    with_room = Study(parsed, 600, 500)
    [found, with_room].sum(study => report.write(study).size + picture.draw(study).size)
  })
}

// Runs one of the owner's cases.
fn expect_report(room: Int?, text: Str, expected: Str) {
  with_tool(() => {
    write_file("plan", text)
    option = room.map(metres => " --room {metres}") else ""
    expect run_command("plan --report{option}") == CommandResult { stdout: expected }
  })
}

test "three changes in 550 m are too tight for 200 m each" with scenarios {
  text = """
    section "A" 800m a : b : c
    feed a b c
    entrance left "Link" to x
    section "B" 550m x : a : b : c
    feed x a b c
    exit right "Market" from c
    section "C" 900m x : a : b : c
    journey from "Link" to "Market"
    """
  expect_report(200, text, """
    Lanes, from left to right
      A, 800 m
        a: through lane
        b: through lane
        c: through lane
      B, 550 m
        x: continues to the end
        a: through lane
        b: through lane
        c: through lane
      C, 900 m
        x: continues to the end
        a: through lane
        b: through lane
        c: through lane

    Journeys
      1. Link → Market: 3 lane changes, too tight (183 m at most)
           x to c in B

    Weaves of 600 m or less
      Link → Market: 550 m two-sided weave

    Movements without 200 m for each lane change
      Link → Market: 3 lane changes, too tight (183 m at most)

    """)
}

test "changes run across the cuts in a section" with scenarios {
  text = """
    section "A" 800m a : b : c
    feed a b c
    entrance left "Link" to x
    section "B1" 150m x : a : b : c
    feed x a b c
    section "B2" 217m x : a : b : c
    feed x a b c
    section "B3" 183m x : a : b : c
    feed x a b c
    exit right "Market" from c
    section "C" 900m x : a : b : c
    journey from "Link" to "Market"
    """
  expect_report(183, text, """
    Lanes, from left to right
      A, 800 m
        a: through lane
        b: through lane
        c: through lane
      B1, 150 m
        x: continues to the end
        a: through lane
        b: through lane
        c: through lane
      B2, 217 m
        x: continues to the end
        a: through lane
        b: through lane
        c: through lane
      B3, 183 m
        x: continues to the end
        a: through lane
        b: through lane
        c: through lane
      C, 900 m
        x: continues to the end
        a: through lane
        b: through lane
        c: through lane

    Journeys
      1. Link → Market: 3 lane changes
           x to a in B2, from 801 m to 984 m
           a to b in B2, from 984 m to 1167 m
           b to c in B3, from 1167 m to 1350 m

    Weaves of 600 m or less
      Link → Market: 550 m two-sided weave

    Movements without 183 m for each lane change
      none

    """)
}

test "a short gap in a solid line is too tight, and a lane behind one has no way" with scenarios {
  text = """
    section "A" 900m hov | a
    feed hov a
    section "Gap" 120m hov : a
    feed hov a
    section "B" 900m hov | a | bus
    feed hov a bus
    exit right "Depot" from bus
    section "C" 400m hov | a | bus
    feed hov a
    exit right "Port" from a
    section "D" 500m hov | a
    journey from start lane hov to "Port"
    journey from start lane a to "Port"
    """
  expect_report(200, text, """
    Lanes, from left to right
      A, 900 m
        hov: through lane
        a: through lane
      Gap, 120 m
        hov: through lane
        a: through lane
      B, 900 m
        hov: through lane
        a: through lane
        bus: no permitted way to the end
      C, 400 m
        hov: through lane
        a: through lane
        bus: ends, no permitted way to the end
      D, 500 m
        hov: through lane
        a: through lane

    Journeys
      1. Start, lane hov → Port: 1 lane change, too tight (120 m at most)
           hov to a in Gap
      2. Start, lane a → Port: no lane changes

    Weaves of 600 m or less
      none

    Movements without 200 m for each lane change
      Start → Depot: no permitted way

    """)
}

test "a change can't run on where only one of its lanes is bridged" with scenarios {
  text = """
    section "A" 500m a : b
    feed a
    feed b bridge
    section "B" 150m a : b
    feed a
    section "C" 600m a
    feed a
    section "D" 90m a : x
    feed a
    exit right "Farm" from x
    section "E" 300m a
    """
  expect_report(200, text, """
    Lanes, from left to right
      A, 500 m
        a: through lane
        b: 1 lane change to stay on
      B, 150 m
        a: through lane
        b: ends, 1 lane change to stay on
      C, 600 m
        a: through lane
      D, 90 m
        a: through lane
        x: exit only, 1 lane change to stay on
      E, 300 m
        a: through lane

    Journeys
      1. Start, lane a → End: no lane changes
      2. Start, lane b → End: 1 lane change
           b to a in A, from 300 m to 500 m

    Weaves of 600 m or less
      none

    Movements without 200 m for each lane change
      Start → Farm: 1 lane change, too tight (90 m at most)

    """)
}

test "two journeys in one lane go different ways if only one has room to change" with scenarios {
  text = """
    section "A" 900m a : b
    feed a b
    entrance right "Mill" to b
    section "B" 120m a : b
    feed a b
    section "C" 500m a | b
    feed a b
    section "D" 800m a : m : b
    feed a
    section "E" 300m a
    """
  expect_report(200, text, """
    Lanes, from left to right
      A, 900 m
        a: through lane
        b: 1 lane change to stay on
      B, 120 m
        a: through lane
        b: 1 lane change to stay on
      C, 500 m
        a: through lane
        b: 2 lane changes to stay on
      D, 800 m
        a: through lane
        m: ends, 1 lane change to stay on
        b: ends, 2 lane changes to stay on
      E, 300 m
        a: through lane

    Journeys
      1. Start, lane a → End: no lane changes
      2. Start, lane b → End: 1 lane change
           b to a in B, from 820 m to 1020 m
      3. Mill → End: 2 lane changes
           b to m in D, from 1920 m to 2120 m
           m to a in D, from 2120 m to 2320 m

    Weaves of 600 m or less
      none

    Movements without 200 m for each lane change
      none

    """)
}

test "a journey keeps out of an express lane that forks off on its left" with scenarios {
  text = """
    section "A" 900m a : b
    feed a a b to e a b
    section "B" 800m e || a : b
    feed e a b
    section "C" 500m e : m : a : b
    journey from start lane a to end lane m
    """
  expect_report(none, text, """
    Lanes, from left to right
      A, 900 m
        a: through lane
        b: through lane
      B, 800 m
        e: through lane
        a: through lane
        b: through lane
      C, 500 m
        e: through lane
        m: continues to the end
        a: through lane
        b: through lane

    Journeys
      1. Start, lane a → End, lane m: 1 lane change
           a to m in C

    Weaves of 600 m or less
      none

    """)
}

test "journeys keep straight on between forks to either side" with scenarios {
  text = """
    section "A" 600m a : b
    feed a a b b to e a b x
    section "B" 700m e | a : b | x
    feed e a b x
    section "C" 500m e : m : a : b : n : x
    journey from start lane a to end lane m
    journey from start lane b to end lane n
    """
  expect_report(none, text, """
    Lanes, from left to right
      A, 600 m
        a: through lane
        b: through lane
      B, 700 m
        e: through lane
        a: through lane
        b: through lane
        x: through lane
      C, 500 m
        e: through lane
        m: continues to the end
        a: through lane
        b: through lane
        n: continues to the end
        x: through lane

    Journeys
      1. Start, lane a → End, lane m: 1 lane change
           a to m in C
      2. Start, lane b → End, lane n: 1 lane change
           b to n in C

    Weaves of 600 m or less
      none

    """)
}

test "the straight branch is the one that's drawn so, whatever its name" with scenarios {
  text = """
    section "A" 600m a : b : c
    feed a a b c to a n b c
    section "B" 700m a | n : b : c
    feed a n b c
    section "C" 500m a : m : n : b : c
    journey from start lane a to end lane m
    """
  expect_report(none, text, """
    Lanes, from left to right
      A, 600 m
        a: through lane
        b: through lane
        c: through lane
      B, 700 m
        a: through lane
        n: through lane
        b: through lane
        c: through lane
      C, 500 m
        a: through lane
        m: continues to the end
        n: through lane
        b: through lane
        c: through lane

    Journeys
      1. Start, lane a → End, lane m: 1 lane change
           n to m in C

    Weaves of 600 m or less
      none

    """)
}

test "a journey takes the left branch if none is straight" with scenarios {
  text = """
    section "A" 600m a : b : c
    feed a a b c to p q b c
    section "B" 700m p : q | n : b : c
    feed p q n b c
    section "C" 500m p : m : q | n : b : c
    journey from start lane a to end lane m
    """
  expect_report(none, text, """
    Lanes, from left to right
      A, 600 m
        a: through lane
        b: through lane
        c: through lane
      B, 700 m
        p: through lane
        q: through lane
        n: continues to the end
        b: through lane
        c: through lane
      C, 500 m
        p: through lane
        m: continues to the end
        q: through lane
        n: continues to the end
        b: through lane
        c: through lane

    Journeys
      1. Start, lane a → End, lane m: 1 lane change
           p to m in C

    Weaves of 600 m or less
      none

    """)
}

test "a journey with room keeps straight on at a fork" with scenarios {
  text = """
    section "A" 900m a : b
    feed a a b to e a b
    section "B" 800m e || a : b
    feed e a b
    section "C" 500m e : m : a : b
    journey from start lane a to end lane m
    """
  expect_report(200, text, """
    Lanes, from left to right
      A, 900 m
        a: through lane
        b: through lane
      B, 800 m
        e: through lane
        a: through lane
        b: through lane
      C, 500 m
        e: through lane
        m: continues to the end
        a: through lane
        b: through lane

    Journeys
      1. Start, lane a → End, lane m: 1 lane change
           a to m in C, from 2000 m to 2200 m

    Weaves of 600 m or less
      none

    Movements without 200 m for each lane change
      none

    """)
}

test "a journey that's too tight keeps straight on at a fork" with scenarios {
  text = """
    section "A" 900m a : b
    feed a a b to e a b
    section "B" 800m e || a : b
    feed e a b
    section "C" 150m e : m : a : b
    journey from start lane a to end lane m
    """
  expect_report(200, text, """
    Lanes, from left to right
      A, 900 m
        a: through lane
        b: through lane
      B, 800 m
        e: through lane
        a: through lane
        b: through lane
      C, 150 m
        e: through lane
        m: continues to the end
        a: through lane
        b: through lane

    Journeys
      1. Start, lane a → End, lane m: 1 lane change, too tight (150 m at most)
           a to m in C

    Weaves of 600 m or less
      none

    Movements without 200 m for each lane change
      none

    """)
}

test "a weave that solid lines squeeze into 100 m is found, though its ramps are 900 m apart"
    with scenarios {
  text = """
    section "A" 500m a : b
    feed a b
    entrance right "On" to x
    section "B" 400m a : b | x
    feed a b x
    section "Gap" 100m a : b : x
    feed a b x
    section "C" 400m a : b | x
    feed a b
    exit right "Off" from x
    section "D" 500m a : b
    journey from "On" to end
    journey from start to "Off"
    """
  expect_report(none, text, """
    Lanes, from left to right
      A, 500 m
        a: through lane
        b: through lane
      B, 400 m
        a: through lane
        b: through lane
        x: 1 lane change to stay on
      Gap, 100 m
        a: through lane
        b: through lane
        x: 1 lane change to stay on
      C, 400 m
        a: through lane
        b: through lane
        x: exit only, no permitted way to the end
      D, 500 m
        a: through lane
        b: through lane

    Journeys
      1. On → End: 1 lane change
           x to b in Gap
      2. Start → Off: 1 lane change
           b to x in Gap

    Weaves of 600 m or less
      On → Off: 100 m weave

    """)
}

test "a weave runs from the first section where its streams meet to the last" with scenarios {
  text = """
    section "A" 500m a : b
    feed a b
    entrance right "On" to x
    section "B" 150m a : b || x
    feed a b x
    section "C" 200m a : b : x
    feed a b x
    section "D" 100m a : b | x
    feed a b x
    section "E" 200m a : b : x
    feed a b x
    section "F" 300m a : b | x
    feed a b
    exit right "Off" from x
    section "G" 500m a : b
    """
  expect_report(none, text, """
    Lanes, from left to right
      A, 500 m
        a: through lane
        b: through lane
      B, 150 m
        a: through lane
        b: through lane
        x: 1 lane change to stay on
      C, 200 m
        a: through lane
        b: through lane
        x: 1 lane change to stay on
      D, 100 m
        a: through lane
        b: through lane
        x: 1 lane change to stay on
      E, 200 m
        a: through lane
        b: through lane
        x: 1 lane change to stay on
      F, 300 m
        a: through lane
        b: through lane
        x: exit only, no permitted way to the end
      G, 500 m
        a: through lane
        b: through lane

    Journeys
      1. Start, lane a → End: no lane changes
      2. Start, lane b → End: no lane changes
      3. On → End: 1 lane change
           x to b in E

    Weaves of 600 m or less
      On → Off: 500 m weave

    """)
}

test "a solid line that doesn't part two streams doesn't shorten their weave" with scenarios {
  text = """
    # The solid line in B doesn't part On's traffic from lane b's. See sheet#2.
    section "A" 500m a : b
    feed a b   #both go on
    entrance right "On" to x
    section "B" 400m a | b : x
    feed a b
    section "C" 300m a : b
    feed a b
    exit left "Exit#4" from a
    section "D" 500m a : b
    """
  expected = """
    Lanes, from left to right
      A, 500 m
        a: through lane
        b: through lane
      B, 400 m
        a: through lane
        b: through lane
        x: ends, 1 lane change to stay on
      C, 300 m
        a: through lane
        b: through lane
      D, 500 m
        a: through lane
        b: through lane

    Journeys
      1. Start, lane a → End: no lane changes
      2. Start, lane b → End: no lane changes
      3. On → End: 1 lane change
           x to b in B

    Weaves of 700 m or less
      On → Exit#4: 700 m two-sided weave

    """
  with_tool(() => {
    write_file("plan", text)
    expect run_command("plan --report --short 700") == CommandResult { stdout: expected }
  })
}
