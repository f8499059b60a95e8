// These tests run the real main on a simulated machine.
import tasks
import server/scenarios { CommandResult, read_file, run_command, write_file }

const small_plan = """
  title "A1"
  section "Quay" 900m a : b
  feed a b
  entrance right "Mill" to c
  section "Weir" 400m a | b : c
  feed a b
  exit right "Port" from c bridge
  section "Moor" 700m a || b
  journey from start lane a to "Port"
  journey from "Mill" to end
  """

const crossed_plan = """
  section "Quay" 900m a : b
  feed a b to b a
  section "Weir" 400m a : b
  """

fn with_tool(scene: fn()) {
  scenarios.run(
    main,
    autostart: false,
    files: [("small", small_plan), ("crossed", crossed_plan)],
    scene,
  )
}

// Runs the command on a plan, with --report and these options, and checks all that it prints.
pub fn expect_report(options: Str, text: Str, expected: Str) {
  with_tool(() => {
    write_file("plan", text)
    expect run_command("plan --report {options}") == CommandResult { stdout: expected }
  })
}

test "a plan comes from a file or standard input, and the output is printed or saved"
    with scenarios {
  with_tool(() => {
    printed = run_command("small")
    expect printed.exit_code == 0 and printed.stdout.starts_with("<svg ")
    expect run_command("-", input: small_plan) == printed
    expect run_command("small -o out") == CommandResult {}
    expect read_file("out") == printed.stdout
  })
}

test "--short sets the longest weave that counts" with scenarios {
  with_tool(() => {
    expect run_command("small --report").stdout.contains("400 m weave")
    expect not run_command("small --report --short 399").stdout.contains("400 m weave")
    expect run_command("small --short 400").stdout.contains("400 m weave")
    expect not run_command("small --short 399").stdout.contains("400 m weave")
    expect run_command("small --short 0").exit_code == 2
  })
}

test "without --short, a weave counts up to 600 m" with scenarios {
  (length, is_short) = each((600, true), (601, false))
  with_tool(() => {
    write_file("longer", small_plan.replace("400m", "{length}m"))
    expect run_command("longer").stdout.contains("{length} m weave") == is_short
  })
}

test "--room takes and refuses what --short does" with scenarios {
  (value, exit_code) = each(
    ("1", 0),
    ("1000000000", 0),
    ("0", 2),
    ("-1", 2),
    ("1000000001", 2),
    ("1.5", 2),
    ("200m", 2),
    ("", 2),
  )
  with_tool(() => {
    with_room = run_command("small --report --room {value}")
    with_short = run_command("small --report --short {value}")
    expect with_room.exit_code == exit_code and with_short.exit_code == exit_code
    expect with_room.stderr == with_short.stderr.replace("--short", "--room")
    expect with_room.stdout.contains("Movements without {value} m") == (exit_code == 0)
  })
}

fn expect_refusal(options: Str, text: Str, message: Str) {
  with_tool(() => {
    write_file("plan", text)
    expect run_command("plan {options}")
      == CommandResult { exit_code: 1, stderr: "lanes: {message}\n" }
  })
}

test "an exit that crosses a lane without a bridge is refused" with scenarios {
  text = """
    section "A" 500m a : b
    feed a b
    exit left "Port" from b
    section "B" 500m a : b
    """
  expect_refusal(
    "--report",
    text,
    `line 3: exit "Port" crosses the feed from a to a (line 2) without a bridge`,
  )
}

test "two bridges that cross on one level are refused" with scenarios {
  text = """
    section "A" 500m a | b | c
    feed b
    feed a to c bridge
    feed c to a bridge
    section "B" 500m a | b | c
    journey from start lane a to end lane c
    journey from start lane a to end lane a
    """
  expect_refusal(
    "--report",
    text,
    `line 4: the feed from c to a crosses the feed from a to c (line 3) on the same level: put one on a higher bridge`,
  )
}

test "a journey whose exit comes before its entrance is refused" with scenarios {
  text = """
    section "A" 500m a
    feed a
    exit right "Off" from a
    section "B" 500m a
    feed a
    entrance right "On" to a
    section "C" 500m a
    journey from "On" to "Off"
    """
  expect_refusal("", text, `line 8: exit "Off" doesn't come after entrance "On"`)
}

test "standard input may have a byte-order mark and CR LF, and a higher bridge may cross another"
    with scenarios {
  text = """
    title "A1, northbound"
    section "A" 500m a | b | c
    feed b
    feed a to c bridge
    feed c to a bridge 2
    section "B" 500m a | b | c
    journey from start lane a to end lane c
    journey from start lane a to end lane a

    """
  expected = """
    A1, northbound

    Lanes, from left to right
      A, 500 m
        a: through lane
        b: through lane
        c: through lane
      B, 500 m
        a: through lane
        b: through lane
        c: through lane

    Journeys
      1. Start, lane a → End, lane c: no lane changes
      2. Start, lane a → End, lane a: no permitted way

    Weaves of 600 m or less
      none

    """
  input = "\u{feff}" + text.replace("\n", "\r\n")
  with_tool(() => {
    expect run_command("- --report", input: input) == CommandResult { stdout: expected }
  })
}

test "lanes called L#1, L#2 and L#3 are refused" with scenarios {
  with_tool(() => {
    write_file(
      "plan",
      """
        section "A" 500m L#1 : L#2 : L#3
        feed L#1 L#2
        section "B" 500m L#1 : L#2
        """,
    )
    expect run_command("plan --report") == CommandResult {
      exit_code: 1,
      stderr: "lanes: line 1: a `#` needs a space before it to start a comment, and can't be in a lane's name\n",
    }
  })
}

test "a plan that isn't UTF-8 or is missing, or an unusable output, gives its own exit code"
    with scenarios {
  with_tool(() => {
    write_file("binary", [u8(0xff)])
    expect run_command("binary")
      == CommandResult { exit_code: 1, stderr: "lanes: the plan isn't UTF-8 text\n" }
    expect run_command("x")
      == CommandResult { exit_code: 2, stderr: "lanes: \"x\": no such file or folder\n" }
    expect run_command("small -o ./small")
      == CommandResult { exit_code: 2, stderr: "lanes: --out would overwrite the plan\n" }
    expect run_command("small -o nowhere/out").exit_code == 3
  })
}

// Changes one byte of a valid plan, or cuts the plan there.
test "a damaged plan is handled or refused" (position: u16, new_byte: u8?) {
  var input = copy small_plan.bytes
  index = Int(position) % input.size
  if new_byte is some(byte) { input[index] = byte } else { input.truncate(index) }
  _ = tasks.isolated(limits: tasks.Limits { cpu: :total(1s), memory: 1 << 28 }, () => {
    parsed = plan.parse(input.utf8_lossy()) catch _ { return 0 }
    found = Study(parsed, 600)
    with_room = Study(parsed, 600, 500)
    [found, with_room].sum(study => report.write(study).size + picture.draw(study).size)
  })
}
