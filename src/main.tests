// These tests run the real main on a simulated machine.
import tasks
import server/scenarios { CommandResult, read_file, read_file_bytes, run_command, write_file }
import ./samples

const small_plan = """
  title "A1"
  section "Quay" 900m a : b
  feed a b
  entrance right "Mill" to c
  section "Weir" 400m a | b : c
  feed a b
  exit right "Port" from c bridge
  section "Moor" 700m a || b
  journey from start lane a to "Port"
  journey from "Mill" to end
  """

const crossed_plan = """
  section "Quay" 900m a : b
  feed a b to b a
  section "Weir" 400m a : b
  """

fn with_tool(scene: fn()) {
  scenarios.run(
    main,
    autostart: false,
    files: [("small", small_plan), ("crossed", crossed_plan)],
    scene,
  )
}

test "a plan comes from a file or standard input, and the output is printed or saved"
    with scenarios {
  with_tool(() => {
    printed = run_command("small")
    expect printed.exit_code == 0 and printed.stdout.starts_with("<svg ")
    expect run_command("-", input: small_plan) == printed
    expect run_command("small -o out") == CommandResult {}
    expect read_file("out") == printed.stdout
  })
}

test "--short sets the longest weave that counts" with scenarios {
  with_tool(() => {
    expect run_command("small --report").stdout.contains("400 m weave")
    expect not run_command("small --report --short 399").stdout.contains("400 m weave")
    expect run_command("small --short 400").stdout.contains("400 m weave")
    expect not run_command("small --short 399").stdout.contains("400 m weave")
    expect run_command("small --short 0").exit_code == 2
  })
}

test "without --short, a weave counts up to 600 m" with scenarios {
  (length, is_short) = each((600, true), (601, false))
  with_tool(() => {
    write_file("longer", small_plan.replace("400m", "{length}m"))
    expect run_command("longer").stdout.contains("{length} m weave") == is_short
  })
}

test "--room takes and refuses what --short does" with scenarios {
  (value, exit_code) = each(
    ("1", 0),
    ("1000000000", 0),
    ("0", 2),
    ("-1", 2),
    ("1000000001", 2),
    ("1.5", 2),
    ("200m", 2),
    ("", 2),
  )
  with_tool(() => {
    with_room = run_command("small --report --room {value}")
    with_short = run_command("small --report --short {value}")
    expect with_room.exit_code == exit_code and with_short.exit_code == exit_code
    expect with_room.stderr == with_short.stderr.replace("--short", "--room")
    expect with_room.stdout.contains("Movements without {value} m") == (exit_code == 0)
  })
}

test "a refused plan leaves the output alone" with scenarios {
  with_tool(() => {
    write_file("out", "earlier")
    expect run_command("crossed -o out") == CommandResult {
      exit_code: 1,
      stderr: "lanes: line 2: the feed from b to a crosses the feed from a to b (line 2) without a bridge\n",
    }

    expect read_file("out") == "earlier"
  })
}

test "lanes called L#1, L#2 and L#3 are refused" with scenarios {
  with_tool(() => {
    write_file(
      "plan",
      """
        section "A" 500m L#1 : L#2 : L#3
        feed L#1 L#2
        section "B" 500m L#1 : L#2
        """,
    )
    expect run_command("plan --report") == CommandResult {
      exit_code: 1,
      stderr: "lanes: line 1: a `#` needs a space before it to start a comment, and can't be in a lane's name\n",
    }
  })
}

test "a plan that comes through a pipe isn't overwritten" with scenarios {
  with_tool(() => {
    expect run_command("- -o small", input: small_plan).exit_code == 2
    expect read_file("small") == small_plan
  })
}

fn piped_plan() -> Text {
  samples.two_sections("a : b", "feed a b", "a : b", length: 500) + "\n"
}

test "nor is a draft that a pipe fills in" with scenarios {
  draft = piped_plan().replace("\"B\" 500m", "\"B\" TBD")
  with_tool(() => {
    write_file("plan", draft)
    expect run_command("- -o plan", input: piped_plan()) == CommandResult {
      exit_code: 2,
      stderr: "lanes: won't overwrite plan, which may be where the plan came from\n",
    }

    expect read_file("plan") == draft
  })
}

test "an earlier picture is replaced, though the plan comes through a pipe" with scenarios {
  with_tool(() => {
    write_file(
      "out.svg",
      "<svg xmlns=\"http://www.w3.org/2000/svg\" width=\"10\" height=\"10\"></svg>\n",
    )
    expect run_command("- -o out.svg", input: piped_plan()) == CommandResult {}
    expect read_file("out.svg") == run_command("-", input: piped_plan()).stdout
  })
}

test "with a plan on standard input, -o only replaces an empty file, a picture or a report" (
  beginning: u8,
  kept: u8,
  rest: List<u8>,
) with scenarios {
  beginnings: List<Text> = ["<svg", "Lanes, from left to right", " <svg", "<SVG", small_plan, ""]
  whole = beginnings[Int(beginning) % beginnings.size]
  earlier = concat([whole[..max(0, whole.size - Int(kept) % 3)], rest])
  with_tool(() => {
    write_file("out", earlier)
    result = run_command("- -o out", input: piped_plan())
    if earlier.is_empty() or beginnings[..2].any(each => earlier.starts_with(each)) {
      expect result == CommandResult {}
      expect read_file("out") == run_command("-", input: piped_plan()).stdout
    } else {
      expect result.exit_code == 2 and result.stderr.contains("won't overwrite")
      expect read_file_bytes("out") == earlier
    }
  })
}

test "files that can't be used" with scenarios {
  with_tool(() => {
    write_file("binary", [u8(0xff)])
    expect run_command("binary")
      == CommandResult { exit_code: 1, stderr: "lanes: the plan isn't UTF-8 text\n" }
    expect run_command("x")
      == CommandResult { exit_code: 2, stderr: "lanes: \"x\": no such file or folder\n" }
    expect run_command("small -o ./small")
      == CommandResult { exit_code: 2, stderr: "lanes: --out would overwrite the plan\n" }
    expect run_command("small -o nowhere/out").exit_code == 3
  })
}

// Changes one byte of a valid plan, or cuts the plan there.
test "a damaged plan is handled or refused" (position: u16, new_byte: u8?) {
  var input = copy small_plan.bytes
  index = Int(position) % input.size
  if new_byte is some(byte) { input[index] = byte } else { input.truncate(index) }
  _ = tasks.isolated(limits: tasks.Limits { cpu: :total(1s), memory: 1 << 28 }, () => {
    parsed = plan.parse(input.utf8_lossy()) catch _ { return 0 }
    found = Study(parsed, 600)
    with_room = Study(parsed, 600, 500)
    [found, with_room].sum(study => report.write(study).size + picture.draw(study).size)
  })
}

// Runs the command on a plan, with --report and these options, and checks all that it prints.
pub fn expect_report(options: Str, text: Str, expected: Str) {
  with_tool(() => {
    write_file("plan", text)
    expect run_command("plan --report {options}") == CommandResult { stdout: expected }
  })
}
