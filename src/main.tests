// These tests run the real main on a simulated machine.
import tasks
import server/scenarios { CommandResult, read_file, run_command, write_file }

const small_plan = """
  title "A1"
  section "Quay" 900m a : b
  feed a b
  entrance right "Mill" to c
  section "Weir" 400m a | b : c
  feed a b
  exit right "Port" from c bridge
  section "Moor" 700m a || b
  journey from start lane a to "Port"
  journey from "Mill" to end
  """

const crossed_plan = """
  section "Quay" 900m a : b
  feed a b to b a
  section "Weir" 400m a : b
  """

fn with_tool(scene: fn()) {
  scenarios.run(
    main,
    autostart: false,
    files: [("small", small_plan), ("crossed", crossed_plan)],
    scene,
  )
}

test "a plan comes from a file or standard input, and the output is printed or saved"
    with scenarios {
  with_tool(() => {
    printed = run_command("small")
    expect printed.exit_code == 0 and printed.stdout.starts_with("<svg ")
    expect run_command("-", input: small_plan) == printed
    expect run_command("small -o out") == CommandResult {}
    expect read_file("out") == printed.stdout
  })
}

test "--short sets the longest weave that counts" with scenarios {
  with_tool(() => {
    expect run_command("small --report").stdout.contains("400 m weave")
    expect not run_command("small --report --short 399").stdout.contains("400 m weave")
    expect run_command("small --short 400").stdout.contains("400 m weave")
    expect not run_command("small --short 399").stdout.contains("400 m weave")
    expect run_command("small --short 0").exit_code == 2
  })
}

test "without --short, a weave counts up to 600 m" with scenarios {
  (length, is_short) = each((600, true), (601, false))
  with_tool(() => {
    write_file("longer", small_plan.replace("400m", "{length}m"))
    expect run_command("longer").stdout.contains("{length} m weave") == is_short
  })
}

test "a refused plan leaves the output alone" with scenarios {
  with_tool(() => {
    write_file("out", "earlier")
    expect run_command("crossed -o out") == CommandResult {
      exit_code: 1,
      stderr: "lanes: line 2: the feed from b to a crosses the feed from a to b (line 2) without a bridge\n",
    }

    expect read_file("out") == "earlier"
  })
}

test "a plan that comes through a pipe isn't overwritten" with scenarios {
  with_tool(() => {
    expect run_command("- -o small", input: small_plan).exit_code == 2
    expect read_file("small") == small_plan
  })
}

test "files that can't be used" with scenarios {
  with_tool(() => {
    write_file("binary", [u8(0xff)])
    expect run_command("binary")
      == CommandResult { exit_code: 1, stderr: "lanes: the plan isn't UTF-8 text\n" }
    expect run_command("x")
      == CommandResult { exit_code: 2, stderr: "lanes: \"x\": no such file or folder\n" }
    expect run_command("small -o ./small")
      == CommandResult { exit_code: 2, stderr: "lanes: --out would overwrite the plan\n" }
    expect run_command("small -o nowhere/out").exit_code == 3
  })
}

// Changes one byte of a valid plan, or cuts the plan there.
test "a damaged plan is handled or refused" (position: u16, new_byte: u8?) {
  var input = copy small_plan.bytes
  index = Int(position) % input.size
  if new_byte is some(byte) { input[index] = byte } else { input.truncate(index) }
  _ = tasks.isolated(limits: tasks.Limits { cpu: :total(1s), memory: 1 << 28 }, () => {
    parsed = plan.parse(input.utf8_lossy()) catch _ { return 0 }
    found = Study(parsed, 600)
    report.write(found).size + picture.draw(found).size
  })
}
