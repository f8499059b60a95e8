// These use main.tests' simulated machine. test/overwriting.sh tries real links, pipes and shells.
import server/scenarios { CommandResult, read_file, read_file_bytes, run_command, write_file }
import ./samples

fn plain_plan() -> Text {
  samples.two_sections("a : b", "feed a b", "a : b", length: 500) + "\n"
}

test "a refused plan leaves the output alone" with scenarios {
  with_tool(() => {
    write_file("out", "earlier")
    expect run_command("crossed -o out") == CommandResult {
      exit_code: 1,
      stderr: "lanes: line 2: the feed from b to a crosses the feed from a to b (line 2) without a bridge\n",
    }

    expect read_file("out") == "earlier"
  })
}

test "a plan that comes through a pipe isn't overwritten" with scenarios {
  with_tool(() => {
    expect run_command("- -o small", input: small_plan).exit_code == 2
    expect read_file("small") == small_plan
  })
}

test "-o doesn't overwrite a draft that a pipe fills in" with scenarios {
  draft = plain_plan().replace("\"B\" 500m", "\"B\" TBD")
  with_tool(() => {
    write_file("plan", draft)
    expect run_command("- -o plan", input: plain_plan()) == CommandResult {
      exit_code: 2,
      stderr: "lanes: won't overwrite plan, which may be where the plan came from\n",
    }

    expect read_file("plan") == draft
  })
}

test "an earlier picture is replaced, though the plan comes through a pipe" with scenarios {
  with_tool(() => {
    write_file(
      "out.svg",
      "<svg xmlns=\"http://www.w3.org/2000/svg\" width=\"10\" height=\"10\"></svg>\n",
    )
    expect run_command("- -o out.svg", input: plain_plan()) == CommandResult {}
    expect read_file("out.svg") == run_command("-", input: plain_plan()).stdout
  })
}

test "with a plan on standard input, -o only replaces an empty file, a picture or a report" (
  beginning: u8,
  kept: u8,
  rest: List<u8>,
) with scenarios {
  beginnings: List<Text> = ["<svg", "Lanes, from left to right", " <svg", "<SVG", small_plan, ""]
  whole = beginnings[Int(beginning) % beginnings.size]
  earlier = concat([whole[..max(0, whole.size - Int(kept) % 3)], rest])
  with_tool(() => {
    write_file("out", earlier)
    result = run_command("- -o out", input: plain_plan())
    if earlier.is_empty() or beginnings[..2].any(each => earlier.starts_with(each)) {
      expect result == CommandResult {}
      expect read_file("out") == run_command("-", input: plain_plan()).stdout
    } else {
      expect result.exit_code == 2 and result.stderr.contains("won't overwrite")
      expect read_file_bytes("out") == earlier
    }
  })
}

test "-o doesn't overwrite the plan's file under another name" with scenarios {
  with_tool(() => {
    write_file("plan", plain_plan())
    expect run_command("plan -o ./plan")
      == CommandResult { exit_code: 2, stderr: "lanes: --out would overwrite the plan\n" }
    expect read_file("plan") == plain_plan()
  })
}

test "with a plan on standard input, a report that begins with a title isn't replaced"
    with scenarios {
  titled = "title \"A1\"\n{plain_plan()}"
  earlier = """
    A1

    Lanes, from left to right
      A, 500 m
        a: through lane
        b: through lane
      B, 500 m
        a: through lane
        b: through lane

    Journeys
      1. Start, lane a → End: no lane changes
      2. Start, lane b → End: no lane changes

    Weaves of 600 m or less
      none

    """
  with_tool(() => {
    write_file("out.txt", earlier)
    expect run_command("- --report -o out.txt", input: titled) == CommandResult {
      exit_code: 2,
      stderr: "lanes: won't overwrite out.txt, which may be where the plan came from\n",
    }

    expect read_file("out.txt") == earlier
  })
}
