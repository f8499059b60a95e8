test "markings need no spaces, and a comment ends the line" {
  expect Statement(1, `a:b ||c| "No. #1: east" # d`).tokens == [
    :word("a"),
    :line(:dashed),
    :word("b"),
    :line(:divider),
    :word("c"),
    :line(:solid),
    :quoted("No. #1: east"),
  ]
  expect Statement(1, " \t# nothing").is_done()
}

test "a list of lanes ends at a keyword" {
  var statement = Statement(7, "a b to bridge")
  expect statement.lanes() == ["a", "b"]
  expect statement.eat("to")
  expect statement.lanes() fails Mistake {
    line_number: 7,
    message: "expected a lane, but found bridge",
  }
}

test "a name is closed, printable and not blank" {
  expect Statement(1, `"Mill`) fails Mistake { message: "a closing quote is missing", .. }
  expect Statement(1, "\"\u{1b}[2J\"") fails Mistake {
    message: "the character U+001b can't be shown",
    ..,
  }

  expect Statement(1, "a\u{ffff}") fails Mistake {
    message: "the character U+ffff can't be shown",
    ..,
  }

  var blank = Statement(1, `" "`)
  expect blank.name() fails Mistake { message: "a name can't be blank", .. }
}

test "a lane's name can't be blank" {
  expect Statement(1, "a : \u{a0}") fails Mistake { message: "a name can't be blank", .. }
}

test "a name that shows nothing is blank, whatever it's made of" {
  unseen = each("\u{200b}", "\u{2060}", "\u{feff}", "\u{ad}", "\u{3164}", "\u{200b}\u{a0}\u{200d}")
  expect Statement(1, "a : {unseen}") fails Mistake { message: "a name can't be blank", .. }

  var quoted = Statement(1, "\"{unseen}\"")
  expect quoted.name() fails Mistake { message: "a name can't be blank", .. }

  // Some scripts need these between their letters.
  var inside = Statement(1, "\"a{unseen}b\" a{unseen}b")
  expect inside.name() == "a{unseen}b" and inside.lane() == "a{unseen}b"
}

test "any line is split or refused" (text: Text) {
  _ = Statement(1, text) catch _ { return }
}

// Writes the tokens of a line with a space, a tab or nothing between them.
fn written(pieces: [(u8, u8)]) -> Text {
  tokens: List<Text> = ["a", "500m", "é", ":", "|", "||", `"Mill"`, `"No. 4"`]
  gaps: List<Text> = ["", " ", "\t"]
  pieces
    .map(((token, gap)) => gaps[Int(gap) % gaps.size] + tokens[Int(token) % tokens.size])
    .join("")
}

test "wherever a # is, it's in a quoted name, starts a comment after a space, or is refused" (
  pieces: List<(u8, u8)>,
) {
  line = written(pieces).char_list().map(c => "{c}")
  for cut in 0..=line.size {
    (before, after) = (line[..cut].join(""), line[cut..].join(""))
    marked = "{before}#{after}"
    if before.count("\"") % 2 == 1 {
      tokens = Statement(3, marked).tokens
      expect tokens.size == Statement(3, before + after).tokens.size
      expect tokens.any(token => token is :quoted(name) and name.contains("#"))
    } else if before.is_empty() or before.ends_with(" ") or before.ends_with("\t") {
      expect Statement(3, "{marked}#\"").tokens == Statement(3, before).tokens
    } else {
      expect Statement(3, marked) fails Mistake { line_number: 3, .. }
    }
  }
}
