test "markings need no spaces, and a comment ends the line" {
  expect Statement(1, `a:b ||c| "No. #1: east" # d`).tokens == [
    :word("a"),
    :line(:dashed),
    :word("b"),
    :line(:divider),
    :word("c"),
    :line(:solid),
    :quoted("No. #1: east"),
  ]
  expect Statement(1, " \t# nothing").is_done()
}

test "a list of lanes ends at a keyword" {
  var statement = Statement(7, "a b to bridge")
  expect statement.lanes() == ["a", "b"]
  expect statement.eat("to")
  expect statement.lanes() fails Mistake {
    line_number: 7,
    message: "expected a lane, but found bridge",
  }
}

test "a name is closed, printable and not blank" {
  expect Statement(1, `"Mill`) fails Mistake { message: "a closing quote is missing", .. }
  expect Statement(1, "\"\u{1b}[2J\"") fails Mistake {
    message: "the character U+001b can't be shown",
    ..,
  }

  expect Statement(1, "a\u{ffff}") fails Mistake {
    message: "the character U+ffff can't be shown",
    ..,
  }

  var blank = Statement(1, `" "`)
  expect blank.name() fails Mistake { message: "a name can't be blank", .. }
}

test "a lane's name can't be blank either" {
  expect Statement(1, "a : \u{a0}") fails Mistake { message: "a name can't be blank", .. }
}

test "any line is split or refused" (text: Text) {
  _ = Statement(1, text) catch _ { return }
}
