fn feed(from: Int, to: Int, level: Level = 0) -> Connection { Connection { from, to, level } }

fn right_ramp(kind: RampKind, connection: Connection) -> Ramp {
  Ramp { name: "Mill Road", kind, side: :right, connections: [connection] }
}

test "lanes may fork and merge" {
  expect Joint([feed(0, 0), feed(0, 1), feed(1, 1)], []).feeds.size == 3
}

test "two lanes can only swap places on different levels" {
  expect Joint([feed(1, 0), feed(0, 1)], []) fails Clash { first: feed(0, 1), second: feed(1, 0) }
  expect Joint([feed(1, 0, 1), feed(0, 1, 1)], []) fails Clash { .. }
  expect Joint([feed(1, 0, 1), feed(0, 1)], []).feeds.size == 2
}

test "an entrance can't cross an exit on the ground" {
  exit = right_ramp(:exit, feed(0, 2))
  expect Joint([feed(0, 0)], [exit, right_ramp(:entrance, feed(2, 0))]) fails Clash { .. }
  expect Joint([feed(0, 0)], [exit, right_ramp(:entrance, feed(2, 0, 1))]).ramps.size == 2
}
