// How a journey or a movement turns out, and the words for that.

// `changes` are those of the way that it takes, and `most` is the greatest room that any way has.
// If no room is asked for, a lane change takes no distance, so every permitted way has room.
pub type Outcome = has_room(changes: Int) | too_tight(changes: Int, most: Int) | no_way

spec fn counted(changes: Int) -> [u8] {
  match changes {
    0 => "no lane changes"
    1 => "1 lane change"
    else => decimal_with_commas(changes) + " lane changes"
  }
}

pub spec fn worded(outcome: Outcome) -> [u8] {
  match outcome {
    :has_room(changes) => counted(changes)
    :too_tight(changes, most) =>
      counted(changes) + ", too tight (" + signed_decimal(most) + " m at most)"
    :no_way => "no permitted way"
  }
}

pub fn Outcome.text(self) -> Text {
  claim result == worded(self)

  match self {
    :has_room(changes) => count_text(changes)
    :too_tight(changes, most) => "{count_text(changes)}, too tight ({most} m at most)"
    :no_way => "no permitted way"
  }
}

fn count_text(changes: Int) -> Text {
  if changes == 0 { "no lane changes" } else { changes.with_noun("lane change", "lane changes") }
}
