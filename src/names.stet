// Prepares a planner's names to be shown among other words.

// A name that's written from right to left would carry the arrows and numbers beside it along. So
// it's put between Unicode's two isolating marks, which take no space.
pub fn among_words(name: Str) -> Text {
  if name.chars.any(c => is_right_to_left(c)) { "\u{2068}{name}\u{2069}" } else { name }
}

// These are the blocks that Unicode keeps for such scripts.
fn is_right_to_left(c: Char) -> Bool {
  c is '\u{590}'..='\u{8ff}' | '\u{fb1d}'..='\u{fdff}' | '\u{fe70}'..='\u{fefc}'
    or c is '\u{10800}'..='\u{10fff}' | '\u{1e800}'..='\u{1efff}'
}
