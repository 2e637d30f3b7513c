// Keeps a name that's written from right to left from rearranging the sentence that it's in.

// A browser would draw the comma and the amount after such a name as part of it, so in front of
// it. These two invisible marks tell it where the name starts and ends.
pub fn set_apart(name: Str) -> Text {
  if name.chars.any(runs_right_to_left) { "\u{2068}{name}\u{2069}" } else { name }
}

pub fn without_direction_marks(typed: Str) -> Text {
  var plain = ""
  for mark in typed.chars {
    if not is_direction_mark(mark) { plain.push_char(mark) }
  }

  plain
}

fn is_direction_mark(mark: Char) -> Bool {
  mark is '\u{61c}' | '\u{200e}' | '\u{200f}' | '\u{202a}'..='\u{202e}' | '\u{2066}'..='\u{2069}'
}

// Unicode keeps these blocks for the scripts that do.
fn runs_right_to_left(mark: Char) -> Bool {
  mark is '\u{590}'..='\u{8ff}' | '\u{fb1d}'..='\u{fdff}' | '\u{fe70}'..='\u{fefe}'
    or mark is '\u{10800}'..='\u{10fff}' | '\u{1e800}'..='\u{1efff}'
}
