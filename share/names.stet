// A player's or a closure's name, as it's shown. src/allowed_names.stet says which may be chosen.

// In a string or in markup, a Name can't reorder the words around it, whatever was saved. So send
// names as this, and use `Str(name)` only where one stands alone.
pub type Name = distinct Text

pub Name is Shown {
  fn text(self) -> Text {
    var shown = "", needs_isolate = false
    for letter in Str(self).chars {
      // A line break, or a character that sets a direction, could reach outside the isolate.
      if sets_direction(letter) or is_direction_mark(letter) { continue }
      if is_control(letter) { shown.push(' ') } else { shown.push_char(letter) }
      if is_right_to_left(letter) { needs_isolate = true }
    }

    if needs_isolate { "\u{2068}{shown}\u{2069}" } else { shown }
  }
}

// This includes every kind of line break.
pub fn is_control(letter: Char) -> Bool {
  letter is '\u{0}'..='\u{1f}' | '\u{7f}'..='\u{9f}' | '\u{2028}' | '\u{2029}'
}

pub fn sets_direction(letter: Char) -> Bool {
  letter is '\u{202a}'..='\u{202e}' | '\u{2066}'..='\u{2069}'
}

fn is_direction_mark(letter: Char) -> Bool { letter is '\u{61c}' | '\u{200e}' | '\u{200f}' }

// These are the blocks that Unicode keeps for such scripts, including any that it adds later.
fn is_right_to_left(letter: Char) -> Bool {
  letter is '\u{590}'..='\u{8ff}' | '\u{fb1d}'..='\u{fdff}' | '\u{fe70}'..='\u{feff}'
    or letter is '\u{10800}'..='\u{10fff}' | '\u{1e800}'..='\u{1efff}'
}
