// What Unicode says of the order in which a text is drawn. This shares nothing with
// share/names.stet, which it checks.
import unicode

pub fn is_right_to_left(letter: Char) -> Bool {
  unicode.script(letter).label is "Hebrew" | "Arabic" | "Syriac" | "Thaana" | "Nko" | "Adlam"
    or letter is '\u{200f}' | '\u{202b}' | '\u{202e}'
}

// A browser draws a text from left to right if all that runs the other way is inside isolates. The
// end of a paragraph ends those too.
pub fn keeps_its_order(text: Str) -> Bool {
  var depth = 0
  for letter in text.chars {
    match letter {
      '\u{2066}'..='\u{2068}' => depth += 1
      '\u{2069}' => depth = max(0, depth - 1)
      '\n' | '\r' | '\u{1c}'..='\u{1e}' | '\u{85}' | '\u{2029}' => depth = 0
      else => if depth == 0 and is_right_to_left(letter) { return false }
    }
  }

  depth == 0
}
