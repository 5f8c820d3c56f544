// How a name looks on the page, whatever was typed to make it.
import unicode

const braille_blank = '\u{2800}'

// This is the same for names that differ only in capitals, spacing or characters that don't show.
pub fn look_of(name: Str) -> Text {
  var shown = ""
  for letter in unicode.nfkc(name).chars {
    if letter.is_space() or letter == braille_blank or unicode.is_default_ignorable(letter) {
      continue
    }

    shown.push_char(letter)
  }

  unicode.name_key(shown)
}

// A name has to show, and mustn't break up or turn around the sentence that it's in.
pub fn is_readable(name: Str) -> Bool {
  for letter in name.chars {
    is_control = letter is '\u{0}'..='\u{1f}' | '\u{7f}'..='\u{9f}'
    sets_direction = letter is '\u{202a}'..='\u{202e}' | '\u{2066}'..='\u{2069}'
    if is_control or sets_direction { return false }
  }

  not look_of(name).is_empty()
}
