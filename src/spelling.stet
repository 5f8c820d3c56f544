// How a name looks on the page, whatever was typed to make it.
import calls
import unicode
import ../share/names

const braille_blank = '\u{2800}'
const object_replacement = '\u{fffc}'

fn is_unseen(letter: Char) -> Bool {
  letter.is_space()
    or unicode.is_default_ignorable(letter)
    or unicode.category(letter) is :format
    or letter == braille_blank
    or letter == object_replacement
}

// This is the same for names that differ only in capitals, spacing or characters that don't show.
pub fn look_of(name: Str) -> Text {
  var shown = ""
  for letter in unicode.nfkc(name).chars {
    if not is_unseen(letter) { shown.push_char(letter) }
  }

  unicode.name_key(shown)
}

// A name has to show, and mustn't break up or turn around the sentence that it's in.
pub fn is_readable(name: Str) -> Bool {
  for letter in name.chars {
    if names.is_control(letter) or names.sets_direction(letter) { return false }
  }

  not look_of(name).is_empty()
}

// This isn't in a type's `where`, which would also judge the names that are already saved.
pub fn check_readable(name: Str) {
  if not is_readable(name) {
    fail calls.invalid("Enter the name with no hidden characters.")
  }
}
