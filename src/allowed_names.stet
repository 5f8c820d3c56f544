// Which names a player or a closure may be given. rules/name_rules.stet checks each save against
// this, and share/names.stet shows a name once it's saved.
import calls
import unicode
import ../share/names
import ./state { State }

// A form shows the message that follows each `where`.
pub type UserName = Text
  where not it.is_blank() and it.char_count() <= 100, "Enter a name of up to 100 characters."

pub type ClosureName = Text
  where not it.is_blank() and it.char_count() <= 60, "Enter a name of up to 60 characters."

// ## Any name has to be readable

// A name has to show, and mustn't break up or turn around the sentence that it's in.
pub fn is_readable(name: Str) -> Bool {
  for letter in name.chars {
    if names.is_control(letter) or names.sets_direction(letter) { return false }
  }

  not look_of(name).is_empty()
}

// This isn't in a type's `where`, which would also judge the names that are already saved.
pub fn check_readable(name: Str) {
  if not is_readable(name) {
    fail calls.invalid("Enter the name with no hidden characters.")
  }
}

// ## A player's also has to be free

pub const taken_message = "Another player has that name. Add an initial or a nickname."

// Players know each other only by name, so two of them can't share one.
pub fn is_taken(db: State, asker_id: Str, name: Str) -> Bool {
  wanted = look_of(name)
  db.names.all().to_list().any(((id, other)) => id != asker_id and look_of(other) == wanted)
}

pub fn give(edit db: State, user_id: Str, name: UserName) {
  check_readable(name)
  if is_taken(db, user_id, name) { fail calls.invalid(taken_message) }
  db.names.put(user_id, name)
}

// ## How a name looks, whatever was typed to make it

// This is the same for names that differ only in capitals, spacing or characters that don't show.
fn look_of(name: Str) -> Text {
  var shown = ""
  for letter in unicode.nfkc(name).chars {
    if not is_unseen(letter) { shown.push_char(letter) }
  }

  unicode.name_key(shown)
}

const braille_blank = '\u{2800}'
const object_replacement = '\u{fffc}'

fn is_unseen(letter: Char) -> Bool {
  letter.is_space()
    or unicode.is_default_ignorable(letter)
    or unicode.category(letter) is :format
    or letter == braille_blank
    or letter == object_replacement
}
