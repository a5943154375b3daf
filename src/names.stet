// Which names a person or a room may be given. A sheet shows only its guide's name, so someone with
// another's could pass for them, and two rooms with one name would split its light between them.
import error
import unicode
import ./state { State }

// A name is `unchanged` if it's the one that's saved, which can be kept even if an earlier release
// allowed what this one wouldn't.
pub type Verdict = unchanged | free | refused(error.Sentence)

pub fn for_person(db: State, id: Str, name: Str) -> Verdict {
  saved = db.names.all().to_list().map(((user_id, user_name)) => (user_id, Text(user_name)))
  judge(name, id, saved, "Someone else here has that name. Add an initial, to tell the two apart.")
}

pub fn for_room(db: State, id: Str, name: Str) -> Verdict {
  saved = db.rooms.all().to_list().map(((room_id, room)) => (room_id, Text(room.details.name)))
  judge(name, id, saved, "There's already a room with that name.")
}

// `saved` has the id and name of every person, or of every room.
fn judge(name: Str, id: Str, saved: [(Text, Text)], if_taken: error.Sentence) -> Verdict {
  if saved.any(((other_id, other)) => other_id == id and other == name) { return :unchanged }
  if flaw(name) is some(reason) { return :refused(reason) }
  wanted = name_key(name)
  is_taken = saved.any(((other_id, other)) => other_id != id and name_key(other) == wanted)
  if is_taken { :refused(if_taken) } else { :free }
}

// Names with the same key differ only in case, spacing, invisible characters or how a letter is
// encoded. A letter from another alphabet that looks alike still makes a different key.
pub fn name_key(name: Str) -> Text {
  var visible = ""
  for character in with_plain_spaces(name).chars {
    if not unicode.is_default_ignorable(character) { visible.push_char(character) }
  }

  unicode.name_key(unicode.words(unicode.nfkc(visible)).join(" "))
}

// Why nobody, and no room, may be given this name, or none if they may. It isn't a `where` on the
// saved types, since a name that an earlier release saved has to stay.
pub fn flaw(name: Str) -> error.Sentence? {
  if with_plain_spaces(name).is_blank() { return "Enter a name that isn't blank." }
  if name.chars.any(is_direction_control) {
    return "That name has a hidden character that changes the direction of text. Type it again without it."
  }

  none
}

// The blank Braille pattern looks like a space, though Unicode counts it as a symbol.
fn with_plain_spaces(name: Str) -> Text { name.replace("\u{2800}", " ") }

// These can show a name's letters in another order, so that "nna" reads as "ann".
fn is_direction_control(character: Char) -> Bool {
  character is '\u{202a}'..='\u{202e}' | '\u{2066}'..='\u{2069}'
}
