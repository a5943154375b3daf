// People tell rooms and each other apart by name, so two names mustn't read the same.
import error
import unicode

// Names with the same key differ only in case, spacing, invisible characters or how a letter is
// encoded. A letter from another alphabet that looks alike still makes a different key.
pub fn name_key(name: Str) -> Text {
  var visible = ""
  for character in with_plain_spaces(name).chars {
    if not unicode.is_default_ignorable(character) { visible.push_char(character) }
  }

  unicode.name_key(unicode.words(unicode.nfkc(visible)).join(" "))
}

// Why nobody, and no room, may be given this name, or none if they may. It isn't a `where` on the
// saved types, since a name that an earlier release saved has to stay.
pub fn refusal(name: Str) -> error.Sentence? {
  if with_plain_spaces(name).is_blank() { return "Enter a name that isn't blank." }
  if name.chars.any(is_direction_control) {
    return "That name has a hidden character that changes the direction of text. Type it again without it."
  }

  none
}

// The blank Braille pattern looks like a space, though Unicode counts it as a symbol.
fn with_plain_spaces(name: Str) -> Text { name.replace("\u{2800}", " ") }

// These can show a name's letters in another order, so that "nna" reads as "ann".
fn is_direction_control(character: Char) -> Bool {
  character is '\u{202a}'..='\u{202e}' | '\u{2066}'..='\u{2069}'
}

test "names that read the same have the same key, and others don't" {
  same = each(" ANN OKAFOR ", "Ann  Okafor", "Ann\u{a0}Okafor", "An\u{200b}n Okafor", "Ａnn Okafor")
  expect name_key(same) == name_key("Ann Okafor")
  expect name_key(each("Anno Kafor", "Ann Okafór", "Ann Okafor 2")) != name_key("Ann Okafor")
}

type Blank = space | no_break | wide | braille

fn spaced(blanks: [Blank]) -> Text {
  blanks.map(it => [" ", "\u{a0}", "\u{3000}", "\u{2800}"][Int(it)]).join("")
}

test "no run of blanks makes a name another's, or makes a name by itself" (
  before: List<Blank>,
  first: Blank,
  between: List<Blank>,
  after: List<Blank>,
) {
  name: Text = "{spaced(before)}Ann{spaced([first])}{spaced(between)}Okafor{spaced(after)}"
  expect name_key(name) == name_key("Ann Okafor") and refusal(name) is none
  expect refusal(spaced(before)) is not none
}

test "of the characters around them, just the nine direction controls are refused" {
  refused =
    List.filled_by(0x100, i => 0x2000 + i).filter(code => refusal("A{Char(code)}nn") is not none)
  expect refused == [0x202a, 0x202b, 0x202c, 0x202d, 0x202e, 0x2066, 0x2067, 0x2068, 0x2069]
}
