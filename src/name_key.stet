// People tell rooms and each other apart by name, so two names mustn't read the same.
import unicode

// Names with the same key differ only in case, spacing, invisible characters or how a letter is
// encoded. A letter from another alphabet that looks alike still makes a different key.
pub fn name_key(name: Str) -> Text {
  var visible = ""
  for character in name.chars {
    if not unicode.is_default_ignorable(character) { visible.push_char(character) }
  }

  unicode.name_key(unicode.words(unicode.nfkc(visible)).join(" "))
}

test "names that read the same have the same key, and others don't" {
  same = each(" ANN OKAFOR ", "Ann  Okafor", "Ann\u{a0}Okafor", "An\u{200b}n Okafor", "Ａnn Okafor")
  expect name_key(same) == name_key("Ann Okafor")
  expect name_key(each("Anno Kafor", "Ann Okafór", "Ann Okafor 2")) != name_key("Ann Okafor")
}
