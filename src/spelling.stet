// Says when two spellings are of one name, whether a wood's or a person's.
import unicode

// Leaves out capitals, and whatever a keyboard or a paste decides for the person.
pub fn key_of(name: Str) -> Text {
  var visible = ""
  for letter in name.chars {
    if not unicode.is_default_ignorable(letter) { visible.push_char(letter) }
  }

  unicode.name_key(unicode.words(visible).join(" ").replace("’", "'"))
}
