// Says when two spellings are of one name, whether a wood's or a person's.
import unicode

const apostrophes = "\u{60}\u{b4}\u{2bc}\u{2018}\u{2019}\u{2032}"
const braille_blank = "\u{2800}"

// Leaves out capitals, and whatever a keyboard or a paste decides for the person.
pub fn key_of(name: Str) -> Text {
  var visible = ""
  for letter in name.replace(braille_blank, " ").chars {
    is_control = unicode.category(letter) is :control and not letter.is_space()
    if not is_control and not unicode.is_default_ignorable(letter) { visible.push_char(letter) }
  }

  var key = unicode.name_key(unicode.words(visible).join(" "))
  for apostrophe in apostrophes.chars { key = key.replace("{apostrophe}", "'") }
  key
}

// Whether a name has a character that can draw its letters in another order, as "nnA" for "Ann".
pub fn has_override(name: Str) -> Bool { name.contains("\u{202d}") or name.contains("\u{202e}") }
