type Meaning = apostrophe | space | nothing | something_else

// U+1FEF and U+1FFD are Unicode's other codes for U+0060 and U+00B4.
fn meaning_in_notes(letter: Char) -> Meaning {
  code = Int(letter)
  if code is 0x27 | 0x60 | 0xb4 | 0x2bc | 0x2018 | 0x2019 | 0x2032 | 0x1fef | 0x1ffd {
    return :apostrophe
  }

  if letter.is_space() or code == 0x2800 { return :space }
  if code is 0..=0x1f | 0x7f..=0x9f or unicode.is_default_ignorable(letter) { return :nothing }
  :something_else
}

test "every character counts in a name as NOTES.md says" {
  set_time_limit(2m)
  keys: List<(Text, Meaning)> = [
    (key_of("O'Neil"), :apostrophe), (key_of("O Neil"), :space), (key_of("ONeil"), :nothing),
  ]
  for code in 0..=0x10ffff {
    letter = Char.of(code) else continue
    key = key_of("O{letter}Neil")
    meaning = keys.first_where(it => it.0 == key)?.1 else Meaning.something_else
    expect (code, meaning) == (code, meaning_in_notes(letter))
  }
}

expect key_of("\u{2800}Ann \u{2800}\u{0}\tLee\u{2800}") == key_of("Ann Lee")
