// Puts the name of a piece, job, wood, place or person into text that people read.

const start_isolate = "\u{2068}"
const end_isolate = "\u{2069}"

// The name reads in its own direction, and can't reorder the words and numbers around it. This uses
// Unicode's marks and not <bdi>, so that it works in a message too. Never save or compare the
// result.
pub fn isolated(name: Str) -> Text {
  var inside = "", needs_isolate = false
  for letter in name.chars {
    if can_reorder(letter) { needs_isolate = true }
    match Int(letter) {
      0x2066..=0x2069 => {}  // The name's own isolates could end ours, or leave it open.
      // A break ends it too.
      0x0a | 0x0d | 0x1c..=0x1e | 0x85 | 0x2028 | 0x2029 => inside.push(' ')
      else => inside.push_char(letter)
    }
  }

  if needs_isolate { "{start_isolate}{inside}{end_isolate}" } else { name }
}

// The blocks that Unicode keeps for scripts that read from right to left, and then its controls.
fn can_reorder(letter: Char) -> Bool {
  code = Int(letter)
  code is 0x590..=0x8ff | 0xfb1d..=0xfdff | 0xfe70..=0xfeff | 0x10800..=0x10fff | 0x1e800..=0x1efff
    or code is 0x200f | 0x202a..=0x202e | 0x2066..=0x2069
}
