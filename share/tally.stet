// Reads the lengths of a delivery as a foreman would jot them down: "4200, 3600, 3x2400".
import ./timber { Length }

const max_boards = 100

// Why a tally can't be read, in words for whoever typed it.
pub data Unreadable { reason: Text }

// A comma only counts before a space, so that "4,200" is refused and not taken for two boards.
pub fn read(tally: Str) -> List<Length> {
  var lengths = List<Length>()
  for word in entries(tally) {
    (count, length) = read_entry(word) else fail Unreadable {
      reason: "“{word.first_bytes(20)}” isn't a length from 20 to 15000 mm. Write them like 4200, 3x2400.",
    }

    if count > max_boards - lengths.size {
      fail Unreadable { reason: "List up to {max_boards} boards at a time." }
    }

    for _ in 0..count { lengths.push(length) }
  }

  if lengths.is_empty() { fail Unreadable { reason: "Enter at least one length." } }
  lengths
}

fn entries(tally: Str) -> List<Text> {
  spaced = "{tally} ".lower_ascii().replace("×", "x").replace(", ", " ")
  joined = spaced.replace(" x", "x").replace("x ", "x")
  joined.split(' ').list().filter(word => not word.is_empty()).map(word => Text(word))
}

fn read_entry(entry: Str) -> (Int, Length)? {
  (before_times, after_times) = entry.cut('x')
  length = after_times else return (1, try read_length(entry))
  count = try before_times.parse_digits(10)
  if count < 1 { return none }
  (count, try read_length(length))
}

fn read_length(digits: Str) -> Length? { Length.of(try digits.parse_digits(10)) }
