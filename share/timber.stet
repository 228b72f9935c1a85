// How timber is measured and named. Every size is in whole millimetres.
import unicode
import ./names { isolated }

// The lower limit catches a length that was typed in metres.
pub type Length = Int where 20 <= it <= 15_000, "Enter a length from 20 to 15000 mm."
pub type Side = Int where 1 <= it <= 2_000, "Enter a size from 1 to 2000 mm."

// What one saw cut turns to dust.
pub type Kerf = Int where 0 <= it <= 12, "Enter a width from 0 to 12 mm."

pub type Wood = Text
  where not unicode.trim(it).is_empty() and it.char_count() <= 40,
    "Name the wood, in up to 40 characters."

// A wood and a section. A piece is only ever cut from a board of the same stock.
pub data Stock { wood: Wood, thickness: Side, width: Side }

// Writes "oak, 200 × 32" as "Oak, 32 × 200". To save a stock, use the server's woods.as_known.
pub fn Stock.tidy(self) -> Stock {
  Stock {
    wood: Wood.of(sentence_case(@wood)) else @wood,
    thickness: min(@thickness, @width),
    width: max(@thickness, @width),
  }
}

fn sentence_case(name: Str) -> Text {
  var tidied = "", is_after_space = false
  for letter in unicode.lower(unicode.trim(name)).chars {
    if unicode.trim("{letter}").is_empty() {
      is_after_space = true
      continue
    }

    if is_after_space { tidied.push(' ') }
    tidied.push_char(if tidied.is_empty() { unicode.title_char(letter) } else { letter })
    is_after_space = false
  }

  tidied
}

pub fn Stock.section(self) -> Text { "{@thickness} × {@width}" }
pub fn Stock.label(self) -> Text { "{isolated(@wood)} {@section()}" }

// What's chalked on a board's end.
pub fn mark(board_number: Int) -> Text { "B{board_number}" }

// For totals, where the last few millimetres don't matter.
pub fn metres(millimetres: Int) -> Text {
  tenths = (millimetres + 50) / 100
  "{tenths / 10}.{tenths % 10} m"
}

// For an order, where two totals mustn't look alike unless they are: "18 m", "14.4 m" or "7.32 m".
pub fn exact_metres(millimetres: Int) -> Text {
  var decimals = (millimetres % 1000).zero_pad(3)
  while decimals.ends_with("0") { decimals.truncate(decimals.size - 1) }
  if decimals.is_empty() { "{millimetres / 1000} m" } else { "{millimetres / 1000}.{decimals} m" }
}
