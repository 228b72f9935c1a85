// Keeps each wood under one spelling, since a plan compares them exactly.
import unicode
import ../share/timber { Stock, Wood }
import ./state { State }

// The stock to save for one that was typed. A wood that the workshop has already keeps its
// spelling.
pub fn as_known(db: State, typed: Stock) -> Stock {
  stock = typed.tidy()
  known = woods_in_use(db)

  // Older data may have one wood under two spellings, and editing a row mustn't switch it over.
  if known.has(stock.wood) { return stock }
  key = key_of(stock.wood)
  for wood in known {
    if key_of(wood) == key { return Stock { ..stock, wood } }
  }

  stock
}

fn woods_in_use(db: State) -> Set<Wood> {
  var woods = Set<Wood>()
  for row in db.boards.all() { woods.add(row.value().stock.wood) }
  for row in db.parts.all() { woods.add(row.value().stock.wood) }
  woods
}

// Leaves out capitals, and whatever a keyboard or a paste decides for the person.
fn key_of(wood: Str) -> Text {
  var visible = ""
  for letter in wood.chars {
    if not unicode.is_default_ignorable(letter) { visible.push_char(letter) }
  }

  unicode.name_key(unicode.words(visible).join(" ").replace("’", "'"))
}
