// Keeps each wood under one spelling, since a plan compares them exactly.
import ../share/timber { Stock, Wood }
import ./spelling { key_of }
import ./state { State }

// The stock to save for one that was typed. A wood that the workshop has already keeps its
// spelling.
pub fn as_known(db: State, typed: Stock) -> Stock {
  stock = typed.tidy()
  known = woods_in_use(db)

  // Older data may have one wood under two spellings, and editing a row mustn't switch it over.
  if known.has(typed.wood) { return Stock { ..stock, wood: typed.wood } }
  if known.has(stock.wood) { return stock }
  key = key_of(stock.wood)
  for wood in known {
    if key_of(wood) == key { return Stock { ..stock, wood } }
  }

  stock
}

fn woods_in_use(db: State) -> Set<Wood> {
  var woods = Set<Wood>()
  for row in db.boards.all() { woods.add(row.value().stock.wood) }
  for row in db.parts.all() { woods.add(row.value().stock.wood) }
  woods
}
