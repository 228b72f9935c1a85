// These tests break each rule on purpose. The mutations never do, so nothing else would notice if a
// rule were weakened or removed.

const oak = Stock { wood: "Oak", thickness: 32, width: 280 }

fn workshop() -> State {
  var db = State {}
  db.boards.insert(1, Board { stock: oak, length: 2000, place: "", is_reserved: false })
  db
}

// Returns the name of the rule that stops this edit. Fran is the foreman, and the rest are joiners.
fn broken_rule(user_id: Str, make_edit: fn(edit State)) -> Text? {
  role: Role = if user_id == "fran" { :foreman } else { :joiner }
  before = workshop()
  var after = copy before, tx = saved_state.fake_tx(user_id, Moment.epoch(), role.rank())
  make_edit(edit after)
  saved_state.run_rules(before, after, edit tx)
  tx.broken_rule.map(rule => "{rule.text()}")
}

test "only a foreman can set someone else's name" {
  expect broken_rule(each("tom", "fran"), db => db.names.put("tom", "Tom")) is none
  expect broken_rule("ann", db => db.names.put("tom", "Tom"))
    == "only a foreman can set someone else's name"
}

test "only a foreman can list a board" {
  board = Board { stock: oak, length: 900, place: "", is_reserved: false }
  expect broken_rule("fran", db => db.boards.put(2, board)) is none
  expect broken_rule("tom", db => db.boards.put(2, board)) == "only a foreman can list a board"
}
