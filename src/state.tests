// These tests break each rule on purpose. The mutations never do, so nothing else would notice if a
// rule were weakened or removed.
import ../share/cuts { CutPiece }

const oak = Stock { wood: "Oak", thickness: 32, width: 280 }
const rail = Part { job: 1, name: "Rail", stock: oak, length: 600, quantity: 2, is_seat: false }

fn rail_ticket(board: Int, board_length: Int) -> Ticket {
  piece = CutPiece { part_id: "rail", name: "Rail", is_seat: false, length: 600, kerf: 3 }
  leftover = board_length - 603
  cut = Cut {
    job: 1,
    board,
    stock: oak,
    board_length,
    pieces: [piece],
    leftover,
    keeps_leftover: true,
  }

  Ticket { id: "ticket", cut, taken_at: Moment.epoch() }
}

// Tom has board 1 at the saw, and board 2 is reserved.
fn workshop() -> State {
  var db = State {}
  db.boards.insert(1, Board { stock: oak, length: 2000, place: "", is_reserved: false })
  db.boards.insert(2, Board { stock: oak, length: 4000, place: "", is_reserved: true })
  db.jobs.insert(1, Job { name: "St Mary's", due: none })
  db.parts.insert("rail", rail)
  db.tickets.insert("tom", rail_ticket(1, 2000))
  db
}

// Returns the name of the rule that stops this edit. Fran is the foreman, and the rest are joiners.
fn broken_rule(user_id: Str, make_edit: fn(edit State)) -> Text? {
  role: Role = if user_id == "fran" { :foreman } else { :joiner }
  before = workshop()
  var after = copy before, tx = saved_state.fake_tx(user_id, Moment.epoch(), role.rank())
  make_edit(edit after)
  saved_state.run_rules(before, after, edit tx)
  tx.broken_rule.map(rule => "{rule.text()}")
}

test "only a foreman can set someone else's name" {
  expect broken_rule(each("tom", "fran"), db => db.names.put("tom", "Tom")) is none
  expect broken_rule("ann", db => db.names.put("tom", "Tom"))
    == "only a foreman can set someone else's name"
}

fn edit_board(edit db: State, number: Int, change: fn(Board) -> Board) {
  db.boards.put(number, change(db.boards.get(number) else panic("the workshop has it")))
}

// Expects the edit to be the foreman's alone, by this rule.
fn expect_foreman_only(rule: Str, make_edit: fn(edit State)) {
  expect broken_rule("fran", make_edit) is none
  expect broken_rule("tom", make_edit) == "only a foreman can {rule}"
}

test "only a foreman can reserve or release a board" {
  number = each(1, 2)
  expect_foreman_only("reserve or release a board", db => {
    edit_board(edit db, number, board => Board { ..board, is_reserved: not board.is_reserved })
  })
}

test "only a foreman can list, correct or remove a board" {
  rule = "list, correct or remove a board"
  board = Board { stock: oak, length: 900, place: "", is_reserved: false }
  expect_foreman_only(rule, db => db.boards.put(9, board))
  expect_foreman_only(rule, db => db.boards.put(1, board))
  expect_foreman_only(rule, db => db.boards.remove(1))
}

test "only a foreman can change a job" {
  number = each(1, 2)
  expect_foreman_only("change a job", db => db.jobs.put(number, Job { name: "Mine", due: none }))
  expect_foreman_only("change a job", db => db.parts.put("rail", Part { ..rail, is_seat: true }))
}

test "only a foreman can set the saw" {
  expect_foreman_only("set the saw", db => { db.saw.kerf = 5 })
}

test "only a foreman can put back someone else's board, and nobody can take one for them" {
  rule = "only a foreman can put back someone else's board"
  expect broken_rule(each("tom", "fran"), db => db.tickets.remove("tom")) is none
  expect broken_rule("ann", db => db.tickets.remove("tom")) == rule
  expect broken_rule("fran", db => db.tickets.put("ann", rail_ticket(1, 2000))) == rule
}
