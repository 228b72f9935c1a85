// These tests break each rule on purpose. The mutations never do, so nothing else would notice if a
// rule were weakened or removed.

const oak = Stock { wood: "Oak", thickness: 32, width: 280 }

const other_stocks: List<Stock> = [
  Stock { ..oak, wood: "Ash" },
  Stock { ..oak, thickness: 22 },
  Stock { ..oak, width: 90 },
]

const rail = Part { job: 1, name: "Rail", stock: oak, length: 600, quantity: 2, is_seat: false }
const stile = Part { ..rail, name: "Stile" }

fn piece(part_id: Str, length: Length = 600, kerf: Kerf = 3) -> CutPiece {
  CutPiece { part_id, name: "Piece", is_seat: false, length, kerf }
}

fn ticket_for(
  board: Int,
  board_length: Size,
  pieces: List<CutPiece> = [piece("rail")],
  keeps_leftover: Bool = true,
) -> Ticket {
  leftover = board_length - pieces.sum(it => it.length + it.kerf)
  cut = Cut { job: 1, board, stock: oak, board_length, pieces, leftover, keeps_leftover }
  Ticket { id: "ticket", cut, taken_at: Moment.epoch() }
}

const plank = Board { stock: oak, length: 900, remainder: 900, place: "", is_reserved: false }

// Tom has board 1 at the saw, board 2 is reserved, and Ann has cut a rail from board 3. Board 4 and
// job 2 have been removed.
fn workshop() -> State {
  var db = State { last_board_number: 4, last_job_number: 2 }
  db.boards.insert(1, Board {
    stock: oak,
    length: 2000,
    remainder: 2000,
    place: "",
    is_reserved: false,
  })

  db.boards.insert(2, Board {
    stock: oak,
    length: 4000,
    remainder: 4000,
    place: "",
    is_reserved: true,
  })

  db.jobs.insert(1, Job { name: "St Mary's", due: none })
  db.parts.insert("rail", rail)
  db.parts.insert("stile", stile)
  db.tickets.insert("tom", ticket_for(1, 2000))
  db.boards.insert(3, plank)
  force_piece(edit db, "earlier", 3, "ann", piece("rail"))
  db
}

// Saves one piece, and keeps the sums right, but makes no checks.
fn force_piece(edit db: State, id: Str, number: Int, joiner_id: Str, sawn: CutPiece) {
  CutPiece { part_id, length, kerf, .. } = sawn
  was_reserved = db.boards.get(number)?.is_reserved == true
  db.pieces.insert(id, Piece {
    board: number,
    job: 1,
    part_id,
    length,
    kerf,
    cut_id: "ticket",
    joiner_id,
    cut_at: Moment.epoch(),
    was_reserved,
  })

  edit_board(edit db, number, it => Board { ..it, remainder: it.remainder - length - kerf })
  _ = db.parts.update(part_id, part => { part.cut_count += 1 })
}

// Saves these pieces under the ids "0" and so on, and uses up the joiner's ticket.
fn force_cut(edit db: State, number: Int, joiner_id: Str, sawn: List<CutPiece> = [piece("rail")]) {
  for i, each_piece in sawn { force_piece(edit db, "{i}", number, joiner_id, each_piece) }
  db.tickets.remove(joiner_id)
}

// Returns the name of the rule that stops this edit. Fran is the foreman, and the rest are joiners.
fn broken_rule(
  user_id: Str,
  before: State = workshop(),
  now: Moment = Moment.epoch(),
  make_edit: fn(edit State),
) -> Text? {
  role: Role = if user_id == "fran" { :foreman } else { :joiner }
  var after = copy before, tx = saved_state.fake_tx(user_id, now, role.rank())
  make_edit(edit after)
  saved_state.run_rules(before, after, edit tx)
  tx.broken_rule.map(rule => "{rule.text()}")
}

test "only a foreman can set someone else's name" {
  expect broken_rule(each("tom", "fran"), db => db.names.put("tom", "Tom")) is none
  expect broken_rule("ann", db => db.names.put("tom", "Tom"))
    == "only a foreman can set someone else's name"
}

fn edit_board(edit db: State, number: Int, change: fn(Board) -> Board) {
  db.boards.put(number, change(db.boards.get(number) else panic("the workshop has it")))
}

fn add_board(edit db: State, number: Int, last: Int) {
  db.boards.put(number, plank)
  db.last_board_number = last
}

fn add_job(edit db: State, number: Int, last: Int) {
  db.jobs.put(number, Job { name: "Mine", due: none })
  db.last_job_number = last
}

// Expects the edit to be the foreman's alone, by this rule.
fn expect_foreman_only(rule: Str, make_edit: fn(edit State)) {
  expect broken_rule("fran", make_edit) is none
  expect broken_rule("tom", make_edit) == "only a foreman can {rule}"
}

test "only a foreman can reserve or release a board" {
  number = each(1, 2)
  expect_foreman_only("reserve or release a board", db => {
    edit_board(edit db, number, board => Board { ..board, is_reserved: not board.is_reserved })
  })
}

test "only a foreman can list, correct or remove a board" {
  rule = "list, correct or remove a board"
  expect_foreman_only(rule, db => add_board(edit db, 5, last: 5))
  expect_foreman_only(rule, db => db.boards.put(1, plank))
  expect_foreman_only(rule, db => db.boards.remove(1))
}

fn scrap(edit db: State, number: Int) {
  edit_board(edit db, number, board => Board { ..board, is_on_rack: false })
}

fn scrap_as_foreman(edit db: State, number: Int) {
  edit_board(edit db, number, board => Board {
    ..board,
    is_on_rack: false,
    is_scrapped_by_foreman: true,
  })
}

test "a joiner only scraps what's left after a cut, and only if their ticket says so" {
  rule = "only a foreman can scrap a board, unless it's a leftover that the ticket calls scrap"
  keeps_leftover = each(true, false)
  var before = workshop()
  before.tickets.put("tom", ticket_for(1, 2000, keeps_leftover: keeps_leftover))
  expect broken_rule("fran", before, db => scrap_as_foreman(edit db, 1)) is none
  expect broken_rule("tom", before, db => scrap(edit db, 1)) == rule
  after_a_cut = broken_rule("tom", before, db => {
    force_cut(edit db, 1, "tom")
    scrap(edit db, 1)
  })

  expect after_a_cut == if keeps_leftover { some(rule) } else { none }
}

test "a joiner can't put scrap back on the rack" {
  var before = workshop()
  scrap(edit before, 1)
  expect broken_rule("tom", before, db => edit_board(edit db, 1, it => Board {
    ..it,
    is_on_rack: true,
  })) == "only a foreman can list, correct or remove a board"
}

test "only a foreman can change a job" {
  number = each(1, 3)
  expect_foreman_only("change a job", db => add_job(edit db, number, last: 3))
  expect_foreman_only("change a job", db => db.parts.put("stile", Part { ..stile, is_seat: true }))
  expect_foreman_only("change a job", db => db.parts.put("rail", Part {
    ..rail,
    quantity: 3,
    cut_count: 1,
  }))
}

test "only a foreman can set the saw" {
  expect_foreman_only("set the saw", db => { db.saw.kerf = 5 })
}

test "only a foreman can set the lengths sold" {
  expect_foreman_only("set the lengths sold", db => { db.lengths_sold = [5100] })
}

test "only a foreman can put back someone else's board, and nobody can take one for them" {
  rule = "only a foreman can put back someone else's board"
  expect broken_rule(each("tom", "fran"), db => db.tickets.remove("tom")) is none
  expect broken_rule("ann", db => db.tickets.remove("tom")) == rule
  expect broken_rule("fran", db => db.tickets.put("ann", ticket_for(1, 2000))) == rule
}

test "a ticket can't be brought up to date, which would hide that its board has been shortened" {
  expect broken_rule("tom", db => db.tickets.put("tom", ticket_for(1, 1500)))
    == "a ticket stays as it was shown"
}

test "a joiner can cut the board on their ticket, in their own name" {
  expect broken_rule("tom", db => force_cut(edit db, 1, "tom")) is none
  expect broken_rule("tom", db => force_cut(edit db, 1, "ann"))
    == "a cut is in its joiner's name, and is never altered"
  expect broken_rule("tom", db => db.pieces.remove("earlier")) == not_their_slip
}

test "a cut can't be dated again, which would give its joiner longer to undo it" {
  broken = broken_rule(each("ann", "fran"), db => {
    _ = db.pieces.update("earlier", saved => { saved.cut_at = Moment.epoch() + 1m })
  })

  expect broken == "a cut is in its joiner's name, and is never altered"
}

test "not even a foreman can cut a board that isn't as their ticket shows it" {
  var before = workshop()
  before.tickets.put(each("fran", "ann"), ticket_for(1, 2600))
  expect broken_rule("fran", before, db => force_cut(edit db, 1, "fran"))
    == "a board is only cut at the length that the plan showed"
}

const off_ticket =
  "a cut saves just the pieces, saw cuts and leftover on its ticket, and uses that up"

test "a cut has the pieces and saw cuts on its ticket, and no others" {
  (user_id, a_rail, a_stile) = (each("tom", "fran"), piece("rail"), piece("stile"))
  var before = workshop()
  before.parts.put("rail", Part { ..rail, quantity: 9, cut_count: 1 })
  before.tickets.put(user_id, ticket_for(1, 2000, [a_rail, a_rail, a_stile]))
  expect broken_rule(user_id, before, db => force_cut(edit db, 1, user_id, [
    a_stile,
    a_rail,
    a_rail,
  ])) is none

  // Each of these leaves just as much of the board as the ticket does.
  others: List<List<CutPiece>> = [
    [a_rail, a_stile, a_stile],
    [a_rail, a_rail, a_rail],
    [piece("rail", kerf: 2), piece("rail", kerf: 4), a_stile],
    [piece("rail", 500), piece("rail", 700), a_stile],
    [piece("rail", 1203), a_stile],
  ]
  for sawn in others {
    expect broken_rule(user_id, before, db => force_cut(edit db, 1, user_id, sawn)) == off_ticket
  }
}

type Slip = extra_piece | other_cut | other_job | other_fate | other_leftover | ticket_kept

test "a cut is filed under its ticket, which it uses up, and leaves the board as that shows" {
  (keeps_leftover, slip) = (each(true, false), each(Slip.all))
  ticket = ticket_for(1, 2000, keeps_leftover: keeps_leftover)
  var before = workshop()
  before.tickets.put("fran", ticket)
  broken = broken_rule("fran", before, db => {
    force_cut(edit db, 1, "fran")
    edit_board(edit db, 1, board => Board { ..board, is_on_rack: keeps_leftover })
    match slip {
      :extra_piece => {
        force_piece(edit db, "extra", 1, "fran", piece("stile"))
        edit_board(edit db, 1, board => Board { ..board, remainder: ticket.cut.leftover })
      }
      :other_cut => _ = db.pieces.update("0", saved => { saved.cut_id = "another" })
      :other_job => _ = db.pieces.update("0", saved => { saved.job = 2 })
      :other_fate => edit_board(edit db, 1, it => Board { ..it, is_on_rack: not keeps_leftover })
      :other_leftover => edit_board(edit db, 1, board => Board { ..board, remainder: 1000 })
      :ticket_kept => db.tickets.put("fran", ticket)
    }
  })

  expect broken == off_ticket
}

test "nothing but a seat is cut from a reserved board" {
  var before = workshop()
  before.tickets.put("tom", ticket_for(2, 4000))
  expect broken_rule("tom", before, db => force_cut(edit db, 2, "tom"))
    == "nothing but a seat is cut from a reserved board"
  _ = before.parts.update("rail", part => { part.is_seat = true })
  expect broken_rule("tom", before, db => force_cut(edit db, 2, "tom")) is none
}

test "a cut records whether its board was reserved" {
  (number, length) = each((1, 2000), (2, 4000))
  var before = workshop()
  before.tickets.put("tom", ticket_for(number, length))
  _ = before.parts.update("rail", part => { part.is_seat = true })
  broken = broken_rule("tom", before, db => {
    force_cut(edit db, number, "tom")
    _ = db.pieces.update("0", saved => { saved.was_reserved = not saved.was_reserved })
  })

  expect broken == "a cut records whether its board was reserved"
}

// Undoes Ann's cut, and leaves board 3 as given.
fn force_undo(edit db: State, board: Board) {
  db.pieces.remove("earlier")
  db.parts.put("rail", rail)
  db.boards.put(3, board)
}

const not_their_slip = "a joiner only undoes their own cut, within its 30 minutes"

test "a joiner only undoes their own cut, within its 30 minutes" {
  (age, is_in_time) =
    each((0s, true), (30m - 1ms, true), (30m, false), (24h, false), (0s - 1ms, false))
  now = Moment.epoch() + age
  expect broken_rule("fran", now: now, db => force_undo(edit db, plank)) is none
  expect broken_rule("tom", now: now, db => force_undo(edit db, plank)) == not_their_slip
  expect broken_rule("ann", now: now, db => force_undo(edit db, plank))
    == if is_in_time { none } else { some(not_their_slip) }
}

test "a joiner's undo never stops a cut at the saw, even by putting their own board back" {
  rule = "a joiner's undo never stops a cut at the saw"
  holder = each("tom", "ann")
  var before = workshop()
  before.parts.put("block", Part { ..rail, name: "Block", length: 200 })
  before.tickets.put(holder, ticket_for(3, 297, [piece("block", 200)]))
  expect broken_rule("fran", before, db => force_undo(edit db, plank)) is none
  expect broken_rule("ann", before, db => force_undo(edit db, plank)) == rule

  before.tickets.put(holder, ticket_for(1, 2000))
  before.tickets.put("ann", ticket_for(1, 2000))
  expect broken_rule("ann", before, db => force_undo(edit db, plank)) is none
  broken = broken_rule("ann", before, db => {
    force_undo(edit db, plank)
    db.tickets.remove("ann")
  })

  expect broken == rule
}

test "a joiner's undo changes nothing else about the board" {
  changed = each(
    Board { ..plank, place: "Loft" },
    Board { ..plank, length: 1000, remainder: 1000 },
    Board { ..plank, stock: other_stocks[0] },
    Board { ..plank, is_on_rack: false, is_scrapped_by_foreman: true },
  )

  expect broken_rule("ann", db => force_undo(edit db, changed))
    == "only a foreman can list, correct or remove a board"
  expect broken_rule("ann", db => force_undo(edit db, Board { ..plank, is_reserved: true }))
    == "only a foreman can reserve or release a board"
  expect broken_rule("ann", db => force_undo(edit db, Board { ..plank, is_on_rack: false }))
    == "only a foreman can scrap a board, unless it's a leftover that the ticket calls scrap"
  expect broken_rule("ann", db => db.boards.put(3, plank))
    == "a board's pieces, saw cuts and remainder add up to its length"
}

test "an undo never frees timber that's reserved, or was when it was cut" {
  (was_reserved, is_reserved) = (each(true, false), each(true, false))
  var before = workshop()
  _ = before.pieces.update("earlier", saved => { saved.was_reserved = was_reserved })
  edit_board(edit before, 3, board => Board { ..board, is_reserved })
  expect broken_rule("fran", before, db => force_undo(edit db, Board {
    ..plank,
    is_reserved: true,
  })) is none

  rule: Text = "an undo never frees timber that's reserved, or was when it was cut"
  expect broken_rule("fran", before, db => force_undo(edit db, plank))
    == if was_reserved or is_reserved { some(rule) } else { none }
}

test "a board records that a foreman scrapped it, until it's put back" {
  rule = "a board records that a foreman scrapped it, until it's put back"
  expect broken_rule("fran", db => scrap(edit db, 3)) == rule
  expect broken_rule("tom", db => scrap_as_foreman(edit db, 1))
    == "only a foreman can list, correct or remove a board"
  var before = workshop()
  scrap_as_foreman(edit before, 3)
  expect broken_rule("fran", before, db => force_undo(edit db, Board {
    ..plank,
    is_on_rack: false,
  })) == rule
}

test "an undo never returns to the rack what a foreman scrapped" {
  var before = workshop()
  scrap(edit before, 3)
  expect broken_rule("fran", before, db => force_undo(edit db, plank)) is none
  scrap_as_foreman(edit before, 3)
  expect broken_rule("fran", before, db => force_undo(edit db, plank))
    == "an undo never returns to the rack what a foreman scrapped"
}

test "timber can't go missing, or turn up from nowhere" {
  remainder = each(296, 298)
  expect broken_rule("fran", db => edit_board(edit db, 3, board => Board { ..board, remainder }))
    == "a board's pieces, saw cuts and remainder add up to its length"
  expect broken_rule("fran", db => edit_board(edit db, 3, board => Board {
    ..board,
    length: 1000,
    remainder: 397,
  })) == "a board that has been cut keeps its stock and listed length"
}

test "a board can't become another stock once it has been cut" {
  stock = each(other_stocks)
  expect broken_rule("fran", db => edit_board(edit db, 1, board => Board { ..board, stock }))
    is none
  expect broken_rule("fran", db => edit_board(edit db, 3, board => Board { ..board, stock }))
    == "a board that has been cut keeps its stock and listed length"
}

// The workshop's rails, of which one has been cut, but for one thing that a piece has to match.
fn unlike_rails() -> List<Part> {
  counted = Part { ..rail, cut_count: 1 }
  other_stocks.map(stock => Part { ..counted, stock })
    + [Part { ..counted, length: 601 }, Part { ..counted, job: 2 }]
}

test "a piece can't count toward a part of another length, wood, section or job" {
  var before = workshop()
  before.parts.put("rail", each(unlike_rails()))
  expect broken_rule("tom", before, db => force_cut(edit db, 1, "tom"))
    == "a piece counts toward a part of its own job, length, wood and section"
}

test "a part can't be changed from under the pieces that have been cut for it" {
  renamed = Part { ..rail, name: "Bar", quantity: 9, cut_count: 1 }
  changed = each(unlike_rails() + [Part { ..renamed, is_seat: true }])
  expect broken_rule("fran", db => db.parts.put("rail", renamed)) is none
  expect broken_rule("fran", db => db.parts.put("rail", changed))
    == "once some of a part have been cut, only its name and number can change"
}

test "every piece that's cut counts toward its job" {
  expect broken_rule("fran", db => db.parts.put("rail", rail))
    == "every piece that's cut counts toward its job"
  expect broken_rule("fran", db => db.parts.remove("rail"))
    == "every piece that's cut counts toward its job"
}

test "a number is never used again, even if its board or job has been removed" {
  rule = "a board's or a job's number is never used again"
  expect broken_rule("fran", db => add_board(edit db, 4, last: 5)) == rule
  expect broken_rule("fran", db => add_job(edit db, 2, last: 3)) == rule
  expect broken_rule("fran", db => { db.last_board_number = 3 }) == rule
  expect broken_rule("fran", db => { db.last_job_number = 1 }) == rule
}

test "a number that has been used is recorded" {
  rule = "no board or job is numbered past the last number"
  expect broken_rule("fran", db => add_board(edit db, 5, last: 4)) == rule
  expect broken_rule("fran", db => add_job(edit db, 3, last: 2)) == rule
}
