// One plan is proved right. These test how it relates to the next, by following whole plans on
// generated racks.
import server/saved_state
import ../share/timber { Kerf, Length, Stock }
import ./pieces
import ./state { Board, Job, Part, Ticket }

// Lengths in steps make ties and exact fits likely.
pub type Steps = Int where 1 <= it <= 30
pub type Count = Int where 1 <= it <= 4
pub data SomeBoard { steps: Steps, is_ash: Bool, is_reserved: Bool, is_on_rack: Bool }
pub data SomePart { steps: Steps, is_ash: Bool, is_seat: Bool, quantity: Count }

fn stock_of(is_ash: Bool) -> Stock {
  Stock { wood: if is_ash { "Ash" } else { "Oak" }, thickness: 32, width: 280 }
}

pub fn workshop(boards: [SomeBoard], parts: [SomePart], kerf: Kerf) -> State {
  var db = State { saw: Saw { kerf } }
  db.jobs.insert(1, Job { name: "St Mary's", due: none })
  for i, SomeBoard { steps, is_ash, is_reserved, is_on_rack } in boards {
    length: Length = steps * 151
    db.boards.insert(i, Board {
      stock: stock_of(is_ash),
      length,
      remainder: length,
      place: "",
      is_reserved,
      is_on_rack,
    })
  }

  for i, SomePart { steps, is_ash, is_seat, quantity } in parts {
    db.parts.insert("{i}", Part {
      job: 1,
      name: "Part",
      stock: stock_of(is_ash),
      length: steps * 75,
      quantity,
      is_seat,
    })
  }

  db
}

pub fn ticket_for(cut: Cut) -> Ticket {
  Ticket { id: "{cut.board}", cut, taken_at: Moment.epoch() }
}

test "taking one board to the saw doesn't move the cuts on any other" (
  boards: List<SomeBoard>,
  parts: List<SomePart>,
  kerf: Kerf,
  choice: u8,
) {
  var db = workshop(boards, parts, kerf)
  before = layout_of(db, 1)
  if before.cuts.is_empty() { return }
  taken = before.cuts[Int(choice) % before.cuts.size]
  db.tickets.put("tom", ticket_for(taken))
  after = layout_of(db, 1)
  expect after.cuts == before.cuts.filter(cut => cut != taken) and after.unplaced == before.unplaced
}

test "every cut of a plan can be made, and together they give the job all that was placed" (
  boards: List<SomeBoard>,
  parts: List<SomePart>,
  kerf: Kerf,
) {
  var db = workshop(boards, parts, kerf), tx = saved_state.fake_tx("tom", Moment.epoch())
  layout = layout_of(db, 1)
  for cut in layout.cuts.reversed() {
    expect tickets.objection(db, cut) is none
    pieces.record_cut(edit db, edit tx, ticket_for(cut))
    board = db.boards.get(cut.board) else panic("it has just been cut")
    expect board.remainder == cut.leftover and board.is_on_rack == (cut.leftover >= 300)
  }

  expect db.pieces.size() + layout.unplaced.size == parts.sum(part => Int(part.quantity))
  expect layout_of(db, 1).cuts.is_empty()
}
