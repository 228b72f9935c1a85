// The plans are proved right as the rack stands. These test how they relate to the next ones, by
// following them on generated racks.
import random
import server/saved_state
import ../share/timber { Kerf, Length, Stock }
import ./pieces
import ./state { Board, Job, Part, Ticket }

// Lengths in steps make ties and exact fits likely.
pub type Steps = Int where 1 <= it <= 30
pub type Count = Int where 1 <= it <= 4
pub type SomeJob = Int where 1 <= it <= 3
pub data SomeBoard { steps: Steps, is_ash: Bool, is_reserved: Bool, is_on_rack: Bool }
pub data SomePart { steps: Steps, is_ash: Bool, is_seat: Bool, quantity: Count, job: SomeJob = 1 }

fn stock_of(is_ash: Bool) -> Stock {
  Stock { wood: if is_ash { "Ash" } else { "Oak" }, thickness: 32, width: 280 }
}

pub fn workshop(boards: [SomeBoard], parts: [SomePart], kerf: Kerf) -> State {
  var db = State { saw: Saw { kerf } }
  for job in 1..=3 { db.jobs.insert(job, Job { name: "Job {job}", due: none }) }
  for i, SomeBoard { steps, is_ash, is_reserved, is_on_rack } in boards {
    length: Length = steps * 151
    db.boards.insert(i, Board {
      stock: stock_of(is_ash),
      length,
      remainder: length,
      place: "",
      is_reserved,
      is_on_rack,
    })
  }

  for i, SomePart { steps, is_ash, is_seat, quantity, job } in parts {
    db.parts.insert("{i}", Part {
      job,
      name: "Part",
      stock: stock_of(is_ash),
      length: steps * 75,
      quantity,
      is_seat,
    })
  }

  db
}

pub fn ticket_for(cut: Cut) -> Ticket {
  Ticket { id: "{cut.board}", cut, taken_at: Moment.epoch() }
}

pub fn draw_due_dates(edit db: State, edit chance: random.Rng) {
  for number in 1..=3 {
    due = time.Date.parse(["", "2027-06-01", "2027-03-01"][chance.below(3)])
    _ = db.jobs.update(number, job => { job.due = due })
  }
}

// A few boards, most of them reserved, and jobs that they can't quite supply. Some boards are at
// the saw. Since they were taken, some have been reserved or released, pieces have been added, and
// more boards have been taken.
pub fn drawn_workshop(edit chance: random.Rng) -> State {
  var boards = List<SomeBoard>(), parts = List<SomePart>()
  for _ in 0..=chance.below(6) {
    boards.push(SomeBoard {
      steps: Steps(chance.below(30) + 1),
      is_ash: chance.below(8) == 0,
      is_reserved: chance.below(3) > 0,
      is_on_rack: chance.below(8) > 0,
    })
  }

  job_count = chance.below(3) + 1
  for _ in 0..=chance.below(5) {
    parts.push(SomePart {
      steps: Steps(chance.below(30) + 1),
      is_ash: chance.below(8) == 0,
      is_seat: chance.below(3) == 0,
      quantity: Count(chance.below(4) + 1),
      job: SomeJob(chance.below(job_count) + 1),
    })
  }

  var db = workshop(boards, parts, 3)
  draw_due_dates(edit db, edit chance)
  for cut in ready_cuts(db) {
    if chance.below(3) > 0 { continue }
    db.tickets.put("joiner {cut.board}", ticket_for(cut))
    if chance.below(3) > 0 { continue }
    _ = db.boards.update(cut.board, board => { board.is_reserved = not board.is_reserved })
  }

  for i in 0..chance.below(3) {
    model = db.parts.get("{chance.below(parts.size)}") else panic("parts are numbered from 0")
    db.parts.insert("added {i}", Part { ..model, length: Length(chance.below(30) * 75 + 75) })
  }

  for cut in ready_cuts(db) {
    if chance.below(3) == 0 { db.tickets.put("latecomer {cut.board}", ticket_for(cut)) }
  }

  db
}

// The planned cuts that a joiner could take.
pub fn ready_cuts(db: State) -> List<Cut> {
  all_layouts(db).flat_map(it => it.cuts).filter(cut => not waits(db, cut))
}

// The workshop once these cuts have been confirmed, one after another.
pub fn after_cuts(db: State, cuts: [Cut]) -> State {
  var after = copy db, tx = saved_state.fake_tx("tom", Moment.epoch())
  for cut in cuts {
    expect tickets.objection(after, cut) is none
    pieces.record_cut(edit after, edit tx, ticket_for(cut))
    board = after.boards.get(cut.board) else panic("it has just been cut")
    expect board.remainder == cut.leftover and board.is_on_rack == (cut.leftover >= 300)
  }

  after
}

test "taking a board to the saw moves no other cut of the first job's, if its leftover is scrap" (
  boards: List<SomeBoard>,
  parts: List<SomePart>,
  kerf: Kerf,
  choice: u8,
) {
  var db = workshop(boards, parts, kerf)
  before = layout_of(db, 1)
  used_up = before.cuts.filter(cut => not cut.keeps_leftover)
  if used_up.is_empty() { return }
  taken = used_up[Int(choice) % used_up.size]
  db.tickets.put("tom", ticket_for(taken))
  after = layout_of(db, 1)
  expect after.cuts == before.cuts.filter(cut => cut != taken) and after.unplaced == before.unplaced
}

test "every cut of every plan can be made, and together they give the jobs all that was placed" (
  boards: List<SomeBoard>,
  parts: List<SomePart>,
  kerf: Kerf,
) {
  db = workshop(boards, parts, kerf)
  layouts = all_layouts(db)
  after = after_cuts(db, layouts.flat_map(it => it.cuts.reversed()))
  expect after.pieces.size() + layouts.sum(it => it.unplaced.size)
    == parts.sum(part => Int(part.quantity))
  expect ready_cuts(after).is_empty()
}

test "a job's plan is the one that it would have alone, once the cuts ahead had been made" (
  seed: u32,
) {
  var chance = random.new(seed)
  for _ in 0..20 {
    db = drawn_workshop(edit chance)
    var ahead = tickets.cuts_at_saw(db)
    for layout in all_layouts(db) {
      var alone = after_cuts(db, ahead)
      for joiner in alone.tickets.all().keys() { alone.tickets.remove(joiner) }
      for number in 1..=3 {
        _ = alone.jobs.update(number, job => { job.is_closed = number != layout.job })
      }

      expect all_layouts(alone) == [Layout { ..layout, at_saw: [] }]
      ahead.extend(layout.cuts)
    }
  }
}

test "jobs take turns by date, then the undated, and in a tie by number" {
  var db = State {}
  for number, due in [
    "", "9999-12-31", "2027-03-01", "", "0999-06-01", "2027-03-01", "2027-01-01",
  ] {
    db.jobs.insert(number, Job { name: "Job", due: time.Date.parse(due), is_closed: number == 6 })
  }

  expect all_layouts(db).map(it => it.job) == [4, 2, 5, 1, 0, 3]
}
