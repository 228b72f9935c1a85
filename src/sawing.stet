// What a joiner does: takes a board from a plan to the saw, and then confirms the cut or puts the
// board back.
import calls { Seen }
import server/backend { Tx, User }
import ../share/cuts { Cut }
import ../share/timber
import ./access
import ./clashes { Clashes }
import ./costs { Cost, Question }
import ./pieces
import ./planning
import ./state { State, Ticket }
import ./tickets

// `objection` says why the cut can no longer be confirmed. A clash is only a warning, since
// there's no telling which of the boards has been sawn already.
pub data OwnTicket {
  id: Text,
  cut: Cut,
  job_name: Text,
  place: Text,
  is_reserved: Bool,
  objection: Text?,
  clashes: Clashes,
}

export query mine(user: User, db: State) -> OwnTicket? {
  // The saw screen gets the ticket's own cut, and the id that confirms it.
  claim succeeds
    and (result?.id, result?.cut) == (db.tickets.row(user.id)?.id, db.tickets.row(user.id)?.cut)

  // It says to go ahead just when the wood won't be wasted, even if the others confirm first.
  claim if succeeds and result is some(shown) {
    (shown.objection is none and shown.clashes == Clashes {})
      == clashes.is_clear_to_saw(db, user.id, shown.cut)
  }

  Ticket { id, cut, .. } = try db.tickets.get(user.id)
  board = db.boards.get(cut.board)
  objection = tickets.objection(db, cut)
  OwnTicket {
    id,
    cut,
    job_name: db.jobs.get(cut.job)?.name else "A deleted job",
    place: board?.place else "",
    is_reserved: board?.is_reserved == true,
    objection,
    clashes: if objection is none { clashes.find(db, user.id, cut) } else { Clashes {} },
  }
}

// `seen` comes from the browser, so it's only compared. What's saved is the server's own plan.
// If that would cost a job a piece, this takes nothing and returns a question. To go on, the page
// calls again with the question's cost as `accepted`.
export mutation take_board(
  edit db: State,
  edit tx: Tx,
  seen: Seen<Cut>,
  accepted: Cost = Cost(),
) -> Question? {
  // The ticket is the very cut that the joiner was shown, and the board is still that long.
  claim if succeeds and result is none { db.tickets.row(tx.user_id)?.cut == seen.value }
  claim if succeeds { tickets.is_confirmable(old db, seen.value) }

  // No job is left with more pieces that have no board, unless the joiner accepted that very cost.
  claim if succeeds { costs.is_taken_knowingly(old db, db, accepted) }

  // A question saves nothing, is true of this cut, and isn't one that they've just answered.
  claim if succeeds and result is some(asked) { identical(db, old db) and asked.cost != accepted }
  claim if succeeds and result is some(asked) {
    any unsaved: Ticket {
      unsaved.cut == seen.value and costs.is_accurate(asked, old db, (old tx).user_id, unsaved)
    }
  }

  // Nobody else could confirm a cut of that board.
  claim if succeeds {
    every held in tickets.cuts_at_saw(old db) { held.board != seen.value.board }
  }

  // A joiner who has no board at the saw can take any cut from a plan, unless it waits. Any other
  // call is refused, with no question.
  spec is_free = (old db).tickets.row((old tx).user_id) is none
  spec is_ready = (old db).boards.row(seen.value.board)?.remainder == seen.value.board_length
  claim if planning.layout_of(old db, seen.value.job) returns layout {
    succeeds == (is_free and is_ready and layout.cuts.has(seen.value))
  }

  if db.tickets.get(tx.user_id) is some(held) {
    fail calls.invalid(
      "You have {timber.mark(held.cut.board)} at the saw. Confirm that cut or put it back first."
    )
  }

  mark = timber.mark(seen.value.board)
  layouts = planning.all_layouts(db)
  planned = planning.layout_in(layouts, seen.value.job).cuts
  if planned.has(seen.value) and planning.waits(db, seen.value) {
    fail calls.invalid("{mark} isn't {seen.value.board_length} mm yet. Another cut comes first.")
  }

  check_can_cut(db, seen.value)
  replanned = "The plan for {mark} has changed since it was shown. Look at it again."
  cut = planned.first_where(it => it.board == seen.value.board) else fail calls.invalid(replanned)
  seen.check_unchanged(cut, replanned)
  id = tx.new_id()
  ticket = Ticket { id, cut, taken_at: tx.now }
  if costs.question(db, layouts, tx.user_id, ticket, accepted) is some(asked) { return asked }
  db.tickets.put(tx.user_id, ticket)
  none
}

// The cut needn't be in the plan any more. If a better board has turned up since it was taken, the
// wood may be sawn already.
export mutation confirm(edit db: State, edit tx: Tx, ticket_id: Text) {
  // It's refused unless it names the joiner's ticket and that's confirmable, and for no other
  // reason.
  claim succeeds
    == ((old db).tickets.row((old tx).user_id) is some(held)
      and held.id == ticket_id
      and tickets.is_confirmable(old db, held.cut))

  // It does shorten the board, and the rules in rules.stet then require all of the ticket's pieces.
  claim if succeeds and (old db).tickets.row((old tx).user_id) is some(held) {
    db.boards.row(held.cut.board)?.remainder == held.cut.leftover
  }

  // Anyone else who was told to go ahead still is. So however many cuts are confirmed before
  // theirs, and in whatever order, theirs isn't refused.
  claim if succeeds {
    every other: Text {
      if other != (old tx).user_id
          and (old db).tickets.row(other) is some(theirs)
          and clashes.is_clear_to_saw(old db, other, theirs.cut) {
        db.tickets.row(other) == theirs and clashes.is_clear_to_saw(db, other, theirs.cut)
      }
    }
  }

  ticket = access.ticket(db, tx, tx.user_id, ticket_id)
  check_can_cut(db, ticket.cut)
  pieces.record_cut(edit db, edit tx, ticket)
  db.tickets.remove(tx.user_id)
  prove every other: Text {
    every cut: Cut {
      if other != tx.user_id and clashes.is_clear_to_saw(old db, other, cut) {
        clashes.is_clear_to_saw(db, other, cut)
      }
    }
  } by {
    clashes.stays_clear(old db, db, tx.user_id, ticket, other, cut)
  }
}

// Gives up a ticket with nothing cut. A foreman can do that for someone who has gone home.
export mutation put_back(edit db: State, edit tx: Tx, joiner_id: Text?, ticket_id: Text) {
  holder = joiner_id else tx.user_id
  _ = access.ticket(db, tx, holder, ticket_id)
  db.tickets.remove(holder)
}

fn check_can_cut(db: State, cut: Cut) {
  if tickets.objection(db, cut) is some(reason) { fail calls.invalid(reason) }
}
