// Saves what comes off a board. Each piece changes three rows, which have to stay in step: its own,
// its board's remainder, and its part's count.
import server/backend { Tx }
import ../share/cuts { Cut, CutPiece }
import ./state { Board, Part, Piece, State, Ticket }
import ./tickets

pub fn record_cut(edit db: State, edit tx: Tx, ticket: Ticket) {
  proved require tickets.is_confirmable(db, ticket.cut)
  claim is_recorded(old db, db, ticket.cut)

  for done, piece in ticket.cut.pieces {
    invariant has_counted(old db, db, ticket.cut.pieces[..done])
    invariant has_shortened(old db, db, ticket.cut.board, ticket.cut.pieces[..done])
    invariant every id: Text {
      identical(db.pieces.row(id), (old db).pieces.row(id))
        or ((old db).pieces.row(id) is none
          and db.pieces.row(id) is some(saved)
          and ticket.shows(saved)
          and (old db).boards.row(saved.board)?.is_reserved == saved.was_reserved)
    }

    invariant every shown: CutPiece {
      state.count_added(old db, db, shown)
        == ticket.cut.pieces[..done].count(other => state.is_alike(other, shown))
    }

    saw_off(edit db, edit tx, ticket, piece)
  }

  board = db.boards.get(ticket.cut.board) else panic("a confirmable ticket has a board")
  if not ticket.cut.keeps_leftover {
    db.boards.put(ticket.cut.board, Board { ..board, is_on_rack: false })
  }
}

fn saw_off(edit db: State, edit tx: Tx, ticket: Ticket, planned: CutPiece) {
  // The job still needs this piece, and the board has room for it.
  proved require db.parts.row(planned.part_id) is some(needed)
    and needed.cut_count < needed.quantity
  proved require db.boards.row(ticket.cut.board) is some(sawn)
    and sawn.remainder >= planned.length + planned.kerf

  CutPiece { part_id, length, kerf, .. } = planned
  number = ticket.cut.board
  board = db.boards.get(number) else panic("a confirmable ticket has a board")
  part = db.parts.get(part_id) else panic("a confirmable ticket has its parts")
  id = tx.new_id()
  db.pieces.insert(id, Piece {
    board: number,
    job: part.job,
    part_id,
    length,
    kerf,
    cut_id: ticket.id,
    joiner_id: tx.user_id,
    cut_at: tx.now,
    was_reserved: board.is_reserved,
  })

  db.boards.put(number, Board { ..board, remainder: board.remainder - length - kerf })
  db.parts.put(part_id, Part { ..part, cut_count: part.cut_count + 1 })
}

// Gives a piece back to its board and to its job's list. What a foreman has scrapped stays scrap,
// since they may have listed that timber again.
pub fn restore(edit db: State, id: Str) {
  piece = db.pieces.get(id) else panic("the caller has just found it")
  board = db.boards.get(piece.board) else panic("a board that has been cut is never removed")
  part = db.parts.get(piece.part_id) else panic("a part that has been cut is never removed")
  if board.is_on_rack and board.is_scrapped_by_foreman { panic("putting it back clears that") }
  remainder = board.remainder + piece.length + piece.kerf
  is_reserved = board.is_reserved or piece.was_reserved
  is_on_rack = not board.is_scrapped_by_foreman
  db.pieces.remove(id)
  db.boards.put(piece.board, Board { ..board, remainder, is_reserved, is_on_rack })
  db.parts.put(piece.part_id, Part { ..part, cut_count: part.cut_count - 1 })
}

// ## What the claims mean

// The cut's pieces count toward their job, and its board is down to the leftover or is scrap.
pub spec fn is_recorded(before: State, after: State, cut: Cut) -> Bool {
  has_counted(before, after, cut.pieces)
    and identical(after.jobs, before.jobs)
    and before.boards.row(cut.board) is some(was)
    and after.boards.row(cut.board) is some(now)
    and (now.stock, now.is_reserved) == (was.stock, was.is_reserved)
    and (now.remainder, now.is_on_rack) == (cut.leftover, cut.keeps_leftover)
    and every other: Int {
      other == cut.board or identical(after.boards.row(other), before.boards.row(other))
    }
}

spec fn has_counted(before: State, after: State, sawn: [CutPiece]) -> Bool {
  every id: Text {
    match (before.parts.row(id), after.parts.row(id)) {
      (some(was), some(now)) => now == Part { ..was, cut_count: now.cut_count }
        and now.cut_count == was.cut_count + sawn.count(piece => piece.part_id == id)
      (was, now) => was is none and now is none
    }
  }
}

spec fn has_shortened(before: State, after: State, number: Int, sawn: [CutPiece]) -> Bool {
  before.boards.row(number) is some(was)
    and after.boards.row(number) is some(now)
    and now == Board { ..was, remainder: now.remainder }
    and now.remainder == was.remainder - sawn.sum(piece => piece.length + piece.kerf)
    and every other: Int {
      other == number or identical(after.boards.row(other), before.boards.row(other))
    }
}
