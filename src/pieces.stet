// Saves what comes off a board, and undoes that. Each piece changes three rows, which have to stay
// in step: its own, its board's remainder, and its part's count.
import server/backend { Tx }
import ../share/cuts { Cut, CutPiece }
import ./state { Board, Part, Piece, State, Ticket }
import ./tickets

pub fn record_cut(edit db: State, edit tx: Tx, ticket: Ticket) {
  proved require tickets.is_confirmable(db, ticket.cut)
  claim is_recorded(old db, db, ticket.cut)

  for done, piece in ticket.cut.pieces {
    invariant has_counted(old db, db, ticket.cut.pieces[..done])
    invariant has_shortened(old db, db, ticket.cut.board, ticket.cut.pieces[..done])
    invariant every id: Text {
      identical(db.pieces.row(id), (old db).pieces.row(id))
        or ((old db).pieces.row(id) is none
          and db.pieces.row(id) is some(saved)
          and ticket.shows(saved)
          and (old db).boards.row(saved.board)?.is_reserved == saved.was_reserved)
    }

    invariant every shown: CutPiece {
      state.count_added(old db, db, shown)
        == ticket.cut.pieces[..done].count(other => state.is_alike(other, shown))
    }

    saw_off(edit db, edit tx, ticket, piece)
  }

  board = db.boards.get(ticket.cut.board) else panic("a confirmable ticket has a board")
  if not ticket.cut.keeps_leftover {
    db.boards.put(ticket.cut.board, Board { ..board, is_on_rack: false })
  }
}

fn saw_off(edit db: State, edit tx: Tx, ticket: Ticket, planned: CutPiece) {
  // The job still needs this piece, and the board has room for it.
  proved require db.parts.row(planned.part_id) is some(needed)
    and needed.cut_count < needed.quantity
  proved require db.boards.row(ticket.cut.board) is some(sawn)
    and sawn.remainder >= planned.length + planned.kerf

  CutPiece { part_id, length, kerf, .. } = planned
  number = ticket.cut.board
  board = db.boards.get(number) else panic("a confirmable ticket has a board")
  part = db.parts.get(part_id) else panic("a confirmable ticket has its parts")
  id = tx.new_id()
  db.pieces.insert(id, Piece {
    board: number,
    job: part.job,
    part_id,
    length,
    kerf,
    cut_id: ticket.id,
    joiner_id: tx.user_id,
    cut_at: tx.now,
    was_reserved: board.is_reserved,
  })

  db.boards.put(number, Board { ..board, remainder: board.remainder - length - kerf })
  db.parts.put(part_id, Part { ..part, cut_count: part.cut_count + 1 })
}

// Takes a cut off the record. `sawn` has its pieces, with their ids.
pub fn undo_cut(edit db: State, sawn: [(Text, Piece)]) {
  proved require every (id, piece) in sawn { db.pieces.row(id) == piece }

  for (id, _) in sawn {
    invariant keeps_reserves(old db, db) and keeps_scrap(old db, db)
    invariant removes_only(old db, db, sawn) and only_lengthens(old db, db, sawn)

    restore(edit db, id)
  }
}

// Whether undoing this piece's cut would reserve its board, which has been released since.
pub fn reserves_again(piece: Piece, board: Board) -> Bool {
  piece.was_reserved and not board.is_reserved
}

// Gives a piece back to its board and to its job's list. What a foreman has scrapped stays scrap,
// since they may have listed that timber again.
fn restore(edit db: State, id: Str) {
  piece = db.pieces.get(id) else panic("the caller has just found it")
  board = db.boards.get(piece.board) else panic("a board that has been cut is never removed")
  part = db.parts.get(piece.part_id) else panic("a part that has been cut is never removed")
  if board.is_on_rack and board.is_scrapped_by_foreman { panic("putting it back clears that") }
  remainder = board.remainder + piece.length + piece.kerf
  is_reserved = board.is_reserved or piece.was_reserved
  is_on_rack = not board.is_scrapped_by_foreman
  db.pieces.remove(id)
  db.boards.put(piece.board, Board { ..board, remainder, is_reserved, is_on_rack })
  db.parts.put(piece.part_id, Part { ..part, cut_count: part.cut_count - 1 })
}

// ## What the claims mean

// The cut's pieces count toward their job, and its board is down to the leftover or is scrap.
pub spec fn is_recorded(before: State, after: State, cut: Cut) -> Bool {
  has_counted(before, after, cut.pieces)
    and identical(after.jobs, before.jobs)
    and before.boards.row(cut.board) is some(was)
    and after.boards.row(cut.board) is some(now)
    and (now.stock, now.is_reserved) == (was.stock, was.is_reserved)
    and (now.remainder, now.is_on_rack) == (cut.leftover, cut.keeps_leftover)
    and every other: Int {
      other == cut.board or identical(after.boards.row(other), before.boards.row(other))
    }
}

spec fn has_counted(before: State, after: State, sawn: [CutPiece]) -> Bool {
  every id: Text {
    match (before.parts.row(id), after.parts.row(id)) {
      (some(was), some(now)) => now == Part { ..was, cut_count: now.cut_count }
        and now.cut_count == was.cut_count + sawn.count(piece => piece.part_id == id)
      (was, now) => was is none and now is none
    }
  }
}

spec fn has_shortened(before: State, after: State, number: Int, sawn: [CutPiece]) -> Bool {
  before.boards.row(number) is some(was)
    and after.boards.row(number) is some(now)
    and now == Board { ..was, remainder: now.remainder }
    and now.remainder == was.remainder - sawn.sum(piece => piece.length + piece.kerf)
    and every other: Int {
      other == number or identical(after.boards.row(other), before.boards.row(other))
    }
}

spec fn removes_only(before: State, after: State, sawn: [(Text, Piece)]) -> Bool {
  every id: Text {
    identical(after.pieces.row(id), before.pieces.row(id))
      or (before.pieces.row(id) is some(piece) and sawn.has((id, piece)))
  }
}

// A board that has changed is longer. It hasn't left the rack, and has only become reserved if one
// of these pieces says that it was.
spec fn only_lengthens(before: State, after: State, sawn: [(Text, Piece)]) -> Bool {
  every number: Int {
    identical(after.boards.row(number), before.boards.row(number))
      or (before.boards.row(number) is some(was)
        and after.boards.row(number) is some(now)
        and (now.stock, now.length, now.place) == (was.stock, was.length, was.place)
        and now.remainder > was.remainder
        and (now.is_on_rack or not was.is_on_rack)
        and (now.is_reserved == was.is_reserved
          or any (_, piece) in sawn { piece.board == number and piece.was_reserved }))
  }
}

// No board has been released, and each piece that has gone from a reserved one has left it so.
spec fn keeps_reserves(before: State, after: State) -> Bool {
  every number: Int {
    if before.boards.row(number)?.is_reserved == true {
      after.boards.row(number)?.is_reserved == true
    }
  }
    and every id: Text {
      identical(after.pieces.row(id), before.pieces.row(id))
        or (after.pieces.row(id) is none
          and before.pieces.row(id) is some(piece)
          and (not piece.was_reserved or after.boards.row(piece.board)?.is_reserved == true))
    }
}

// What a foreman had scrapped still says so, and is off the rack if a piece has gone from it.
spec fn keeps_scrap(before: State, after: State) -> Bool {
  every number: Int {
    after.boards.row(number)?.is_scrapped_by_foreman
      == before.boards.row(number)?.is_scrapped_by_foreman
  }
    and every id: Text {
      if before.pieces.row(id) is some(piece) and after.pieces.row(id) is none {
        after.boards.row(piece.board) is some(board)
          and board.is_on_rack != board.is_scrapped_by_foreman
      }
    }
}
