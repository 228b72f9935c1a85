// Saves what comes off a board. Each piece changes three rows, which have to stay in step: its own,
// its board's remainder, and its part's count.
import server/backend { Tx }
import ../share/cuts { CutPiece }
import ./state { Board, Part, Piece, State, Ticket }

// The caller has checked that there's no objection to the ticket.
pub fn record_cut(edit db: State, edit tx: Tx, ticket: Ticket) {
  for piece in ticket.cut.pieces { saw_off(edit db, edit tx, ticket, piece) }
  board = db.boards.get(ticket.cut.board) else panic("a ticket that holds has a board")
  if not ticket.cut.keeps_leftover {
    db.boards.put(ticket.cut.board, Board { ..board, is_on_rack: false })
  }
}

fn saw_off(edit db: State, edit tx: Tx, ticket: Ticket, planned: CutPiece) {
  CutPiece { part_id, length, kerf, .. } = planned
  number = ticket.cut.board
  board = db.boards.get(number) else panic("a ticket that holds has a board")
  part = db.parts.get(part_id) else panic("a ticket that holds has its parts")
  id = tx.new_id()
  db.pieces.insert(id, Piece {
    board: number,
    job: part.job,
    part_id,
    length,
    kerf,
    cut_id: ticket.id,
    joiner_id: tx.user_id,
    cut_at: tx.now,
  })

  db.boards.put(number, Board { ..board, remainder: board.remainder - length - kerf })
  db.parts.put(part_id, Part { ..part, cut_count: part.cut_count + 1 })
}

// Gives a piece back to its board, which goes back on the rack, and to its job's list.
pub fn restore(edit db: State, id: Str) {
  piece = db.pieces.get(id) else panic("the caller has just found it")
  board = db.boards.get(piece.board) else panic("a board that has been cut is never removed")
  part = db.parts.get(piece.part_id) else panic("a part that has been cut is never removed")
  remainder = board.remainder + piece.length + piece.kerf
  db.pieces.remove(id)
  db.boards.put(piece.board, Board { ..board, remainder, is_on_rack: true })
  db.parts.put(piece.part_id, Part { ..part, cut_count: part.cut_count - 1 })
}
