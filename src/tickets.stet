// A ticket is a cut from a plan that a joiner has taken to the saw. It's saved, so that the marks
// don't move while they work. It's *confirmable* while its board and its job still allow it, and
// otherwise it's refused. Plans count on the confirmable ones, and ignore the rest.
import ../share/cuts { Cut, CutPiece }
import ../share/names { isolated }
import ../share/timber
import ./account
import ./state { Board, State, Ticket }

// Returns why this cut would be refused, or none if it's confirmable.
pub fn objection(db: State, cut: Cut) -> Text? {
  claim (result is none) == is_confirmable(db, cut)

  // No cut goes ahead on a board that isn't on the rack just as the joiner saw it.
  claim if result is none {
    db.boards.row(cut.board) is some(found)
      and found.is_on_rack
      and found.remainder == cut.board_length
      and found.stock == cut.stock
  }

  // No plan has such a cut, but confirming one could scrap a whole board.
  if cut.pieces.is_empty() { return "That cut has no pieces." }
  mark = timber.mark(cut.board)
  board = db.boards.get(cut.board) else return "{mark} has been removed from the list."
  if board_objection(db, board, cut) is some(reason) { return reason }
  job_objection(db, board, cut)
}

// Whether this cut is confirmable, or is refused only because its board is still too long.
pub fn could_be_confirmable(db: State, cut: Cut) -> Bool {
  claim result == is_confirmable_in_time(db, cut)

  db.boards.get(cut.board) is some(board)
    and board.is_on_rack
    and board.stock == cut.stock
    and board.remainder >= cut.board_length
    and not cut.pieces.is_empty()
    and job_objection(db, board, cut) is none
}

fn job_objection(db: State, board: Board, cut: Cut) -> Text? {
  job = db.jobs.get(cut.job) else return "The job has been deleted."
  if job.is_closed { return "{isolated(job.name)} has been closed." }
  for piece in cut.pieces {
    if piece_objection(db, board, cut, piece) is some(reason) { return reason }
  }

  none
}

fn board_objection(db: State, board: Board, cut: Cut) -> Text? {
  mark = timber.mark(cut.board)
  if board.remainder < cut.board_length and not board.is_whole() {
    return "{isolated(last_joiner(db, cut.board))} has shortened {mark} to {board.remainder} mm since this plan was shown."
  }

  // A correction or anyone's undo can do this, and nothing records which.
  if board.remainder != cut.board_length or board.stock != cut.stock {
    return "{mark} is now {board.remainder} mm of {board.stock.label()}, which isn't what this cut was planned for."
  }

  if not board.is_on_rack { return "{mark} has been scrapped." }
  none
}

fn last_joiner(db: State, board: Int) -> Text {
  latest = db.pieces.all_with_key(it => it.board, board).values().last() else return "Someone"
  account.name_of(db, latest.joiner_id)
}

fn piece_objection(db: State, board: Board, cut: Cut, piece: CutPiece) -> Text? {
  part =
    db.parts.get(piece.part_id) else return "{isolated(piece.name)} has been taken off the job."
  if part.job != cut.job { return "{isolated(part.name)} is for another job." }
  if part.length != piece.length or part.stock != board.stock {
    return "The foreman has changed {isolated(part.name)} to {part.length} mm of {part.stock.label()}."
  }

  if board.is_reserved and not part.is_seat {
    return "{timber.mark(cut.board)} is reserved for seats, and {isolated(part.name)} isn't one. Only the foreman can release it."
  }

  if cut.pieces.count(other => other.part_id == piece.part_id) > part.quantity - part.cut_count {
    return "The job no longer needs that many of {isolated(part.name)}."
  }

  none
}

// ## What's at the saw

// The confirmable tickets, each with its joiner's id.
pub fn confirmable(db: State) -> List<(Text, Ticket)> {
  claim result == db.tickets.entries().filter(((_, it)) => is_confirmable(db, it.cut))

  db.tickets.all().to_list().filter(((_, it)) => objection(db, it.cut) is none)
}

pub fn cuts_at_saw(db: State) -> List<Cut> {
  claim result == confirmable_cuts(db)
  claim every cut in result { is_confirmable(db, cut) and cut.leftover < cut.board_length }

  confirmable(db).map(((_, it)) => it.cut)
}

// ## What the claims mean

pub spec fn confirmable_cuts(db: State) -> [Cut] {
  db.tickets.entries().filter(((_, it)) => is_confirmable(db, it.cut)).map(((_, it)) => it.cut)
}

// The board is on the rack as the cut shows it, and an open job needs all of the pieces.
pub spec fn is_confirmable(db: State, cut: Cut) -> Bool {
  db.boards.row(cut.board) is some(board)
    and board.remainder == cut.board_length
    and suits_board(db, board, cut)
}

// The cut is confirmable, or would be if its board were shortened to the length that it shows.
pub spec fn is_confirmable_in_time(db: State, cut: Cut) -> Bool {
  db.boards.row(cut.board) is some(board)
    and board.remainder >= cut.board_length
    and suits_board(db, board, cut)
}

// All that a cut needs, apart from its board's length.
pub spec fn suits_board(db: State, board: Board, cut: Cut) -> Bool {
  board.is_on_rack
    and board.stock == cut.stock
    and db.jobs.row(cut.job)?.is_closed == false
    and not cut.pieces.is_empty()
    and every piece in cut.pieces { is_needed(db, board, cut, piece) }
}

spec fn is_needed(db: State, board: Board, cut: Cut, piece: CutPiece) -> Bool {
  db.parts.row(piece.part_id) is some(part)
    and part.job == cut.job
    and part.length == piece.length
    and part.stock == board.stock
    and (part.is_seat or not board.is_reserved)
    and part.cut_count + cut.pieces.count(other => other.part_id == piece.part_id) <= part.quantity
}
