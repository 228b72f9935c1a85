// The cuts that have been made, and undoing one that was confirmed by mistake.
import calls
import server/backend { Now, Tx, User }
import ../share/cuts { CutPiece }
import ../share/timber
import ./access
import ./account
import ./interruptions
import ./pieces
import ./state { Piece, State }

// What someone is told before they undo a cut.
pub data Undoing { reserves_again: Bool, stays_scrap: Bool }

fn Undoing.new(db: State, piece: Piece) -> Undoing {
  board = access.board(db, piece.board)
  Undoing {
    reserves_again: piece.was_reserved and not board.is_reserved,
    stays_scrap: board.is_scrapped_by_foreman,
  }
}

pub data MadeCut {
  key id: Text,
  board: Int,
  job: Int,
  job_name: Text,
  joiner: Text,
  at: Moment,
  undoing: Undoing,
  pieces: List<CutPiece> = [],
}

// Both of these give the oldest cut first.
export query of_board(_: User, db: State, number: Int) -> List<MadeCut> {
  _ = access.board(db, number)
  as_cuts(db, db.pieces.all_with_key(it => it.board, number).values())
}

export query of_job(_: User, db: State, number: Int) -> List<MadeCut> {
  _ = access.job(db, number)
  as_cuts(db, db.pieces.all_with_key(it => it.job, number).values())
}

fn as_cuts(db: State, sawn: [Piece]) -> List<MadeCut> {
  var by_id = Map<Text, MadeCut>()
  for piece in sawn {
    Piece { board, job, part_id, length, kerf, cut_id, joiner_id, cut_at, .. } = piece
    part = access.part(db, part_id)
    edit cut = by_id.get_or_insert(cut_id, MadeCut {
      id: cut_id,
      board,
      job,
      job_name: access.job(db, job).name,
      joiner: account.name_of(db, joiner_id),
      at: cut_at,
      undoing: Undoing(db, piece),
    })

    cut.pieces.push(CutPiece { part_id, name: part.name, is_seat: part.is_seat, length, kerf })
  }

  by_id.values()
}

// The id of the cut that this user is offered Undo for, if any. `undo` may still refuse it.
export query cut_to_undo(user: User, db: State, now: Now, board: Int) -> Text? {
  latest = try db.pieces.all_with_key(it => it.board, board).values().last()
  is_offered = access.is_foreman(user) or access.undo_objection(db, user.id, now, latest) is none
  if is_offered { latest.cut_id } else { none }
}

// Only a board's latest cut can be undone, since each later one was planned from what it left.
// `accepted` lets a foreman stop a cut at the saw, and does nothing for a joiner.
export mutation undo(
  edit db: State,
  edit tx: Tx,
  board: Int,
  cut_id: Text,
  told: Undoing? = none,
  accepted: Text? = none,
) {
  claim if succeeds { interruptions.is_made_knowingly(old db, db, accepted) }

  // It takes no board to the saw, and puts none back.
  claim identical(db.tickets, (old db).tickets)

  // A joiner only undoes a cut of an open job. rules.stet has whose cut, and for how long.
  claim if succeeds and not access.is_by_foreman(old tx) {
    every id: Text {
      if (old db).pieces.row(id) is some(piece) and db.pieces.row(id) is none {
        (old db).jobs.row(piece.job)?.is_closed == false
      }
    }
  }

  before = copy db
  is_foreman = access.is_by_foreman(tx)
  from_board = db.pieces.all_with_key(it => it.board, board).to_list()
  sawn = from_board.filter(((_, piece)) => piece.cut_id == cut_id)
  if sawn.is_empty() { fail calls.invalid("That cut has been undone already.") }
  (_, latest) = from_board.last() else panic("some of them are this cut's")
  if latest.cut_id != cut_id {
    next = if is_foreman {
      "Undo the later cut first."
    } else {
      "The later cut has to be undone first."
    }

    fail calls.invalid("That board has been cut again since. {next}")
  }

  for (id, _) in sawn {
    invariant keeps_reserves(old db, db) and keeps_scrap(old db, db)
    invariant removes_only(old db, db, sawn) and only_lengthens(old db, db, sawn)

    pieces.restore(edit db, id)
  }

  if not is_foreman and joiner_objection(before, db, tx, sawn) is some(reason) {
    fail calls.forbidden("{reason} Ask a foreman to undo it.")
  }

  if told is some(promised) and promised != Undoing(before, latest) {
    next = if is_foreman { "Press Undo again." } else { "Press Undo again, or ask a foreman." }
    fail calls.invalid("That board has changed since you were asked. {next}")
  }

  interruptions.check(before, db, accepted)
}

// Returns why it takes a foreman to undo these pieces, which have gone from `after`.
fn joiner_objection(before: State, after: State, tx: Tx, sawn: [(Text, Piece)]) -> Text? {
  claim if succeeds and result is none {
    every (_, piece) in sawn {
      piece.joiner_id == tx.user_id
        and piece.cut_at <= tx.now
        and tx.now - piece.cut_at < 30m
        and before.jobs.row(piece.job)?.is_closed == false
        and (not piece.was_reserved or before.boards.row(piece.board)?.is_reserved == true)
    }
  }

  claim if succeeds and result is none { interruptions.stay_confirmable(before, after) }

  for (_, piece) in sawn {
    if access.undo_objection(before, tx.user_id, tx.now, piece) is some(reason) { return reason }
  }

  if interruptions.objection(before, after) is some(reason) { return reason }

  // Only a foreman can reserve a board, and no undo frees timber that was reserved when it was cut.
  (_, reserved) = try sawn.first_where(((_, piece)) => Undoing(before, piece).reserves_again)
  "{timber.mark(reserved.board)} has been released since this cut, and would be reserved for seats again."
}

// ## What the claims mean

spec fn removes_only(before: State, after: State, sawn: [(Text, Piece)]) -> Bool {
  every id: Text {
    identical(after.pieces.row(id), before.pieces.row(id))
      or (before.pieces.row(id) is some(piece) and sawn.has((id, piece)))
  }
}

// A board that has changed is longer. It hasn't left the rack, and has only become reserved if one
// of these pieces says that it was.
spec fn only_lengthens(before: State, after: State, sawn: [(Text, Piece)]) -> Bool {
  every number: Int {
    identical(after.boards.row(number), before.boards.row(number))
      or (before.boards.row(number) is some(was)
        and after.boards.row(number) is some(now)
        and (now.stock, now.length, now.place) == (was.stock, was.length, was.place)
        and now.remainder > was.remainder
        and (now.is_on_rack or not was.is_on_rack)
        and (now.is_reserved == was.is_reserved
          or any (_, piece) in sawn { piece.board == number and piece.was_reserved }))
  }
}

// No board has been released, and each piece that has gone from a reserved one has left it so.
spec fn keeps_reserves(before: State, after: State) -> Bool {
  every number: Int {
    if before.boards.row(number)?.is_reserved == true {
      after.boards.row(number)?.is_reserved == true
    }
  }
    and every id: Text {
      identical(after.pieces.row(id), before.pieces.row(id))
        or (after.pieces.row(id) is none
          and before.pieces.row(id) is some(piece)
          and (not piece.was_reserved or after.boards.row(piece.board)?.is_reserved == true))
    }
}

// What a foreman had scrapped still says so, and is off the rack if a piece has gone from it.
spec fn keeps_scrap(before: State, after: State) -> Bool {
  every number: Int {
    after.boards.row(number)?.is_scrapped_by_foreman
      == before.boards.row(number)?.is_scrapped_by_foreman
  }
    and every id: Text {
      if before.pieces.row(id) is some(piece) and after.pieces.row(id) is none {
        after.boards.row(piece.board) is some(board)
          and board.is_on_rack != board.is_scrapped_by_foreman
      }
    }
}
