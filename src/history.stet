// The cuts that have been made, and undoing one that was confirmed by mistake.
import calls
import server/backend { Now, Tx, User }
import ../share/cuts { CutPiece }
import ./access
import ./account
import ./interruptions
import ./pieces
import ./state { Piece, State }

// What someone is told before they undo a cut.
pub data Undoing { reserves_again: Bool, stays_scrap: Bool }

fn Undoing.new(db: State, piece: Piece) -> Undoing {
  board = access.board(db, piece.board)
  Undoing {
    reserves_again: pieces.reserves_again(piece, board),
    stays_scrap: board.is_scrapped_by_foreman,
  }
}

pub data MadeCut {
  key id: Text,
  board: Int,
  job: Int,
  job_name: Text,
  joiner: Text,
  at: Moment,
  undoing: Undoing,
  pieces: List<CutPiece> = [],
}

// Both of these give the oldest cut first.
export query of_board(_: User, db: State, number: Int) -> List<MadeCut> {
  _ = access.board(db, number)
  as_cuts(db, db.pieces.all_with_key(it => it.board, number).values())
}

export query of_job(_: User, db: State, number: Int) -> List<MadeCut> {
  _ = access.job(db, number)
  as_cuts(db, db.pieces.all_with_key(it => it.job, number).values())
}

fn as_cuts(db: State, sawn: [Piece]) -> List<MadeCut> {
  var by_id = Map<Text, MadeCut>()
  for piece in sawn {
    Piece { board, job, part_id, length, kerf, cut_id, joiner_id, cut_at, .. } = piece
    part = access.part(db, part_id)
    edit cut = by_id.get_or_insert(cut_id, MadeCut {
      id: cut_id,
      board,
      job,
      job_name: access.job(db, job).name,
      joiner: account.name_of(db, joiner_id),
      at: cut_at,
      undoing: Undoing(db, piece),
    })

    cut.pieces.push(CutPiece { part_id, name: part.name, is_seat: part.is_seat, length, kerf })
  }

  by_id.values()
}

// The id of the cut that this user is offered Undo for, if any. `undo` may still refuse it.
export query cut_to_undo(user: User, db: State, now: Now, board: Int) -> Text? {
  latest = try db.pieces.all_with_key(it => it.board, board).values().last()
  if access.is_offered_undo(db, user, now, latest) { latest.cut_id } else { none }
}

// `told` is what the question before it said. `accepted` lets a foreman stop a cut at the saw, and
// does nothing for a joiner.
export mutation undo(
  edit db: State,
  edit tx: Tx,
  board: Int,
  cut_id: Text,
  told: Undoing? = none,
  accepted: Text? = none,
) {
  claim if succeeds { interruptions.is_made_knowingly(old db, db, accepted) }

  // It takes no board to the saw, and puts none back.
  claim identical(db.tickets, (old db).tickets)

  // A joiner only undoes a cut of an open job. rules.stet has whose cut, and for how long.
  claim if succeeds and not access.is_by_foreman(old tx) {
    every id: Text {
      if (old db).pieces.row(id) is some(piece) and db.pieces.row(id) is none {
        (old db).jobs.row(piece.job)?.is_closed == false
      }
    }
  }

  if access.is_by_foreman(tx) {
    undo_as_foreman(edit db, board, cut_id, told, accepted)
  } else {
    undo_as_joiner(edit db, tx, board, cut_id, told)
  }
}

// Whom an undo stops at the saw is judged from the rows as it leaves them. So both of these change
// the rows first, and may still refuse. A mutation that fails saves nothing.
fn undo_as_foreman(edit db: State, board: Int, cut_id: Str, told: Undoing?, accepted: Text?) {
  before = copy db
  sawn = latest_cut(db, board, cut_id, advice: "Undo the later cut first.")
  pieces.undo_cut(edit db, sawn)
  check_as_told(before, sawn, told, advice: "Press Undo again.")
  interruptions.check(before, db, accepted)
}

fn undo_as_joiner(edit db: State, tx: Tx, board: Int, cut_id: Str, told: Undoing?) {
  before = copy db
  sawn = latest_cut(db, board, cut_id, advice: "The later cut has to be undone first.")
  pieces.undo_cut(edit db, sawn)
  access.check_joiner_undo(before, db, tx, sawn)
  check_as_told(before, sawn, told, advice: "Press Undo again, or ask a foreman.")
}

// Returns the cut's pieces, with their ids. Only a board's latest cut can be undone, since each
// later one was planned from what it left.
fn latest_cut(db: State, board: Int, cut_id: Str, advice: Str) -> List<(Text, Piece)> {
  from_board = db.pieces.all_with_key(it => it.board, board).to_list()
  sawn = from_board.filter(((_, piece)) => piece.cut_id == cut_id)
  if sawn.is_empty() { fail calls.invalid("That cut has been undone already.") }
  if from_board.last()?.1.cut_id != cut_id {
    fail calls.invalid("That board has been cut again since. {advice}")
  }

  sawn
}

fn check_as_told(db: State, sawn: [(Text, Piece)], told: Undoing?, advice: Str) {
  (_, piece) = sawn.last() else panic("a cut has pieces")
  if told is some(promised) and promised != Undoing(db, piece) {
    fail calls.invalid("That board has changed since you were asked. {advice}")
  }
}
