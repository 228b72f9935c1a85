// Who may do what. It's one workshop, so everyone who can sign in may read every row. An export
// that takes `Staff` is for foremen, and any other test of who the user is belongs in this file.
import calls
import server/backend { Tx, User }
import ../share/cuts
import ../share/names { isolated }
import ../share/timber
import ./interruptions
import ./pieces
import ./roles
import ./state { Board, Job, Part, Piece, State, Ticket }

pub fn is_foreman(user: User) -> Bool { roles.with_rank(user.role) is :foreman }

pub fn is_by_foreman(tx: Tx) -> Bool { roles.with_rank(tx.role) is :foreman }

pub fn board(db: State, number: Int) -> Board {
  db.boards.get(number) else fail calls.not_found("There's no board {timber.mark(number)}.")
}

pub fn job(db: State, number: Int) -> Job {
  db.jobs.get(number) else fail calls.not_found("There's no such job. It may have been deleted.")
}

pub fn open_job(db: State, number: Int) -> Job {
  found = job(db, number)
  if found.is_closed {
    fail calls.invalid("{isolated(found.name)} has been closed.")
  }

  found
}

pub fn part(db: State, id: Str) -> Part {
  db.parts.get(id) else fail calls.not_found("That piece has been taken off the job.")
}

// The id keeps a screen that's out of date from acting on the joiner's next ticket.
pub fn ticket(db: State, tx: Tx, joiner_id: Str, id: Str) -> Ticket {
  if joiner_id != tx.user_id and not is_by_foreman(tx) {
    fail calls.forbidden("Only the foreman can put back someone else's board.")
  }

  if db.tickets.get(joiner_id) is some(held) and held.id == id { return held }
  fail calls.not_found("That board is no longer at the saw. It has been cut or put back.")
}

// ## Undoing a cut
// A foreman may undo any board's latest cut. A joiner is offered that if it's their own, it's less
// than 30 minutes old, and its job is open. They're still refused if the undo would stop a cut at
// the saw, or reserve the board again.

pub fn is_offered_undo(db: State, user: User, now: Moment, latest: Piece) -> Bool {
  is_foreman(user) or why_not_offered(db, user.id, now, latest) is none
}

// Refuses a joiner's undo of the pieces in `sawn`, which have gone from `after`.
pub fn check_joiner_undo(before: State, after: State, tx: Tx, sawn: [(Text, Piece)]) {
  claim if succeeds {
    every (_, piece) in sawn {
      piece.joiner_id == tx.user_id
        and piece.cut_at <= tx.now
        and tx.now - piece.cut_at < 30m
        and before.jobs.row(piece.job)?.is_closed == false
        and (not piece.was_reserved or before.boards.row(piece.board)?.is_reserved == true)
    }
  }

  claim if succeeds { interruptions.stay_confirmable(before, after) }

  for (_, piece) in sawn {
    if why_not_offered(before, tx.user_id, tx.now, piece) is some(reason) {
      fail needs_foreman(reason)
    }
  }

  if interruptions.objection(before, after) is some(reason) { fail needs_foreman(reason) }

  // Only a foreman can reserve a board, and no undo frees timber that was reserved when it was cut.
  for (_, piece) in sawn {
    if pieces.reserves_again(piece, board(before, piece.board)) {
      fail needs_foreman(
        "{timber.mark(piece.board)} has been released since this cut, and would be reserved for seats again."
      )
    }
  }
}

// A cut is only dated ahead of `now` if the clock has been set back, so its age is unknown.
fn why_not_offered(db: State, joiner_id: Str, now: Moment, piece: Piece) -> Text? {
  if piece.joiner_id != joiner_id {
    return "You can only undo a cut that you confirmed yourself."
  }

  if now < piece.cut_at or now - piece.cut_at >= cuts.undo_time {
    return "You can only undo a cut in the {cuts.undo_minutes} minutes after you confirm it."
  }

  its_job = db.jobs.get(piece.job) else return "The job has been deleted."
  if its_job.is_closed { "{isolated(its_job.name)} has been closed." } else { none }
}

fn needs_foreman(reason: Str) -> calls.CallError {
  calls.forbidden("{reason} Ask a foreman to undo it.")
}
