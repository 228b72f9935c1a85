// Who may do what. It's one workshop, so everyone who can sign in may read every row. An export
// that takes `Staff` is for foremen, and any other test of who the user is belongs in this file.
import calls
import server/backend { Tx, User }
import ../share/cuts
import ../share/names { isolated }
import ../share/timber
import ./roles
import ./state { Board, Job, Part, Piece, State, Ticket }

pub fn is_foreman(user: User) -> Bool { roles.with_rank(user.role) is :foreman }

pub fn is_by_foreman(tx: Tx) -> Bool { roles.with_rank(tx.role) is :foreman }

pub fn board(db: State, number: Int) -> Board {
  db.boards.get(number) else fail calls.not_found("There's no board {timber.mark(number)}.")
}

pub fn job(db: State, number: Int) -> Job {
  db.jobs.get(number) else fail calls.not_found("There's no such job. It may have been deleted.")
}

pub fn open_job(db: State, number: Int) -> Job {
  found = job(db, number)
  if found.is_closed {
    fail calls.invalid("{isolated(found.name)} has been closed.")
  }

  found
}

pub fn part(db: State, id: Str) -> Part {
  db.parts.get(id) else fail calls.not_found("That piece has been taken off the job.")
}

// The id keeps a screen that's out of date from acting on the joiner's next ticket.
pub fn ticket(db: State, tx: Tx, joiner_id: Str, id: Str) -> Ticket {
  if joiner_id != tx.user_id and not is_by_foreman(tx) {
    fail calls.forbidden("Only the foreman can put back someone else's board.")
  }

  if db.tickets.get(joiner_id) is some(held) and held.id == id { return held }
  fail calls.not_found("That board is no longer at the saw. It has been cut or put back.")
}

// Returns why it takes a foreman to undo the cut that this piece came from, or none if this joiner
// may. A cut is only dated ahead of `now` if the clock has been set back, so its age is unknown.
pub fn undo_objection(db: State, joiner_id: Str, now: Moment, piece: Piece) -> Text? {
  if piece.joiner_id != joiner_id {
    return "You can only undo a cut that you confirmed yourself."
  }

  if now < piece.cut_at or now - piece.cut_at >= cuts.undo_time {
    return "You can only undo a cut in the {cuts.undo_minutes} minutes after you confirm it."
  }

  its_job = db.jobs.get(piece.job) else return "The job has been deleted."
  if its_job.is_closed { "{isolated(its_job.name)} has been closed." } else { none }
}
