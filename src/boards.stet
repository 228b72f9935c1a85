// One board, and what a foreman can do to it. Each decision takes the board as they saw it, and is
// refused if it has changed since.
import calls { Edit, Seen }
import server/backend { Staff, User }
import ../share/timber { Length, Stock }
import ./access
import ./interruptions
import ./rack { RackBoard }
import ./state { Board, Place, State }
import ./woods

// What the foreman typed when they listed the board.
pub data Listing { stock: Stock, length: Length, place: Place }

pub data BoardRecord { board: RackBoard, listing: Listing }

fn Listing.new(board: Board) -> Listing {
  Listing { stock: board.stock, length: board.length, place: board.place }
}

export query one(_: User, db: State, number: Int) -> BoardRecord {
  board = access.board(db, number)
  BoardRecord { board: RackBoard(number, board), listing: Listing(board) }
}

export mutation set_reserved(
  _: Staff,
  edit db: State,
  seen: Seen<RackBoard>,
  is_reserved: Bool,
  accepted: Text? = none,
) {
  claim if succeeds { interruptions.is_made_knowingly(old db, db, accepted) }

  before = copy db
  board = as_seen(db, seen)
  db.boards.put(seen.value.number, Board { ..board, is_reserved })
  interruptions.check(before, db, accepted)
}

// Scraps a board that's no good, or brings one back.
export mutation set_on_rack(
  _: Staff,
  edit db: State,
  seen: Seen<RackBoard>,
  is_on_rack: Bool,
  accepted: Text? = none,
) {
  claim if succeeds { interruptions.is_made_knowingly(old db, db, accepted) }

  before = copy db
  board = as_seen(db, seen)
  if is_on_rack and board.remainder == 0 {
    fail calls.invalid("There's nothing left of that board.")
  }

  db.boards.put(seen.value.number, Board {
    ..board,
    is_on_rack,
    is_scrapped_by_foreman: not is_on_rack,
  })

  interruptions.check(before, db, accepted)
}

export mutation correct(
  _: Staff,
  edit db: State,
  number: Int,
  change: Edit<Listing>,
  accepted: Text? = none,
) -> Listing {
  claim if succeeds { interruptions.is_made_knowingly(old db, db, accepted) }

  before = copy db
  board = access.board(db, number)
  Listing { stock, length, place } = change.over(Listing(board))
  var corrected = Board { ..board, place }
  if board.is_whole() {
    corrected = Board { ..corrected, stock: woods.as_known(db, stock), length, remainder: length }
  } else if stock != board.stock or length != board.length {
    fail calls.invalid("That board has been cut, so only where it's kept can be changed.")
  }

  db.boards.put(number, corrected)
  interruptions.check(before, db, accepted)
  Listing(corrected)
}

// For a board that was listed by mistake.
export mutation remove(_: Staff, edit db: State, seen: Seen<RackBoard>, accepted: Text? = none) {
  claim if succeeds { interruptions.is_made_knowingly(old db, db, accepted) }

  before = copy db
  if not as_seen(db, seen).is_whole() {
    fail calls.invalid("That board has been cut, so it stays on record. You can scrap it.")
  }

  db.boards.remove(seen.value.number)
  interruptions.check(before, db, accepted)
}

fn as_seen(db: State, seen: Seen<RackBoard>) -> Board {
  number = seen.value.number
  board = access.board(db, number)
  seen.check_unchanged(RackBoard(number, board))
  board
}
