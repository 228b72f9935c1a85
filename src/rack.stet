// The boards: listing them, and looking along the rack.
import calls
import server/backend { Staff, User }
import ../share/tally
import ../share/timber { Stock }
import ./state { Board, Place, State }
import ./woods

// A board as the page shows it. `length` is what's left of it.
pub data RackBoard {
  key number: Int,
  stock: Stock,
  length: Int,
  place: Text,
  is_reserved: Bool,
  is_on_rack: Bool,
}

pub fn RackBoard.new(number: Int, board: Board) -> RackBoard {
  RackBoard {
    number,
    stock: board.stock,
    length: board.remainder,
    place: board.place,
    is_reserved: board.is_reserved,
    is_on_rack: board.is_on_rack,
  }
}

export query boards(_: User, db: State, is_on_rack: Bool = true) -> List<RackBoard> {
  db.boards.all()
    .map(row => RackBoard(row.key(), row.value()))
    .filter(it => it.is_on_rack == is_on_rack)
}

// The reserved leftovers that are shorter than any seat of their stock that a job has asked for.
// They're only any use once they're released.
export query idle_reserves(_: Staff, db: State) -> List<RackBoard> {
  seats = db.parts.all().values().filter(part => part.is_seat)
  var idle = List<RackBoard>()
  for row in db.boards.all() {
    board = row.value()
    if not board.is_reserved or not board.is_on_rack or board.is_whole() { continue }
    fits_a_seat = seats.any(seat => seat.stock == board.stock and seat.length <= board.remainder)
    if not fits_a_seat { idle.push(RackBoard(row.key(), board)) }
  }

  idle
}

// Each stock that has been listed, for the forms to offer.
export query stocks(_: User, db: State) -> List<Stock> {
  var found = Set<Stock>()
  for row in db.boards.all() { found.add(row.value().stock) }
  found.into_list().sorted_by(stock => (Text(stock.wood), stock.thickness, stock.width))
}

// Boards of one stock. `lengths` is a tally, such as "4200, 3x2400".
pub data Delivery { stock: Stock, lengths: Text, place: Place, is_reserved: Bool }

// Returns the numbers to chalk on the boards.
export mutation add(_: Staff, edit db: State, delivery: Delivery) -> List<Int> {
  Delivery { lengths, place, is_reserved, .. } = delivery
  stock = woods.as_known(db, delivery.stock)
  tallied = tally.read(lengths) catch e { fail calls.invalid(e.reason, field: "lengths") }
  var numbers = List<Int>()
  for length in tallied {
    db.last_board_number += 1
    db.boards.insert(db.last_board_number, Board {
      stock,
      length,
      remainder: length,
      place,
      is_reserved,
    })

    numbers.push(db.last_board_number)
  }

  numbers
}
