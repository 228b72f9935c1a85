// The boards: listing them, and looking along the rack.
import calls
import server/backend { Staff, User }
import ../share/tally
import ../share/timber { Stock }
import ./state { Board, Place, State }

// A board as the page shows it.
pub data RackBoard { key number: Int, stock: Stock, length: Int, place: Text, is_reserved: Bool }

fn shown(number: Int, board: Board) -> RackBoard {
  RackBoard {
    number,
    stock: board.stock,
    length: board.length,
    place: board.place,
    is_reserved: board.is_reserved,
  }
}

export query boards(_: User, db: State) -> List<RackBoard> {
  db.boards.all().map(row => shown(row.key(), row.value()))
}

// Lists a board for each length in the tally, and returns the numbers to chalk on them.
export mutation add(
  _: Staff,
  edit db: State,
  stock: Stock,
  lengths: Text,
  place: Place,
  is_reserved: Bool,
) -> List<Int> {
  delivery = tally.read(lengths) catch e { fail calls.invalid(e.reason, field: "lengths") }
  var numbers = List<Int>()
  for length in delivery {
    db.last_board_number += 1
    db.boards.insert(db.last_board_number, Board {
      stock: stock.tidy(),
      length,
      place,
      is_reserved,
    })

    numbers.push(db.last_board_number)
  }

  numbers
}
