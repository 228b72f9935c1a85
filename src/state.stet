// What the server saves. Rows are held in memory, and each change is synced to a log on disk before
// the reply is sent. rules.stet has the rules that every change has to follow.
part rules

import time
import server/members
import server/saved_state
import server/store
import ../share/cuts { Cut, CutPiece }
import ../share/timber { Kerf, Length, Stock }
import ./planning
import ./roles { Role }
import ./tickets

// A form shows the message that follows each `where`.
pub type UserName = Text
  where not it.is_blank() and it.char_count() <= 100, "Enter a name of up to 100 characters."

pub type Title = Text
  where not it.is_blank() and it.char_count() <= 80, "Enter a name of up to 80 characters."

pub type Quantity = Int where 1 <= it <= 500, "Enter a number from 1 to 500."

// Where a board is kept, such as "Bay 2". It may be blank.
pub type Place = Text where it.char_count() <= 40, "Say where in up to 40 characters."

// `length` is the board's length when it was listed, and `remainder` is what's left of it. The
// remainder of a board that's off the rack is scrap.
pub data Board {
  stock: Stock,
  length: Length,
  remainder: Size,
  place: Place,
  is_reserved: Bool,
  is_on_rack: Bool = true,
  is_scrapped_by_foreman: Bool = false,  // and not just by a cut that left too little
} where remainder <= length

pub fn Board.is_whole(self) -> Bool { @remainder == @length }

pub data Job { name: Title, due: time.Date?, is_closed: Bool = false }

// One line of a job's cutting list.
pub data Part {
  job: Int,
  name: Title,
  stock: Stock,
  length: Length,
  quantity: Quantity,
  is_seat: Bool,
  cut_count: Size = 0,
} where cut_count <= quantity

pub data PartIndexes { job: store.Index<Int> }

pub PartIndexes is store.Indexes<Text, Part> {
  fn add_keys(edit self, _id: Text, part: Part) { @job.add(part.job) }
}

// A cut from a plan, as it was shown to the joiner who took it to the saw.
pub data Ticket { id: Text, cut: Cut, taken_at: Moment }

// A piece that has been cut, with the saw cut that follows it. Those that were confirmed together
// share a `cut_id`.
pub data Piece {
  board: Int,
  job: Int,
  part_id: Text,
  length: Length,
  kerf: Kerf,
  cut_id: Text,
  joiner_id: Text,
  cut_at: Moment,
  was_reserved: Bool = false,  // whether its board was, when the cut was confirmed
}

pub data PieceIndexes { board: store.Index<Int>, job: store.Index<Int> }

pub PieceIndexes is store.Indexes<Text, Piece> {
  fn add_keys(edit self, _id: Text, piece: Piece) {
    @board.add(piece.board)
    @job.add(piece.job)
  }
}

// A leftover that's shorter than `shortest_offcut` is scrap.
pub data Saw { kerf: Kerf = 3, shortest_offcut: Length = 300 }

// The lengths that boards can be bought in, shortest first.
pub type LengthsSold = List<Length> where 1 <= it.size <= 10

// Everyone in the workshop may see all of these rows.
pub type State {
  pub names: store.Table<Text, UserName> = store.Table(),  // by user id
  pub boards: store.Table<Int, Board> = store.Table(),  // by number
  pub jobs: store.Table<Int, Job> = store.Table(),  // by number
  pub parts: store.Table<Text, Part, store.InMemory, PartIndexes> = store.Table(),  // by id
  pub tickets: store.Table<Text, Ticket> = store.Table(),  // by joiner, who has one at a time
  pub pieces: store.Table<Text, Piece, store.InMemory, PieceIndexes> = store.Table(),  // by id
  pub saw: Saw = Saw {},
  pub lengths_sold: LengthsSold = [2400, 3000, 3600, 4200, 4800],

  // A number is chalked on its board, so it's never given to another.
  pub last_board_number: Int = 0,
  pub last_job_number: Int = 0,
}

pub State is store.Tables

pub const database = saved_state.Database<State>.new()

// Users sign in with an email address that they've shown is theirs. Their session is in a cookie.
pub const store_options: saved_state.Options = saved_state.Options {
  members: members.Options {
    token_transport: :cookie,
    names: :confirmed_emails,
    top_role: Role.foreman.rank(),  // so that a foreman who leaves can be removed by another
  },
}
