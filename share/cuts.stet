// What one board is to be cut into, for one job.
import ./timber { Kerf, Length, Stock }

// `kerf` is the saw cut that follows the piece.
pub data CutPiece { part_id: Text, name: Text, is_seat: Bool, length: Length, kerf: Kerf }

// `board_length` is how long the board was when this was planned. A leftover that isn't kept is
// scrap.
pub data Cut {
  job: Int,
  board: Int,
  stock: Stock,
  board_length: Size,
  pieces: List<CutPiece>,
  leftover: Size,
  keeps_leftover: Bool,
} where board_length == pieces.sum(piece => piece.length + piece.kerf) + leftover

// How long a joiner has to undo a cut that they've confirmed.
pub const undo_minutes = 30
pub const undo_time: Duration = 1m * undo_minutes

// The code of a refusal that only warns a foreman that their change would stop a cut at the saw.
pub const at_saw_code = "at_saw"
