// A board with its cuts drawn on it, and the sum that accounts for its length.
import ../../share/cuts { Cut, CutPiece }
import ../../share/names { isolated }
import ../../src/rack { RackBoard }
import ./drawing { Plank, percent }

pub view CutDrawing(cut: Cut, scale: Int, is_reserved: Bool) {
  <Plank
    class="sawn"
    wood={cut.stock.wood}
    length={cut.board_length}
    scale={scale}
    is_reserved={is_reserved}
  >
    <Segments pieces={cut.pieces} leftover={cut.leftover} is_kept={cut.keeps_leftover}/>
  </Plank>
}

// The whole board as it was listed, with the pieces that have been cut from it. There's no other
// board to compare it with, so its length and scale are equal, which fills the width.
pub view BoardDrawing(board: RackBoard, pieces: List<CutPiece>) {
  <Plank
    class="sawn"
    wood={board.stock.wood}
    length={1}
    scale={1}
    is_reserved={board.is_reserved and board.is_on_rack}
  >
    <Segments pieces={pieces} leftover={board.length} is_kept={board.is_on_rack}/>
  </Plank>
}

// Goes inside a Plank. A segment that's too narrow for its words still has them as a tooltip.
view Segments(pieces: List<CutPiece>, leftover: Int, is_kept: Bool) {
  live whole = pieces.sum(piece => piece.length + piece.kerf) + leftover

  for i, piece in pieces key i {
    <div
      class="segment piece"
      style.width="{percent(piece.length, @whole)}%"
      data-tip="{isolated(piece.name)}, {piece.length} mm"
    >
      <span>{isolated(piece.name)}</span>
      <b>"{piece.length}"</b>
    </div>
    if piece.kerf > 0 or leftover > 0 or i + 1 < pieces.size {
      <div class="kerf" style.width="{percent(piece.kerf, @whole)}%"></div>
    }
  }
  if leftover > 0 {
    fate = if is_kept { "Offcut" } else { "Scrap" }
    <div
      class="segment leftover"
      class.scrap={not is_kept}
      style.width="{percent(leftover, @whole)}%"
      data-tip="{fate}, {leftover} mm"
    >
      <span>{fate}</span>
      <b>"{leftover}"</b>
    </div>
  }
}

pub view LengthSum(pieces: List<CutPiece>, leftover: Int, length: Int) {
  live in_pieces = pieces.sum(piece => Int(piece.length))
  live in_saw_cuts = pieces.sum(piece => Int(piece.kerf))

  <span class="sum muted">
    "{@in_pieces} in pieces + {@in_saw_cuts} in saw cuts + {leftover} left = {length} mm"
  </span>
}

pub fn leftover_words(cut: Cut) -> Text {
  if cut.leftover == 0 { return "Nothing is left over." }
  if cut.keeps_leftover {
    "{cut.leftover} mm goes back on the rack."
  } else {
    "{cut.leftover} mm is scrap."
  }
}

// Counts the pieces that are alike, as in "2 × Rail 900, 1 × Block 150".
pub fn pieces_words(pieces: [CutPiece]) -> Text {
  var counts = Map<(Text, Int), Int>()
  for piece in pieces { counts.get_or_insert((piece.name, piece.length), 0) += 1 }
  counts.map(((name, length), count) => "{count} × {isolated(name)} {length}").join(", ")
}
