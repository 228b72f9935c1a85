// A job's cutting plan: each board drawn with its cuts, after any pieces that have no board.
import icons { Icon }
import locale
import ../../share/cuts { CutPiece }
import ../../share/timber
import ../../src/plans { Plan, PlannedCut, Shortage }
import ./cut_drawing { CutDrawing, LengthSum, leftover_words }
import ./layout { ReservedBadge }

pub view PlanView(plan: Plan) {
  live scale = plan.cuts.map(planned => planned.cut.board_length).max() else 1

  if not plan.shortages.is_empty() {
    <div class="card shortages">
      <h2><Icon name={icons.triangle_alert}/>"No board for these"</h2>
      <ul class="list">
        for shortage in plan.shortages { <ShortageRow shortage={shortage}/> }
      </ul>
    </div>
  }
  for planned in plan.cuts key planned.cut.board { <CutCard planned={planned} scale={@scale}/> }
}

view ShortageRow(shortage: Shortage) {
  live stock = shortage.stock.label()

  <li>
    <div>
      "{shortage.count} × {shortage.name}, {shortage.length} mm"
      <small>
        match shortage.obstacle {
          :no_stock => "There's no {@stock} on the rack."
          :too_short => "No {@stock} that's left is long enough."
          :reserved(board) => {
            <a href="/boards/{board}">{timber.mark(board)}</a>
            " would do, but it's reserved for seats. Only the foreman can release it."
          }
        }
      </small>
    </div>
  </li>
}

view CutCard(planned: PlannedCut, scale: Int) {
  live cut = planned.cut
  live mark = timber.mark(@cut.board)

  <article class="card cut" aria-label="Board {@mark}">
    <header>
      <h2><a href="/boards/{@cut.board}">{@mark}</a></h2>
      <p>
        "{@cut.stock.label()} · {@cut.board_length} mm"
        if not planned.place.is_blank() { " · {planned.place}" }
      </p>
      if planned.is_reserved { <ReservedBadge/> }
    </header>
    <CutDrawing cut={@cut} scale={scale} is_reserved={planned.is_reserved}/>
    <footer>
      <p class="yield">"{pieces_words(@cut.pieces)}. {leftover_words(@cut)}"</p>
      <LengthSum pieces={@cut.pieces} leftover={@cut.leftover} length={@cut.board_length}/>
    </footer>
    if not planned.rivals.is_empty() {
      <p class="status warning">
        "Also in the plan for {locale.list(planned.rivals)}. The first cut to be confirmed gets it."
      </p>
    }
  </article>
}

// Counts the pieces that are alike, as in "2 × Rail 900, 1 × Block 150".
fn pieces_words(pieces: [CutPiece]) -> Text {
  var counts = Map<Text, Int>()
  for piece in pieces { counts.get_or_insert("{piece.name} {piece.length}", 0) += 1 }
  counts.map((piece, count) => "{count} × {piece}").join(", ")
}
