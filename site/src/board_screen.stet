// One board: what it is, and what has become of it.
import widgets/dialog
import ../../share/names { isolated }
import ../../share/timber
import ../../src/account
import ../../src/boards { BoardRecord }
import ../../src/history { MadeCut }
import ../../src/rack { RackBoard }
import ./board_actions { BoardActions }
import ./cut_drawing { BoardDrawing, LengthSum }
import ./cut_message
import ./layout { ReservedBadge, Workshop }
import ./made_cuts { MadeCutRow }
import ./saw_warning { send_or_ask }

view BoardScreen(number: Int) at "/boards/{number}" in Workshop {
  live me = await Server.account.me()
  live record = await Server.boards.one(number)
  live made = await Server.history.of_board(number)
  live cut_to_undo = await Server.history.cut_to_undo(number)
  live board = @record.board
  live pieces = @made.flat_map(cut => cut.pieces)

  // This is the screen's, since someone else may undo the cut meanwhile. `dialog.confirm` would go
  // with the cut's row, and they wouldn't be told what had happened.
  var asking: MadeCut? = none

  action undo(shown: MadeCut) {
    skip if running

    @asking = none
    is_undone = await send_or_ask(
      accepted => await Server.history.undo(shown.board, shown.id, shown.undoing, accepted)
    )

    if is_undone { cut_message.hide() }
  }

  <title>"Board {timber.mark(number)}"</title>
  <header>
    <hgroup>
      <h1>"{timber.mark(number)} · {@board.stock.label()}"</h1>
      <Whereabouts board={@board}/>
    </hgroup>
    if @me.is_foreman { <BoardActions record={@record}/> }
  </header>
  <div class="card stack">
    <BoardDrawing board={@board} pieces={@pieces}/>
    <LengthSum pieces={@pieces} leftover={@board.length} length={@record.listing.length}/>
  </div>
  <h2>"Cuts"</h2>
  if @made.is_empty() { <p class="empty">"This board hasn't been cut."</p> }
  <ul class="list">
    for cut in @made {
      <MadeCutRow cut={cut}>
        view source() { <a href="/jobs/{cut.job}">{isolated(cut.job_name)}</a> }
        if @cut_to_undo == cut.id { <button on.click={@asking = cut}>"Undo"</button> }
      </MadeCutRow>
    }
  </ul>
  if @asking is some(cut) {
    <dialog.AlertDialog aria-label="Undo this cut?" on.close={@asking = none}>
      <h2>"Undo this cut?"</h2>
      <p>{undo_words(cut, @me.is_foreman)}</p>
      <footer>
        <button on.click={@asking = none}>"Cancel"</button>
        <button class="primary" on.click={undo(cut)}>"Undo the cut"</button>
      </footer>
    </dialog.AlertDialog>
  }
}

view Whereabouts(board: RackBoard) {
  <p class="row">
    if board.length == 0 {
      <span>"Used up"</span>
    } else if not board.is_on_rack {
      <span>"{board.length} mm of scrap"</span>
    } else {
      <span>
        "{board.length} mm on the rack"
        if not board.place.is_blank() { " · {isolated(board.place)}" }
      </span>
      if board.is_reserved { <ReservedBadge/> }
    }
  </p>
}

// A joiner's undo never reserves a board. It's refused instead, and the server says why.
fn undo_words(cut: MadeCut, is_foreman: Bool) -> Text {
  mark = timber.mark(cut.board)
  var words = "Do this only if the board wasn't really sawn. "
  words.add(
    if cut.undoing.stays_scrap {
      "The pieces go back in the job's plan. {mark} stays scrap until a foreman puts it back."
    } else {
      "It goes back on the rack, and the pieces go back in the job's plan."
    }
  )

  if cut.undoing.reserves_again and is_foreman {
    words.add(" {mark} will be reserved for seats again.")
  }

  words
}
