// One board: what it is, and what has become of it.
import ../../share/timber
import ../../src/account
import ../../src/boards
import ./board_actions { BoardActions }
import ./drawing { Plank }
import ./layout { ReservedBadge, Workshop }

view BoardScreen(number: Int) at "/boards/{number}" in Workshop {
  live me = await Server.account.me()
  live record = await Server.boards.one(number)
  live board = @record.board

  <title>"Board {timber.mark(number)}"</title>
  <header>
    <hgroup>
      <h1>"{timber.mark(number)} · {@board.stock.label()}"</h1>
      <p class="row whereabouts">
        if not @board.is_on_rack {
          <span class="badge">"Scrap"</span>
        } else {
          <span>
            "{@board.length} mm on the rack"
            if not @board.place.is_blank() { " · {@board.place}" }
          </span>
          if @board.is_reserved { <ReservedBadge/> }
        }
      </p>
    </hgroup>
    if @me.is_foreman { <BoardActions record={@record}/> }
  </header>
  <Plank wood={@board.stock.wood} length={1} scale={1} is_reserved={@board.is_reserved}/>
}
