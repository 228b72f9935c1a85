// Reminds the foreman of offcuts that are still reserved, since no joiner can release them.
import calls
import ../../share/timber
import ../../src/boards
import ../../src/rack { RackBoard }

pub view IdleReserves() {
  live idle = Server.rack.idle_reserves()

  if @idle is some(offcuts) and not offcuts.is_empty() {
    <div class="card idle-reserves">
      <h2>"Still reserved, but too short for any seat that you've entered"</h2>
      <ul class="list">
        for board in offcuts { <IdleRow board={board}/> }
      </ul>
    </div>
  }
}

view IdleRow(board: RackBoard) {
  live mark = timber.mark(board.number)
  live decision = calls.deciding_on(board)

  <li>
    <p>"{@mark}, {board.length} mm of {board.stock.label()}"</p>
    <button
      aria-label="Release {@mark}"
      on.click={await Server.boards.set_reserved(@decision.seen, false)}
    >
      "Release"
    </button>
  </li>
}
