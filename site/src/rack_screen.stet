// The first screen: every board on the rack.
import ../../share/timber
import ../../src/rack
import ./layout { Workshop }

view RackScreen() at "/" in Workshop {
  live boards = await Server.rack.boards()

  <title>"The rack"</title>
  <h1>"The rack"</h1>
  <ul class="list">
    for board in @boards {
      <li>"{timber.mark(board.number)}: {board.stock.label()}, {board.length} mm"</li>
    }
  </ul>
}
