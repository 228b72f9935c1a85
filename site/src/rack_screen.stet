// The first screen: every board on the rack, drawn to one scale.
import icons { Icon }
import ../../share/timber
import ../../src/account
import ../../src/rack { RackBoard }
import ./delivery_dialog { DeliveryDialog }
import ./idle_reserves { IdleReserves }
import ./layout { Stat, Workshop }
import ./rack_table { RackTable }

view RackScreen() at "/" in Workshop {
  live me = await Server.account.me()
  live boards = await Server.rack.boards()
  var is_listing = false

  <title>"The rack"</title>
  <header>
    <h1>"The rack"</h1>
    <a class="button ghost" href="/scrap">"Scrap and used up"</a>
    if @me.is_foreman {
      <button class="primary" on.click={@is_listing = true}>
        <Icon name={icons.plus}/>
        "List boards"
      </button>
    }
  </header>
  if @boards.is_empty() {
    <p class="empty">
      if @me.is_foreman {
        "The rack is empty. List your boards by wood, section and length, and then enter a job."
      } else {
        "The rack is empty. Boards will show here when the foreman lists them."
      }
    </p>
  } else {
    <RackTotals boards={@boards}/>
    if @me.is_foreman { <IdleReserves/> }
    <RackTable boards={@boards}/>
  }
  if @is_listing { <DeliveryDialog on.close={@is_listing = false}/> }
}

view ScrapScreen() at "/scrap" in Workshop {
  live boards = await Server.rack.boards(is_on_rack: false)

  <title>"Scrap and used up"</title>
  <header>
    <hgroup>
      <h1>"Scrap and used up"</h1>
      <p>"These boards are off the rack, so no plan uses them."</p>
    </hgroup>
  </header>
  if @boards.is_empty() {
    <p class="empty">"Nothing has left the rack yet."</p>
  } else {
    <RackTable boards={@boards}/>
  }
}

view RackTotals(boards: List<RackBoard>) {
  <dl class="stats">
    <Stat label="Boards">"{boards.size}"</Stat>
    <Stat label="Timber">{timber.metres(boards.sum(board => board.length))}</Stat>
    <Stat label="Reserved for seats">"{boards.count(board => board.is_reserved)}"</Stat>
    <Stat label="Longest">"{boards.map(board => board.length).max() else 0} mm"</Stat>
  </dl>
}
