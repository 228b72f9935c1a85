// The foreman's settings for the saw, and the lengths that are sold.
import editing { Draft }
import widgets/toasts
import ../../src/workshop { Sold }
import ./layout { Workshop }

view SettingsScreen() at "/settings" in Workshop {
  live settings = await Server.workshop.settings()
  live sold = await Server.workshop.sold()
  var draft = Draft.of(@settings)

  <title>"Settings"</title>
  <hgroup>
    <h1>"Settings"</h1>
    <p>"Every plan follows these. Cuts that have been made stay as they were."</p>
  </hgroup>
  <form
    class="card short-form"
    edits={edit @draft}
    key={1}
    on.submit={
      await Server.workshop.update(form)
      toasts.show("Saved. The plans have been redrawn.", kind: :success)
    }
  >
    <div>
      <label>
        "Width of a saw cut, in mm" <input inputmode="numeric" value={edit @draft.kerf}/>
      </label>
      <small class="muted">"Round it up to a whole millimetre."</small>
    </div>
    <div>
      <label>
        "Shortest offcut to keep, in mm"
        <input inputmode="numeric" value={edit @draft.shortest_offcut}/>
      </label>
      <small class="muted">"A shorter leftover is scrap."</small>
    </div>
    <footer><button class="primary">"Save"</button></footer>
  </form>
  <SoldForm sold={@sold}/>
}

view SoldForm(sold: Sold) {
  var draft = Draft.of(sold)

  <form
    class="card short-form"
    edits={edit @draft}
    key={1}
    on.submit={
      await Server.workshop.set_sold(form)
      toasts.show("Saved. To buy now offers those lengths.", kind: :success)
    }
  >
    <div>
      <label>"Lengths sold, in mm" <input autocomplete="off" value={edit @draft.lengths}/></label>
      <small class="muted">"What you can buy boards in. A longer piece is a special order."</small>
    </div>
    <footer><button>"Save the lengths"</button></footer>
  </form>
}
