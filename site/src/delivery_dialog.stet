// The foreman's form for listing boards of one stock.
import editing { Draft }
import widgets/dialog
import widgets/toasts
import ../../share/tally
import ../../share/timber
import ../../src/rack { Delivery }
import ./layout { Field }
import ./stock_fields { StockFields }

pub view DeliveryDialog(on.close) {
  var draft = Draft<Delivery>.blank()

  <dialog.Dialog aria-label="List boards" on.close={on.close()}>
    <h2>"List boards"</h2>
    <form
      edits={edit @draft}
      key={1}
      on.submit={
        numbers = await Server.rack.add(form)
        toasts.show(chalk_note(numbers), kind: :success, duration: 20s)
        on.close()
      }
    >
      <div class="fields"><StockFields stock={edit @draft.stock}/></div>
      <div>
        <label>
          "Lengths"
          <input placeholder="4200, 3600, 3x2400" autocomplete="off" value={edit @draft.lengths}/>
        </label>
        <small class="muted" role="status">{tally_note(@draft.lengths.text())}</small>
      </div>
      <Field label="Where they're kept" placeholder="Optional" value={edit @draft.place}/>
      <label>
        <input type="checkbox" checked={edit @draft.is_reserved}/> "Reserve them for seats"
      </label>
      <footer>
        <button type="button" on.click={on.close()}>"Cancel"</button>
        <button class="primary">"Put on the rack"</button>
      </footer>
    </form>
  </dialog.Dialog>
}

fn tally_note(typed: Str) -> Text {
  lengths = tally.read(typed) catch _ { return "In millimetres. For three alike, write 3x2400." }
  "{lengths.size.with_noun("board", "boards")}, {timber.metres(lengths.sum(it => Int(it)))} in all."
}

fn chalk_note(numbers: [Int]) -> Text {
  (first, last) = (timber.mark(numbers.first() else 0), timber.mark(numbers.last() else 0))
  if first == last {
    "Listed. Chalk it {first}."
  } else {
    "Listed. Chalk them {first} to {last}, in the order you typed."
  }
}
