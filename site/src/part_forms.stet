// The foreman's forms for a job's cutting list.
import editing { Draft }
import widgets/dialog
import ../../src/parts { ListedPart, Order }
import ./layout { Field }
import ./saw_warning { SaveOrGoOn, warning_in }
import ./stock_fields { StockFields }

// One piece tends to be of the same stock as the last, so the form starts with that.
pub view NewPartForm(job: Int, latest: ListedPart?) {
  var draft = Draft<Order>.blank()
    .preset((edit new) => if latest is some(part) { new.stock.set(part.order.stock) })

  <form
    class="card"
    aria-label="Add a piece"
    edits={edit @draft}
    key={job}
    on.submit={
      await Server.parts.add(job, form)
      form.reset()
      Window.focus("new-piece")
    }
  >
    <PartFields order={edit @draft} name_id="new-piece"/>
    <div class="row">
      <SeatBox order={edit @draft}/>
      <button class="primary end">"Add piece"</button>
    </div>
  </form>
}

pub view EditPartDialog(part: ListedPart, on.close) {
  var draft = Draft.of(part.order)
  var warning: Text? = none

  <dialog.Dialog aria-label="Edit the piece" on.close={on.close()}>
    <h2>"Edit the piece"</h2>
    <form
      edits={edit @draft}
      key={part.id}
      on.input={@warning = none}
      on.submit={
        await Server.parts.update(part.id, form, accepted: @warning) catch e {
          @warning = warning_in(e)
          return
        }

        on.close()
      }
    >
      <PartFields order={edit @draft} name_id="edited-piece"/>
      <SeatBox order={edit @draft}/>
      <SaveOrGoOn warning={@warning} on.cancel={on.close()}/>
    </form>
  </dialog.Dialog>
}

view PartFields(edit order: Draft<Order>, name_id: HtmlName) {
  <div class="fields">
    <div class="long">
      <label>"Piece" <input id={name_id} placeholder="Back rail" value={edit @order.name}/></label>
    </div>
    <Field label="Length" inputmode="numeric" placeholder="mm" value={edit @order.length}/>
    <Field label="How many" inputmode="numeric" value={edit @order.quantity}/>
    <StockFields stock={edit @order.stock}/>
  </div>
}

view SeatBox(edit order: Draft<Order>) {
  <label>
    <input type="checkbox" checked={edit @order.is_seat}/>
    "It's a seat, so it may come from a reserved board"
  </label>
}
