// The foreman's buttons on a board's screen.
import calls
import editing { Draft }
import icons { Icon }
import router
import widgets/dialog
import widgets/menus
import ../../share/timber
import ../../src/boards { BoardRecord }
import ./layout { Field }
import ./saw_warning { SaveOrGoOn, send_or_ask, warning_in }
import ./stock_fields { StockFields }

pub view BoardActions(record: BoardRecord) {
  live board = record.board
  live decision = calls.deciding_on(@board)
  live is_whole = @board.length == record.listing.length
  var is_correcting = false

  action remove() {
    skip if running

    question = "Remove {timber.mark(@board.number)} from the list?"
    detail = "This is for a board that was listed by mistake. It can't be undone."
    if await dialog.confirm(question, detail, accept: "Remove", is_destructive: true) {
      if await send_or_ask(accepted => await Server.boards.remove(@decision.seen, accepted)) {
        router.replace("/")
      }
    }
  }

  fn reserve() {
    _ = await send_or_ask(
      accepted => await Server.boards.set_reserved(@decision.seen, true, accepted)
    )
  }

  fn scrap() {
    _ = await send_or_ask(
      accepted => await Server.boards.set_on_rack(@decision.seen, false, accepted)
    )
  }

  <div class="row">
    if not @board.is_on_rack {
      if @board.length > 0 {
        <button on.click={await Server.boards.set_on_rack(@decision.seen, true)}>
          "Put back on the rack"
        </button>
      }
    } else if @board.is_reserved {
      <button on.click={await Server.boards.set_reserved(@decision.seen, false)}>
        <Icon name={icons.lock_open}/>
        "Release"
      </button>
    } else {
      <button on.click={await reserve()}>
        <Icon name={icons.lock}/>
        "Reserve for seats"
      </button>
    }
    <menus.Menu aria-label="More" class="icon">
      view label() { <Icon name={icons.ellipsis}/> }
      <menus.MenuItem on.click={@is_correcting = true}>"Edit"</menus.MenuItem>
      if @board.is_on_rack {
        <menus.MenuItem on.click={await scrap()}>"Scrap it"</menus.MenuItem>
      }
      if @is_whole {
        <menus.MenuItem on.click={remove()}>"Remove from the list"</menus.MenuItem>
      }
    </menus.Menu>
  </div>
  if @is_correcting {
    <ListingDialog record={record} is_whole={@is_whole} on.close={@is_correcting = false}/>
  }
}

view ListingDialog(record: BoardRecord, is_whole: Bool, on.close) {
  live number = record.board.number
  var draft = Draft.of(record.listing)
  var warning: Text? = none

  // A cut hides these fields, but what had been typed in them would still be sent.
  task take_back_locked_fields {
    restart on is_whole

    if not is_whole {
      @draft.stock.set(record.listing.stock)
      @draft.length.set(record.listing.length)
    }
  }

  <dialog.Dialog aria-label="Edit the board" on.close={on.close()}>
    <h2>"Edit {timber.mark(@number)}"</h2>
    <form
      edits={edit @draft}
      key={@number}
      on.input={@warning = none}
      on.submit={
        await Server.boards.correct(@number, form, accepted: @warning) catch e {
          @warning = warning_in(e)
          return
        }

        on.close()
      }
    >
      <Field label="Where it's kept" value={edit @draft.place}/>
      if is_whole {
        <div class="fields"><StockFields stock={edit @draft.stock}/></div>
        <Field label="Length in mm" inputmode="numeric" value={edit @draft.length}/>
      } else {
        <p class="muted">"It has been cut, so its wood, section and length can't be changed."</p>
      }
      <SaveOrGoOn warning={@warning} on.cancel={on.close()}/>
    </form>
  </dialog.Dialog>
}
