// Asks the foreman before a change that would stop a cut at the saw.
import calls { CallError }
import widgets/dialog
import ../../share/cuts

const title = "Someone may have sawn this already"
const go_on = "Go on anyway"

// Any other refusal is passed on.
pub fn warning_in(refusal: CallError) -> Text {
  if refusal.code != cuts.at_saw_code { fail refusal }
  refusal.message
}

// Sends a change, and sends it again with the server's warning if the foreman accepts one. Returns
// false if they cancel.
pub fn send_or_ask(send: fn(Text?) fails CallError) -> Bool {
  var accepted: Text? = none
  loop {
    await send(accepted) catch e {
      warning = warning_in(e)
      if not await dialog.confirm(title, warning, accept: go_on, is_destructive: true) {
        return false
      }

      accepted = warning
      continue
    }

    return true
  }
}

// Ends a form that may be warned. It asks in place, since a form that's saved from another dialog
// says that what was typed may have been lost.
pub view SaveOrGoOn(warning: Text?, on.cancel) {
  if warning is some(words) {
    <div class="alert danger" role="alert"><p><strong>"{title}. "</strong> {words}</p></div>
  }
  <footer>
    <button type="button" on.click={on.cancel()}>"Cancel"</button>
    <button class={if warning is none { "primary" } else { "danger" }}>
      if warning is none { "Save" } else { {go_on} }
    </button>
  </footer>
}
