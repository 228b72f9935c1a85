// Asks the foreman before a change that would stop a cut at the saw.
import calls { CallError }
import widgets/dialog
import ../../share/cuts

// Sends a change, and sends it again with the server's warning if the foreman accepts one. Returns
// false if they cancel.
pub fn send_or_ask(send: fn(Text?) fails CallError) -> Bool {
  var accepted: Text? = none
  loop {
    await send(accepted) catch e {
      if e.code != cuts.at_saw_code { fail e }
      title = "Someone may have sawn this already"
      if not await dialog.confirm(title, e.message, accept: "Go on anyway", is_destructive: true) {
        return false
      }

      accepted = e.message
      continue
    }

    return true
  }
}
