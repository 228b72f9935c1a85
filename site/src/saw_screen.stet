// The cut that a joiner has taken to the saw, in print that can be read from a step away.
import icons { Icon }
import locale
import router
import ../../share/cuts { Cut }
import ../../share/names { isolated }
import ../../share/timber
import ../../src/sawing { OwnTicket }
import ./cut_drawing { CutDrawing, LengthSum }
import ./cut_message
import ./layout { ReservedBadge, Workshop }

view SawScreen() at "/saw" in Workshop {
  live held = await Server.sawing.mine()

  // These are the screen's, since the ticket's own view goes as soon as the ticket does.
  action confirm(ticket: OwnTicket) {
    skip if running

    await Server.sawing.confirm(ticket.id)
    cut_message.show(ticket.cut)
    router.replace("/jobs/{ticket.cut.job}")
  }

  action put_back(ticket: OwnTicket) {
    skip if running

    await Server.sawing.put_back(none, ticket.id)
    router.replace("/jobs/{ticket.cut.job}")
  }

  <title>"At the saw"</title>
  if @held is some(ticket) {
    <TicketView key={ticket.id} ticket={ticket}/>
    <div class="row decision">
      if ticket.objection is none {
        <button class="primary" on.click={confirm(ticket)}>
          <Icon name={icons.check}/>"Confirm the cut"
        </button>
        <button on.click={put_back(ticket)}>"Put it back uncut"</button>
      } else {
        <button class="primary" on.click={put_back(ticket)}>
          "Put it back and see the new plan"
        </button>
      }
    </div>
  } else {
    <h1>"At the saw"</h1>
    <p class="empty">
      <span>
        "You have no board at the saw. Take one from " <a href="/jobs">"a job's plan"</a> "."
      </span>
    </p>
  }
}

view TicketView(ticket: OwnTicket) {
  live cut = ticket.cut

  <hgroup>
    <h1>"{timber.mark(@cut.board)} · {@cut.stock.label()} · {@cut.board_length} mm"</h1>
    <p class="row">
      <span>
        "For " <a href="/jobs/{@cut.job}">{isolated(ticket.job_name)}</a>
        if not ticket.place.is_blank() { " · from {isolated(ticket.place)}" }
      </span>
      if ticket.is_reserved { <ReservedBadge/> }
    </p>
  </hgroup>
  if ticket.objection is some(reason) {
    <div class="alert danger" role="alert">
      <p>
        <strong>"Don't make this cut. "</strong> {reason}
        " If you've sawn it already, tell the foreman."
      </p>
    </div>
  }
  if not ticket.clashes.board_sharers.is_empty() {
    <Warning>
      "{timber.mark(@cut.board)} is also at the saw with {locale.list(ticket.clashes.board_sharers.map(isolated))}."
      " Agree who keeps it."
    </Warning>
  }
  if ticket.clashes.overlap is some(overlap) {
    <Warning>
      "{isolated(overlap.piece)} is also at the saw with {locale.list(overlap.joiners.map(isolated))}, and the job doesn't need them all."
      " Agree whose board goes back uncut."
    </Warning>
  }
  <div class="card stack" class.void={ticket.objection is not none}>
    <CutDrawing cut={@cut} scale={@cut.board_length} is_reserved={ticket.is_reserved}/>
    <LengthSum pieces={@cut.pieces} leftover={@cut.leftover} length={@cut.board_length}/>
    <ol class="steps">
      for i, piece in @cut.pieces key i {
        // The boxes only help the joiner keep their place, so they aren't saved.
        <li>
          <label>
            <input type="checkbox" data-never-store=""/>
            <b>"{piece.length} mm"</b>
            <span>{isolated(piece.name)}</span>
          </label>
        </li>
      }
    </ol>
    <p class="afterward">{last_step(@cut)}</p>
  </div>
}

view Warning(children: view()) {
  <div class="alert warning" role="alert">
    <p><strong>"Check before you saw. "</strong> children()</p>
  </div>
}

fn last_step(cut: Cut) -> Text {
  if cut.leftover == 0 { return "That uses up the board." }
  if not cut.keeps_leftover { return "The last {cut.leftover} mm goes in the scrap bin." }
  "Chalk “{timber.mark(cut.board)} {cut.leftover}” on the leftover, and put it back on the rack."
}
