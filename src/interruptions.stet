// Keeps a foreman from stopping a cut at the saw without knowing, since it may be sawn already.
// Each mutation that edits or removes a job's, a part's or a board's row ends with `check`. A
// joiner's undo may not stop one at all, so that asks for an `objection` instead.
import calls
import ../share/cuts { CutPiece }
import ../share/names { isolated }
import ../share/timber
import ./account
import ./state { State, Ticket }
import ./tickets

// Refuses the change from `before` to `after` with a warning of whom it would stop. To go on, the
// page sends the change again with that warning as `accepted`. If someone else has gone to the saw
// meanwhile, the warning is different, and so the foreman is asked again.
pub fn check(before: State, after: State, accepted: Text?) {
  claim if succeeds { is_made_knowingly(before, after, accepted) }

  if warning(before, after) is some(words) and accepted != words {
    fail calls.invalid(words).with_code(cuts.at_saw_code)
  }
}

fn warning(before: State, after: State) -> Text? {
  claim if result is none { stay_confirmable(before.tickets.entries(), before, after) }

  still_at_saw = tickets.confirmable(after).values().flat_map(ticket => ticket.cut.pieces)
  var sentences = List<Text>()
  held = before.tickets.all().to_list()
  for done, (joiner_id, ticket) in held {
    invariant if sentences.is_empty() { stay_confirmable(held[..done], before, after) }

    if tickets.objection(before, ticket.cut) is not none { continue }
    who = who_has(before, joiner_id, ticket)
    if tickets.objection(after, ticket.cut) is not none {
      sentences.push("{who}, and won't be able to confirm that cut.")
    } else if ticket.cut.pieces.any(piece => is_made_surplus(before, after, piece, still_at_saw)) {
      sentences.push("{who}, and may not be able to confirm that cut, since fewer will be needed.")
    }
  }

  if sentences.is_empty() { none } else { sentences.join(" ") }
}

// Says whose cuts the change would get refused, or returns none if it would stop nobody.
pub fn objection(before: State, after: State) -> Text? {
  claim (result is none) == stay_confirmable(before.tickets.entries(), before, after)

  stopped = before.tickets.all().to_list().filter(((_, ticket)) => {
    tickets.objection(before, ticket.cut) is none
      and tickets.objection(after, ticket.cut) is not none
  })

  if stopped.is_empty() { return none }
  stopped
    .map(((id, ticket)) => "{who_has(before, id, ticket)}, and this would stop that cut.")
    .join(" ")
}

fn who_has(db: State, joiner_id: Str, ticket: Ticket) -> Text {
  "{isolated(account.name_of(db, joiner_id))} has {timber.mark(ticket.cut.board)} at the saw"
}

// A lowered count may allow each of several cuts but not all, so the last to confirm is refused.
fn is_made_surplus(before: State, after: State, piece: CutPiece, at_saw: [CutPiece]) -> Bool {
  id = piece.part_id
  (some(was), some(now)) = (before.parts.get(id), after.parts.get(id)) else return false
  now.quantity < was.quantity
    and at_saw.count(other => other.part_id == id) > now.quantity - now.cut_count
}

// ## What the claims mean

// Each of these tickets that was confirmable still is.
pub spec fn stay_confirmable(held: [(Text, Ticket)], before: State, after: State) -> Bool {
  every (_, ticket) in held {
    if tickets.is_confirmable(before, ticket.cut) { tickets.is_confirmable(after, ticket.cut) }
  }
}

pub spec fn is_made_knowingly(before: State, after: State, accepted: Text?) -> Bool {
  stay_confirmable(before.tickets.entries(), before, after)
    or (accepted is not none and accepted == warning(before, after))
}
