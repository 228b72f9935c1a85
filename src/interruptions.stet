// Keeps a foreman from stopping a cut at the saw without knowing, since it may be sawn already.
// Each of a foreman's mutations that could do so ends with `check`. `jobs.update` needn't, since no
// cut depends on a job's name or date.
//
// A joiner's undo may not stop a cut at all, so that asks for an `objection` instead.
// `sawing.confirm` may, since its board is sawn by then, and clashes.stet warns of that beforehand.
import calls
import ../share/cuts { Cut, CutPiece }
import ../share/names { isolated }
import ../share/timber
import ./account
import ./clashes
import ./state { State }
import ./tickets

// Refuses the change from `before` to `after` with a warning of whom it would stop. To go on, the
// page sends the change again with that warning as `accepted`. If someone else has gone to the saw
// meanwhile, the warning is different, and so the foreman is asked again.
pub fn check(before: State, after: State, accepted: Text?) {
  claim if succeeds { is_made_knowingly(before, after, accepted) }

  if warning(before, after) is some(words) and accepted != words {
    fail calls.invalid(words).with_code(cuts.at_saw_code)
  }
}

fn warning(before: State, after: State) -> Text? {
  claim if result is none { stay_confirmable(before, after) }

  sentences = find(before, after).map(it => if it.is_certain {
    "{it.who_has}, and won't be able to confirm that cut."
  } else {
    "{it.who_has}, and may not be able to confirm that cut, since fewer will be needed."
  })

  if sentences.is_empty() { none } else { sentences.join(" ") }
}

// Says whose cuts the change would get refused, or returns none if it would stop nobody.
pub fn objection(before: State, after: State) -> Text? {
  claim (result is none) == stay_confirmable(before, after)

  stopped = find(before, after).filter(it => it.is_certain)
  if stopped.is_empty() { return none }
  stopped.map(it => "{it.who_has}, and this would stop that cut.").join(" ")
}

// A confirmable cut that a change would stop. That isn't certain if a lowered count allows each of
// several cuts but not all, since only the last to confirm is refused.
data Interruption { who_has: Text, is_certain: Bool }

fn find(before: State, after: State) -> List<Interruption> {
  claim result.any(it => it.is_certain) != stay_confirmable(before, after)

  at_saw = tickets.cuts_at_saw(after)
  tickets.confirmable(before).filter_map(((joiner_id, ticket)) => {
    is_certain = tickets.objection(after, ticket.cut) is not none
    if not is_certain
        and not ticket.cut.pieces.any(it => is_made_surplus(before, after, it, at_saw)) {
      return none
    }

    joiner = isolated(account.name_of(before, joiner_id))
    Interruption { who_has: "{joiner} has {timber.mark(ticket.cut.board)} at the saw", is_certain }
  })
}

fn is_made_surplus(before: State, after: State, piece: CutPiece, at_saw: [Cut]) -> Bool {
  id = piece.part_id
  (some(was), some(now)) = (before.parts.get(id), after.parts.get(id)) else return false
  now.quantity < was.quantity and clashes.has_too_many(after, id, at_saw)
}

// ## What the claims mean

// Each ticket that was confirmable still is.
pub spec fn stay_confirmable(before: State, after: State) -> Bool {
  every (_, ticket) in before.tickets.entries() {
    if tickets.is_confirmable(before, ticket.cut) { tickets.is_confirmable(after, ticket.cut) }
  }
}

pub spec fn is_made_knowingly(before: State, after: State, accepted: Text?) -> Bool {
  stay_confirmable(before, after) or (accepted is not none and accepted == warning(before, after))
}
