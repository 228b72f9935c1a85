// The rules that run after every change, whichever mutation made it. A change that breaks one saves
// nothing. Each `proved require` has `stet prove` show that no mutation ever does.
part of state

pub State is saved_state.Stored {
  keeps_members = true
  keeps_jobs = true
  staff_role = Role.foreman.rank()

  fn rules(before: State, after: State, edit tx: saved_state.Tx) {
    // A new table won't compile until it's listed here.
    State {
      names,
      boards,
      jobs,
      parts,
      tickets,
      pieces,
      saw,
      last_board_number: _,
      last_job_number: _,
    } = after

    is_foreman = tx.role >= Role.foreman.rank()
    held = before.tickets.get(tx.user_id)

    only_own_name = names.all_changes(before.names, (member_id, _, _) => member_id == tx.user_id)
    tx.guard_rule("only a foreman can set someone else's name", is_foreman or only_own_name)

    same_reserved = boards.all_changes(before.boards, (_, was, now) => {
      (was?.is_reserved == true) == (now?.is_reserved == true)
    })

    kept_reserved =
      tx.keeps_rule("only a foreman can reserve or release a board", is_foreman or same_reserved)
    proved require kept_reserved

    only_sawn = boards.all_changes(before.boards, (number, was, now) => {
      held?.cut.board == number and is_only_sawn(was, now)
    })

    kept_boards =
      tx.keeps_rule("only a foreman can list, correct or remove a board", is_foreman or only_sawn)
    proved require kept_boards

    same_jobs = jobs.all_changes(before.jobs, (_, _, _) => false)
      and parts.all_changes(before.parts, (_, was, now) => is_only_counted(was, now))
    kept_jobs = tx.keeps_rule("only a foreman can change a job", is_foreman or same_jobs)
    proved require kept_jobs

    kept_saw = tx.keeps_rule("only a foreman can set the saw", is_foreman or saw == before.saw)
    proved require kept_saw

    own_tickets = tickets.all_changes(before.tickets, (joiner_id, _, now) => {
      joiner_id == tx.user_id or (is_foreman and now is none)
    })

    kept_tickets = tx.keeps_rule("only a foreman can put back someone else's board", own_tickets)
    proved require kept_tickets

    own_pieces = pieces.all_changes(before.pieces, (_, was, now) => {
      if was is none { now?.joiner_id == tx.user_id } else { is_foreman and now is none }
    })

    kept_pieces =
      tx.keeps_rule("a cut is in its joiner's name, and only a foreman can undo it", own_pieces)
    proved require kept_pieces

    as_shown = pieces.all_new_values(
      before.pieces,
      piece => piece.board,
      number => {
        held is some(ticket)
          and ticket.cut.board == number
          and before.boards.get(number)?.remainder == ticket.cut.board_length
      },
    )
    kept_as_shown =
      tx.keeps_rule("a board is only cut at the length that the plan showed", as_shown)
    proved require kept_as_shown

    only_seats = pieces.all_new_values(
      before.pieces,
      piece => (piece.board, copy piece.part_id),
      ((number, part_id)) => {
        before.boards.get(number)?.is_reserved == false
          or before.parts.get(part_id)?.is_seat == true
      },
    )
    kept_seats = tx.keeps_rule("nothing but a seat is cut from a reserved board", only_seats)
    proved require kept_seats

    // Without this, a board could be made to add up by changing its length.
    same_length = boards.all_changes(before.boards, (_, was, now) => {
      was is not some(board) or board.remainder == board.length or now?.length == board.length
    })

    kept_length = tx.keeps_rule("a board that has been cut keeps its listed length", same_length)
    proved require kept_length
  }

  // A release also tests these on the rows that it starts with.
  fn invariants(before: State, after: State, edit checks: saved_state.Checks) {
    adds_up = after.pieces.totals_match(
      before.pieces,
      key: piece => piece.board,
      amount: piece => piece.length + piece.kerf,
      totals: after.boards,
      totals_before: before.boards,
      total: board => board.length - board.remainder,
    )
    kept_sums =
      checks.keeps_rule("a board's pieces, saw cuts and remainder add up to its length", adds_up)
    proved require kept_sums

    // Part's `where` keeps that count from going over what the job asked for.
    counted = after.pieces.totals_match(
      before.pieces,
      key: piece => piece.part_id,
      amount: _ => 1,
      totals: after.parts,
      totals_before: before.parts,
      total: part => part.cut_count,
    )
    kept_counts = checks.keeps_rule("every piece that's cut counts toward its job", counted)
    proved require kept_counts
  }
}

// Whether the board is just as it was, except that it may be shorter, and may have become scrap.
fn is_only_sawn(was: Board?, now: Board?) -> Bool {
  (some(whole), some(sawn)) = (was, now) else return false
  (sawn.stock, sawn.length, sawn.place) == (whole.stock, whole.length, whole.place)
    and sawn.remainder <= whole.remainder
    and (whole.is_on_rack or not sawn.is_on_rack)
}

fn is_only_counted(was: Part?, now: Part?) -> Bool {
  (some(earlier), some(later)) = (was, now) else return false
  Part { ..earlier, cut_count: 0 } == Part { ..later, cut_count: 0 }
}
