// The rules that run after every change, whichever mutation made it. A change that breaks one saves
// nothing. Each `proved require` has `stet prove` show that no mutation ever does.
part of state

pub State is saved_state.Stored {
  keeps_members = true
  keeps_jobs = true
  staff_role = Role.foreman.rank()

  fn rules(before: State, after: State, edit tx: saved_state.Tx) {
    // A new table won't compile until it's listed here. Give it a rule below.
    State {
      names: _,
      boards: _,
      jobs: _,
      parts: _,
      tickets: _,
      pieces: _,
      saw: _,
      lengths_sold: _,
      last_board_number: _,
      last_job_number: _,
    } = after

    // Each of these has a heading below, with its rules and then the checks that they call.
    keep_foreman_rules(before, after, edit tx)
    keep_taking_rules(before, after, edit tx)
    keep_confirming_rules(before, after, edit tx)
    keep_undoing_rules(before, after, edit tx)
    keep_record_rules(before, after, edit tx)

    // This is proved but never run, since it would work out the whole plan a second time. It's
    // here because the groups' proofs only pass on to the mutations if this function has one too.
    if not tx.skips_proof {
      proved require takes_planned_cuts(before, after)
    }
  }

  // A release also tests these on the rows that it starts with.
  fn invariants(before: State, after: State, edit checks: saved_state.Checks) {
    adds_up = after.pieces.totals_match(
      before.pieces,
      key: piece => piece.board,
      amount: piece => piece.length + piece.kerf,
      totals: after.boards,
      totals_before: before.boards,
      total: board => board.length - board.remainder,
    )
    kept_sums =
      checks.keeps_rule("a board's pieces, saw cuts and remainder add up to its length", adds_up)
    proved require kept_sums

    // Part's `where` keeps that count from going over what the job asked for.
    counted = after.pieces.totals_match(
      before.pieces,
      key: piece => piece.part_id,
      amount: _ => 1,
      totals: after.parts,
      totals_before: before.parts,
      total: part => part.cut_count,
    )
    kept_counts = checks.keeps_rule("every piece that's cut counts toward its job", counted)
    proved require kept_counts

    kept_matches = checks.keeps_rule(
      "a piece counts toward a part of its own job, length, wood and section",
      matches_parts(before, after),
    )
    proved require kept_matches

    kept_last = checks.keeps_rule(
      "no board or job is numbered past the last number",
      records_last_numbers(before, after),
    )
    proved require kept_last
  }
}

// ## What only a foreman may change

fn keep_foreman_rules(before: State, after: State, edit tx: saved_state.Tx) {
  is_foreman = is_by_foreman(tx)
  only_own_name = after.names.all_changes(before.names, (id, _, _) => id == tx.user_id)
  kept_names =
    tx.keeps_rule("only a foreman can set someone else's name", is_foreman or only_own_name)
  proved require kept_names

  kept_reserved = tx.keeps_rule(
    "only a foreman can reserve or release a board",
    is_foreman or has_same_reserves(before, after),
  )
  proved require kept_reserved

  kept_boards = tx.keeps_rule(
    "only a foreman can list, correct or remove a board",
    is_foreman or only_saws_or_restores(before, after, tx.user_id),
  )
  proved require kept_boards

  kept_on_rack = tx.keeps_rule(
    "only a foreman can scrap a board, unless it's a leftover that the ticket calls scrap",
    is_foreman or scraps_only_leftover(before, after, tx.user_id),
  )
  proved require kept_on_rack

  kept_jobs =
    tx.keeps_rule("only a foreman can change a job", is_foreman or has_same_jobs(before, after))
  proved require kept_jobs

  kept_saw = tx.keeps_rule("only a foreman can set the saw", is_foreman or after.saw == before.saw)
  proved require kept_saw

  kept_lengths = tx.keeps_rule(
    "only a foreman can set the lengths sold",
    is_foreman or after.lengths_sold == before.lengths_sold,
  )
  proved require kept_lengths

  kept_tickets = tx.keeps_rule(
    "only a foreman can put back someone else's board",
    changes_own_ticket(before, after, tx.user_id, is_foreman),
  )
  proved require kept_tickets
}

fn is_by_foreman(tx: saved_state.Tx) -> Bool { tx.role >= Role.foreman.rank() }

fn has_same_reserves(before: State, after: State) -> Bool {
  after.boards.all_changes(before.boards, (_, was, now) => {
    (was?.is_reserved == true) == (now?.is_reserved == true)
  })
}

fn only_saws_or_restores(before: State, after: State, user_id: Str) -> Bool {
  held = before.tickets.get(user_id)
  after.boards.all_changes(before.boards, (number, was, now) => {
    (held?.cut.board == number and is_only_sawn(was, now)) or is_only_restored(was, now)
  })
}

// Whether the board is just as it was, except that it may be shorter, and may have become scrap.
fn is_only_sawn(was: Board?, now: Board?) -> Bool {
  (some(whole), some(sawn)) = (was, now) else return false
  (sawn.stock, sawn.length, sawn.place) == (whole.stock, whole.length, whole.place)
    and sawn.is_scrapped_by_foreman == whole.is_scrapped_by_foreman
    and sawn.remainder <= whole.remainder
    and (whole.is_on_rack or not sawn.is_on_rack)
}

// Whether the board is just as it was, except that it's longer, and may be back on the rack. Its
// lengths have to add up, so that takes an undo.
fn is_only_restored(was: Board?, now: Board?) -> Bool {
  (some(sawn), some(restored)) = (was, now) else return false
  (restored.stock, restored.length, restored.place) == (sawn.stock, sawn.length, sawn.place)
    and restored.is_scrapped_by_foreman == sawn.is_scrapped_by_foreman
    and restored.remainder > sawn.remainder
}

fn scraps_only_leftover(before: State, after: State, user_id: Str) -> Bool {
  shown = before.tickets.get(user_id)?.cut
  after.boards.all_changes(before.boards, (number, was, now) => {
    (some(whole), some(sawn)) = (was, now) else return true
    if sawn.is_on_rack or not whole.is_on_rack { return true }
    shown is some(cut)
      and cut.board == number
      and not cut.keeps_leftover
      and sawn.remainder == cut.leftover
      and sawn.remainder < whole.remainder
  })
}

fn has_same_jobs(before: State, after: State) -> Bool {
  after.jobs.all_changes(before.jobs, (_, _, _) => false)
    and after.parts.all_changes(before.parts, (_, was, now) => is_only_counted(was, now))
}

fn is_only_counted(was: Part?, now: Part?) -> Bool {
  (some(earlier), some(later)) = (was, now) else return false
  Part { ..earlier, cut_count: 0 } == Part { ..later, cut_count: 0 }
}

fn changes_own_ticket(before: State, after: State, user_id: Str, is_foreman: Bool) -> Bool {
  after.tickets.all_changes(before.tickets, (joiner_id, _, now) => {
    joiner_id == user_id or (is_foreman and now is none)
  })
}

// ## Taking a board

fn keep_taking_rules(before: State, after: State, edit tx: saved_state.Tx) {
  tickets_are_fixed =
    after.tickets.all_changes(before.tickets, (_, was, now) => was is none or now is none)
  kept_fixed = tx.keeps_rule("a ticket stays as it was shown", tickets_are_fixed)
  proved require kept_fixed
}

// Each new ticket is a cut from its job's plan at that moment.
spec fn takes_planned_cuts(before: State, after: State) -> Bool {
  every joiner_id: Text {
    if before.tickets.row(joiner_id) is none and after.tickets.row(joiner_id) is some(taken) {
      planning.layout_of(before, taken.cut.job).cuts.has(taken.cut)
    }
  }
}

// ## Confirming a cut

fn keep_confirming_rules(before: State, after: State, edit tx: saved_state.Tx) {
  own_pieces = after.pieces.all_changes(before.pieces, (_, was, now) => {
    if was is none { now?.joiner_id == tx.user_id } else { now is none }
  })

  kept_pieces = tx.keeps_rule("a cut is in its joiner's name, and is never altered", own_pieces)
  proved require kept_pieces

  kept_as_shown = tx.keeps_rule(
    "a board is only cut at the length that the plan showed",
    cuts_as_shown(before, after, tx.user_id),
  )
  proved require kept_as_shown

  kept_to_ticket = tx.keeps_rule(
    "a cut saves just the pieces, saw cuts and leftover on its ticket, and uses that up",
    follows_ticket(before, after, tx.user_id),
  )
  proved require kept_to_ticket

  kept_seats = tx.keeps_rule(
    "nothing but a seat is cut from a reserved board",
    spares_reserved_boards(before, after),
  )
  proved require kept_seats

  kept_record =
    tx.keeps_rule("a cut records whether its board was reserved", records_reserves(before, after))
  proved require kept_record
}

fn cuts_as_shown(before: State, after: State, user_id: Str) -> Bool {
  shown = before.tickets.get(user_id)?.cut
  after.pieces.all_new_values(
    before.pieces,
    piece => piece.board,
    number => {
      shown is some(cut)
        and cut.board == number
        and before.boards.get(number)?.remainder == cut.board_length
    },
  )
}

fn follows_ticket(before: State, after: State, user_id: Str) -> Bool {
  adds_no_piece = after.pieces.all_changes(before.pieces, (_, was, _) => was is not none)
  if adds_no_piece { return true }
  ticket = before.tickets.get(user_id) else return false
  board = after.boards.get(ticket.cut.board) else return false
  adds_only_shown_pieces(before, after, ticket)
    and adds_all_shown_pieces(before, after, ticket)
    and board.remainder == ticket.cut.leftover
    and board.is_on_rack == ticket.cut.keeps_leftover
    and after.tickets.get(user_id) is none
}

fn adds_only_shown_pieces(before: State, after: State, ticket: Ticket) -> Bool {
  after.pieces.all_changes(before.pieces, (_, was, now) => {
    was is none and now is some(saved) and ticket.shows(saved)
  })
}

// Pieces that are alike are counted, so that one can't be saved twice in place of another.
fn adds_all_shown_pieces(before: State, after: State, ticket: Ticket) -> Bool {
  Set.of(ticket.cut.pieces).all(shown => {
    count_added(before, after, shown) == ticket.cut.pieces.count(other => is_alike(other, shown))
  })
}

pub fn count_added(before: State, after: State, shown: CutPiece) -> i128 {
  after.pieces.total_change(before.pieces, saved => if saved.is_like(shown) { 1 } else { 0 })
}

pub fn Ticket.shows(self, saved: Piece) -> Bool {
  saved.cut_id == @id
    and saved.board == @cut.board
    and saved.job == @cut.job
    and @cut.pieces.any(shown => saved.is_like(shown))
}

pub fn Piece.is_like(self, shown: CutPiece) -> Bool {
  @part_id == shown.part_id and @length == shown.length and @kerf == shown.kerf
}

pub fn is_alike(a: CutPiece, b: CutPiece) -> Bool {
  a.part_id == b.part_id and a.length == b.length and a.kerf == b.kerf
}

fn spares_reserved_boards(before: State, after: State) -> Bool {
  after.pieces.all_new_values(
    before.pieces,
    piece => (piece.board, copy piece.part_id),
    ((number, part_id)) => {
      before.boards.get(number)?.is_reserved == false or before.parts.get(part_id)?.is_seat == true
    },
  )
}

fn records_reserves(before: State, after: State) -> Bool {
  after.pieces.all_changes(before.pieces, (_, _, now) => {
    now is not some(piece) or before.boards.get(piece.board)?.is_reserved == piece.was_reserved
  })
}

// ## Undoing a cut
// A piece is only ever removed by an undo.

fn keep_undoing_rules(before: State, after: State, edit tx: saved_state.Tx) {
  is_foreman = is_by_foreman(tx)
  kept_to_own_cut = tx.keeps_rule(
    "a joiner only undoes their own cut, within its 30 minutes",
    is_foreman or undoes_own_slip(before, after, tx.user_id, tx.now),
  )
  proved require kept_to_own_cut

  kept_confirmable = tx.keeps_rule(
    "a joiner's undo never stops a cut at the saw",
    is_foreman or undoes_around_saw(before, after),
  )
  proved require kept_confirmable

  kept_for_seats = tx.keeps_rule(
    "an undo never frees timber that's reserved, or was when it was cut",
    undoes_to_reserved(before, after),
  )
  proved require kept_for_seats

  kept_scrap = tx.keeps_rule(
    "an undo never returns to the rack what a foreman scrapped",
    undoes_to_scrap(before, after),
  )
  proved require kept_scrap
}

// The time is written out, so that a slip in the constant that the mutation uses breaks this rule.
fn undoes_own_slip(before: State, after: State, user_id: Str, now: Moment) -> Bool {
  after.pieces.all_old_rows(before.pieces, piece => {
    piece.joiner_id == user_id and piece.cut_at <= now and now - piece.cut_at < 30m
  })
}

fn undoes_around_saw(before: State, after: State) -> Bool {
  undoes_nothing = after.pieces.all_old_rows(before.pieces, _ => false)
  undoes_nothing or before.tickets.all().to_list().all(((joiner_id, ticket)) => {
    tickets.objection(before, ticket.cut) is not none
      or (after.tickets.has(joiner_id) and tickets.objection(after, ticket.cut) is none)
  })
}

fn undoes_to_reserved(before: State, after: State) -> Bool {
  after.pieces.all_old_rows(before.pieces, piece => {
    is_for_seats = piece.was_reserved or before.boards.get(piece.board)?.is_reserved == true
    not is_for_seats or after.boards.get(piece.board)?.is_reserved == true
  })
}

fn undoes_to_scrap(before: State, after: State) -> Bool {
  after.pieces.all_old_rows(before.pieces, piece => {
    before.boards.get(piece.board)?.is_scrapped_by_foreman != true
      or after.boards.get(piece.board)?.is_on_rack == false
  })
}

// ## What stays on record

fn keep_record_rules(before: State, after: State, edit tx: saved_state.Tx) {
  kept_scrap_record = tx.keeps_rule(
    "a board records that a foreman scrapped it, until it's put back",
    records_scrapping(before, after),
  )
  proved require kept_scrap_record

  kept_listings = tx.keeps_rule(
    "a board that has been cut keeps its stock and listed length",
    keeps_listings(before, after),
  )
  proved require kept_listings

  kept_parts = tx.keeps_rule(
    "once some of a part have been cut, only its name and number can change",
    keeps_cut_parts(before, after),
  )
  proved require kept_parts

  kept_numbers =
    tx.keeps_rule("a board's or a job's number is never used again", has_new_numbers(before, after))
  proved require kept_numbers
}

// A board that leaves the rack without being shortened was scrapped by a foreman, and not by a cut.
fn records_scrapping(before: State, after: State) -> Bool {
  after.boards.all_changes(before.boards, (_, was, now) => {
    (some(earlier), some(later)) = (was, now) else return true
    is_scrapped_uncut = earlier.is_on_rack and later.remainder >= earlier.remainder
    later.is_on_rack
      or later.is_scrapped_by_foreman
      or not (is_scrapped_uncut or earlier.is_scrapped_by_foreman)
  })
}

// Without this, a board could be made to add up by changing its length.
fn keeps_listings(before: State, after: State) -> Bool {
  after.boards.all_changes(before.boards, (_, was, now) => {
    was is not some(board)
      or board.remainder == board.length
      or (now?.length == board.length and now?.stock == board.stock)
  })
}

// With keeps_listings, this keeps a piece matching its part after it has been cut. Removing such a
// part would break its count.
fn keeps_cut_parts(before: State, after: State) -> Bool {
  after.parts.all_changes(before.parts, (_, was, now) => {
    (some(earlier), some(later)) = (was, now) else return true
    earlier.cut_count == 0 or is_same_kind(earlier, later)
  })
}

fn is_same_kind(a: Part, b: Part) -> Bool {
  a.job == b.job and a.stock == b.stock and a.length == b.length and a.is_seat == b.is_seat
}

// The last number never goes down, and a new row's is above it. So it can't be a removed row's.
fn has_new_numbers(before: State, after: State) -> Bool {
  after.last_board_number >= before.last_board_number
    and after.last_job_number >= before.last_job_number
    and after.boards.all_changes(before.boards, (number, was, _) => {
      was is not none or number > before.last_board_number
    })
    and after.jobs.all_changes(before.jobs, (number, was, _) => {
      was is not none or number > before.last_job_number
    })
}

// ## The invariants' checks

fn matches_parts(before: State, after: State) -> Bool {
  after.pieces.all_changes(before.pieces, (_, _, now) => {
    now is not some(piece)
      or (after.parts.get(piece.part_id) is some(part)
        and part.job == piece.job
        and part.length == piece.length
        and after.boards.get(piece.board)?.stock == part.stock)
  })
}

fn records_last_numbers(before: State, after: State) -> Bool {
  after.boards.all_changes(before.boards, (number, was, _) => {
    was is not none or number <= after.last_board_number
  })
    and after.jobs.all_changes(before.jobs, (number, was, _) => {
      was is not none or number <= after.last_job_number
    })
}
