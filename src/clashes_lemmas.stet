// Why a cut that's clear to saw stays so when another joiner, the `sawyer`, confirms theirs. None
// of this runs.
part of clashes

pub proof fn stays_clear(
  before: State,
  after: State,
  sawyer: Text,
  made: Ticket,
  joiner_id: Text,
  cut: Cut,
) {
  require is_confirmed(before, after, sawyer, made)
  claim if joiner_id != sawyer and is_clear_to_saw(before, joiner_id, cut) {
    is_clear_to_saw(after, joiner_id, cut)
  }

  if joiner_id == sawyer or not is_clear_to_saw(before, joiner_id, cut) { return }
  prove every piece in cut.pieces {
    count_ahead(after, joiner_id, piece.part_id) + count_of(made.cut, piece.part_id)
        <= count_ahead(before, joiner_id, piece.part_id)
      and count_ahead(after, joiner_id, piece.part_id) >= 0
  } by {
    fewer_are_ahead(before, after, sawyer, made, joiner_id, piece.part_id)
  }

  prove cut.board != made.cut.board
  prove tickets.is_confirmable(after, cut)
  frees_no_other_board(before, after, sawyer, made, joiner_id, cut.board)
}

proof fn fewer_are_ahead(
  before: State,
  after: State,
  sawyer: Text,
  made: Ticket,
  joiner_id: Text,
  id: Text,
) {
  require is_confirmed(before, after, sawyer, made) and joiner_id != sawyer
  claim count_ahead(after, joiner_id, id) + count_of(made.cut, id)
    <= count_ahead(before, joiner_id, id)
  claim count_ahead(after, joiner_id, id) >= 0

  prove every (holder, it) in after.tickets.entries() {
    if is_rival(after, joiner_id, holder, it.cut) { is_rival(before, joiner_id, holder, it.cut) }
  } by {
    makes_no_rival(before, after, sawyer, made, joiner_id, holder, it.cut)
  }

  sum_le(
    after.tickets.entries(),
    ((holder, it)) => if is_rival(after, joiner_id, holder, it.cut) {
      count_of(it.cut, id)
    } else {
      0
    },
    ((holder, it)) => if is_rival(before, joiner_id, holder, it.cut) {
      count_of(it.cut, id)
    } else {
      0
    },
  )
}

proof fn makes_no_rival(
  before: State,
  after: State,
  sawyer: Text,
  made: Ticket,
  joiner_id: Text,
  holder: Text,
  cut: Cut,
) {
  require is_confirmed(before, after, sawyer, made) and joiner_id != sawyer
  claim if is_rival(after, joiner_id, holder, cut) { is_rival(before, joiner_id, holder, cut) }

  prove every other: Cut {
    if tickets.is_confirmable_in_time(after, other) {
      tickets.is_confirmable_in_time(before, other)
    }
  }

  frees_no_other_board(before, after, sawyer, made, joiner_id, cut.board)
}

proof fn frees_no_other_board(
  before: State,
  after: State,
  sawyer: Text,
  made: Ticket,
  joiner_id: Text,
  board: Int,
) {
  require is_confirmed(before, after, sawyer, made) and joiner_id != sawyer
  claim if has_other_cut(after, joiner_id, board) { has_other_cut(before, joiner_id, board) }
}

spec fn is_confirmed(before: State, after: State, sawyer: Text, made: Ticket) -> Bool {
  before.tickets.row(sawyer) == made
    and tickets.is_confirmable(before, made.cut)
    and pieces.is_recorded(before, after, made.cut)
    and after.tickets.row(sawyer) is none
    and after.tickets.differs_only_at(before.tickets, sawyer)
}
