// Finds the cuts at the saw that could get a joiner's refused, by being confirmed first. No plan
// leads to that, but a count can be lowered, or a refused cut allowed again after its board or its
// pieces have gone to someone else.
part clashes_lemmas

import ../share/cuts { Cut }
import ./account
import ./pieces
import ./state { State, Ticket }
import ./tickets

// A piece that these other joiners have at the saw too, when the job doesn't need them all.
pub data Overlap { piece: Text, joiners: List<Text> }

// `board_sharers` are the other joiners who could confirm a cut of the same board.
pub data Clashes { board_sharers: List<Text> = [], overlap: Overlap? = none }

pub fn find(db: State, joiner_id: Str, cut: Cut) -> Clashes {
  proved require tickets.is_confirmable(db, cut)
  claim (result == Clashes {}) == is_clear_to_saw(db, joiner_id, cut)
  claim result.board_sharers.is_empty() != has_other_cut(db, joiner_id, cut.board)

  rivals = rivals_of(db, joiner_id)
  sharers = rivals.filter(((_, it)) => is_confirmable_cut_of(db, cut.board, it.cut))
  prove every piece in cut.pieces {
    count_in(rivals.map(((_, it)) => it.cut) + [cut], piece.part_id)
      == count_ahead(db, joiner_id, piece.part_id) + count_of(cut, piece.part_id)
  }

  prove sharers.is_empty() != has_other_cut(db, joiner_id, cut.board)
  Clashes { board_sharers: names_of(db, sharers), overlap: overlap_with(db, cut, rivals) }
}

// The others' tickets that could be confirmed before this joiner's.
fn rivals_of(db: State, joiner_id: Str) -> List<(Text, Ticket)> {
  claim result == db.tickets.entries().filter(((id, it)) => is_rival(db, joiner_id, id, it.cut))

  held = db.tickets.all().to_list()
  others = held.filter(((id, it)) => id != joiner_id and tickets.could_be_confirmable(db, it.cut))
  var rivals = List<(Text, Ticket)>()
  for done, (holder, ticket) in held {
    invariant rivals == held[..done].filter(((id, it)) => is_rival(db, joiner_id, id, it.cut))

    if holder != joiner_id and could_go_first(db, joiner_id, ticket.cut, others) {
      rivals.push((holder, ticket))
    }
  }

  rivals
}

// A refused cut could, if it's of a leftover that was undone and that the others will leave again.
fn could_go_first(db: State, joiner_id: Str, cut: Cut, others: [(Text, Ticket)]) -> Bool {
  proved require others == db.tickets.entries()
    .filter(((id, it)) => id != joiner_id and tickets.is_confirmable_in_time(db, it.cut))
  claim result == (tickets.is_confirmable(db, cut) or may_be_allowed_again(db, joiner_id, cut))

  if tickets.objection(db, cut) is none { return true }
  tickets.could_be_confirmable(db, cut)
    and others.any(((_, first)) => is_confirmable_cut_of(db, cut.board, first.cut))
    and others.any(((_, ahead)) => leaves_board_for(ahead.cut, cut))
}

fn is_confirmable_cut_of(db: State, board: Int, cut: Cut) -> Bool {
  cut.board == board and tickets.objection(db, cut) is none
}

fn leaves_board_for(ahead: Cut, cut: Cut) -> Bool {
  ahead.board == cut.board and ahead.keeps_leftover and ahead.leftover == cut.board_length
}

fn overlap_with(db: State, cut: Cut, rivals: [(Text, Ticket)]) -> Overlap? {
  at_saw = rivals.map(((_, it)) => it.cut) + [cut]
  piece = try cut.pieces.first_where(it => has_too_many(db, it.part_id, at_saw))
  holders = rivals.filter(((_, it)) => it.cut.pieces.any(other => other.part_id == piece.part_id))
  Overlap { piece: piece.name, joiners: names_of(db, holders) }
}

fn names_of(db: State, held: [(Text, Ticket)]) -> List<Text> {
  held.map(((id, _)) => account.name_of(db, id))
}

// Whether one of the confirmable cuts, `at_saw`, clashes with another as things are now. That's all
// that a plan needs, since it only counts on those. `find` tells a joiner to saw, so it also has to
// count a refused cut that the others could allow again before this one is confirmed.
pub fn is_contested(db: State, cut: Cut, at_saw: [Cut]) -> Bool {
  at_saw.count(other => other.board == cut.board) > 1
    or cut.pieces.any(piece => has_too_many(db, piece.part_id, at_saw))
}

// Whether these cuts have more of a part between them than its job still needs.
pub fn has_too_many(db: State, part_id: Str, at_saw: [Cut]) -> Bool {
  claim result == is_overdrawn(db, part_id, at_saw)

  taken = at_saw.sum(held => held.pieces.count(other => other.part_id == part_id))
  db.parts.get(part_id) is some(part) and taken > part.quantity - part.cut_count
}

// ## What the claims mean

// The cut is confirmable, nobody else could cut its board, and the job needs its pieces on top of
// all that could be confirmed first.
pub spec fn is_clear_to_saw(db: State, joiner_id: Str, cut: Cut) -> Bool {
  tickets.is_confirmable(db, cut)
    and not has_other_cut(db, joiner_id, cut.board)
    and every piece in cut.pieces {
      db.parts.row(piece.part_id) is some(part)
        and part.cut_count
            + count_of(cut, piece.part_id)
            + count_ahead(db, joiner_id, piece.part_id)
          <= part.quantity
    }
}

spec fn has_other_cut(db: State, joiner_id: Str, board: Int) -> Bool {
  any other: Text {
    other != joiner_id
      and db.tickets.row(other) is some(theirs)
      and theirs.cut.board == board
      and tickets.is_confirmable(db, theirs.cut)
  }
}

spec fn is_rival(db: State, joiner_id: Str, holder: Str, cut: Cut) -> Bool {
  holder != joiner_id
    and (tickets.is_confirmable(db, cut) or may_be_allowed_again(db, joiner_id, cut))
}

spec fn may_be_allowed_again(db: State, joiner_id: Str, cut: Cut) -> Bool {
  tickets.is_confirmable_in_time(db, cut)
    and has_other_cut(db, joiner_id, cut.board)
    and any other: Text {
      other != joiner_id
        and db.tickets.row(other) is some(ahead)
        and tickets.is_confirmable_in_time(db, ahead.cut)
        and leaves_board_for(ahead.cut, cut)
    }
}

spec fn is_overdrawn(db: State, id: Str, at_saw: [Cut]) -> Bool {
  db.parts.row(id) is some(part) and part.cut_count + count_in(at_saw, id) > part.quantity
}

// Each of these counts the pieces of the part that has this id.
spec fn count_of(cut: Cut, id: Str) -> Int { cut.pieces.count(piece => piece.part_id == id) }

spec fn count_in(cuts: [Cut], id: Str) -> Int { cuts.sum(cut => count_of(cut, id)) }

spec fn count_ahead(db: State, joiner_id: Str, id: Str) -> Int {
  db.tickets.entries().sum(((holder, it)) => {
    if is_rival(db, joiner_id, holder, it.cut) { count_of(it.cut, id) } else { 0 }
  })
}
