// What the claims in planning.stet mean. None of this runs, and none of it calls that code.
part of planning

// The planner's rule, applied to what the job still needs and what's on the rack.
spec fn is_layout_of(layout: Layout, db: State, job: Int) -> Bool {
  layout.at_saw == standing_cuts(db.tickets.entries(), db, job) and any needs: List<Need> {
    any boards: List<Supply> {
      any placements: List<Placement> {
        are_needs(needs, db, job, layout.at_saw.flat_map(cut => cut.pieces))
          and are_supplies(boards, db, needs, layout.at_saw)
          and planner.is_plan(placements, needs, boards, db.saw.kerf)
          and are_cuts_of(layout.cuts, db, job, placements, boards)
          and layout.unplaced == placements.filter(it => it.board is none).map(it => it.need)
      }
    }
  }
}

// The job's cuts that are on tickets which still hold.
spec fn standing_cuts(held: [(Text, Ticket)], db: State, job: Int) -> [Cut] {
  held.map(entry => entry.1.cut).filter(cut => cut.job == job and tickets.can_be_made(db, cut))
}

// The cut can be made, and the job needs its pieces on top of all the others that are at the saw.
pub spec fn is_clear_to_saw(db: State, cut: Cut) -> Bool {
  tickets.can_be_made(db, cut) and every piece in cut.pieces {
    not is_overdrawn(db, piece.part_id, standing_cuts(db.tickets.entries(), db, cut.job))
  }
}

spec fn is_overdrawn(db: State, id: Str, at_saw: [Cut]) -> Bool {
  db.parts.row(id) is some(part) and part.cut_count + count_in(at_saw, id) > part.quantity
}

// Each of these counts the pieces of the part that has this id.
spec fn count_of(pieces: [CutPiece], id: Str) -> Int { pieces.count(piece => piece.part_id == id) }
spec fn count_in(cuts: [Cut], id: Str) -> Int { cuts.sum(cut => count_of(cut.pieces, id)) }

spec fn count_in_groups(groups: [List<CutPiece>], id: Str) -> Int {
  groups.sum(pieces => count_of(pieces, id))
}

spec fn count_placed(placements: [Placement], id: Str) -> Int {
  placements.count(it => it.board is not none and it.need.part_id == id)
}

spec fn still_needed(part: Part, id: Str, at_saw: [CutPiece]) -> Int {
  max(0, part.quantity - part.cut_count - count_of(at_saw, id))
}

spec fn is_need_of(need: Need, db: State, job: Int) -> Bool {
  db.parts.row(need.part_id) is some(part)
    and part.job == job
    and part.stock == need.stock
    and part.length == need.length
    and part.is_seat == need.is_seat
}

// Each of the job's pieces that hasn't been cut and isn't at the saw, and no others.
spec fn are_needs(needs: [Need], db: State, job: Int, at_saw: [CutPiece]) -> Bool {
  every need in needs { is_need_of(need, db, job) } and every id: Text {
    if db.parts.row(id) is some(part) and part.job == job {
      needs.count(need => need.part_id == id) == still_needed(part, id, at_saw)
    }
  }
}

spec fn is_supply(supply: Supply, db: State, at_saw: [Cut]) -> Bool {
  db.boards.row(supply.number) is some(board)
    and board.is_on_rack
    and board.stock == supply.stock
    and board.remainder == supply.length
    and board.is_reserved == supply.is_reserved
    and not at_saw.any(cut => cut.board == supply.number)
}

// Each board on the rack that's of a stock that's needed and isn't at the saw, once, by number.
spec fn are_supplies(supplies: [Supply], db: State, needs: [Need], at_saw: [Cut]) -> Bool {
  every supply in supplies { is_supply(supply, db, at_saw) }
    and every i in 0..supplies.size {
      every j in 0..i { supplies[j].number < supplies[i].number }
    }
    and every number: Int {
      if is_of_use(number, db, needs, at_saw) { supplies.any(supply => supply.number == number) }
    }
}

spec fn is_of_use(number: Int, db: State, needs: [Need], at_saw: [Cut]) -> Bool {
  db.boards.row(number) is some(board)
    and board.is_on_rack
    and needs.any(need => need.stock == board.stock)
    and not at_saw.any(cut => cut.board == number)
}

// The pieces that were placed in the board at this position, as a cut shows them.
spec fn pieces_in(at: Int, db: State, placements: [Placement]) -> [CutPiece] {
  placements.filter(it => it.board == at).map(it => CutPiece {
    part_id: it.need.part_id,
    name: db.parts.row(it.need.part_id)?.name else "",
    is_seat: it.need.is_seat,
    length: it.need.length,
    kerf: it.kerf,
  })
}

spec fn is_cut_of(cut: Cut, board: Supply, db: State, job: Int) -> Bool {
  cut.job == job
    and cut.board == board.number
    and cut.stock == board.stock
    and cut.board_length == board.length
    and cut.keeps_leftover == (cut.leftover >= db.saw.shortest_offcut)
}

// Each board that's used has one cut, with just the pieces that were placed in it, in their order.
spec fn are_cuts_of(
  cuts: [Cut],
  db: State,
  job: Int,
  placements: [Placement],
  boards: [Supply],
) -> Bool {
  every cut in cuts {
    not cut.pieces.is_empty() and any at in 0..boards.size {
      is_cut_of(cut, boards[at], db, job) and cut.pieces == pieces_in(at, db, placements)
    }
  }
    and every placed in placements {
      if placed.board is some(at) {
        at < boards.size and cuts.any(cut => cut.board == boards[at].number)
      }
    }
    and every i in 0..cuts.size {
      every j in 0..i { cuts[j].board != cuts[i].board }
    }
}
