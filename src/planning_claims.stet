// What the claims in planning.stet mean. None of this runs, and none of it calls that code.
part of planning

// Each open job is there once, and no other. The soonest due is first, and the undated are last.
spec fn are_in_turn(numbers: [Int], db: State) -> Bool {
  every number: Int {
    numbers.has(number) == (db.jobs.row(number)?.is_closed == false)
  }
    and every i in 0..numbers.size {
      every j in 0..i { goes_before(db, numbers[j], numbers[i]) }
    }
}

spec fn goes_before(db: State, first: Int, second: Int) -> Bool {
  match (db.jobs.row(first)?.due, db.jobs.row(second)?.due) {
    (some(a), some(b)) =>
      a.day_number() < b.day_number() or (a.day_number() == b.day_number() and first < second)
    (some(_), none) => true
    (none, some(_)) => false
    (none, none) => first < second
  }
}

// The planner's rule, applied to what the job still needs and what's left for it on the rack.
spec fn is_layout_of(layout: Layout, db: State, earlier: [Layout]) -> Bool {
  layout.at_saw == sawn_for(db, layout.job) and any needs: List<Need> {
    any boards: List<Supply> {
      any placements: List<Placement> {
        are_needs(needs, db, layout.job, layout.at_saw.flat_map(cut => cut.pieces))
          and are_supplies(boards, db, needs)
          and every board in boards { board.length == length_left(db, earlier, board.number) }
          and planner.is_plan(placements, needs, boards, db.saw.kerf)
          and are_cuts_of(layout.cuts, db, layout.job, placements, boards)
          and layout.unplaced == placements.filter(it => it.board is none).map(it => it.need)
      }
    }
  }
}

spec fn length_left(db: State, earlier: [Layout], number: Int) -> Int {
  at_saw = tickets.confirmable_cuts(db)
  left_by(at_saw, earlier, number) else db.boards.row(number)?.remainder else 0
}

// What the last cut ahead will put back on the rack, or none if no cut ahead is of this board.
spec fn left_by(at_saw: [Cut], earlier: [Layout], number: Int) -> Int? {
  last = earlier.last() else return left_by_saw(at_saw, number)
  left_by_cuts(last.cuts, number, left_by(at_saw, earlier[..earlier.size - 1], number))
}

spec fn left_by_cuts(cuts: [Cut], number: Int, otherwise: Int?) -> Int? {
  last = cuts.last() else return otherwise
  if last.board == number { return put_back(last) }
  left_by_cuts(cuts[..cuts.size - 1], number, otherwise)
}

spec fn left_by_saw(at_saw: [Cut], number: Int) -> Int? {
  if at_saw.count(cut => cut.board == number) > 1 { return 0 }
  left_by_cuts(at_saw, number, none)
}

spec fn put_back(cut: Cut) -> Int {
  if cut.keeps_leftover { cut.leftover } else { 0 }
}

// No planned cut counts on timber that another does, or that a cut at the saw will use.
spec fn shares_no_timber(layouts: [Layout], db: State) -> Bool {
  every turn, layout in layouts {
    every at, cut in layout.cuts {
      every i in 0..at { layout.cuts[i].board != cut.board }
        and every sawn in tickets.confirmable_cuts(db) { spares(cut, sawn) }
        and every i in 0..turn {
          every other in layouts[i].cuts { spares(cut, other) }
        }
    }
  }
}

// The cut is from another board, or from no more than the cut ahead will put back on the rack.
spec fn spares(cut: Cut, ahead: Cut) -> Bool {
  cut.board != ahead.board or (ahead.keeps_leftover and cut.board_length <= ahead.leftover)
}

spec fn has_each_piece_once(layout: Layout, db: State) -> Bool {
  every id: Text {
    if db.parts.row(id) is some(part) and part.job == layout.job {
      count_in(layout.cuts, id) + layout.unplaced.count(need => need.part_id == id)
        == still_needed(part, id, layout.at_saw.flat_map(cut => cut.pieces))
    }
  }
}

spec fn sawn_for(db: State, job: Int) -> [Cut] {
  tickets.confirmable_cuts(db).filter(cut => cut.job == job)
}

// Each of these counts the pieces of the part that has this id.
spec fn count_of(pieces: [CutPiece], id: Str) -> Int { pieces.count(piece => piece.part_id == id) }
spec fn count_in(cuts: [Cut], id: Str) -> Int { cuts.sum(cut => count_of(cut.pieces, id)) }

spec fn count_in_groups(groups: [List<CutPiece>], id: Str) -> Int {
  groups.sum(pieces => count_of(pieces, id))
}

spec fn count_placed(placements: [Placement], id: Str) -> Int {
  placements.count(it => it.board is not none and it.need.part_id == id)
}

spec fn still_needed(part: Part, id: Str, at_saw: [CutPiece]) -> Int {
  max(0, part.quantity - part.cut_count - count_of(at_saw, id))
}

spec fn is_need_of(need: Need, db: State, job: Int) -> Bool {
  db.parts.row(need.part_id) is some(part)
    and part.job == job
    and part.stock == need.stock
    and part.length == need.length
    and part.is_seat == need.is_seat
}

// Each of the job's pieces that hasn't been cut and isn't at the saw, and no others.
spec fn are_needs(needs: [Need], db: State, job: Int, at_saw: [CutPiece]) -> Bool {
  every need in needs { is_need_of(need, db, job) } and every id: Text {
    if db.parts.row(id) is some(part) and part.job == job {
      needs.count(need => need.part_id == id) == still_needed(part, id, at_saw)
    }
  }
}

spec fn is_supply(supply: Supply, db: State) -> Bool {
  db.boards.row(supply.number) is some(board)
    and board.is_on_rack
    and board.stock == supply.stock
    and board.is_reserved == supply.is_reserved
}

// Each board on the rack that's of a stock that's needed, once, by number.
spec fn are_supplies(supplies: [Supply], db: State, needs: [Need]) -> Bool {
  every supply in supplies { is_supply(supply, db) }
    and every i in 0..supplies.size {
      every j in 0..i { supplies[j].number < supplies[i].number }
    }
    and every number: Int {
      if is_of_use(number, db, needs) { supplies.any(supply => supply.number == number) }
    }
}

spec fn is_of_use(number: Int, db: State, needs: [Need]) -> Bool {
  db.boards.row(number) is some(board)
    and board.is_on_rack
    and needs.any(need => need.stock == board.stock)
}

// The pieces that were placed in the board at this position, as a cut shows them.
spec fn pieces_in(at: Int, db: State, placements: [Placement]) -> [CutPiece] {
  placements.filter(it => it.board == at).map(it => CutPiece {
    part_id: it.need.part_id,
    name: db.parts.row(it.need.part_id)?.name else "",
    is_seat: it.need.is_seat,
    length: it.need.length,
    kerf: it.kerf,
  })
}

spec fn is_cut_of(cut: Cut, board: Supply, db: State, job: Int) -> Bool {
  cut.job == job
    and cut.board == board.number
    and cut.stock == board.stock
    and cut.board_length == board.length
    and cut.keeps_leftover == (cut.leftover >= db.saw.shortest_offcut)
}

// Each board that's used has one cut, with just the pieces that were placed in it, in their order.
spec fn are_cuts_of(
  cuts: [Cut],
  db: State,
  job: Int,
  placements: [Placement],
  boards: [Supply],
) -> Bool {
  every cut in cuts {
    not cut.pieces.is_empty() and any at in 0..boards.size {
      is_cut_of(cut, boards[at], db, job) and cut.pieces == pieces_in(at, db, placements)
    }
  }
    and every placed in placements {
      if placed.board is some(at) {
        at < boards.size and cuts.any(cut => cut.board == boards[at].number)
      }
    }
    and every i in 0..cuts.size {
      every j in 0..i { cuts[j].board != cuts[i].board }
    }
}
