// The steps from the planner's rule to what all_layouts claims about a job's cuts.
part of planning

proof fn each_need_is_placed_or_not(placements: [Placement], needs: [Need], unplaced: [Need]) {
  require is_permutation(placements.map(it => it.need), needs)
  require unplaced == placements.filter(it => it.board is none).map(it => it.need)
  claim every id: Text {
    count_placed(placements, id) + unplaced.count(need => need.part_id == id)
      == needs.count(need => need.part_id == id)
  } by {
    splits_count(placements, id)
    permutation_filter(placements.map(it => it.need), needs, need => need.part_id == id)
  }
}

proof fn splits_count(placements: [Placement], id: Str) {
  claim count_placed(placements, id)
      + placements
        .filter(it => it.board is none)
        .map(it => it.need)
        .count(need => need.part_id == id)
    == placements.map(it => it.need).count(need => need.part_id == id)
}

// The piece is one of the job's, and may be cut from the board that it was given.
spec fn suits(placed: Placement, db: State, job: Int, boards: [Supply]) -> Bool {
  is_need_of(placed.need, db, job)
    and if placed.board is some(at) {
      at < boards.size
        and boards[at].stock == placed.need.stock
        and (placed.need.is_seat or not boards[at].is_reserved)
    }
}

proof fn placements_suit(
  db: State,
  job: Int,
  placements: [Placement],
  needs: [Need],
  boards: [Supply],
) {
  require planner.is_plan(placements, needs, boards, db.saw.kerf)
  require every need in needs { is_need_of(need, db, job) }
  claim every placed in placements { suits(placed, db, job, boards) }

  permutation_all(placements.map(it => it.need), needs, need => is_need_of(need, db, job))
}

proof fn cuts_suit(db: State, job: Int, cuts: [Cut], placements: [Placement], boards: [Supply]) {
  require are_cuts_of(cuts, db, job, placements, boards)
  require every placed in placements { suits(placed, db, job, boards) }
  require every supply in boards { is_supply(supply, db) }
  require every id: Text {
    if db.parts.row(id) is some(part) and part.job == job {
      part.cut_count + count_placed(placements, id) <= part.quantity
    }
  }

  claim if db.jobs.row(job)?.is_closed == false {
    every cut in cuts {
      db.boards.row(cut.board) is some(board) and tickets.suits_board(db, board, cut)
    }
  }

  // One board has no more of a part than the whole plan does.
  prove every at in 0..boards.size {
    every id: Text {
      count_of(pieces_in(at, db, placements), id) <= count_placed(placements, id)
    }
  }

  prove every at in 0..boards.size {
    every piece in pieces_in(at, db, placements) {
      db.parts.row(piece.part_id) is some(part)
        and part.job == job
        and part.length == piece.length
        and part.stock == boards[at].stock
        and (part.is_seat or not boards[at].is_reserved)
    }
  }
}

// Each cut is of a board of its own, at just the length that's left of it.
spec fn uses_what_is_left(layout: Layout, db: State, earlier: [Layout]) -> Bool {
  every at, cut in layout.cuts {
    db.boards.row(cut.board) is some(board)
      and tickets.suits_board(db, board, cut)
      and cut.board_length == length_left(db, earlier, cut.board)
      and every i in 0..at { layout.cuts[i].board != cut.board }
  }
}

spec fn take_turns(layouts: [Layout], db: State) -> Bool {
  every turn, layout in layouts { uses_what_is_left(layout, db, layouts[..turn]) }
}

proof fn left_by_one_of(cuts: [Cut], number: Int, otherwise: Int?) {
  claim (any cut in cuts {
    cut.board == number and left_by_cuts(cuts, number, otherwise) == put_back(cut)
  })
    or (left_by_cuts(cuts, number, otherwise) == otherwise
      and every cut in cuts { cut.board != number })

  if cuts.size > 0 { left_by_one_of(cuts[..cuts.size - 1], number, otherwise) }
}

proof fn saw_leaves_least(at_saw: [Cut], number: Int) {
  claim every cut in at_saw {
    if cut.board == number {
      left_by_saw(at_saw, number) is some(left) and left <= put_back(cut)
    }
  }

  if at_saw.size > 0 { saw_leaves_least(at_saw[..at_saw.size - 1], number) }
}

proof fn shortens(cut: Cut) {
  require not cut.pieces.is_empty()
  claim cut.leftover < cut.board_length
}

// A board only gets shorter from turn to turn, so no more is left than any cut ahead puts back.
proof fn left_is_least(db: State, earlier: [Layout], number: Int) {
  require take_turns(earlier, db)

  spec left = length_left(db, earlier, number)
  claim if db.boards.row(number) is some(board) { left <= board.remainder }
  claim every cut in tickets.confirmable_cuts(db) {
    if cut.board == number { left <= put_back(cut) }
  }

  claim every layout in earlier {
    every cut in layout.cuts {
      if cut.board == number { left <= put_back(cut) }
    }
  }

  at_saw = tickets.confirmable_cuts(db)
  if earlier.last() is some(last) {
    before = earlier[..earlier.size - 1]
    prove every turn, layout in before { before[..turn] == earlier[..turn] }
    left_is_least(db, before, number)
    left_by_one_of(last.cuts, number, left_by(at_saw, before, number))
    prove uses_what_is_left(last, db, before)
    prove left <= length_left(db, before, number)
  } else {
    left_by_one_of(at_saw, number, none)
    saw_leaves_least(at_saw, number)
  }
}

proof fn turn_spares_those_ahead(db: State, earlier: [Layout], layout: Layout) {
  require take_turns(earlier, db) and uses_what_is_left(layout, db, earlier)
  claim every cut in layout.cuts {
    tickets.is_confirmable_in_time(db, cut)
      and every sawn in tickets.confirmable_cuts(db) { spares(cut, sawn) }
      and every ahead in earlier {
        every other in ahead.cuts { spares(cut, other) }
      }
  } by {
    left_is_least(db, earlier, cut.board)
    shortens(cut)
  }
}

proof fn turns_share_no_timber(db: State, layouts: [Layout]) {
  require take_turns(layouts, db)
  claim shares_no_timber(layouts, db)
  claim every layout in layouts {
    every cut in layout.cuts { tickets.is_confirmable_in_time(db, cut) }
  }

  if layouts.last() is some(last) {
    earlier = layouts[..layouts.size - 1]
    prove every turn, layout in earlier { earlier[..turn] == layouts[..turn] }
    turns_share_no_timber(db, earlier)
    turn_spares_those_ahead(db, earlier, last)
  }
}

// No job has two layouts, and each has only its own cuts.
pub proof fn cuts_are_in_own_layouts(db: State) {
  claim every layout in all_layouts(db) {
    every cut in layout.cuts { layout_of(db, cut.job).cuts.has(cut) }
  }

  layouts = all_layouts(db)
  jobs = layouts.map(it => it.job)
  prove every i in 0..layouts.size {
    every j in 0..i { jobs[j] != jobs[i] }
  }

  prove every layout in layouts { layout_in(layouts, layout.job) == layout }
}
