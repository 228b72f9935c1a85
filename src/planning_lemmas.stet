// The steps from the planner's rule to what all_layouts claims about a job's cuts.
part of planning

proof fn each_need_is_placed_or_not(placements: [Placement], needs: [Need], unplaced: [Need]) {
  require is_permutation(placements.map(it => it.need), needs)
  require unplaced == placements.filter(it => it.board is none).map(it => it.need)
  claim every id: Text {
    count_placed(placements, id) + unplaced.count(need => need.part_id == id)
      == needs.count(need => need.part_id == id)
  } by {
    splits_count(placements, id)
    permutation_filter(placements.map(it => it.need), needs, need => need.part_id == id)
  }
}

proof fn splits_count(placements: [Placement], id: Str) {
  claim count_placed(placements, id)
      + placements
        .filter(it => it.board is none)
        .map(it => it.need)
        .count(need => need.part_id == id)
    == placements.map(it => it.need).count(need => need.part_id == id)
}

// The piece is one of the job's, and may be cut from the board that it was given.
spec fn suits(placed: Placement, db: State, job: Int, boards: [Supply]) -> Bool {
  is_need_of(placed.need, db, job)
    and if placed.board is some(at) {
      at < boards.size
        and boards[at].stock == placed.need.stock
        and (placed.need.is_seat or not boards[at].is_reserved)
    }
}

proof fn placements_suit(
  db: State,
  job: Int,
  placements: [Placement],
  needs: [Need],
  boards: [Supply],
) {
  require planner.is_plan(placements, needs, boards, db.saw.kerf)
  require every need in needs { is_need_of(need, db, job) }
  claim every placed in placements { suits(placed, db, job, boards) }

  permutation_all(placements.map(it => it.need), needs, need => is_need_of(need, db, job))
}

proof fn cuts_suit(db: State, job: Int, cuts: [Cut], placements: [Placement], boards: [Supply]) {
  require are_cuts_of(cuts, db, job, placements, boards)
  require every placed in placements { suits(placed, db, job, boards) }
  require every supply in boards { is_supply(supply, db) }
  require every id: Text {
    if db.parts.row(id) is some(part) and part.job == job {
      part.cut_count + count_placed(placements, id) <= part.quantity
    }
  }

  claim if db.jobs.row(job)?.is_closed == false {
    every cut in cuts {
      db.boards.row(cut.board) is some(board) and tickets.suits_board(db, board, cut)
    }
  }

  // One board has no more of a part than the whole plan does.
  prove every at in 0..boards.size {
    every id: Text {
      count_of(pieces_in(at, db, placements), id) <= count_placed(placements, id)
    }
  }

  prove every at in 0..boards.size {
    every piece in pieces_in(at, db, placements) {
      db.parts.row(piece.part_id) is some(part)
        and part.job == job
        and part.length == piece.length
        and part.stock == boards[at].stock
        and (part.is_seat or not boards[at].is_reserved)
    }
  }
}
