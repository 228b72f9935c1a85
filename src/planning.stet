// Works out the open jobs' plans from the rack as it is now. The jobs take turns, so no two count
// on the same timber. No plan is saved, so none can go stale here.
part planning_claims
part planning_lemmas

import time
import ../share/cuts { Cut, CutPiece }
import ./planner { Need, Placement, Supply }
import ./state { Part, Saw, State }
import ./tickets

// `cuts` has the board with the longest piece first. `unplaced` has the pieces that no board fits.
pub data Layout {
  job: Int,
  cuts: List<Cut> = [],
  at_saw: List<Cut> = [],
  unplaced: List<Need> = [],
}

// The layout of each open job, in turn.
pub fn all_layouts(db: State) -> List<Layout> {
  claim are_in_turn(result.map(it => it.job), db)
  claim every turn, layout in result { is_layout_of(layout, db, result[..turn]) }

  // Whatever the rule, no piece is forgotten or planned twice, no cut would be refused once its
  // board is that long, and no timber is counted on twice.
  claim every layout in result { has_each_piece_once(layout, db) }
  claim every layout in result {
    every cut in layout.cuts { tickets.is_confirmable_in_time(db, cut) }
  }

  claim shares_no_timber(result, db)

  at_saw = tickets.cuts_at_saw(db)
  var layouts = List<Layout>()
  jobs = jobs_in_turn(db)
  for done, job in jobs {
    invariant layouts.map(it => it.job) == jobs[..done]
    invariant every turn, layout in layouts { is_layout_of(layout, db, layouts[..turn]) }
    invariant every layout in layouts { has_each_piece_once(layout, db) }
    invariant every turn, layout in layouts { uses_what_is_left(layout, db, layouts[..turn]) }

    layouts.push(layout_after(db, job, at_saw, layouts))
  }

  proof turns_share_no_timber(db, layouts)
  layouts
}

// A job that isn't open has nothing in its layout.
pub fn layout_of(db: State, job: Int) -> Layout {
  claim if db.jobs.row(job)?.is_closed == false {
    result.job == job and all_layouts(db).has(result)
  } else {
    result == Layout { job }
  }

  // It counts on no timber that a cut at the saw will use.
  claim every cut in result.cuts {
    every sawn in tickets.confirmable_cuts(db) { spares(cut, sawn) }
  }

  layout_in(all_layouts(db), job)
}

pub fn layout_in(layouts: [Layout], job: Int) -> Layout {
  layouts.first_where(it => it.job == job) else Layout { job }
}

// Sorts the jobs that are due soonest first, those with no date last, and then by number.
pub fn turn_key(number: Int, due: time.Date?) -> (Bool, Int, Int) {
  (due is none, due?.day_number() else 0, number)
}

fn jobs_in_turn(db: State) -> List<Int> {
  claim are_in_turn(result, db)

  var keys = List<(Bool, Int, Int)>()
  for row in db.jobs.all() {
    invariant every key in keys {
      db.jobs.row(key.2) is some(job)
        and not job.is_closed
        and key == turn_key(key.2, job.due)
        and not _rest.rows_left().has(key.2)
    }

    invariant every number: Int {
      if db.jobs.row(number)?.is_closed == false and not _rest.rows_left().has(number) {
        keys.any(key => key.2 == number)
      }
    }

    invariant every i in 0..keys.size {
      every j in 0..i { keys[j].2 != keys[i].2 }
    }

    if not row.value().is_closed { keys.push(turn_key(row.key(), row.value().due)) }
  }

  keys.sorted().map(((_, _, number)) => number)
}

// The job's pieces that are at the saw are left out, so that two joiners don't cut the same ones.
fn layout_after(db: State, job: Int, all_at_saw: [Cut], earlier: [Layout]) -> Layout {
  proved require all_at_saw == tickets.confirmable_cuts(db)
  claim result.job == job and is_layout_of(result, db, earlier)
  claim has_each_piece_once(result, db)
  claim if db.jobs.row(job)?.is_closed == false { uses_what_is_left(result, db, earlier) }

  at_saw = all_at_saw.filter(cut => cut.job == job)
  needs = needs_of(db, job, at_saw.flat_map(cut => cut.pieces))
  boards = supplies_for(db, needs, lengths_left(all_at_saw, earlier))
  prove every board in boards { board.length == length_left(db, earlier, board.number) }
  placements = planner.place(needs, boards, db.saw.kerf)
  cuts = cuts_of(db, job, placements, boards)
  unplaced = placements.filter(it => it.board is none).map(it => it.need)
  proof each_need_is_placed_or_not(placements, needs, unplaced)
  proof placements_suit(db, job, placements, needs, boards)
  proof cuts_suit(db, job, cuts, placements, boards)
  Layout { job, cuts, at_saw, unplaced }
}

// What the saw and the earlier jobs will put back on the rack, for each board that they cut. If two
// joiners have a board, there's no telling whose cut it will get.
pub fn lengths_left(at_saw: [Cut], earlier: [Layout]) -> Map<Int, Size> {
  claim every number: Int { result.get(number) == left_by(at_saw, earlier, number) }

  var left = Map<Int, Size>()
  for done, cut in at_saw {
    invariant every number: Int {
      left.get(number) == left_by_saw(at_saw[..done], number)
        and left.has(number) == (at_saw[..done].count(it => it.board == number) > 0)
    }

    left[cut.board] = if left.has(cut.board) { 0 } else { kept(cut) }
  }

  for turn, layout in earlier {
    invariant every number: Int { left.get(number) == left_by(at_saw, earlier[..turn], number) }

    for done, cut in layout.cuts {
      invariant every number: Int {
        left.get(number)
          == left_by_cuts(layout.cuts[..done], number, left_by(at_saw, earlier[..turn], number))
      }

      left[cut.board] = kept(cut)
    }
  }

  left
}

fn kept(cut: Cut) -> Size {
  if cut.keeps_leftover { cut.leftover } else { 0 }
}

// Whether a planned cut is from a leftover that isn't on the rack yet.
pub fn waits(db: State, cut: Cut) -> Bool {
  db.boards.get(cut.board)?.remainder != cut.board_length
}

pub fn needs_of(db: State, job: Int, at_saw: [CutPiece]) -> List<Need> {
  claim are_needs(result, db, job, at_saw)

  var needs = List<Need>()
  for row in db.parts.all_with_key(it => it.job, job) {
    invariant every need in needs { is_need_of(need, db, job) }
    invariant every id: Text {
      if db.parts.row(id) is some(listed) and listed.job == job {
        needs.count(it => it.part_id == id)
          == if _rest.rows_left().has(id) { 0 } else { still_needed(listed, id, at_saw) }
      }
    }

    part = row.value()
    need = Need {
      part_id: row.key(),
      stock: part.stock,
      length: part.length,
      is_seat: part.is_seat,
    }

    taken = at_saw.count(piece => piece.part_id == need.part_id)
    needs.grow_by(max(0, part.quantity - part.cut_count - taken), need)
  }

  needs
}

// These are in order of number, so of two boards that are alike, the older is used first.
pub fn supplies_for(db: State, needs: [Need], left: Map<Int, Size>) -> List<Supply> {
  claim are_supplies(result, db, needs)
  claim every supply in result {
    db.boards.row(supply.number) is some(board)
      and supply.length == (left.get(supply.number) else board.remainder)
  }

  wanted = Set.of(needs.map(need => need.stock))
  var supplies = List<Supply>()
  for row in db.boards.all() {
    invariant every number: Int {
      if is_of_use(number, db, needs) and not _rest.rows_left().has(number) {
        supplies.any(supply => supply.number == number)
      }
    }

    board = row.value()
    if not board.is_on_rack or not wanted.has(board.stock) { continue }
    supplies.push(Supply {
      number: row.key(),
      stock: board.stock,
      length: left.get(row.key()) else board.remainder,
      is_reserved: board.is_reserved,
    })
  }

  supplies
}

// Relies on the boards' numbers being different, or two cuts could be of one board.
fn cuts_of(db: State, job: Int, placements: [Placement], boards: [Supply]) -> List<Cut> {
  proved require every i in 0..boards.size {
    every j in 0..i { boards[j].number < boards[i].number }
  }

  proved require every placed in placements {
    if placed.board is some(at) { at < boards.size }
  }

  claim are_cuts_of(result, db, job, placements, boards)
  claim every id: Text { count_in(result, id) == count_placed(placements, id) }

  by_board = group(db, placements)
  positions = by_board.keys()
  var cuts = List<Cut>()
  for done, at in positions {
    invariant cuts.size == done
    invariant every id: Text {
      count_in(cuts, id) == count_in_groups(by_board.values()[..done], id)
    }

    invariant every i in 0..done {
      is_cut_of(cuts[i], boards[positions[i]], db, job)
        and cuts[i].pieces == pieces_in(positions[i], db, placements)
    }

    cuts.push(cut_of(job, boards[at], by_board[at], db.saw))
  }

  prove every at in positions { cuts.any(cut => cut.board == boards[at].number) }
  prove every placed in placements {
    if placed.board is some(at) { by_board.has(at) and positions.has(at) }
  }

  cuts
}

// The pieces for each board that's used, by its position, in the order that they were first used.
fn group(db: State, placements: [Placement]) -> Map<Int, List<CutPiece>> {
  claim every at, pieces in result {
    not pieces.is_empty() and pieces == pieces_in(at, db, placements)
  }

  claim every at: Int { result.has(at) == placements.any(it => it.board == at) }
  claim every id: Text {
    count_in_groups(result.values(), id) == count_placed(placements, id)
  }

  var by_board = Map<Int, List<CutPiece>>()
  for done, placed in placements {
    invariant every at, pieces in by_board {
      not pieces.is_empty() and pieces == pieces_in(at, db, placements[..done])
    }

    invariant every at: Int {
      by_board.has(at) or pieces_in(at, db, placements[..done]).is_empty()
    }

    invariant every at: Int {
      by_board.has(at) == placements[..done].any(it => it.board == at)
    }

    invariant every id: Text {
      count_in_groups(by_board.values(), id) == count_placed(placements[..done], id)
    }

    if placed.board is some(at) { by_board.get_or_insert(at, []).push(piece_for(db, placed)) }
  }

  by_board
}

fn piece_for(db: State, placed: Placement) -> CutPiece {
  Need { part_id, length, is_seat, .. } = placed.need
  part = db.parts.get(part_id) else panic("each need comes from a part")
  CutPiece { part_id, name: part.name, is_seat, length, kerf: placed.kerf }
}

fn cut_of(job: Int, board: Supply, pieces: List<CutPiece>, saw: Saw) -> Cut {
  leftover = board.length - pieces.sum(piece => piece.length + piece.kerf)
  Cut {
    job,
    board: board.number,
    stock: board.stock,
    board_length: board.length,
    pieces,
    leftover,
    keeps_leftover: leftover >= saw.shortest_offcut,
  }
}
