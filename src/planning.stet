// Works out a job's plan from the rack as it is now. No plan is saved, so none can go stale here.
import ../share/cuts { Cut, CutPiece }
import ./planner { Need, Placement, Supply }
import ./state { Saw, State }
import ./tickets

// `cuts` has the board with the longest piece first. `unplaced` has the pieces that no board fits.
pub data Layout { cuts: List<Cut>, at_saw: List<Cut>, unplaced: List<Need> }

// What's at the saw for this job is left out, so that two joiners don't cut the same pieces.
pub fn layout_of(db: State, job: Int) -> Layout {
  at_saw = tickets.standing(db).map((_, ticket) => ticket.cut).filter(cut => cut.job == job)
  needs = needs_of(db, job, at_saw.flat_map(cut => cut.pieces))
  boards = supplies_for(db, needs).filter(board => not at_saw.any(cut => cut.board == board.number))
  var by_board = Map<Int, List<CutPiece>>(), unplaced = List<Need>()
  for placed in planner.place(needs, boards, db.saw.kerf) {
    match placed.board {
      some(at) => by_board.get_or_insert(at, []).push(piece_for(db, placed))
      none => unplaced.push(placed.need)
    }
  }

  Layout {
    cuts: by_board.map((at, pieces) => cut_of(job, boards[at], pieces, db.saw)),
    at_saw,
    unplaced,
  }
}

// The layout of each open job, by its number.
pub fn all_layouts(db: State) -> Map<Int, Layout> {
  var layouts = Map<Int, Layout>()
  for row in db.jobs.all() {
    if not row.value().is_closed { layouts[row.key()] = layout_of(db, row.key()) }
  }

  layouts
}

fn needs_of(db: State, job: Int, at_saw: [CutPiece]) -> List<Need> {
  var needs = List<Need>()
  for row in db.parts.all_with_key(it => it.job, job) {
    part = row.value()
    need = Need {
      part_id: row.key(),
      stock: part.stock,
      length: part.length,
      is_seat: part.is_seat,
    }

    taken = at_saw.count(piece => piece.part_id == need.part_id)
    for _ in part.cut_count + taken..part.quantity { needs.push(need) }
  }

  needs
}

// These are in order of number, so of two boards that are alike, the older is used first.
fn supplies_for(db: State, needs: [Need]) -> List<Supply> {
  wanted = Set.of(needs.map(need => need.stock))
  var supplies = List<Supply>()
  for row in db.boards.all() {
    board = row.value()
    if not board.is_on_rack or not wanted.has(board.stock) { continue }
    supplies.push(Supply {
      number: row.key(),
      stock: board.stock,
      length: board.remainder,
      is_reserved: board.is_reserved,
    })
  }

  supplies
}

fn piece_for(db: State, placed: Placement) -> CutPiece {
  Need { part_id, length, is_seat, .. } = placed.need
  part = db.parts.get(part_id) else panic("each need comes from a part")
  CutPiece { part_id, name: part.name, is_seat, length, kerf: placed.kerf }
}

fn cut_of(job: Int, board: Supply, pieces: List<CutPiece>, saw: Saw) -> Cut {
  leftover = board.length - pieces.sum(piece => piece.length + piece.kerf)
  Cut {
    job,
    board: board.number,
    stock: board.stock,
    board_length: board.length,
    pieces,
    leftover,
    keeps_leftover: leftover >= saw.shortest_offcut,
  }
}
