// A small change can move every piece in every plan. So it's judged by a trial, which plans all of
// the jobs again with that change made, and counts the pieces that have no board.
import ./planning { Layout }
import ./state { State }

// By part's id. A part is left out if all of its pieces have a board.
pub fn count_unplaced(layouts: [Layout]) -> Map<Text, Int> {
  claim every id: Text {
    (result.get(id) else 0) == layouts.flat_map(it => it.unplaced).count(need => need.part_id == id)
  }

  var counts = Map<Text, Int>()
  for need in layouts.flat_map(it => it.unplaced) { counts.get_or_insert(need.part_id, 0) += 1 }
  counts
}

// Keeps a request to about a second. For each open job, a trial compares each piece with each board
// and with what's at the saw, and the 100s below allow for reading the rows. README.md gives this
// limit.
const max_comparisons = 500_000_000

// It's 0 for a workshop that's too large for even one.
pub fn limit(db: State, layouts: [Layout]) -> Int {
  comparisons = layouts.sum(layout => {
    listed = db.parts.all_with_key(it => it.job, layout.job).values()
    pieces = listed.sum(part => Int(part.quantity))
    (pieces + 100) * (db.boards.size() + pieces + 100)
  })

  max_comparisons / comparisons
}

// ## What the claims mean

// How many pieces of this part have no board.
pub spec fn missing(db: State, id: Str) -> Int {
  planning.all_layouts(db).flat_map(it => it.unplaced).count(need => need.part_id == id)
}

// No line of any open job has more pieces without a board than it had.
pub spec fn costs_nothing(before: State, after: State) -> Bool {
  every id: Text { missing(after, id) <= missing(before, id) }
}
