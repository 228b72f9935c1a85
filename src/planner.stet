// Decides which board each piece comes from. It knows nothing of the store or of who is asking.
import ../share/timber { Kerf, Length, Stock }

// One piece that has to be cut.
pub data Need { part_id: Text, stock: Stock, length: Length, is_seat: Bool }

// A board that a plan may use.
pub data Supply { number: Int, stock: Stock, length: Size, is_reserved: Bool }

// `board` is a position among the supplies, or none if no board will do.
pub data Placement { need: Need, board: Size?, kerf: Kerf }

// Places the longest pieces first, each in the board that has the least left of those that fit it.
pub fn place(needs: [Need], boards: [Supply], blade: Kerf) -> List<Placement> {
  claim is_plan(result, needs, boards, blade)

  // Whatever the rule, a plan mustn't ask more of a board than it has, or waste a seat's board.
  claim every at in 0..boards.size { left_after(result, boards, at) >= 0 }
  claim every placed in result {
    if placed.board is some(at) and boards[at].is_reserved { placed.need.is_seat }
  }

  var rooms = boards.map(board => board.length), placements = List<Placement>()
  longest_first = needs.sorted_by(it => -it.length)
  for done, need in longest_first {
    invariant placements.map(it => it.need) == longest_first[..done]
    invariant rooms.size == boards.size
    invariant every at in 0..boards.size { rooms[at] == left_after(placements, boards, at) }
    invariant every i in 0..placements.size {
      is_best_choice(placements[i], boards, placements[..i], blade)
    }

    if shortest_fit(need, boards, rooms) is some(at) {
      kerf = saw_cut(rooms[at] - need.length, blade)
      rooms[at] -= need.length + kerf
      placements.push(Placement { need, board: at, kerf })
    } else {
      placements.push(Placement { need, board: none, kerf: 0 })
    }
  }

  placements
}

// The blade takes its own width, or whatever is spare if that's less. An exact fit needs no cut.
fn saw_cut(spare: Size, blade: Kerf) -> Kerf { min(spare, blade) }

// `rooms` is what's left of each board. Of two that are as short, a seat takes a reserved one,
// which leaves the other free for any piece.
fn shortest_fit(need: Need, boards: [Supply], rooms: [Size]) -> Size? {
  require rooms.size == boards.size
  claim is_shortest(result, need, boards, rooms, boards.size)

  var best: Size? = none
  for at, board in boards {
    invariant is_shortest(best, need, boards, rooms, at)

    if rooms[at] < need.length or (board.is_reserved and not need.is_seat) { continue }
    is_better = best is not some(rival)
      or rooms[at] < rooms[rival]
      or (rooms[at] == rooms[rival] and board.is_reserved and not boards[rival].is_reserved)

    // Comparing stocks is the slowest test, so it comes last.
    if is_better and board.stock == need.stock { best = at }
  }

  best
}

// ## What the claims mean

// Every piece has its turn, longest first, and gets the best board that's left.
pub spec fn is_plan(placed: [Placement], needs: [Need], boards: [Supply], blade: Int) -> Bool {
  is_permutation(placed.map(it => it.need), needs)
    and every i in 1..placed.size { placed[i - 1].need.length >= placed[i].need.length }
    and every i in 0..placed.size { is_best_choice(placed[i], boards, placed[..i], blade) }
}

pub spec fn left_after(earlier: [Placement], boards: [Supply], at: Int) -> Int {
  boards[at].length - earlier.sum(it => if it.board == at { it.need.length + it.kerf } else { 0 })
}

spec fn will_do(need: Need, board: Supply, left: Int) -> Bool {
  board.stock == need.stock and left >= need.length and (need.is_seat or not board.is_reserved)
}

// Of two boards that have as much left, a reserved one goes first, and otherwise the earlier.
spec fn wins_tie(boards: [Supply], at: Int, other: Int) -> Bool {
  if boards[at].is_reserved == boards[other].is_reserved {
    at <= other
  } else {
    boards[at].is_reserved
  }
}

// Whether `choice` is the shortest that will do, among the first `count` boards.
spec fn is_shortest(
  choice: Size?,
  need: Need,
  boards: [Supply],
  rooms: [Size],
  count: Int,
) -> Bool {
  (if choice is some(at) { at < count and will_do(need, boards[at], rooms[at]) })
    and every other in 0..count {
      if will_do(need, boards[other], rooms[other]) {
        choice is some(at)
          and rooms[at] <= rooms[other]
          and (rooms[at] < rooms[other] or wins_tie(boards, at, other))
      }
    }
}

// A piece goes in a board that will do, and none that would do is shorter. It goes without only if
// none would.
spec fn is_best_choice(
  placed: Placement,
  boards: [Supply],
  earlier: [Placement],
  blade: Int,
) -> Bool {
  match placed.board {
    some(at) => at < boards.size
      and will_do(placed.need, boards[at], left_after(earlier, boards, at))
      and placed.kerf == min(blade, left_after(earlier, boards, at) - placed.need.length)
      and every other in 0..boards.size {
        if will_do(placed.need, boards[other], left_after(earlier, boards, other)) {
          (left, rival) = (left_after(earlier, boards, at), left_after(earlier, boards, other))
          left < rival or (left == rival and wins_tie(boards, at, other))
        }
      }
    none => every other in 0..boards.size {
      not will_do(placed.need, boards[other], left_after(earlier, boards, other))
    }
  }
}
