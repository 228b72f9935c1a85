// Which reserved board to suggest for pieces that have no board. Each is judged by a trial.
import ../share/timber { Stock }
import ./clashes
import ./planner { Need }
import ./planning { Layout }
import ./state { Board, State }
import ./tickets
import ./trials { missing }

// A reserved board on the rack. `spare` is what the saw, the earlier jobs and this job leave of it.
pub data Room { board: Int, stock: Stock, spare: Int }

pub fn Room.would_take(self, need: Need) -> Bool {
  not need.is_seat and @spare >= need.length and @stock == need.stock
}

// The least room comes first, and then the lower number.
pub fn reserved_rooms(db: State, earlier: [Layout], layout: Layout) -> List<Room> {
  var left = planning.lengths_left(tickets.cuts_at_saw(db), earlier)

  // Even what would be scrap is room, since the piece would be part of the same cut.
  for cut in layout.cuts { left[cut.board] = cut.leftover }
  var rooms = List<Room>()
  for row in db.boards.all() {
    (number, board) = (row.key(), row.value())
    if not board.is_on_rack or not board.is_reserved { continue }
    spare = left.get(number) else board.remainder
    rooms.push(Room { board: number, stock: board.stock, spare })
  }

  rooms.sorted_by(room => (room.spare, room.board))
}

// Releasing `board` would supply `count` more of one part.
pub data Release { board: Int, count: Int }

// For each of `lines`, by its part's id, the first of `rooms` whose release would help it and cost
// no job a piece. It plans the jobs again for at most `max_trials` boards.
pub fn advice(
  db: State,
  layouts: [Layout],
  lines: [Need],
  rooms: [Room],
  max_trials: Int,
) -> Map<Text, Release> {
  proved require layouts == planning.all_layouts(db)
  claim every id, release in result { is_as_promised(db, id, release) }

  before = trials.count_unplaced(layouts)
  var advised = Map<Text, Release>(), tried = 0
  for room in rooms {
    invariant every id, release in advised { is_as_promised(db, id, release) }

    if tried >= max_trials { break }
    hopeful = lines.filter(need => room.would_take(need) and not advised.has(need.part_id))
    if hopeful.is_empty() { continue }
    tried += 1
    released = with_released(db, room.board)
    if causes_clash(db, released, room.board) { continue }
    after = trials.count_unplaced(planning.all_layouts(released))
    if after.any((id, count) => count > (before.get(id) else 0)) { continue }
    for Need { part_id, .. } in hopeful {
      invariant every id, release in advised { is_as_promised(db, id, release) }

      count = (before.get(part_id) else 0) - (after.get(part_id) else 0)
      if count > 0 { advised[part_id] = Release { board: room.board, count } }
    }
  }

  advised
}

fn with_released(db: State, number: Int) -> State {
  claim identical(result, State { ..db, boards: result.boards })
  claim result.boards.differs_only_at(db.boards, number)
  claim if db.boards.row(number) is some(board) {
    result.boards.row(number) == Board { ..board, is_reserved: false }
  }

  var released = copy db
  _ = released.boards.update(number, board => { board.is_reserved = false })
  released
}

// A release can allow a refused cut at the saw again. That can't be counted on if another joiner
// has taken its board or its pieces since. A clash that was there already isn't the release's
// doing.
fn causes_clash(db: State, released: State, board: Int) -> Bool {
  at_saw = tickets.cuts_at_saw(released)
  allowed_again =
    at_saw.filter(cut => cut.board == board and tickets.objection(db, cut) is not none)
  allowed_again.any(cut => clashes.is_contested(released, cut, at_saw))
}

// ## What the claims mean

// The release supplies just that many of the part, and leaves no more of any job's part without a
// board.
pub spec fn is_as_promised(db: State, id: Str, release: Release) -> Bool {
  released = with_released(db, release.board)
  release.count > 0
    and missing(released, id) == missing(db, id) - release.count
    and trials.costs_nothing(db, released)
}
