// Counts the boards of one length that would supply one stock. Each count takes many trials, so
// this follows the planner's rule on bare lengths, with the boards kept in order. buying.tests
// checks its answers by listing the boards and planning the jobs.
import ../share/timber { Length }
import ./planner { Need, Supply }
import ./state { Saw }

data Wanted { turn: i32, length: Length, is_seat: Bool }

// What's left of a board. Scrap is only any use to the job that made it, whose turn is `last_turn`.
data Plank { length: i32, order: i32, last_turn: i32 = i32.max_value() }

fn Plank.rank(self) -> (i32, i32) { (@length, @order) }

// `pieces` are in the order that they're placed, and the boards in order of rank.
pub type Demand {
  pieces: List<Wanted>,
  free: List<Plank>,
  reserved: List<Plank>,
  saw: Saw,
  longest_sold: Length,
}

// `turns` has each job's needs. They and the boards are all of one stock.
pub fn Demand.new(turns: [List<Need>], rack: [Supply], saw: Saw, longest_sold: Length) -> Demand {
  var demand = Demand { pieces: [], free: [], reserved: [], saw, longest_sold }
  for turn, needs in turns {
    wanted = needs.map(it => Wanted { turn: i32(turn), length: it.length, is_seat: it.is_seat })
    demand.pieces.extend(wanted.sorted_by(it => -it.length))
  }

  for order, board in rack {
    edit planks = if board.is_reserved { demand.reserved } else { demand.free }
    planks.push(Plank { length: i32(board.length), order: i32(order) })
  }

  demand.free.sort_by(it => it.rank())
  demand.reserved.sort_by(it => it.rank())
  demand
}

// A number of boards that's enough where one fewer isn't. It's none if none is needed, or if no
// number is found to do.
pub fn Demand.boards_to_buy(self, length: Length, max_retries: Int) -> Int? {
  claim if result is some(count) {
    count > 0 and @trial(length, count).is_enough and not @trial(length, count - 1).is_enough
  }

  if @trial(length, 0).is_enough { return none }
  var too_few = 0, enough = try @enough_boards(length, max_retries)
  while enough - too_few > 1 {
    middle = (too_few + enough) / 2
    if @trial(length, middle).is_enough { enough = middle } else { too_few = middle }
  }

  enough
}

// New boards move the other pieces, so very rarely a few are enough where plenty aren't. Any number
// from what plenty had used when it failed would fail in the same way.
fn Demand.enough_boards(self, length: Length, max_retries: Int) -> Size? {
  plenty = @trial(length, @pieces.size)
  if plenty.is_enough { return @pieces.size }
  for count in reverse max(1, plenty.used - max_retries)..plenty.used {
    if @trial(length, count).is_enough { return count }
  }

  none
}

data Outcome { is_enough: Bool, used: Size }

// Places the pieces with `count` new boards to hand. It stops at the first that has no board and
// isn't a special order.
fn Demand.trial(self, length: Length, count: Int) -> Outcome {
  var free = copy @free, reserved = copy @reserved, used = 0
  for piece in @pieces {
    in_free = first_fit(edit free, piece)
    in_reserved = if piece.is_seat { first_fit(edit reserved, piece) } else { reserved.size }
    free_room = free.get(in_free)?.length else no_fit
    reserved_room = reserved.get(in_reserved)?.length else no_fit

    // A reserved board wins a tie, and a new one loses it, since it has the highest number.
    if used < count and piece.length <= length < min(free_room, reserved_room) {
      free.push(Plank { length: i32(length), order: i32(@free.size + @reserved.size + used) })
      used += 1
      saw_off(edit free, free.size - 1, piece, @saw)
    } else if free_room < reserved_room {
      saw_off(edit free, in_free, piece, @saw)
    } else if reserved_room < no_fit {
      saw_off(edit reserved, in_reserved, piece, @saw)
    } else if piece.length <= @longest_sold {
      return Outcome { is_enough: false, used }
    }
  }

  Outcome { is_enough: true, used }
}

const no_fit = i32.max_value()

// The position of the first plank that fits, or else the list's end. It throws away any earlier
// job's scrap that it comes across.
fn first_fit(edit planks: List<Plank>, piece: Wanted) -> Int {
  at = planks.partition_point(it => it.length < piece.length)
  while at < planks.size and planks[at].last_turn < piece.turn { _ = planks.remove(at) }
  at
}

// Shortens the plank, and moves it down the list to its new place.
fn saw_off(edit planks: List<Plank>, at: Int, piece: Wanted, saw: Saw) {
  var plank = planks[at]
  plank.length = i32(max(0, Int(plank.length) - piece.length - saw.kerf))
  if plank.length < saw.shortest_offcut { plank.last_turn = piece.turn }
  place = planks[..at].partition_point(it => it.rank() < plank.rank())
  planks.copy_items(place, place + 1, at - place)
  planks[place] = plank
}
