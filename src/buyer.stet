// Counts the boards of one length that would supply one stock. Each count takes many trials, so
// this follows the planner's rule on bare lengths, with the boards kept in order. buying.tests
// checks its answers by listing the boards and planning the jobs.
import ../share/timber { Length }
import ./planner { Need, Supply }
import ./state { Saw }

data Wanted { turn: i32, length: Length, is_seat: Bool }

// What's left of a board. Scrap is only any use to the job that made it, whose turn is `last_turn`.
data Plank { length: i32, order: i32, last_turn: i32 = i32.max_value() }

// How far a trial has got. Each list has the shortest first, and then the lower number.
data Trial { free: List<Plank>, reserved: List<Plank>, done: Size = 0, bought: Size = 0 }

// `pieces` are in the order that they're placed. Any that's over `longest_sold` may go without.
pub type Demand { pieces: List<Wanted>, rack: List<Supply>, saw: Saw, longest_sold: Length }

// `turns` has each job's needs. They and the boards are all of one stock.
pub fn Demand.new(
  turns: [List<Need>],
  take rack: List<Supply>,
  saw: Saw,
  longest_sold: Length,
) -> Demand {
  var pieces = List<Wanted>()
  for turn, needs in turns {
    wanted = needs.map(it => Wanted { turn: i32(turn), length: it.length, is_seat: it.is_seat })
    pieces.extend(wanted.sorted_by(it => -it.length))
  }

  Demand { pieces, rack, saw, longest_sold }
}

// A number of boards that's enough where one fewer isn't. It's none if no number would do, or none
// is needed.
pub fn Demand.boards_to_buy(self, length: Length) -> Int? {
  start = Trial(@rack)
  if start.is_enough(self, length, 0) { return none }
  var plenty = copy start
  if not plenty.finish(self, length, @pieces.size) { return @fewer_than_plenty(start, length) }
  var too_few = 0, enough = Int(plenty.bought)
  while enough - too_few > 1 {
    middle = (too_few + enough) / 2
    if start.is_enough(self, length, middle) { enough = middle } else { too_few = middle }
  }

  enough
}

// New boards move the other pieces, so now and then a few are enough where plenty aren't. A trial
// with a few goes just as one with plenty does until they run out, so each is carried on from
// there.
fn Demand.fewer_than_plenty(self, start: Trial, length: Length) -> Int? {
  required = @pieces.map(it => Int(it.length)).filter(it => it <= @longest_sold)
  if is_hopeless(required.filter(it => it > length), @rack) { return none }
  shortfall = required.sum() - @rack.sum(it => Int(it.length))
  var plenty = copy start
  while plenty.done < @pieces.size {
    piece = @pieces[plenty.done]
    is_to_try =
      plenty.bought * length >= shortfall and prefers_new(piece, plenty.shortest_fit(piece), length)
    if is_to_try and plenty.is_enough(self, length, plenty.bought) { return plenty.bought }
    if not plenty.place_next(self, length, @pieces.size) { break }
  }

  none
}

// Whether the rack couldn't hold these pieces, however they were placed.
fn is_hopeless(lengths: [Int], rack: [Supply]) -> Bool {
  for longer, length in lengths.sorted_by(it => -it) {
    if rack.sum(board => board.length / length) <= longer { return true }
  }

  false
}

fn Trial.new(rack: [Supply]) -> Trial {
  var trial = Trial { free: [], reserved: [] }
  for order, board in rack {
    trial.shelve(Plank { length: i32(board.length), order: i32(order) }, board.is_reserved)
  }

  trial
}

fn Trial.shelve(edit self, plank: Plank, is_reserved: Bool) {
  edit planks = if is_reserved { @reserved } else { @free }
  at = planks.partition_point(it => (it.length, it.order) < (plank.length, plank.order))
  planks.insert(at, plank)
}

fn Trial.is_enough(self, demand: Demand, length: Length, count: Int) -> Bool {
  var trial = copy self
  trial.finish(demand, length, count)
}

// Places the rest of the pieces, with up to `count` new boards in all. It stops at the first that
// has no board and isn't a special order.
fn Trial.finish(edit self, demand: Demand, length: Length, count: Int) -> Bool {
  while @done < demand.pieces.size {
    if not @place_next(demand, length, count) { return false }
  }

  true
}

// A board on the rack that a piece fits, and where it is in its list.
data Fit { plank: Plank, is_reserved: Bool, at: Int }

// A new board is free and has the highest number, so it loses every tie.
fn prefers_new(piece: Wanted, on_rack: Fit?, length: Length) -> Bool {
  piece.length <= length and (on_rack is not some(fit) or fit.plank.length > length)
}

fn Trial.shortest_fit(edit self, piece: Wanted) -> Fit? {
  free = first_fit(edit @free, piece, false)
  if not piece.is_seat { return free }
  reserved = first_fit(edit @reserved, piece, true) else return free
  if free is some(fit) and fit.plank.length < reserved.plank.length { free } else { reserved }
}

// Throws away any earlier job's scrap that it comes across.
fn first_fit(edit planks: List<Plank>, piece: Wanted, is_reserved: Bool) -> Fit? {
  at = planks.partition_point(it => it.length < piece.length)
  while at < planks.size and planks[at].last_turn < piece.turn { _ = planks.remove(at) }
  Fit { plank: try planks.get(at), is_reserved, at }
}

fn Trial.place_next(edit self, demand: Demand, length: Length, count: Int) -> Bool {
  piece = demand.pieces[@done]
  @done += 1
  on_rack = @shortest_fit(piece)
  if @bought < count and prefers_new(piece, on_rack, length) {
    new_board = Plank { length: i32(length), order: i32(demand.rack.size + @bought) }
    @bought += 1
    @shelve(new_board.without(piece, demand.saw), false)
    return true
  }

  fit = on_rack else return piece.length > demand.longest_sold
  edit planks = if fit.is_reserved { @reserved } else { @free }
  _ = planks.remove(fit.at)
  @shelve(fit.plank.without(piece, demand.saw), fit.is_reserved)
  true
}

fn Plank.without(self, piece: Wanted, saw: Saw) -> Plank {
  length = max(0, Int(@length) - piece.length - saw.kerf)
  last_turn = if length < saw.shortest_offcut { piece.turn } else { @last_turn }
  Plank { length: i32(length), order: @order, last_turn }
}
