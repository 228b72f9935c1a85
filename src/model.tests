// Plays generated days in the workshop on the server and on a plain model of its rules. This
// reaches what no claim does, such as that an undo takes back all of a cut, whom a warning names,
// and what's left after a restart.
import calls { Edit, Seen }
import server/scenarios { TestClient, kill, start, wait }
import ./boards { board_now }
import ./costs { Question }
import ./helpers { Crew }
import ./history
import ./interruptions { going_on }
import ./jobs { job_now }
import ./main { play }
import ./parts { Order, job_of, rails, seats }
import ./plans { plan_in_words }
import ./rack { list_boards }
import ./sawing

with scenarios

// Each of these is a position, so board 0 is B1. With so few, steps often meet on one of them.
type Joiner = Int where 0 <= it < 2
type Job = Int where 0 <= it < 2
type Board = Int where 0 <= it < 3
type Part = Int where 0 <= it < 4
type Count = Int where 1 <= it <= 4

type Step =
  | take_board(Joiner, Job, u8)
  | confirm(Joiner)
  | take_and_confirm(Joiner, Job, u8)
  | put_back(Joiner)
  | undo(Board, u8)
  | undo_as_joiner(Joiner, u8)
  | wait_16_minutes
  | reserve_or_release(Board)
  | scrap_or_restore(Board)
  | close_or_reopen(Job)
  | set_quantity(Part, Count)
  | restart

type Day = List<Step> where it.size <= 24

// `pieces` has each one's part and saw cut.
data ModelCut {
  job: Int,
  board: Int,
  from: Int,
  pieces: List<(Int, Int)>,
  left: Int,
  was_reserved: Bool = false,
  joiner: Int = 0,
  minute: Int = 0,
}

data ModelPart { job: Int, order: Order }

data ModelBoard {
  length: Int,
  is_reserved: Bool = false,
  is_on_rack: Bool = true,
  is_scrapped_by_foreman: Bool = false,
  cuts: List<ModelCut> = [],
}

data Model {
  boards: List<ModelBoard> = [
    ModelBoard { length: 2000 },
    ModelBoard { length: 3005 },
    ModelBoard { length: 3005, is_reserved: true },
  ],
  parts: List<ModelPart> = [  // longest first
    ModelPart { job: 0, order: seats(2100) },
    ModelPart { job: 1, order: seats(1200) },
    ModelPart { job: 0, order: rails(900, 3) },
    ModelPart { job: 1, order: rails(500, 2) },
  ],
  is_closed: List<Bool> = [false, false],
  tickets: List<ModelCut?> = [none, none],
  warning: Text = "",  // what the server asked the foreman in the latest step
  minute: Int = 0,
}

fn count_in(cuts: [ModelCut], part: Int) -> Int {
  cuts.sum(cut => cut.pieces.count(piece => piece.0 == part))
}

fn Model.cut_count(self, part: Int) -> Int { @boards.sum(board => count_in(board.cuts, part)) }

fn Model.allows(self, cut: ModelCut) -> Bool {
  board = @boards[cut.board]
  board.is_on_rack
    and board.length == cut.from
    and not @is_closed[cut.job]
    and cut.pieces.all(((part, _)) => {
      order = @parts[part].order
      (order.is_seat or not board.is_reserved)
        and @cut_count(part) + count_in([cut], part) <= order.quantity
    })
}

// Neither job has a date, so job 0 takes the first turn.
fn Model.plan(self, job: Int) -> List<ModelCut> {
  if @is_closed[job] { return [] }
  at_saw = @tickets.filter_map(it => it).filter(cut => @allows(cut))
  var left = @boards.map(board => board.length), cuts = List<ModelCut>()
  for cut in at_saw + if job == 1 { @plan(0) } else { [] } {
    is_shared = at_saw.count(other => other.board == cut.board) > 1
    left[cut.board] = if cut.left >= 300 and not is_shared { cut.left } else { 0 }
  }

  for part, ModelPart { job: its_job, order } in @parts {
    if its_job != job { continue }
    for _ in @cut_count(part) + count_in(at_saw, part)..order.quantity {
      fitting = [0, 1, 2].filter(at => {
        @boards[at].is_on_rack
          and left[at] >= order.length
          and (order.is_seat or not @boards[at].is_reserved)
      })

      board = copy fitting.min_by(at => (left[at], not @boards[at].is_reserved, at)) else continue
      if not cuts.any(cut => cut.board == board) {
        cuts.push(ModelCut { job, board, from: left[board], pieces: [], left: 0 })
      }

      kerf = min(3, left[board] - order.length)
      left[board] -= order.length + kerf
      for edit cut in cuts {
        if cut.board == board {
          cut = ModelCut { ..cut, pieces: cut.pieces + [(part, kerf)], left: left[board] }
        }
      }
    }
  }

  cuts
}

fn Model.without_board(self, part: Int) -> Int {
  ModelPart { job, order } = @parts[part]
  if @is_closed[job] { return 0 }
  at_saw = @tickets.filter_map(it => it).filter(cut => @allows(cut))
  max(0, order.quantity - @cut_count(part) - count_in(at_saw + @plan(job), part))
}

// The length of each part that would have more pieces without a board, and how many more.
fn Model.cost(self, who: Joiner, cut: ModelCut) -> List<(Int, Int)> {
  var after = copy self, lost = List<(Int, Int)>()
  after.tickets[who] = cut
  for part, ModelPart { order, .. } in @parts {
    more = after.without_board(part) - @without_board(part)
    if more > 0 { lost.push((order.length, more)) }
  }

  lost.sorted()
}

// The joiners who could confirm their cuts before a change, and now can't be sure to. That includes
// those who have more of a piece between them than a lowered count allows.
fn Model.stopped_since(self, before: Model) -> List<Int> {
  at_saw = @tickets.filter_map(it => it).filter(cut => @allows(cut))
  [0, 1].filter(who => {
    cut = before.tickets[who] else return false
    is_surplus = cut.pieces.any(((part, _)) => {
      quantity = @parts[part].order.quantity
      quantity < before.parts[part].order.quantity
        and @cut_count(part) + count_in(at_saw, part) > quantity
    })

    before.allows(cut) and (is_surplus or not @allows(cut))
  })
}

fn Model.in_words(self, cut: ModelCut) -> Text {
  pieces = cut.pieces.map(((part, kerf)) => "{@parts[part].order.length}+{kerf}").join(" ")
  "B{cut.board + 1}: {pieces}, {if cut.left >= 300 { "keep" } else { "scrap" }} {cut.left}"
}

// A Joiner is a position in this.
fn joiners_of(crew: Crew) -> List<TestClient> { [crew.ann, crew.tom] }

// Returns false for a refusal, and fails the test on any other error, such as a broken rule's.
fn is_accepted(send: fn() fails calls.CallError) -> Bool {
  _ = send() catch e {
    expect e.kind is :invalid
    return false
  }

  true
}

// Sends a foreman's change, who goes on if they're warned.
fn Model.is_changed(edit self, send: fn(Text?) fails calls.CallError) -> Bool {
  is_accepted(() => { @warning = going_on(send) else "" })
}

// The joiner goes on if they're asked.
fn Model.take_board(edit self, joiner: TestClient, who: Joiner, job: Job, choice: u8) {
  plan = @plan(job)
  if plan.is_empty() { return }
  at = Int(choice) % plan.size
  shown = Seen.of(joiner.send(Server.plans.of_job(job + 1)).cuts[at].cut)
  var asked: Question? = none
  is_taken = is_accepted(() => { asked = joiner.send(Server.sawing.take_board(shown)) })
  expect is_taken == (@tickets[who] is none and plan[at].from == @boards[plan[at].board].length)
  if not is_taken { return }
  told = asked?.cost.values() else []
  expect told.map(it => (it.length, it.count)).sorted() == @cost(who, plan[at])
  if asked is some(question) {
    expect joiner.send(Server.sawing.mine()) is none
    expect joiner.send(Server.sawing.take_board(shown, question.cost)) is none
  }

  @tickets[who] = plan[at]
}

fn Model.confirm(edit self, joiner: TestClient, who: Joiner) {
  cut = copy @tickets[who] else return
  id = joiner.send(Server.sawing.mine())?.id else ""
  is_cut = is_accepted(() => joiner.send(Server.sawing.confirm(id)))
  expect is_cut == @allows(cut)
  if not is_cut { return }
  @tickets[who] = none
  edit board = @boards[cut.board]
  board = ModelBoard {
    ..board,
    length: cut.left,
    is_on_rack: cut.left >= 300,
    cuts: board.cuts
      + [ModelCut { ..cut, was_reserved: board.is_reserved, joiner: who, minute: @minute }],
  }
}

fn Model.undo(edit self, foreman: TestClient, at: Board, choice: u8) {
  if @boards[at].cuts.is_empty() { return }
  which = Int(choice) % @boards[at].cuts.size
  id = copy foreman.send(Server.history.of_board(at + 1))[which].id
  is_undone = @is_changed(accepted => foreman.send(Server.history.undo(at + 1, id, none, accepted)))
  expect is_undone == (which == @boards[at].cuts.size - 1)
  if is_undone { @boards[at].drop_latest_cut() }
}

fn ModelBoard.drop_latest_cut(edit self) {
  undone = @cuts.pop() else panic("it has been cut")
  @length = undone.from
  if undone.was_reserved { @is_reserved = true }
  if not @is_scrapped_by_foreman { @is_on_rack = true }
}

fn Model.offers_undo(self, who: Int, board: Int) -> Bool {
  latest = @boards[board].cuts.last() else return false
  latest.joiner == who and @minute - latest.minute < 30 and not @is_closed[latest.job]
}

// The joiner sends the undo of any cut at all, whatever their page would show.
fn Model.undo_as_joiner(edit self, joiner: TestClient, who: Joiner, choice: u8) {
  made = [1, 2, 3].flat_map(number => joiner.send(Server.history.of_board(number)))
  if made.is_empty() { return }
  cut = made[Int(choice) % made.size]
  at = cut.board - 1
  is_latest = made.last_where(it => it.board == cut.board)?.id == cut.id
  var after = copy self, refusal: Text? = none
  after.boards[at].drop_latest_cut()
  is_offered = is_latest and @offers_undo(who, at)
  stopped = after.stopped_since(self)
  _ = joiner.send(Server.history.undo(cut.board, cut.id, cut.undoing)) catch e {
    refusal = e.message
  }

  expect (refusal is none)
    == (is_offered
      and stopped.is_empty()
      and after.boards[at].is_reserved == @boards[at].is_reserved)
  if refusal is some(words) {
    expect words.contains("Ask a foreman") == is_latest
    named =
      [0, 1].filter(other => words.contains("{["ann", "tom"][other]} has B{cut.board} at the saw"))
    expect named == if is_offered { stopped } else { [] }
  } else {
    self = after
  }
}

fn Model.set_quantity(edit self, foreman: TestClient, part: Part, quantity: Count) {
  ModelPart { job, order } = copy @parts[part]
  listed = foreman.send(Server.parts.of_job(job + 1))
  id = listed.first_where(it => it.order == order)?.id else ""
  changed = Order { ..order, quantity }
  is_set = @is_changed(accepted => {
    _ = foreman.send(Server.parts.update(id, Edit.of(order, changed), accepted))
  })

  expect is_set == (not @is_closed[job] and quantity >= @cut_count(part))
  if is_set { @parts[part].order = changed }
}

fn Model.follow(edit self, crew: Crew, step: Step) {
  (foreman, joiners) = (crew.foreman, joiners_of(crew))
  @warning = ""
  match step {
    :take_board(who, job, choice) => @take_board(joiners[who], who, job, choice)
    :confirm(who) => @confirm(joiners[who], who)
    :take_and_confirm(who, job, choice) => {
      @take_board(joiners[who], who, job, choice)
      @confirm(joiners[who], who)
    }
    :put_back(who) => if joiners[who].send(Server.sawing.mine()) is some(ticket) {
      joiners[who].send(Server.sawing.put_back(none, ticket.id))
      @tickets[who] = none
    }
    :undo(at, choice) => @undo(foreman, at, choice)
    :undo_as_joiner(who, choice) => @undo_as_joiner(joiners[who], who, choice)
    :wait_16_minutes => {
      wait(16m)
      @minute += 16
    }
    :reserve_or_release(at) => {
      (seen, is_reserved) = (Seen.of(board_now(foreman, at + 1)), not @boards[at].is_reserved)
      expect @is_changed(
        accepted => foreman.send(Server.boards.set_reserved(seen, is_reserved, accepted))
      )
      @boards[at].is_reserved = is_reserved
    }
    :scrap_or_restore(at) => {
      (seen, is_on_rack) = (Seen.of(board_now(foreman, at + 1)), not @boards[at].is_on_rack)
      is_moved =
        @is_changed(accepted => foreman.send(Server.boards.set_on_rack(seen, is_on_rack, accepted)))
      expect is_moved == (@boards[at].length > 0)
      if is_moved {
        @boards[at].is_on_rack = is_on_rack
        @boards[at].is_scrapped_by_foreman = not is_on_rack
      }
    }
    :close_or_reopen(job) => {
      (seen, is_closed) = (job_now(foreman, job + 1), not @is_closed[job])
      expect @is_changed(
        accepted => foreman.send(Server.jobs.set_closed(seen, is_closed, accepted))
      )
      @is_closed[job] = is_closed
    }
    :set_quantity(part, quantity) => @set_quantity(foreman, part, quantity)
    :restart => {
      kill()
      start([])
    }
  }
}

fn Model.expect_same(self, crew: Crew) {
  for at, board in @boards {
    shown = board_now(crew.foreman, at + 1)
    expect (shown.length, shown.is_reserved, shown.is_on_rack)
      == (board.length, board.is_reserved, board.is_on_rack)
    made = crew.foreman.send(Server.history.of_board(at + 1))
    expect made.map(cut => cut.pieces.map(piece => (Int(piece.length), Int(piece.kerf))))
      == board.cuts.map(
        cut => cut.pieces.map(((part, kerf)) => (Int(@parts[part].order.length), kerf))
      )
    for who, joiner in joiners_of(crew) {
      expect joiner.send(Server.history.cut_to_undo(at + 1))
        == if @offers_undo(who, at) { made.last()?.id } else { none }
    }
  }

  for job in 0..2 {
    expect plan_in_words(crew.foreman, job + 1) == @plan(job).map(cut => @in_words(cut))
    expect crew.foreman.send(Server.plans.of_job(job + 1)).cuts.map(it => it.wait is none)
      == @plan(job).map(cut => cut.from == @boards[cut.board].length)
  }

  for who, ticket in @tickets {
    held = joiners_of(crew)[who].send(Server.sawing.mine())
    expect held.map(it => it.objection is none) == ticket.map(cut => @allows(cut))
    if held?.objection is some(reason) and ticket is some(cut) { @expect_fair(reason, cut) }
    if held is some(shown) {
      expect (not shown.clashes.board_sharers.is_empty(), shown.clashes.overlap is not none)
        == @clashes()
    }
  }
}

// A refusal only blames someone for what they did. No step corrects a board or a piece's size.
fn Model.expect_fair(self, reason: Str, cut: ModelCut) {
  board = @boards[cut.board]
  blamed = ["ann", "tom", "The foreman"].find_where(name => reason.starts_with(name))
  expect blamed == if board.length < cut.from { board.cuts.last()?.joiner } else { none }
  if board.length != cut.from { expect reason.contains(" {board.length} mm") }
}

// Whether both joiners could confirm a cut of one board, and whether they have too many of a piece.
fn Model.clashes(self) -> (Bool, Bool) {
  at_saw = @tickets.filter_map(it => it).filter(cut => @allows(cut))
  [anns, toms] = at_saw else return (false, false)
  has_too_many = anns.pieces.any(((part, _)) => {
    @cut_count(part) + count_in(at_saw, part) > @parts[part].order.quantity
  })

  (anns.board == toms.board, has_too_many)
}

fn play_day(day: [Step]) {
  play(() => {
    crew = Crew()
    var model = Model {}
    for board in model.boards {
      _ = list_boards(crew.foreman, "{board.length}", is_reserved: board.is_reserved)
    }

    for job in 0..2 {
      _ = job_of(crew.foreman, model.parts.filter(it => it.job == job).map(it => it.order))
    }

    for step in day {
      before = copy model
      model.follow(crew, step)

      // The foreman is told of just the cuts that their change stops.
      if step is not (:confirm(_) | :take_and_confirm(_, _, _) | :put_back(_)) {
        named = [0, 1].filter(who => {
          cut = model.tickets[who] else return false
          model.warning.contains("{["ann", "tom"][who]} has B{cut.board + 1} at the saw")
        })

        expect named == model.stopped_since(before) and named.is_empty() == model.warning.is_empty()
      }

      model.expect_same(crew)
    }
  })
}

test "the server agrees with a plain model of the workshop" (day: Day) {
  set_time_limit(2m)
  play_day(day)
}

type Interlude = List<Step> where it.size <= 4

// A whole day seldom has a joiner undo a cut, so this puts a few steps between a cut and that.
test "the server agrees with the model on a joiner's undo" (
  who: Joiner,
  job: Job,
  choice: u8,
  between: Interlude,
) {
  set_time_limit(2m)
  var day: List<Step> = [:take_and_confirm(who, job, choice)]
  day.append(between)
  day.push(:undo_as_joiner(who, 0))
  play_day(day)
}

// Nor does a day often undo the cut that left what someone has at the saw. Here Ann cuts a rail
// from B2, and Tom takes its leftover for the seat.
test "the server agrees with the model on a leftover that's undone at the saw" (
  between: Interlude,
) {
  set_time_limit(2m)
  var day: List<Step> = [:take_and_confirm(0, 0, 2), :take_board(1, 0, 0)]
  day.append(between)
  day.push(:undo(1, 0))
  play_day(day)
}
