// A job's plan as the page shows it: the cuts, and the pieces that the rack can't supply.
import server/backend { User }
import ../share/cuts { Cut }
import ../share/timber { Stock }
import ./access
import ./account
import ./planner { Need }
import ./planning { Layout }
import ./releases { Release, Room }
import ./state { State, Ticket }
import ./tickets
import ./trials

pub data NamedJob { key number: Int, name: Text }

pub fn NamedJob.new(db: State, number: Int) -> NamedJob {
  job = db.jobs.get(number) else panic("only a job that has a plan is named")
  NamedJob { number, name: job.name }
}

// Whose cut comes just before one that waits for its leftover.
pub type Wait = for_job(NamedJob) | for_joiner(Text)

pub data PlannedCut { cut: Cut, place: Text, is_reserved: Bool, wait: Wait? }

// A cut of this job's that someone has taken to the saw.
pub data AtSaw {
  key ticket_id: Text,
  joiner_id: Text,
  joiner: Text,
  board: Int,
  piece_count: Int,
  since: Moment,
  is_mine: Bool,
}

pub type Obstacle =
  | no_stock
  | too_short
  | behind(List<NamedJob>)  // These jobs are ahead, on boards that would do.
  | reserved(Release)
  | only_reserved  // Some reserved boards have room, but none is known to be worth releasing.

pub data Shortage {
  key part_id: Text,
  name: Text,
  stock: Stock,
  length: Int,
  count: Int,
  obstacle: Obstacle,
}

pub data Plan {
  cuts: List<PlannedCut> = [],
  at_saw: List<AtSaw> = [],
  shortages: List<Shortage> = [],
}

export query of_job(user: User, db: State, job: Int) -> Plan {
  // What the page is sent to draw is the job's layout, and nothing if the job is closed.
  claim if succeeds {
    if db.jobs.row(job)?.is_closed == false {
      result.cuts.map(it => it.cut) == planning.layout_of(db, job).cuts
    } else {
      result.cuts.is_empty()
    }
  }

  // Releasing a board that it suggests supplies what it says, and costs no job a piece.
  claim if succeeds {
    every line in result.shortages { is_sound(line, db) }
  }

  _ = access.job(db, job)
  layouts = planning.all_layouts(db)
  turn = layouts.find_where(it => it.job == job) else return Plan {}
  layout = layouts[turn]
  confirmable = tickets.confirmable(db)
  waits = waits_by_board(db, confirmable, layouts[..turn])
  Plan {
    cuts: layout.cuts.map(cut => planned(db, cut, waits)),
    at_saw: at_saw(db, user, job, confirmable),
    shortages: shortages(db, layouts, turn),
  }
}

fn at_saw(db: State, user: User, job: Int, confirmable: [(Text, Ticket)]) -> List<AtSaw> {
  var found = List<AtSaw>()
  for (joiner_id, ticket) in confirmable {
    if ticket.cut.job != job { continue }
    found.push(AtSaw {
      ticket_id: ticket.id,
      joiner_id,
      joiner: account.name_of(db, joiner_id),
      board: ticket.cut.board,
      piece_count: ticket.cut.pieces.size,
      since: ticket.taken_at,
      is_mine: joiner_id == user.id,
    })
  }

  found
}

fn waits_by_board(db: State, confirmable: [(Text, Ticket)], earlier: [Layout]) -> Map<Int, Wait> {
  var waits = Map<Int, Wait>()
  for (joiner_id, ticket) in confirmable {
    waits[ticket.cut.board] = :for_joiner(account.name_of(db, joiner_id))
  }

  for layout in earlier {
    job = NamedJob(db, layout.job)
    for cut in layout.cuts { waits[cut.board] = :for_job(job) }
  }

  waits
}

fn planned(db: State, cut: Cut, waits: Map<Int, Wait>) -> PlannedCut {
  claim if succeeds { result.cut == cut }

  board = access.board(db, cut.board)
  PlannedCut { cut, place: board.place, is_reserved: board.is_reserved, wait: waits.get(cut.board) }
}

fn shortages(db: State, layouts: [Layout], turn: Int) -> List<Shortage> {
  proved require layouts == planning.all_layouts(db)
  claim if succeeds {
    every line in result { is_sound(line, db) }
  }

  layout = layouts[turn]
  if layout.unplaced.is_empty() { return [] }
  var counts = Map<Need, Int>()
  for need in layout.unplaced { counts.get_or_insert(need, 0) += 1 }
  on_rack = Set.of(db.boards.all().values().filter(it => it.is_on_rack).map(it => it.stock))
  rooms = releases.reserved_rooms(db, layouts[..turn], layout)
  advice = releases.advice(db, layouts, counts.keys(), rooms, max(1, trials.limit(db, layouts)))
  ahead = jobs_ahead(db, layouts, turn)
  counts.map((need, count) => Shortage {
    part_id: need.part_id,
    name: access.part(db, need.part_id).name,
    stock: need.stock,
    length: need.length,
    count,
    obstacle: obstacle_to(need, advice, rooms, ahead, on_rack),
  })
}

// Another job, and the longest board that it gets to first, as that board stands now. That's by
// stock, and by whether the board is reserved.
data JobAhead { job: NamedJob, longest: Map<(Stock, Bool), Int> }

fn jobs_ahead(db: State, layouts: [Layout], own_turn: Int) -> List<JobAhead> {
  var found = List<JobAhead>()
  for turn, layout in layouts {
    if turn == own_turn { continue }
    var longest = Map<(Stock, Bool), Int>()
    for cut in if turn < own_turn { layout.at_saw + layout.cuts } else { layout.at_saw } {
      board = access.board(db, cut.board)
      edit length = longest.get_or_insert((board.stock, board.is_reserved), 0)
      length = max(length, board.remainder)
    }

    found.push(JobAhead { job: NamedJob(db, layout.job), longest })
  }

  found
}

fn JobAhead.has_board_for(self, need: Need) -> Bool {
  kinds: List<Bool> = if need.is_seat { [false, true] } else { [false] }
  kinds.any(is_reserved => (@longest.get((need.stock, is_reserved)) else 0) >= need.length)
}

fn obstacle_to(
  need: Need,
  advice: Map<Text, Release>,
  rooms: [Room],
  ahead: [JobAhead],
  on_rack: Set<Stock>,
) -> Obstacle {
  if advice.get(need.part_id) is some(release) { return :reserved(release) }
  if rooms.any(room => room.would_take(need)) { return :only_reserved }
  rivals = ahead.filter_map(it => if it.has_board_for(need) { it.job } else { none })
  if not rivals.is_empty() { return :behind(rivals) }
  if on_rack.has(need.stock) { :too_short } else { :no_stock }
}

// ## What the claims mean

spec fn is_sound(line: Shortage, db: State) -> Bool {
  if line.obstacle is :reserved(release) { releases.is_as_promised(db, line.part_id, release) }
}
