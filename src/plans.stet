// A job's plan as the page shows it: the cuts, and the pieces that the rack can't supply.
import server/backend { User }
import ../share/cuts { Cut }
import ../share/timber { Stock }
import ./access
import ./account
import ./planner { Need }
import ./planning { Layout }
import ./state { State, Ticket }
import ./tickets

// `rivals` names the other jobs whose plans use the same board, and `sawyers` anyone who has it
// at the saw for another job.
pub data PlannedCut {
  cut: Cut,
  place: Text,
  is_reserved: Bool,
  rivals: List<Text>,
  sawyers: List<Text>,
}

// A cut of this job's that someone has taken to the saw.
pub data AtSaw {
  key ticket_id: Text,
  joiner_id: Text,
  joiner: Text,
  board: Int,
  piece_count: Int,
  since: Moment,
  is_mine: Bool,
}

pub type Obstacle =
  | no_stock
  | too_short
  | reserved(board: Int)  // This board would do, if the foreman released it.

pub data Shortage {
  key part_id: Text,
  name: Text,
  stock: Stock,
  length: Int,
  count: Int,
  obstacle: Obstacle,
}

pub data Plan {
  cuts: List<PlannedCut> = [],
  at_saw: List<AtSaw> = [],
  shortages: List<Shortage> = [],
}

export query of_job(user: User, db: State, job: Int) -> Plan {
  // What the page is sent to draw is the job's layout, and nothing if the job is closed.
  claim if succeeds {
    if db.jobs.row(job)?.is_closed == false {
      result.cuts.map(it => it.cut) == planning.layout_of(db, job).cuts
    } else {
      result.cuts.is_empty()
    }
  }

  _ = access.job(db, job)
  layouts = planning.all_layouts(db)
  layout = layouts.get(job) else return Plan {}
  standing = tickets.standing(db)
  Plan {
    cuts: layout.cuts.map(cut => planned(db, cut, layouts, standing)),
    at_saw: at_saw(db, user, job, standing),
    shortages: shortages(db, layout),
  }
}

fn at_saw(db: State, user: User, job: Int, standing: Map<Text, Ticket>) -> List<AtSaw> {
  var found = List<AtSaw>()
  for joiner_id, ticket in standing {
    if ticket.cut.job != job { continue }
    found.push(AtSaw {
      ticket_id: ticket.id,
      joiner_id,
      joiner: account.name_of(db, joiner_id),
      board: ticket.cut.board,
      piece_count: ticket.cut.pieces.size,
      since: ticket.taken_at,
      is_mine: joiner_id == user.id,
    })
  }

  found
}

fn planned(
  db: State,
  cut: Cut,
  layouts: Map<Int, Layout>,
  standing: Map<Text, Ticket>,
) -> PlannedCut {
  claim if succeeds { result.cut == cut }

  board = access.board(db, cut.board)
  var rivals = List<Text>()
  for job, layout in layouts {
    if job != cut.job and layout.cuts.any(other => other.board == cut.board) {
      rivals.push(access.job(db, job).name)
    }
  }

  var sawyers = List<Text>()
  for joiner_id, ticket in standing {
    if ticket.cut.board == cut.board { sawyers.push(account.name_of(db, joiner_id)) }
  }

  PlannedCut { cut, place: board.place, is_reserved: board.is_reserved, rivals, sawyers }
}

fn shortages(db: State, layout: Layout) -> List<Shortage> {
  var counts = Map<Need, Int>()
  for need in layout.unplaced { counts.get_or_insert(need, 0) += 1 }
  counts.map((need, count) => Shortage {
    part_id: need.part_id,
    name: access.part(db, need.part_id).name,
    stock: need.stock,
    length: need.length,
    count,
    obstacle: obstacle_to(db, need, layout),
  })
}

// A reserved board is only suggested if the piece fits beside the seats that this job puts in it.
fn obstacle_to(db: State, need: Need, layout: Layout) -> Obstacle {
  job_cuts = layout.cuts + layout.at_saw
  var has_stock = false, would_do = List<(Int, Int)>()
  for row in db.boards.all() {
    (number, board) = (row.key(), row.value())
    if not board.is_on_rack or board.stock != need.stock { continue }
    has_stock = true
    spare = job_cuts.first_where(cut => cut.board == number)?.leftover else board.remainder
    if board.is_reserved and not need.is_seat and spare >= need.length {
      would_do.push((spare, number))
    }
  }

  if would_do.min() is some((_, number)) { return :reserved(number) }
  if has_stock { :too_short } else { :no_stock }
}
