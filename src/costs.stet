// What taking a cut would cost. Its leftover counts from the moment that it's at the saw, so a
// piece may move into that, and spoil it for one that has nowhere else to go.
import ../share/cuts { Cut }
import ./access
import ./planning { Layout }
import ./plans { NamedJob }
import ./state { State, Ticket }
import ./trials

// `count` more pieces of one part would have no board.
pub data Loss { job: NamedJob, name: Text, length: Int, count: Int }

// By part's id, with the jobs in turn. Two costs that differ only in their order are equal.
pub type Cost = Map<Text, Loss>

// A cut that can be taken now, and costs nothing.
pub data FreeCut { board: Int, job: NamedJob }

pub data Question { cost: Cost, cut_first: FreeCut? }

// What to ask before this joiner has this ticket. It's none if that would cost nothing, or just
// what they've `accepted`.
pub fn question(
  db: State,
  layouts: [Layout],
  joiner_id: Str,
  ticket: Ticket,
  accepted: Cost,
) -> Question? {
  cost = cost_of(db, layouts, joiner_id, ticket)
  if cost.is_empty() or accepted == cost { return none }
  cut_first = free_cut(db, layouts, joiner_id, ticket, trials.limit(db, layouts))
  Question { cost, cut_first }
}

// The first cut that would cost nothing in place of the ticket's. It tries at most `max_trials`.
fn free_cut(
  db: State,
  layouts: [Layout],
  joiner_id: Str,
  ticket: Ticket,
  max_trials: Int,
) -> FreeCut? {
  for tried, cut in other_cuts(db, layouts, ticket.cut) {
    if tried >= max_trials { break }
    if cost_of(db, layouts, joiner_id, Ticket { ..ticket, cut }).is_empty() {
      return FreeCut { board: cut.board, job: NamedJob(db, cut.job) }
    }
  }

  none
}

// The other cuts that can be taken now: the same job's, and then each job's in turn, by board.
fn other_cuts(db: State, layouts: [Layout], asked: Cut) -> List<Cut> {
  in_turn = layouts.flat_map(layout => layout.cuts.sorted_by(cut => cut.board))
  ready = in_turn.filter(cut => cut != asked and not planning.waits(db, cut))
  ready.sorted_by(cut => cut.job != asked.job)
}

fn cost_of(db: State, layouts: [Layout], joiner_id: Str, ticket: Ticket) -> Cost {
  before = trials.count_unplaced(layouts)
  var cost = Cost()
  for id, count in trials.count_unplaced(planning.all_layouts(with_ticket(db, joiner_id, ticket))) {
    more = count - (before.get(id) else 0)
    if more <= 0 { continue }
    part = access.part(db, id)
    cost[id] = Loss {
      job: NamedJob(db, part.job),
      name: part.name,
      length: part.length,
      count: more,
    }
  }

  cost
}

fn with_ticket(db: State, joiner_id: Str, ticket: Ticket) -> State {
  var taken = copy db
  taken.tickets.put(joiner_id, ticket)
  taken
}
