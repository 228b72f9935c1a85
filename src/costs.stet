// What taking a cut would cost. Its leftover counts from the moment that it's at the saw, so a
// piece may move into that, and spoil it for one that has nowhere else to go.
import ../share/cuts { Cut }
import ./planning { Layout }
import ./plans { NamedJob }
import ./state { State, Ticket }
import ./trials { costs_nothing, missing }

// `count` more pieces of one part would have no board.
pub data Loss { job: NamedJob, name: Text, length: Int, count: Int }

// By part's id, with the jobs in turn. Two costs that differ only in their order are equal.
pub type Cost = Map<Text, Loss>

// A cut that can be taken now, and costs nothing.
pub data FreeCut { board: Int, job: NamedJob }

pub data Question { cost: Cost, cut_first: FreeCut? }

// What to ask before this joiner has this ticket. It's none if that would cost nothing, or just
// what they've `accepted`.
pub fn question(
  db: State,
  layouts: [Layout],
  joiner_id: Str,
  ticket: Ticket,
  accepted: Cost,
) -> Question? {
  proved require layouts == planning.all_layouts(db)
  claim match result {
    some(asked) => asked.cost != accepted and is_accurate(asked, db, joiner_id, ticket)
    none => is_taken_knowingly(db, with_ticket(db, joiner_id, ticket), accepted)
  }

  cost = cost_of(db, layouts, joiner_id, ticket)
  if cost.is_empty() or accepted == cost { return none }
  cut_first = free_cut(db, layouts, joiner_id, ticket, trials.limit(db, layouts))
  Question { cost, cut_first }
}

// The first cut that would cost nothing in place of the ticket's. It tries at most `max_trials`.
fn free_cut(
  db: State,
  layouts: [Layout],
  joiner_id: Str,
  ticket: Ticket,
  max_trials: Int,
) -> FreeCut? {
  proved require layouts == planning.all_layouts(db)
  claim if result is some(free) { is_free(free, db, joiner_id, ticket) }

  for tried, cut in other_cuts(db, layouts, ticket.cut) {
    if tried >= max_trials { break }
    if cost_of(db, layouts, joiner_id, Ticket { ..ticket, cut }).is_empty() {
      prove costs_nothing(db, with_ticket(db, joiner_id, Ticket { ..ticket, cut }))
      return FreeCut { board: cut.board, job: NamedJob(db, cut.job) }
    }
  }

  none
}

// The other cuts that can be taken now: the same job's, and then each job's in turn, by board.
fn other_cuts(db: State, layouts: [Layout], asked: Cut) -> List<Cut> {
  proved require layouts == planning.all_layouts(db)
  claim every cut in result {
    planning.layout_of(db, cut.job).cuts.has(cut) and not planning.waits(db, cut)
  }

  proof planning.cuts_are_in_own_layouts(db)
  in_turn = layouts.flat_map(layout => layout.cuts.sorted_by(cut => cut.board))
  prove every cut in in_turn { planning.layout_of(db, cut.job).cuts.has(cut) }
  ready = in_turn.filter(cut => cut != asked and not planning.waits(db, cut))
  ready.sorted_by(cut => cut.job != asked.job)
}

fn cost_of(db: State, layouts: [Layout], joiner_id: Str, ticket: Ticket) -> Cost {
  proved require layouts == planning.all_layouts(db)
  claim is_cost(result, db, with_ticket(db, joiner_id, ticket))

  before = trials.count_unplaced(layouts)
  after = trials.count_unplaced(planning.all_layouts(with_ticket(db, joiner_id, ticket)))
  var cost = Cost()
  for id, count in after {
    invariant every other, loss in cost { loss.count > 0 and names_part(loss, db, other) }
    invariant every other: Text {
      (cost.get(other)?.count else 0)
        == if _rest.has(other) {
          0
        } else {
          max(0, (after.get(other) else 0) - (before.get(other) else 0))
        }
    }

    more = count - (before.get(id) else 0)
    if more <= 0 { continue }
    part = db.parts.get(id) else panic("each piece that has no board comes from a part")
    cost[id] = Loss {
      job: NamedJob(db, part.job),
      name: part.name,
      length: part.length,
      count: more,
    }
  }

  cost
}

fn with_ticket(db: State, joiner_id: Str, ticket: Ticket) -> State {
  var taken = copy db
  taken.tickets.put(joiner_id, ticket)
  taken
}

// ## What the claims mean

// It has just the lines that have more pieces without a board, with their jobs and how many more.
spec fn is_cost(cost: Cost, before: State, after: State) -> Bool {
  every id: Text {
    (cost.get(id)?.count else 0) == max(0, missing(after, id) - missing(before, id))
  } and every id, loss in cost { loss.count > 0 and names_part(loss, before, id) }
}

spec fn names_part(loss: Loss, db: State, id: Str) -> Bool {
  db.parts.row(id) is some(part)
    and (loss.name, loss.length, loss.job.number) == (part.name, part.length, part.job)
    and db.jobs.row(part.job)?.name == loss.job.name
}

pub spec fn is_taken_knowingly(before: State, after: State, accepted: Cost) -> Bool {
  costs_nothing(before, after) or is_cost(accepted, before, after)
}

// That job's plan has a cut of that board, which doesn't wait, and would cost nothing on the
// ticket.
spec fn is_free(free: FreeCut, db: State, joiner_id: Str, ticket: Ticket) -> Bool {
  opaque

  db.jobs.row(free.job.number)?.name == free.job.name
    and any cut in planning.layout_of(db, free.job.number).cuts {
      cut.board == free.board
        and db.boards.row(cut.board)?.remainder == cut.board_length
        and costs_nothing(db, with_ticket(db, joiner_id, Ticket { ..ticket, cut }))
    }
}

// The ticket would cost something, and just what's said. Any cut that's named is free.
pub spec fn is_accurate(asked: Question, db: State, joiner_id: Str, ticket: Ticket) -> Bool {
  opaque

  not asked.cost.is_empty()
    and is_cost(asked.cost, db, with_ticket(db, joiner_id, ticket))
    and if asked.cut_first is some(free) { is_free(free, db, joiner_id, ticket) }
}
