// What to order for the pieces that have no board.
import server/backend { User }
import ../share/timber { Length, Stock }
import ./access
import ./buyer { Demand }
import ./jobs { JobHeading }
import ./planner { Need, Supply }
import ./planning { Layout }
import ./state { State }
import ./tickets

// `count` pieces of one part have no board.
pub data ShortPart {
  key part_id: Text,
  name: Text,
  length: Int,
  count: Int,
  job: JobHeading,
  is_special_order: Bool,
}

// `count` boards of one length. The best has the fewest metres, and then the fewest boards.
pub data Choice { key length: Int, count: Int, is_best: Bool = false }

// `choices` is none if there's too much to work out.
pub data Purchase { stock: Stock, parts: List<ShortPart>, choices: List<Choice>? }

// These keep the list to about a second. README.md gives both limits.
const max_work = 24_000_000
const max_pieces_retried = 200_000

// The stocks come in the order of the first job that's short of each.
export query list(_: User, db: State) -> List<Purchase> { purchases(db, max_work) }

fn purchases(db: State, most_work: Int) -> List<Purchase> {
  layouts = planning.all_layouts(db)
  unplaced = layouts.flat_map(it => it.unplaced)
  left_by_saw = planning.lengths_left(tickets.cuts_at_saw(db), [])
  racks = planning.supplies_for(db, unplaced, left_by_saw).group_by(it => it.stock)
  needs = needs_by_stock(db, layouts)
  longest_sold = db.lengths_sold.max() else panic("there's always a length sold")
  all_pieces = needs.values().sum(turns => turns.sum(it => it.size))
  var found = List<Purchase>(), work_left = most_work
  for stock, short in unplaced.group_by(it => it.stock) {
    (turns, rack) = (needs[stock], racks.get(stock) else [])
    pieces = turns.sum(it => it.size)
    work = pieces * (rack.size + pieces + 1000)
    var choices: List<Choice>? = none
    if work <= work_left {
      work_left -= work
      demand = Demand(turns, rack, db.saw, longest_sold)
      choices = choices_for(demand, db.lengths_sold, max_pieces_retried / all_pieces)
    }

    found.push(Purchase { stock, parts: short_parts(db, short, longest_sold), choices })
  }

  found
}

// For each stock, what each job that uses it still needs, in turn.
fn needs_by_stock(db: State, layouts: [Layout]) -> Map<Stock, List<List<Need>>> {
  var turns = Map<Stock, List<List<Need>>>()
  for layout in layouts {
    needs = planning.needs_of(db, layout.job, layout.at_saw.flat_map(cut => cut.pieces))
    for stock, of_stock in needs.group_by(it => it.stock) {
      turns.get_or_insert(stock, []).push(of_stock)
    }
  }

  turns
}

fn short_parts(db: State, unplaced: [Need], longest_sold: Length) -> List<ShortPart> {
  unplaced.group_by(it => it.part_id).map((part_id, needs) => {
    part = access.part(db, part_id)
    ShortPart {
      part_id,
      name: part.name,
      length: part.length,
      count: needs.size,
      job: JobHeading(part.job, access.job(db, part.job)),
      is_special_order: part.length > longest_sold,
    }
  })
}

fn choices_for(demand: Demand, lengths: [Length], max_retries: Int) -> List<Choice> {
  claim result.is_empty() or result.any(it => it.is_best)
  claim every best in result {
    every other in result {
      if best.is_best {
        (best.length * best.count, best.count) <= (other.length * other.count, other.count)
      }
    }
  }

  var choices = lengths.filter_map(length => Choice {
    length,
    count: try demand.boards_to_buy(length, max_retries),
  })

  if edit choices.min_by(it => (it.length * it.count, it.count)) is some(best) {
    best.is_best = true
  }

  choices
}
