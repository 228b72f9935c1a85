// The workshop's settings: the saw's, which every plan follows, and the lengths that are sold.
import calls { Edit }
import server/backend { Staff }
import ../share/tally
import ../share/timber { Kerf, Length }
import ./state { LengthsSold, Saw, State }

pub data Settings { kerf: Kerf, shortest_offcut: Length }

fn Settings.new(saw: Saw) -> Settings {
  Settings { kerf: saw.kerf, shortest_offcut: saw.shortest_offcut }
}

export query settings(_: Staff, db: State) -> Settings { Settings(db.saw) }

export mutation update(_: Staff, edit db: State, change: Edit<Settings>) -> Settings {
  Settings { kerf, shortest_offcut } = change.over(Settings(db.saw))
  db.saw = Saw { kerf, shortest_offcut }
  Settings(db.saw)
}

// The lengths as the foreman types them, such as "2400, 3000".
pub data Sold { lengths: Text }

fn Sold.new(lengths: [Length]) -> Sold { Sold { lengths: lengths.map(it => "{it}").join(", ") } }

export query sold(_: Staff, db: State) -> Sold { Sold(db.lengths_sold) }

export mutation set_sold(_: Staff, edit db: State, change: Edit<Sold>) -> Sold {
  db.lengths_sold = read_lengths(change.over(Sold(db.lengths_sold)).lengths)
    else fail calls.invalid(
      "Enter one to ten different lengths from 20 to 15000 mm, like 2400, 3000.",
      field: "lengths",
    )

  Sold(db.lengths_sold)
}

fn read_lengths(typed: Str) -> LengthsSold? {
  lengths = tally.read(typed) catch _ { return none }
  if Set.of(lengths).size < lengths.size { return none }
  LengthsSold.of(lengths.sorted())
}
