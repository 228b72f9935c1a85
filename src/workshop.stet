// The workshop's settings, which every plan follows.
import calls { Edit }
import server/backend { Staff }
import ../share/timber { Kerf, Length }
import ./state { Saw, State }

pub data Settings { kerf: Kerf, shortest_offcut: Length }

fn Settings.new(saw: Saw) -> Settings {
  Settings { kerf: saw.kerf, shortest_offcut: saw.shortest_offcut }
}

export query settings(_: Staff, db: State) -> Settings { Settings(db.saw) }

export mutation update(_: Staff, edit db: State, change: Edit<Settings>) -> Settings {
  Settings { kerf, shortest_offcut } = change.over(Settings(db.saw))
  db.saw = Saw { kerf, shortest_offcut }
  Settings(db.saw)
}
