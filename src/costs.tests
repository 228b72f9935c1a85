import calls { Seen }
import random
import test_tabs
import server/saved_state
import server/scenarios { TestClient }
import ./account { joined, signed_in }
import ./buying
import ./main { play }
import ./parts { Order, rails, seats }
import ./planning { Count, SomeBoard, SomeJob, SomePart, Steps }
import ./rack { list_boards }
import ./sawing
import ./state { State }
import ./turns { enter_jobs, lacking, nave }

with scenarios

const back = Order { ..rails(1500), name: "Back" }
const pew_end = Order { ..rails(900), name: "Pew end" }

// Nave's rail is drawn in B1, and its back in B2. Chapel's pieces need both of their leftovers.
fn enter_pews(foreman: TestClient) {
  _ = list_boards(foreman, "3600, 2700")
  enter_jobs(foreman, [seats(1800), pew_end], [back, rails(1200)])
}

test "pressing Take doesn't leave another job's piece without a board" with test_tabs {
  play(() => {
    (foreman, tom) = (signed_in("admin"), joined("tom"))
    enter_pews(foreman)
    expect lacking(foreman) == [("Nave", 0), ("Chapel", 0)]
    tom.open_tab("/jobs/{nave}").click("Take B1 to the saw")
    expect lacking(foreman) == [("Nave", 0), ("Chapel", 0)]
  })
}

// ## On drawn workshops

// Three jobs, in any order, for which the marked choice has been bought. That leaves little spare.
fn just_supplied(edit chance: random.Rng) -> State {
  boards = List.filled_by(chance.below(6), _ => SomeBoard {
    steps: Steps(chance.below(23) + 8),
    is_ash: false,
    is_reserved: chance.below(6) == 0,
    is_on_rack: true,
  })

  parts = List.filled_by(chance.below(6) + 4, _ => SomePart {
    steps: Steps(chance.below(24) + 7),
    is_ash: false,
    is_seat: chance.below(3) == 0,
    quantity: Count(chance.below(3) + 1),
    job: SomeJob(chance.below(3) + 1),
  })

  var db = planning.workshop(boards, parts, 3)
  planning.draw_due_dates(edit db, edit chance)
  buying.buy_marked_choices(edit db)
  db
}

fn all_unplaced(db: State) -> List<Text> {
  planning.all_layouts(db).flat_map(it => it.unplaced).map(it => it.part_id)
}

test "a workshop that buys the marked choice, and cuts what the plans show, is never left short" (
  seed: u32,
) {
  var chance = random.new(seed), tx = saved_state.fake_tx("tom", Moment.epoch())
  for _ in 0..20 {
    var db = just_supplied(edit chance)
    loop {
      expect all_unplaced(db).is_empty()
      ready = planning.ready_cuts(db)
      if ready.is_empty() { break }
      sawing.take_board(edit db, edit tx, Seen.of(ready[chance.below(ready.size)]))
      ticket = db.tickets.get("tom") else panic("he has just taken it")
      sawing.confirm(edit db, edit tx, ticket.id)
    }
  }
}
