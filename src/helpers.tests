// The people and jobs that many scenes share. A helper that sends one module's calls is in that
// module's own tests, as `list_boards` is in rack.tests.
import calls { CallError }
import server/scenarios { TestClient }
import ./account { joined, signed_in }
import ./jobs { add_job }
import ./parts { Order, rails }
import ./state { Title }

pub data Crew { foreman: TestClient, tom: TestClient, ann: TestClient }

pub fn Crew.new() -> Crew {
  Crew { foreman: signed_in("admin"), tom: joined("tom"), ann: joined("ann") }
}

// The numbers of the two jobs that `enter_jobs` adds.
pub const chapel = 1
pub const nave = 2

// Chapel has the lower number, but Nave is due first.
pub fn enter_jobs(foreman: TestClient, for_chapel: [Order], for_nave: [Order]) {
  _ = (add_job(foreman, "Chapel", due: "2027-06-01"), add_job(foreman, "Nave", due: "2027-03-01"))
  for order in for_chapel { foreman.send(Server.parts.add(chapel, order)) }
  for order in for_nave { foreman.send(Server.parts.add(nave, order)) }
}

pub const leg = Order { ..rails(400), name: "Leg" }

pub fn add_chapel_leg(foreman: TestClient) { foreman.send(Server.parts.add(chapel, leg)) }

// This is nearly as long as a job's or a piece's name can be.
pub const long_name: Title =
  "Restoration of the nave pews at the church of St Mary the Virgin, Long Crendon"

pub fn refusal(send: fn() fails CallError) -> CallError {
  send() catch e { return e }
  panic("it wasn't refused")
}
