import test_tabs
import server/scenarios { TestClient }
import ./account { joined, signed_in }
import ./main { play }
import ./parts { Order, rails, seats }
import ./rack { list_boards }
import ./turns { enter_jobs, lacking, nave }

with scenarios

const back = Order { ..rails(1500), name: "Back" }
const pew_end = Order { ..rails(900), name: "Pew end" }

// Nave's rail is drawn in B1, and its back in B2. Chapel's pieces need both of their leftovers.
fn enter_pews(foreman: TestClient) {
  _ = list_boards(foreman, "3600, 2700")
  enter_jobs(foreman, [seats(1800), pew_end], [back, rails(1200)])
}

test "pressing Take doesn't leave another job's piece without a board" with test_tabs {
  play(() => {
    (foreman, tom) = (signed_in("admin"), joined("tom"))
    enter_pews(foreman)
    expect lacking(foreman) == [("Nave", 0), ("Chapel", 0)]
    tom.open_tab("/jobs/{nave}").click("Take B1 to the saw")
    expect lacking(foreman) == [("Nave", 0), ("Chapel", 0)]
  })
}
