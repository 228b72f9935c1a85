import calls { Seen }
import server/access_test { Customer }
import server/scenarios { TestClient, anonymous }
import server/two_worlds
import ../share/timber { Stock }
import ./account { joined, signed_in }
import ./boards { board_now }
import ./costs { Loss }
import ./jobs { whole_job_now }
import ./main { play }
import ./parts { Order, job_of, rails }
import ./people { invited }
import ./plans { NamedJob }
import ./rack { list_boards, oak }
import ./sawing { cut_board, shown_cut }
import ./history

// The whole workshop shares its data, so this tests the roles. It finds each export by itself, and
// fails if a joiner, or someone who has left, can use one that isn't listed for them below.
test "each route refuses those whom it isn't for" with scenarios {
  set_time_limit(5m)
  access_test.run(play, set_up_users, [:shared("/*")])
}

// This plays a scene twice, changing only a secret, and fails if any route then sends an outsider
// something different.
test "only a foreman can tell what someone's email address is" with scenarios {
  set_time_limit(5m)
  two_worlds.run(play, worlds => {
    (admin, (bo, _)) = (signed_in("admin"), invited("bo"))
    _ = worlds.secretly_either(
      owner: admin,
      outsiders: [bo, anonymous()],
      () => admin.post_call(Server.people.invite("Ann", "ann@example.com", :joiner)),
      () => admin.post_call(Server.people.invite("Ann", "amy@example.com", :joiner)),
    )

    // The test can't make up the arguments of these calls.
    _ = list_boards(admin, "2400")
    cut_board(admin, job_of(admin, [rails(600)]), 1)
    cut = copy bo.send(Server.history.of_board(1))[0]
    expect bo.send(Server.history.undo(1, cut.id)) fails e and e.kind is :forbidden
    expect bo.send(Server.jobs.remove(whole_job_now(bo, 1))) fails e and e.kind is :forbidden
    expect bo.send(Server.boards.remove(Seen.of(board_now(bo, 1)))) fails e and e.kind is :forbidden
  })
}

// What a joiner may use comes after `except`, so that a route that's added later is refused too.
const only_for_foremen = """
  /_calls/* except /_calls/account/* /_calls/reset/* /_calls/session /_calls/sign_out
  /_calls/rack/boards /_calls/rack/stocks /_calls/boards/one /_calls/jobs/list /_calls/jobs/one
  /_calls/parts/of_job /_calls/plans/of_job /_calls/sawing/*
  /_calls/history/of_board /_calls/history/of_job /_calls/history/cut_to_undo
  /_calls/history/undo /_calls/buying/list
  """

const only_for_the_workshop = """
  /_calls/* except /_calls/account/join /_calls/account/sign_in /_calls/reset/* /_calls/session
  /_calls/sign_out
  """

// This is called for each of two names, on one server. If the test can't make an export work, it
// prints a line to add here, and a release waits for that.
fn set_up_users(name: Str) -> Customer {
  (foreman, joiner) = (signed_in("admin"), joined(name))
  (leaver, leaver_id) = invited("left-{name}", :foreman)
  foreman.send(Server.people.set_disabled(leaver_id, true))
  width = if name == access_test.names[0] { 200 } else { 250 }
  use_the_workshop(foreman, joiner, Stock { ..oak, width })
  Customer {
    people: [copy foreman, copy joiner],
    refused: [(joiner, only_for_foremen), (leaver, only_for_the_workshop)],
  }
}

// Sends the calls whose arguments have to match a saved row, which the test can't make up. Each
// set-up has its own stock, so that its plan doesn't choose the other's boards. Leave scrapping and
// removing a board to the test: it would replay ours, which are out of date once they've worked.
fn use_the_workshop(foreman: TestClient, joiner: TestClient, stock: Stock) {
  boards = list_boards(foreman, "1206, 3x400", stock)
  job = job_of(foreman, [Order { ..rails(600, 2), stock }])
  loss = Loss { job: NamedJob { number: job, name: "Nave" }, name: "Rail", length: 600, count: 1 }
  old_cost = Map.of(["one", "another"], id => (Text(id), loss))
  _ = joiner.send(Server.sawing.take_board(Seen.of(shown_cut(joiner, job, boards[0])), old_cost))
  joiner.send(Server.sawing.confirm(joiner.send(Server.sawing.mine())?.id else ""))
  _ = job_of(foreman, [Order { ..rails(300), stock }])
}
