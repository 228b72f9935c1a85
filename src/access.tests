import server/access_test { Customer }
import server/scenarios { anonymous }
import server/two_worlds
import ./account { joined, signed_in }
import ./main { play }
import ./parts { job_of, rails }
import ./people { invited }
import ./rack { list_boards }
import ./sawing { cut_board }

// The whole workshop shares its data, so this tests the roles. It finds each export by itself, and
// fails if a joiner, or someone who has left, can use one that isn't listed for them below.
test "each route refuses those whom it isn't for" with scenarios {
  set_time_limit(5m)
  access_test.run(play, set_up_users, [:shared("/*")])
}

// This plays a scene twice, changing only a secret, and fails if any route then sends an outsider
// something different.
test "only a foreman can tell what someone's email address is" with scenarios {
  set_time_limit(5m)
  two_worlds.run(play, worlds => {
    (admin, (bo, _)) = (signed_in("admin"), invited("bo"))
    _ = worlds.secretly_either(
      owner: admin,
      outsiders: [bo, anonymous()],
      () => admin.post_call(Server.people.invite("Ann", "ann@example.com", :joiner)),
      () => admin.post_call(Server.people.invite("Ann", "amy@example.com", :joiner)),
    )

    _ = list_boards(admin, "2400")
    cut_board(bo, job_of(admin, [rails(600)]), 1)
  })
}

// What a joiner may use comes after `except`, so that a route that's added later is refused too.
const only_for_foremen = """
  /_calls/* except /_calls/account/* /_calls/reset/* /_calls/session /_calls/sign_out
  /_calls/rack/boards /_calls/rack/stocks /_calls/boards/one /_calls/jobs/list /_calls/jobs/one
  /_calls/parts/of_job /_calls/plans/of_job /_calls/sawing/*
  """

const only_for_the_workshop = """
  /_calls/* except /_calls/account/join /_calls/account/sign_in /_calls/reset/* /_calls/session
  /_calls/sign_out
  """

// This is called for each of two names, on one server. If the test can't make an export work, it
// prints a line to add here, and a release waits for that.
fn set_up_users(name: Str) -> Customer {
  (foreman, joiner) = (signed_in("admin"), joined(name))
  (leaver, leaver_id) = invited("left-{name}", :foreman)
  foreman.send(Server.people.set_disabled(leaver_id, true))
  _ = list_boards(foreman, "2400")
  _ = job_of(foreman, [rails(600, 2)])
  Customer {
    people: [copy foreman, copy joiner],
    refused: [(joiner, only_for_foremen), (leaver, only_for_the_workshop)],
  }
}
