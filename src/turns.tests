// How jobs share the rack, as the foreman and the joiners see it.
import calls { Edit, Seen }
import test_tabs { css }
import time
import server/scenarios { TestClient, becomes_true }
import ./account { joined, signed_in }
import ./boards { reserve }
import ./helpers { chapel, enter_jobs, nave }
import ./jobs { Details, job_now }
import ./main { play }
import ./parts { job_of, rails, seats }
import ./plans { NamedJob, Wait, obstacles, plan_in_words, release_of }
import ./rack { list_boards }
import ./sawing { share_board, shown_cut, take_to_saw }

with scenarios

const named_chapel = NamedJob { number: chapel, name: "Chapel" }
const named_nave = NamedJob { number: nave, name: "Nave" }

// There are six reserved boards, and each job needs six seats.
pub fn enter_seats(foreman: TestClient) {
  _ = list_boards(foreman, "6x3900", is_reserved: true)
  enter_jobs(foreman, [seats(1800, 6)], [seats(3600, 6)])
}

pub fn bring_chapel_forward(foreman: TestClient) {
  was = job_now(foreman, chapel).value.details
  now = Details { ..was, due: time.Date.parse("2027-03-01") }
  _ = foreman.send(Server.jobs.update(chapel, Edit.of(was, now)))
}

// How many pieces each job has no board for, in the order that the jobs are listed.
pub fn lacking(client: TestClient) -> List<(Text, Int)> {
  client.send(Server.jobs.list()).map(it => (Text(it.heading.details.name), it.unplaced))
}

const two_seats_each: List<Text> = [1, 2, 3].map(n => "B{n}: 1800+3 1800+3, scrap 294")

test "the job that's due first gets the boards, until it's closed" {
  play(() => {
    foreman = signed_in("admin")
    enter_seats(foreman)
    expect plan_in_words(foreman, nave) == [1, 2, 3, 4, 5, 6].map(n => "B{n}: 3600+3, scrap 297")
    expect lacking(foreman) == [("Nave", 0), ("Chapel", 6)]
    expect obstacles(foreman, chapel) == [:behind([named_nave])]
    foreman.send(Server.jobs.set_closed(job_now(foreman, nave), true))
    expect plan_in_words(foreman, chapel) == two_seats_each
      and plan_in_words(foreman, nave).is_empty()
  })
}

test "of two jobs that are due together, the lower number goes first" {
  play(() => {
    foreman = signed_in("admin")
    enter_seats(foreman)
    bring_chapel_forward(foreman)
    expect plan_in_words(foreman, chapel) == two_seats_each
    expect plan_in_words(foreman, nave) == [4, 5, 6].map(n => "B{n}: 3600+3, scrap 297")
    expect lacking(foreman) == [("Chapel", 0), ("Nave", 3)]
  })
}

test "a cut from an earlier job's leftover can't be taken until the board is that long" {
  play(() => {
    (foreman, tom, ann) = (signed_in("admin"), joined("tom"), joined("ann"))
    _ = list_boards(foreman, "4800")
    enter_jobs(foreman, [rails(900)], [seats(3600)])
    rail = shown_cut(ann, chapel, 1)
    expect (rail.board_length, rail.leftover, rail.keeps_leftover) == (1197, 294, false)
    refusal = "B1 isn't 1197 mm yet. Another cut comes first."
    for client in [copy foreman, copy ann] {
      expect take_to_saw(client, chapel, 1) fails e and e.message == refusal
    }

    ticket = take_to_saw(tom, nave, 1)
    expect take_to_saw(ann, chapel, 1) fails e and e.message == refusal
    tom.send(Server.sawing.confirm(ticket))
    expect ann.send(Server.sawing.take_board(Seen.of(rail))) is none
  })
}

test "an earlier job's leftover doesn't count if it's scrap, and stays reserved if it was" {
  play(() => {
    foreman = signed_in("admin")
    (tally, is_reserved) = each(("3800", false), ("4800", true))
    _ = list_boards(foreman, tally, is_reserved: is_reserved)
    enter_jobs(foreman, [rails(150)], [seats(3600)])
    expect lacking(foreman) == [("Nave", 0), ("Chapel", 1)]
  })
}

test "a cut at the saw keeps its board against a job that's due sooner" {
  play(() => {
    (foreman, tom) = (signed_in("admin"), joined("tom"))
    _ = list_boards(foreman, "4000")
    enter_jobs(foreman, [seats(3600)], [])
    old_plan = Seen.of(shown_cut(tom, chapel, 1))
    ticket = take_to_saw(tom, chapel, 1)
    for order in [rails(3000), rails(350)] { foreman.send(Server.parts.add(nave, order)) }
    expect tom.send(Server.sawing.mine())?.objection is none
    expect plan_in_words(foreman, nave) == ["B1: 350+3, scrap 44"]
    expect lacking(foreman) == [("Nave", 1), ("Chapel", 0)]
    expect waits_in(foreman, nave) == [some(:for_joiner("tom"))]
    expect obstacles(foreman, nave) == [:behind([named_chapel])]

    tom.send(Server.sawing.put_back(none, ticket))
    expect plan_in_words(foreman, nave) == ["B1: 3000+3 350+3, keep 644"]
    expect lacking(foreman) == [("Nave", 0), ("Chapel", 1)]
    expect tom.send(Server.sawing.take_board(old_plan)) fails e
      and e.message == "The plan for B1 has changed since it was shown. Look at it again."
  })
}

test "nothing of a board counts while two joiners could each confirm a cut of it" {
  play(() => {
    (foreman, tom, ann) = (signed_in("admin"), joined("tom"), joined("ann"))
    _ = list_boards(foreman, "4000")
    ids = share_board(foreman, [copy tom, copy ann], 500)
    job = job_of(foreman, [rails(900)])
    expect plan_in_words(foreman, job).is_empty()

    // Tom still has it at the saw, but his cut is refused now, and his rail is planned again.
    ann.send(Server.sawing.confirm(ids[1]))
    expect plan_in_words(foreman, 1) == ["B1: 500+3, keep 2994"]
    expect plan_in_words(foreman, job) == ["B1: 900+3, keep 2091"]
  })
}

pub fn waits_in(client: TestClient, job: Int) -> List<Wait?> {
  client.send(Server.plans.of_job(job)).cuts.map(it => it.wait)
}

test "a cut waits for just the one before it, and each job is told how many of its pieces wait" {
  play(() => {
    foreman = signed_in("admin")
    _ = list_boards(foreman, "4800, 2100")
    enter_jobs(foreman, [rails(2050), rails(400, 2)], [seats(2500)])
    _ = take_to_saw(joined("tom"), nave, 1)
    foreman.send(Server.parts.add(nave, rails(2200)))
    expect waits_in(foreman, nave) == [some(:for_joiner("tom"))]

    _ = list_boards(foreman, "2200")
    last = job_of(foreman, [rails(500)])
    expect waits_in(foreman, nave) == [none]
    expect waits_in(foreman, chapel) == [none, some(:for_joiner("tom"))]
    expect waits_in(foreman, last) == [some(:for_job(named_chapel))]
    expect foreman.send(Server.jobs.list()).map(it => it.waiting) == [0, 2, 1]
  })
}

// ## Reasons

test "a reserved board is suggested for what an earlier job leaves of it, unless that's scrap" {
  play(() => {
    foreman = signed_in("admin")
    _ = list_boards(foreman, "4800, 3800", is_reserved: true)
    enter_jobs(foreman, [rails(150)], [seats(3600, 2)])
    expect obstacles(foreman, chapel) == [release_of(1, 1)]
    reserve(foreman, 1, false)
    expect waits_in(foreman, chapel) == [some(:for_job(named_nave))]
  })
}

test "a reserved board isn't suggested if releasing it would cost a later job its seat" {
  play(() => {
    foreman = signed_in("admin")
    _ = list_boards(foreman, "4000", is_reserved: true)
    enter_jobs(foreman, [seats(3600)], [rails(1800, 2)])
    expect obstacles(foreman, nave) == [:only_reserved]
    _ = list_boards(foreman, "4200", is_reserved: true)
    expect obstacles(foreman, nave) == [release_of(1, 2)]
    reserve(foreman, 1, false)
    expect plan_in_words(foreman, nave) == ["B1: 1800+3 1800+3, keep 394"]
    expect plan_in_words(foreman, chapel) == ["B2: 3600+3, keep 597"]
  })
}

test "nor if it would move an earlier job's pieces so that one of them has no board" {
  play(() => {
    foreman = signed_in("admin")
    _ = list_boards(foreman, "4000", is_reserved: true)
    enter_jobs(foreman, [rails(400)], [rails(3400), seats(1500)])
    expect obstacles(foreman, chapel) == [:only_reserved]
  })
}

// ## Through the page

test "a rail waits for Nave, then for Tom, and then Ann can take it" with test_tabs {
  play(() => {
    (foreman, tom, ann) = (signed_in("admin"), joined("tom"), joined("ann"))
    _ = list_boards(foreman, "4800")
    enter_jobs(foreman, [rails(900)], [seats(3600)])
    (list, plan) = (ann.open_tab("/jobs"), ann.open_tab("/jobs/{chapel}"))
    expect list.texts(css("li .badge")) == ["Ready to cut", "1 piece waits"]
    expect plan.texts(css(".sum")) == ["900 in pieces + 3 in saw cuts + 294 left = 1197 mm"]
    expect plan.texts(css(".yield")) == ["1 × Rail 900. 294 mm is scrap."]
    expect plan.texts(css(".cut .status"))
      == ["Waits for Nave, whose cut will leave B1 at 1197 mm."]
    expect not plan.is_visible("Take B1 to the saw")

    ticket = take_to_saw(tom, nave, 1)
    expect becomes_true(5s, () => plan.has_text(css(".cut .status"), "Waits for tom, at the saw"))
    tom.send(Server.sawing.confirm(ticket))
    expect becomes_true(5s, () => plan.count(css(".cut .status")) == 0)
    expect becomes_true(5s, () => list.texts(css("li .badge")) == ["All cut", "Ready to cut"])
    plan.click("Take B1 to the saw")
    expect plan.texts(css("h1")) == ["B1 · Oak 32 × 280 · 1197 mm"]
  })
}

test "a job that lacks a board says so, and not how many of its pieces wait" with test_tabs {
  play(() => {
    foreman = signed_in("admin")
    _ = list_boards(foreman, "4800")
    enter_jobs(foreman, [rails(500, 2)], [seats(3600)])
    tab = foreman.open_tab("/jobs")
    expect tab.texts(css("li .badge")) == ["Ready to cut", "2 pieces wait"]
    foreman.send(Server.parts.add(chapel, rails(400)))
    expect becomes_true(5s, () => tab.texts(css("li .badge")) == ["Ready to cut", "No board for 1"])
  })
}

test "a line names the jobs that are ahead on a board that would do, and no others" with test_tabs {
  play(() => {
    foreman = signed_in("admin")
    _ = (list_boards(foreman, "3000, 2000, 500"), list_boards(foreman, "4000", is_reserved: true))
    enter_jobs(foreman, [rails(1900)], [seats(3900), rails(2900)])
    job = job_of(foreman, [rails(3500), rails(2500), rails(1500)])
    _ = job_of(foreman, [rails(450)])
    expect foreman.open_tab("/jobs/{job}").texts(css(".shortages small")) == [
      "No Oak 32 × 280 that's left is long enough.",
      "Nave is ahead of this job for the Oak 32 × 280 that would do.",
      "Nave and Chapel are ahead of this job for the Oak 32 × 280 that would do.",
    ]
  })
}
