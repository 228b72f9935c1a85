import calls { Edit }
import tasks
import test_tabs { css }
import time
import server/scenarios { TestClient, becomes_true, kill, start, wait }
import ../share/cuts { CutPiece }
import ../share/timber { Length }
import ./account { joined, signed_in }
import ./boards { board_now, reserve }
import ./helpers { long_name }
import ./interruptions { set_rails }
import ./jobs { Details, close_job, job_now, reopen_job }
import ./main { play }
import ./parts { Order, first_part, job_of, rails, seats }
import ./people { invited }
import ./plans { plan_in_words }
import ./rack { list_boards }

with scenarios

pub fn shown_cut(client: TestClient, job: Int, board: Int) -> Cut {
  planned = client.send(Server.plans.of_job(job)).cuts
  copy (planned.first_where(it => it.cut.board == board) else panic("it isn't in the plan")).cut
}

// Takes a cut that asks nothing, and returns the ticket's id.
pub fn take_to_saw(joiner: TestClient, job: Int, board: Int) -> Text {
  asked = joiner.send(Server.sawing.take_board(Seen.of(shown_cut(joiner, job, board))))
  expect asked is none
  joiner.send(Server.sawing.mine())?.id else panic("they've just taken it")
}

pub fn cut_board(joiner: TestClient, job: Int, board: Int) {
  joiner.send(Server.sawing.confirm(take_to_saw(joiner, job, board)))
}

// Gives each joiner a job of one rail, and B1 at the saw for it. Returns their tickets' ids. They
// can only all take it because each job is closed for a while, and so its cut is refused.
pub fn share_board(foreman: TestClient, joiners: [TestClient], length: Length) -> List<Text> {
  var ids = List<Text>(), closed = List<Int>()
  for joiner in joiners {
    job = job_of(foreman, [rails(length)])
    ids.push(take_to_saw(joiner, job, 1))
    close_job(foreman, job)
    closed.push(job)
  }

  for job in closed { reopen_job(foreman, job) }
  ids
}

test "a board at the saw leaves the job's plan with its pieces, until it's put back" {
  play(() => {
    (foreman, tom, ann) = (signed_in("admin"), joined("tom"), joined("ann"))
    _ = list_boards(foreman, "4000, 1500, 1000")
    job = job_of(foreman, [rails(900, 2)])
    seen_by_ann = Seen.of(shown_cut(ann, job, 3))
    ticket = take_to_saw(tom, job, 3)
    expect plan_in_words(ann, job) == ["B2: 900+3, keep 597"]
    expect ann.send(Server.sawing.take_board(seen_by_ann)) fails e
      and e.message == "The plan for B3 has changed since it was shown. Look at it again."
    expect take_to_saw(tom, job, 2) fails e and e.message.starts_with("You have B3 at the saw.")

    tom.send(Server.sawing.put_back(none, ticket))
    expect plan_in_words(ann, job) == ["B3: 900+3, scrap 97", "B2: 900+3, keep 597"]
  })
}

test "a joiner can't make up a cut that isn't the plan's" {
  play(() => {
    (foreman, tom) = (signed_in("admin"), joined("tom"))
    _ = (list_boards(foreman, "1500, 4000"), list_boards(foreman, "4000", is_reserved: true))
    cut = shown_cut(tom, job_of(foreman, [rails(900)]), 1)
    other_job = job_of(foreman, [rails(900)])
    from_long_board = Cut { ..cut, board: 2, board_length: 4000, leftover: 3097 }
    as_a_seat = cut.pieces.map(piece => CutPiece { ..piece, is_seat: true })
    for (made_up, reason) in [
      (copy from_long_board, "The plan for B2 has changed"),
      (Cut { ..cut, keeps_leftover: false }, "The plan for B1 has changed"),
      (Cut { ..cut, pieces: [], leftover: 1500, keeps_leftover: false }, "That cut has no pieces."),
      (Cut { ..cut, job: other_job }, "Rail is for another job."),
      (Cut { ..from_long_board, board: 3, pieces: as_a_seat }, "B3 is reserved for seats"),
    ] {
      expect tom.send(Server.sawing.take_board(Seen.of(made_up))) fails e
        and e.message.starts_with(reason)
    }
  })
}

test "a foreman can put back a joiner's board, and another joiner can't" {
  play(() => {
    (foreman, (tom, tom_id)) = (signed_in("admin"), invited("tom"))
    _ = list_boards(foreman, "1500")
    putting_back =
      Server.sawing.put_back(tom_id, take_to_saw(tom, job_of(foreman, [rails(900)]), 1))
    expect joined("ann").send(putting_back) fails e and e.kind is :forbidden
    foreman.send(putting_back)
    expect tom.send(Server.sawing.mine()) is none
  })
}

test "a ticket that's no longer confirmable gives its pieces back to the plan" {
  play(() => {
    (foreman, tom) = (signed_in("admin"), joined("tom"))
    _ = list_boards(foreman, "1500, 2000")
    job = job_of(foreman, [rails(900)])
    _ = take_to_saw(tom, job, 1)
    reserve(foreman, 1)
    expect plan_in_words(foreman, job) == ["B2: 900+3, keep 1097"]
    expect tom.send(Server.sawing.mine())?.objection is not none
  })
}

// ## Confirming

test "a leftover becomes a shorter board or scrap" {
  play(() => {
    (foreman, tom) = (signed_in("admin"), joined("tom"))
    _ = list_boards(foreman, "900, 1000, 2500")
    job = job_of(foreman, [rails(900, 4)])
    for board in 1..=3 { cut_board(tom, job, board) }
    expect [1, 2, 3].map(number => board_now(tom, number)).map(it => (it.length, it.is_on_rack))
      == [(0, false), (97, false), (694, true)]
    expect first_part(tom, job).cut_count == 4 and plan_in_words(tom, job).is_empty()
    expect plan_in_words(tom, job_of(foreman, [rails(90)])) == ["B3: 90+3, keep 601"]
    expect foreman.send(Server.boards.set_on_rack(Seen.of(board_now(tom, 1)), true)) fails e
      and e.message == "There's nothing left of that board."
  })
}

test "a cut is refused if another joiner has shortened the board, even if it would still fit" {
  play(() => {
    (foreman, tom, ann) = (signed_in("admin"), joined("tom"), joined("ann"))
    _ = list_boards(foreman, "4000")
    [ticket, anns_ticket] = share_board(foreman, [copy tom, copy ann], 500) else panic("one each")
    old_plan = Seen.of(tom.send(Server.sawing.mine())?.cut else panic("he has taken it"))
    ann.send(Server.sawing.confirm(anns_ticket))

    refusal = "ann has shortened B1 to 3497 mm since this plan was shown."
    expect tom.send(Server.sawing.confirm(ticket)) fails e and e.message == refusal
    expect ann.send(Server.sawing.take_board(old_plan)) fails e and e.message == refusal
    expect board_now(tom, 1).length == 3497
  })
}

test "the refusal names whoever cut the board last" {
  play(() => {
    (foreman, tom) = (signed_in("admin"), joined("tom"))
    _ = list_boards(foreman, "4000")
    cut_board(joined("ann"), job_of(foreman, [rails(500)]), 1)
    bo = joined("bo")
    ids = share_board(foreman, [copy tom, copy bo], 500)
    bo.send(Server.sawing.confirm(ids[1]))
    expect tom.send(Server.sawing.confirm(ids[0])) fails e and e.message.starts_with("bo has")
  })
}

test "if the foreman lowers a count while two joiners are sawing, the job gets no extra piece" {
  play(() => {
    (foreman, tom, ann) = (signed_in("admin"), joined("tom"), joined("ann"))
    _ = list_boards(foreman, "2x1000")
    job = job_of(foreman, [rails(900, 2)])
    (toms, anns) = (take_to_saw(tom, job, 1), take_to_saw(ann, job, 2))
    _ = set_rails(foreman, job, 900, 1)
    tom.send(Server.sawing.confirm(toms))
    expect ann.send(Server.sawing.confirm(anns)) fails e
      and e.message == "The job no longer needs that many of Rail."
  })
}

test "to replace a spoiled piece, the foreman asks for one more" {
  play(() => {
    foreman = signed_in("admin")
    _ = list_boards(foreman, "4000")
    job = job_of(foreman, [rails(900, 2)])
    cut_board(foreman, job, 1)
    part = first_part(foreman, job)
    _ = foreman.send(Server.parts.update(part.id, Edit.of(part.order, rails(900, 3))))
    expect plan_in_words(foreman, job) == ["B1: 900+3, keep 1291"]
  })
}

test "of four joiners who confirm cuts of one board at once, one succeeds" {
  play(() => {
    foreman = signed_in("admin")
    _ = list_boards(foreman, "4000")
    joiners = ["ann", "bo", "cy", "di"].map(name => joined(name))
    ids = share_board(foreman, joiners, 500)
    replies = simulate(only: [], () => {
      tasks.map_index(4, i => joiners[i].post_call(Server.sawing.confirm(ids[i])))
    })

    expect replies.count(reply => reply.status() < 300) == 1
    expect board_now(foreman, 1).length == 3497
  })
}

test "of two joiners who take the same cut at once, one gets it" {
  play(() => {
    (foreman, joiners) = (signed_in("admin"), [joined("ann"), joined("bo")])
    _ = list_boards(foreman, "4000")
    taking = Server.sawing.take_board(Seen.of(shown_cut(foreman, job_of(foreman, [rails(500)]), 1)))
    replies = simulate(only: [], () => tasks.map(joiners, joiner => joiner.post_call(taking)))
    has_it = joiners.map(joiner => joiner.send(Server.sawing.mine()) is not none)
    expect has_it.count(it => it) == 1 and replies.map(reply => reply.status() < 300) == has_it
  })
}

test "if two jobs' cuts of one board are taken at once, just as their order changes, at most one is" {
  play(() => {
    (foreman, joiners) = (signed_in("admin"), [joined("ann"), joined("bo")])
    _ = list_boards(foreman, "4000")
    (first, second) = (job_of(foreman, [rails(3000)]), job_of(foreman, [rails(2000)]))
    was = job_now(foreman, second).value.details
    urgent = Details { ..was, due: time.Date.parse("2027-03-02") }
    anns = Seen.of(shown_cut(foreman, first, 1))
    _ = foreman.send(Server.jobs.update(second, Edit.of(was, urgent)))
    shown = [anns, Seen.of(shown_cut(foreman, second, 1))]
    replies = simulate(only: [], () => {
      tasks.map_index(3, i => if i < 2 {
        joiners[i].post_call(Server.sawing.take_board(shown[i]))
      } else {
        foreman.post_call(Server.jobs.update(second, Edit.of(urgent, was)))
      })
    })

    has_it = joiners.map(joiner => joiner.send(Server.sawing.mine()) is not none)
    expect has_it.count(it => it) <= 1
      and replies.map(reply => reply.status() < 300) == has_it + [true]
  })
}

test "if a board is reserved just as a rail is cut from it, only one of them goes through" {
  play(() => {
    (foreman, tom) = (signed_in("admin"), joined("tom"))
    _ = list_boards(foreman, "4000")
    confirming = Server.sawing.confirm(take_to_saw(tom, job_of(foreman, [rails(500)]), 1))
    warning = "tom has B1 at the saw, and won't be able to confirm that cut."
    reserving = Server.boards.set_reserved(Seen.of(board_now(foreman, 1)), true, warning)
    replies = simulate(only: [], () => {
      tasks.map_index(2, i => if i == 0 {
        tom.post_call(confirming)
      } else {
        foreman.post_call(reserving)
      })
    })

    (board, was_cut) = (board_now(tom, 1), replies[0].status() < 300)
    expect (replies[1].status() < 300) == not was_cut
    expect (board.length, board.is_reserved) == if was_cut { (3497, false) } else { (4000, true) }
  })
}

test "a cut is saved once, even if the server crashes or its disk fails" {
  play(() => {
    (foreman, tom) = (signed_in("admin"), joined("tom"))
    _ = list_boards(foreman, "4000")
    job = job_of(foreman, [rails(500, 2)])
    confirming = Server.sawing.confirm(take_to_saw(tom, job, 1))
    same_call = tom.with_header("idempotency-key", "first-cut")
    _ = simulate(() => same_call.post_call(confirming))
    same_call.send(confirming)
    kill()
    start([])
    expect tom.send(confirming) fails e and e.message.contains("no longer at the saw")
    expect board_now(tom, 1).length == 2994 and first_part(tom, job).cut_count == 2
  })
}

test "a cut at the saw can still be confirmed when a better board turns up" {
  play(() => {
    (foreman, tom) = (signed_in("admin"), joined("tom"))
    _ = list_boards(foreman, "4000")
    ticket = take_to_saw(tom, job_of(foreman, [rails(900)]), 1)
    _ = list_boards(foreman, "1000")
    expect foreman.send(Server.sawing.confirm(ticket)) fails e and e.kind is :not_found
    tom.send(Server.sawing.confirm(ticket))
    expect board_now(tom, 1).length == 3097
  })
}

// ## Through the page

test "a joiner takes a board to the saw, and its leftover goes back on the rack" with test_tabs {
  play(() => {
    foreman = signed_in("admin")
    _ = list_boards(foreman, "2000, 4000")
    tab = joined("tom").open_tab("/jobs/{job_of(foreman, [rails(400), rails(900)])}")
    tab.click("Take B1 to the saw")
    expect tab.texts(css("h1")) == ["B1 · Oak 32 × 280 · 2000 mm"]
    expect tab.texts(css(".steps b")) == ["900 mm", "400 mm"]
    expect tab.is_visible("Chalk “B1 694” on the leftover, and put it back on the rack.")

    tab.visit("/")
    tab.click("Back to B1, which you have at the saw")
    tab.click("Confirm the cut")
    expect tab.is_visible("B1 is cut. 694 mm goes back on the rack.")
    expect tab.is_visible("Every piece has been cut.")
    expect tab.texts(css(".stats dd")) == ["2 of 2", "0", "0 mm", "0"]
    tab.visit("/jobs/1?tab=pieces")
    expect tab.texts(css("tbody td:nth-child(5)")) == ["1", "1"]
    tab.click("Rack")
    expect tab.texts(css("tbody td:nth-child(4)")) == ["4000 mm", "694 mm"]
  })
}

test "the saw screen says when a leftover is scrap, or when there's none" with test_tabs {
  play(() => {
    foreman = signed_in("admin")
    _ = list_boards(foreman, "1000, 902")
    tab = foreman.open_tab("/jobs/{job_of(foreman, [rails(900, 2)])}")
    tab.click("Take B1 to the saw")
    expect tab.is_visible("The last 97 mm goes in the scrap bin.")
    tab.click("Put it back uncut")
    tab.click("Take B2 to the saw")
    expect tab.is_visible("That uses up the board.")
    expect tab.is_visible("900 in pieces + 2 in saw cuts + 0 left = 902 mm")
  })
}

test "a joiner who is beaten to a board is told by whom, and gets a new plan" with test_tabs {
  play(() => {
    foreman = signed_in("admin")
    _ = list_boards(foreman, "2000")
    joiners = [joined("tom"), joined("ann")]
    _ = share_board(foreman, joiners, 500)
    (tom, ann) = (joiners[0].open_tab("/saw"), joiners[1].open_tab("/saw"))

    // Tom's page would hide the button as soon as Ann confirmed. So he presses first, on a slow
    // connection, and her request overtakes his.
    tom.set_network(:late_request(2s))
    tom.click("Confirm the cut")
    ann.click("Confirm the cut")
    tom.set_network(:ok)
    wait(10s)
    expect tom.has_text(css(".alert"), "ann has shortened B1 to 1497 mm since this plan was shown.")
    expect not tom.is_visible("Confirm the cut")
    tom.click("Put it back and see the new plan")
    expect tom.texts(css(".yield")) == ["1 × Rail 500. 994 mm goes back on the rack."]
  })
}

test "a joiner who takes a board just as it's shortened doesn't get a cut that they never saw"
    with test_tabs {
  play(() => {
    (foreman, tom, ann) = (signed_in("admin"), joined("tom"), joined("ann"))
    _ = list_boards(foreman, "2000")
    tab = tom.open_tab("/jobs/{job_of(foreman, [rails(900)])}")
    tab.set_network(:late_request(2s))
    tab.click("Take B1 to the saw")
    urgent = jobs.add_job(foreman, due: "2027-03-02")
    foreman.send(Server.parts.add(urgent, rails(500)))
    cut_board(ann, urgent, 1)
    tab.set_network(:ok)
    wait(3s)
    expect tab.screen().contains("ann has shortened B1 to 1497 mm since this plan was shown.")
    expect tom.send(Server.sawing.mine()) is none

    // The card has changed under him, so the page stops one more press in case he hasn't noticed.
    tab.click("Take B1 to the saw")
    expect tab.screen().contains("this has changed since you opened it")
      and tom.send(Server.sawing.mine()) is none
    tab.click("Take B1 to the saw")
    expect tab.texts(css("h1")) == ["B1 · Oak 32 × 280 · 1497 mm"]
  })
}

test "a cut is confirmed once, whatever the network does" with test_tabs {
  play(() => {
    (foreman, tom) = (signed_in("admin"), joined("tom"))
    _ = list_boards(foreman, "1500, 1500")
    tab = tom.open_tab("/jobs/{job_of(foreman, [rails(900, 2)])}")
    tab.click("Take B1 to the saw")
    tab.set_network(each(:lost_request(1), :lost_reply(1), :repeat(5s)))
    tab.click("Confirm the cut")
    wait(45s)
    expect tab.texts(css(".stats dd"))[0] == "1 of 2" and board_now(tom, 1).length == 597
  })
}

test "the foreman sees who has a board at the saw, and puts it back for them" with test_tabs {
  play(() => {
    (foreman, tom) = (signed_in("admin"), joined("tom"))
    _ = list_boards(foreman, "1500")
    job = job_of(foreman, [rails(900)])
    _ = take_to_saw(tom, job, 1)
    expect not joined("ann").open_tab("/jobs/{job}").is_visible("Put B1 back")
    (office, saw) = (foreman.open_tab("/jobs/{job}"), tom.open_tab("/saw"))
    expect office.is_visible("tom has B1 at the saw") and office.count(css(".cut")) == 0
    expect office.texts(css(".stats dd")) == ["0 of 1", "1", "0 mm", "0"]
    office.click("Put B1 back")
    office.click("Put it back")
    expect office.texts(css(".cut h2")) == ["B1"]
    expect becomes_true(5s, () => saw.has_text(css("main"), "You have no board at the saw."))
  })
}

test "no screen is wider than a phone, even with the longest names" with test_tabs {
  play(() => {
    foreman = signed_in("admin")
    _ = list_boards(foreman, "2000, 2000, 2000", is_reserved: true)
    job = job_of(foreman, [Order { ..seats(1500, 4), name: long_name }], long_name)
    _ = job_of(foreman, [seats(1500, 2), seats(400, 3)], long_name)
    cut_board(foreman, job, 1)
    _ = take_to_saw(foreman, job, 2)
    tab = foreman.open_tab("/")
    tab.resize(360, 740)
    for address in [
      "/", "/boards/1", "/jobs", "/jobs/1", "/jobs/1?tab=pieces", "/jobs/2", "/saw", "/people",
      "/settings",
    ] {
      tab.visit(address)
      expect not tab.overflows_horizontally(css("html"))
    }
  })
}
