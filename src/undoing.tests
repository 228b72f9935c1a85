// A joiner undoes a cut that they confirmed by mistake. history.tests has the foreman's undo.
import calls { Seen }
import tasks
import test_tabs { BrowserTab, css }
import server/scenarios { TestClient, checkpoint, kill, move_clock, start, wait }
import ./account { joined, signed_in }
import ./boards { board_now, reserve, set_scrapped }
import ./helpers { Crew, add_chapel_leg, chapel, enter_jobs, long_name, nave, refusal }
import ./history { Undoing, ask_to_undo, undo_latest }
import ./jobs { close_job, reopen_job }
import ./main { play }
import ./parts { Order, first_part, job_of, pew_ends, rails, seats }
import ./plans { plan_in_words }
import ./rack { list_boards }
import ./sawing { cut_board, take_to_saw }

with scenarios

// B1 is a free board of 2400, and Nave needs two 900 pew ends.
fn before_the_slip() -> Crew {
  crew = Crew()
  _ = list_boards(crew.foreman, "2400")
  enter_jobs(crew.foreman, [], [pew_ends(2)])
  crew
}

// Tom has just confirmed both, which leaves 594.
fn after_the_slip() -> Crew {
  crew = before_the_slip()
  cut_board(crew.tom, nave, 1)
  crew
}

fn first_cut_id(client: TestClient) -> Text { copy client.send(Server.history.of_board(1))[0].id }

// Returns why the undo of B1's first cut is refused, and expects that to change nothing.
fn why_refused(client: TestClient, told: Undoing? = none, accepted: Text? = none) -> Text {
  undoing = Server.history.undo(1, first_cut_id(client), told, accepted)
  (board, made) = (board_now(client, 1), client.send(Server.history.of_board(1)))
  part = first_part(client, nave)
  error = refusal(() => client.send(undoing))
  expect error.code is none
  expect board_now(client, 1) == board and first_part(client, nave) == part
  expect client.send(Server.history.of_board(1)) == made
  error.message
}

fn expect_as_before_the_slip(client: TestClient) {
  board = board_now(client, 1)
  expect (board.length, board.is_on_rack, board.is_reserved) == (2400, true, false)
  expect client.send(Server.history.of_board(1)).is_empty()
  expect first_part(client, nave).cut_count == 0
  expect plan_in_words(client, nave) == ["B1: 900+3 900+3, keep 594"]
}

const too_late =
  "You can only undo a cut in the 30 minutes after you confirm it. Ask a foreman to undo it."

test "a joiner undoes their own cut, even after a restart, and it doesn't go back to the saw" {
  play(() => {
    tom = after_the_slip().tom
    kill()
    start([])
    undo_latest(tom, 1)
    expect_as_before_the_slip(tom)
    expect tom.send(Server.sawing.mine()) is none
  })
}

test "a joiner can't undo someone else's cut" {
  play(() => {
    expect why_refused(after_the_slip().ann)
      == "You can only undo a cut that you confirmed yourself. Ask a foreman to undo it."
  })
}

test "a joiner has less than 30 minutes, and a foreman has no limit" {
  play(() => {
    Crew { foreman, tom, .. } = after_the_slip()
    wait(29m + 59s)
    undo_latest(tom, 1)
    cut_board(tom, nave, 1)
    wait(30m)
    expect why_refused(tom) == too_late
    wait(24h)
    undo_latest(foreman, 1)
    expect_as_before_the_slip(tom)
  })
}

test "setting the clock back doesn't give a joiner an old cut to undo" {
  play(() => {
    tom = after_the_slip().tom
    wait(1h)
    move_clock(0s - 2h)
    expect why_refused(tom) == too_late
  })
}

test "a joiner can't stop a cut at the saw, even their own, or with a foreman's warning" {
  name = each("ann", "tom")
  play(() => {
    Crew { foreman, tom, ann } = after_the_slip()
    holder = if name == "ann" { copy ann } else { copy tom }
    add_chapel_leg(foreman)
    wait(5m)
    ticket = take_to_saw(holder, chapel, 1)
    reason = "{name} has B1 at the saw, and this would stop that cut. Ask a foreman to undo it."
    warning = "{name} has B1 at the saw, and won't be able to confirm that cut."
    for accepted in [none, some(copy warning), some(copy reason)] {
      expect why_refused(tom, accepted: accepted) == reason
    }

    holder.send(Server.sawing.put_back(none, ticket))
    undo_latest(tom, 1)
    expect_as_before_the_slip(tom)
  })
}

test "a cut at the saw doesn't stop an undo if it's of another board, or is refused already" {
  play(() => {
    Crew { foreman, tom, ann } = after_the_slip()
    add_chapel_leg(foreman)
    _ = take_to_saw(ann, chapel, 1)
    close_job(foreman, chapel)
    _ = list_boards(foreman, "1000")
    ticket = take_to_saw(tom, job_of(foreman, [rails(950)]), 2)
    undo_latest(tom, 1)
    tom.send(Server.sawing.confirm(ticket))
    expect_as_before_the_slip(tom)
  })
}

test "two joiners undo their cuts of one board, the later first, and its scrap comes back" {
  play(() => {
    Crew { foreman, tom, ann } = after_the_slip()
    add_chapel_leg(foreman)
    wait(5m)
    cut_board(ann, chapel, 1)
    expect (board_now(tom, 1).length, board_now(tom, 1).is_on_rack) == (191, false)
    expect why_refused(tom)
      == "That board has been cut again since. The later cut has to be undone first."
    wait(5m)
    undo_latest(ann, 1)
    expect (board_now(tom, 1).length, board_now(tom, 1).is_on_rack) == (594, true)
    undo_latest(tom, 1)
    expect_as_before_the_slip(tom)
  })
}

test "a joiner can't undo a cut while its job is closed" {
  play(() => {
    Crew { foreman, tom, .. } = after_the_slip()
    wait(5m)
    close_job(foreman, nave)
    expect why_refused(tom) == "Nave has been closed. Ask a foreman to undo it."
    wait(5m)
    reopen_job(foreman, nave)
    undo_latest(tom, 1)
    expect_as_before_the_slip(tom)
  })
}

test "a joiner's undo neither reserves a board nor releases one" {
  (was_reserved, is_reserved) = (each(true, false), each(true, false))
  play(() => {
    (foreman, tom) = (signed_in("admin"), joined("tom"))
    _ = list_boards(foreman, "4200", is_reserved: was_reserved)
    enter_jobs(foreman, [], [seats(3600)])
    cut_board(tom, nave, 1)
    reserve(foreman, 1, is_reserved)
    if was_reserved and not is_reserved {
      expect why_refused(tom)
        == "B1 has been released since this cut, and would be reserved for seats again. Ask a foreman to undo it."
    } else {
      undo_latest(tom, 1)
      expect (board_now(tom, 1).length, board_now(tom, 1).is_reserved) == (4200, is_reserved)
    }
  })
}

test "what a foreman has scrapped stays scrap, and a joiner who wasn't told so is stopped" {
  play(() => {
    Crew { foreman, tom, .. } = after_the_slip()
    told = copy tom.send(Server.history.of_board(1))[0].undoing
    set_scrapped(foreman, 1, true)
    expect why_refused(tom, told)
      == "That board has changed since you were asked. Press Undo again, or ask a foreman."
    tom.send(Server.history.undo(1, first_cut_id(tom), Undoing { ..told, stays_scrap: true }))
    expect (board_now(tom, 1).length, board_now(tom, 1).is_on_rack) == (2400, false)
    expect first_part(tom, nave).cut_count == 0
  })
}

test "an undo that allows a refused cut again leaves the other cut of that piece confirmable" {
  play(() => {
    Crew { foreman, tom, ann } = before_the_slip()
    _ = take_to_saw(ann, nave, 1)
    close_job(foreman, nave)
    add_chapel_leg(foreman)
    cut_board(tom, chapel, 1)
    reopen_job(foreman, nave)
    _ = list_boards(foreman, "1810")
    ticket = take_to_saw(foreman, nave, 2)
    undo_latest(tom, 1)
    for holder in [copy ann, copy foreman] {
      expect holder.send(Server.sawing.mine()) is some(held)
        and held.objection is none
        and held.clashes.overlap is not none
    }

    foreman.send(Server.sawing.confirm(ticket))
  })
}

test "if a joiner and the foreman undo a cut at once, the other is told that it has been undone" {
  play(() => {
    Crew { foreman, tom, .. } = after_the_slip()
    undoing = Server.history.undo(1, first_cut_id(tom))
    replies =
      simulate(only: [], () => tasks.map([copy tom, copy foreman], it => it.post_call(undoing)))
    [refused] = replies.filter(reply => reply.status() >= 300) else panic("just one succeeds")
    expect refused.contains("That cut has been undone already.") and not refused.contains("foreman")
    expect_as_before_the_slip(tom)
  })
}

test "if a leftover is taken just as a joiner undoes its cut, only one of them goes through" {
  play(() => {
    Crew { foreman, tom, ann } = after_the_slip()
    add_chapel_leg(foreman)
    undoing = Server.history.undo(1, first_cut_id(tom))
    taking = Server.sawing.take_board(Seen.of(sawing.shown_cut(ann, chapel, 1)))
    replies = simulate(only: [], () => {
      tasks.map_index(2, i => if i == 0 { tom.post_call(undoing) } else { ann.post_call(taking) })
    })

    (is_undone, held) = (replies[0].status() < 300, ann.send(Server.sawing.mine()))
    expect (replies[1].status() < 300) == not is_undone and (held is none) == is_undone
    expect held?.objection is none
    expect board_now(tom, 1).length == if is_undone { 2400 } else { 594 }
  })
}

// ## Through the page

// Goes on with the undo, and returns whatever the page then says.
fn go_on(tab: BrowserTab) -> List<Text> {
  tab.click("Undo the cut")
  expect tab.count(css("dialog")) == 0
  tab.texts(css("#notices p")).map(notice => notice.replace(" Dismiss", ""))
}

fn has_undo(client: TestClient) -> Bool { client.open_tab("/boards/1").is_visible("Undo") }

test "a joiner is asked before their undo, and can cancel" with test_tabs {
  play(() => {
    Crew { tom, ann, .. } = after_the_slip()
    wait(1m)
    expect not has_undo(ann)
    tab = ask_to_undo(tom, 1)
    expect tab.has_text(css("dialog"), "It goes back on the rack")
    tab.click("Cancel")
    expect tab.is_visible("594 mm on the rack") and board_now(tom, 1).length == 594
    tab.click("Undo")
    expect go_on(tab).is_empty()
    expect tab.is_visible("2400 mm on the rack") and tab.is_visible("This board hasn't been cut.")
    expect_as_before_the_slip(tom)
    tab.visit("/jobs/{nave}")
    expect tab.texts(css(".stats dd"))[0] == "0 of 2" and tab.count(css(".saw-reminder")) == 0
  })
}

test "the 30 minutes are counted to when the joiner goes on, and not to when the page opened"
    with test_tabs {
  is_in_time = each(true, false)
  play(() => {
    Crew { foreman, tom, .. } = after_the_slip()
    deadline = tom.send(Server.history.of_board(1))[0].at.ms() + 30m.ms()
    wait(10m)
    tab = ask_to_undo(tom, 1)
    wait(Duration.from_ms(deadline - checkpoint().at) - if is_in_time { 1s } else { 0s })
    if is_in_time {
      expect go_on(tab).is_empty()
    } else {
      expect go_on(tab) == [too_late] and board_now(tom, 1).length == 594
      tab.click("Rack")
      tab.click("B1")
      expect tab.is_visible("594 mm on the rack") and not tab.is_visible("Undo")
      tab.close()
      wait(24h)
      expect go_on(ask_to_undo(foreman, 1)).is_empty()
    }

    expect_as_before_the_slip(tom)
  })
}

test "a joiner is told who has the board at the saw, and gets no way to go on" with test_tabs {
  play(() => {
    Crew { foreman, tom, ann } = after_the_slip()
    add_chapel_leg(foreman)
    _ = take_to_saw(ann, chapel, 1)
    expect go_on(ask_to_undo(tom, 1))
      == ["ann has B1 at the saw, and this would stop that cut. Ask a foreman to undo it."]
    expect board_now(tom, 1).length == 594
  })
}

test "a joiner only has Undo on the board's latest cut, while its job is open" with test_tabs {
  play(() => {
    Crew { foreman, tom, ann } = after_the_slip()
    close_job(foreman, nave)
    expect not has_undo(tom) and has_undo(foreman)
    reopen_job(foreman, nave)
    expect has_undo(tom)

    add_chapel_leg(foreman)
    cut_board(ann, chapel, 1)
    expect not has_undo(tom)
    tab = ask_to_undo(ann, 1)
    expect tab.texts(css(".made:has(button) span")) == ["1 × Leg 400"]
    expect go_on(tab).is_empty()
    expect tab.is_visible("594 mm on the rack") and not tab.is_visible("Undo") and has_undo(tom)
  })
}

test "whoever is still being asked when the other undoes the cut is told so" with test_tabs {
  first = each(0, 1)
  play(() => {
    Crew { foreman, tom, .. } = after_the_slip()
    tabs = [ask_to_undo(tom, 1), ask_to_undo(foreman, 1)]
    expect go_on(tabs[first]).is_empty()
    wait(5s)
    expect go_on(tabs[1 - first]) == ["That cut has been undone already."]
    expect_as_before_the_slip(tom)
  })
}

test "a joiner isn't promised that a released board will be reserved again" with test_tabs {
  play(() => {
    (foreman, tom) = (signed_in("admin"), joined("tom"))
    _ = list_boards(foreman, "4200", is_reserved: true)
    cut_board(tom, job_of(foreman, [seats(3600)]), 1)
    reserve(foreman, 1, false)
    tab = ask_to_undo(tom, 1)
    expect not tab.has_text(css("dialog"), "reserved")
    expect go_on(tab)[0].starts_with("B1 has been released since this cut")
  })
}

test "a joiner's undo is made once, whatever the network does" with test_tabs {
  play(() => {
    tom = after_the_slip().tom
    tab = ask_to_undo(tom, 1)
    tab.set_network(each(:lost_request(1), :lost_reply(1), :repeat(5s)))
    tab.click("Undo the cut")
    wait(45s)
    expect tab.is_visible("This board hasn't been cut.") and tab.count(css("#notices *")) == 0
    expect_as_before_the_slip(tom)
  })
}

// ## The message after a cut

fn confirm_on_a_phone(joiner: TestClient, job: Int = nave) -> BrowserTab {
  tab = joiner.open_tab("/jobs/{job}")
  tab.resize(390, 800)
  tab.click("Take B1 to the saw")
  tab.click("Confirm the cut")
  tab
}

const message = "B1 is cut. 594 mm goes back on the rack."
const link = "Not sawn? Open B1 to undo it"

test "a minute after a slip, the message still leads to Undo, from any screen" with test_tabs {
  looks_at_rack = each(true, false)
  play(() => {
    tom = before_the_slip().tom
    tab = confirm_on_a_phone(tom)
    if looks_at_rack { tab.click("Rack") }
    wait(1m)
    expect tab.is_visible(message)
    tab.click(link)
    expect tab.address() == "/boards/1"
    tab.click("Undo")
    expect go_on(tab).is_empty()
    expect_as_before_the_slip(tom)
    tab.click("Jobs")
    expect not tab.is_visible(message)
  })
}

test "the message stays away from the saw, and gives way to the next cut's" with test_tabs {
  is_dismissed = each(true, false)
  play(() => {
    Crew { foreman, tom, .. } = before_the_slip()
    add_chapel_leg(foreman)
    tab = confirm_on_a_phone(tom)
    wait(10m)
    for label in ["Jobs", "Chapel", "Take B1 to the saw"] { tab.click(label) }
    expect not tab.is_visible(message)
    tab.click("Confirm the cut")
    wait(29m)
    expect tab.is_visible("B1 is cut. 191 mm is scrap.") and not tab.is_visible(message)
    if is_dismissed { tab.click("Dismiss the message") } else { wait(1m) }
    expect tab.count(css(".cut-message")) == 0
  })
}

test "on a phone, the link and Undo are in sight, even after a long cut" with test_tabs {
  play(() => {
    foreman = signed_in("admin")
    _ = list_boards(foreman, "8x2400")
    job = job_of(foreman, [Order { ..rails(100, 180), name: long_name }], long_name)
    tab = confirm_on_a_phone(joined("tom"), job)
    for target in [link, "Undo", "Undo the cut"] {
      box = tab.bounding_box(target)
      expect box.x >= 0.0 and box.x + box.width <= 390.0
      expect box.y >= 0.0 and box.y + box.height <= 740.0  // The nav is below that.
      expect not tab.overflows_horizontally(css("html"))
      tab.click(target)
    }

    expect tab.is_visible("This board hasn't been cut.")
  })
}

test "the saw screen doesn't blame the foreman for a board that a joiner's undo has lengthened"
    with test_tabs {
  play(() => {
    Crew { foreman, tom, ann } = after_the_slip()
    add_chapel_leg(foreman)
    ticket = take_to_saw(ann, chapel, 1)
    reserve(foreman, 1)
    undo_latest(tom, 1)
    reason = "B1 is now 2400 mm of Oak 32 × 280, which isn't what this cut was planned for."
    expect ann.send(Server.sawing.confirm(ticket)) fails e and e.message == reason
    tab = ann.open_tab("/saw")
    expect tab.has_text(css(".alert"), reason) and not tab.is_visible("Confirm the cut")
  })
}
