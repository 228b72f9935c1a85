import test_tabs { BrowserTab, css }
import server/scenarios { TestClient, wait }
import ./account { joined, signed_in }
import ./boards { board_now, reserve, set_scrapped }
import ./main { play }
import ./parts { job_of, rails, seats }
import ./plans { plan_in_words }
import ./rack { list_boards }
import ./sawing { cut_board }

with scenarios

pub fn undo_latest(client: TestClient, board: Int, accepted: Text? = none) {
  latest = client.send(Server.history.of_board(board)).last()?.id else panic("it has been cut")
  client.send(Server.history.undo(board, latest, none, accepted))
}

// Opens the board's page, and leaves the question before an undo open.
pub fn ask_to_undo(client: TestClient, board: Int) -> BrowserTab {
  tab = client.open_tab("/boards/{board}")
  tab.click("Undo")
  tab
}

test "a board's screen accounts for all of its length, cut by cut" with test_tabs {
  play(() => {
    (foreman, tom) = (signed_in("admin"), joined("tom"))
    _ = list_boards(foreman, "4000")
    cut_board(tom, job_of(foreman, [seats(2000)]), 1)
    cut_board(joined("ann"), job_of(foreman, [rails(900, 2)], "All Saints"), 1)
    tab = tom.open_tab("/boards/1")
    expect tab.is_visible("191 mm of scrap")
    expect tab.texts(css(".segment b")) == ["2000", "900", "900", "191"]
    expect tab.is_visible("3800 in pieces + 9 in saw cuts + 191 left = 4000 mm")
    expect tab.texts(css(".made span")) == ["1 × Seat 2000", "2 × Rail 900"]
    expect tab.has_text(css(".made:last-child"), "All Saints · ann · Mar 1, 2027")
    expect not tab.is_visible("Undo")
    expect foreman.open_tab("/boards/1").texts(css(".made:has(button) span")) == ["2 × Rail 900"]

    tab.click("St Mary's")
    tab.click("Already cut")
    expect tab.texts(css(".made span")) == ["1 × Seat 2000"]
    expect tab.has_text(css(".made"), "B1 · tom")
  })
}

test "a job lists its latest cut first" with test_tabs {
  play(() => {
    foreman = signed_in("admin")
    _ = list_boards(foreman, "1000, 500")
    job = job_of(foreman, [rails(900), rails(400)])
    for board in [1, 2] { cut_board(foreman, job, board) }
    tab = foreman.open_tab("/jobs/{job}?tab=done")
    expect tab.texts(css(".made span")) == ["1 × Rail 400", "1 × Rail 900"]
  })
}

test "the foreman undoes a cut, and the board and the plan are as they were" with test_tabs {
  play(() => {
    (foreman, tom) = (signed_in("admin"), joined("tom"))
    _ = list_boards(foreman, "2000")
    job = job_of(foreman, [rails(900, 2)])
    (board, plan) = (board_now(tom, 1), plan_in_words(tom, job))
    cut_board(tom, job, 1)
    tab = ask_to_undo(foreman, 1)
    expect tab.has_text(css("dialog"), "It goes back on the rack")
      and not tab.screen().contains("reserved")
    tab.click("Undo the cut")
    expect tab.is_visible("This board hasn't been cut.")
    expect board_now(tom, 1) == board and plan_in_words(tom, job) == plan
  })
}

test "a foreman can undo someone else's cut, but only the latest, and only once" {
  play(() => {
    (foreman, tom) = (signed_in("admin"), joined("tom"))
    _ = list_boards(foreman, "4000")
    for order in [rails(900), rails(500)] { cut_board(tom, job_of(foreman, [order]), 1) }
    undoing = tom.send(Server.history.of_board(1)).map(cut => Server.history.undo(1, cut.id))
    expect joined("ann").send(undoing[1]) fails e and e.kind is :forbidden
    expect foreman.send(undoing[0]) fails e and e.message.contains("Undo the later cut first.")
    foreman.send(undoing[1])
    expect foreman.send(undoing[1]) fails e and e.message == "That cut has been undone already."
    expect board_now(tom, 1).length == 3097
  })
}

test "undoing a seat's cut reserves its board again, though the leftover was released"
    with test_tabs {
  play(() => {
    foreman = signed_in("admin")
    _ = list_boards(foreman, "4200", is_reserved: true)
    job = job_of(foreman, [seats(3600)])
    cut_board(joined("tom"), job, 1)
    reserve(foreman, 1, false)
    foreman.send(Server.parts.add(job, rails(3700)))
    tab = ask_to_undo(foreman, 1)
    expect tab.has_text(css("dialog"), "B1 will be reserved for seats again.")
    tab.click("Undo the cut")
    board = board_now(foreman, 1)
    expect (board.length, board.is_reserved) == (4200, true)
    expect plan_in_words(foreman, job) == ["B1: 3600+3, keep 597"]
    expect foreman.send(Server.plans.of_job(job)).shortages.map(it => it.length) == [3700]
  })
}

test "undoing a cut doesn't release a board that has been reserved since" {
  play(() => {
    foreman = signed_in("admin")
    _ = list_boards(foreman, "4200")
    cut_board(joined("tom"), job_of(foreman, [rails(900)]), 1)
    reserve(foreman, 1)
    undo_latest(foreman, 1)
    expect board_now(foreman, 1).is_reserved
  })
}

test "an undo is stopped if it would no longer do what its question said" with test_tabs {
  play(() => {
    foreman = signed_in("admin")
    _ = list_boards(foreman, "4200", is_reserved: true)
    cut_board(joined("tom"), job_of(foreman, [seats(3600)]), 1)
    tab = ask_to_undo(foreman, 1)
    reserve(foreman, 1, false)
    wait(5s)
    tab.click("Undo the cut")
    expect board_now(foreman, 1).length == 597
      and tab.screen().contains("has changed since you were asked")
    tab.click("Undo")
    expect tab.has_text(css("dialog"), "B1 will be reserved for seats again.")
    tab.click("Undo the cut")
    expect board_now(foreman, 1).length == 4200
  })
}

test "a board that the foreman has scrapped stays scrap when its cut is undone" with test_tabs {
  play(() => {
    foreman = signed_in("admin")
    _ = list_boards(foreman, "4000")
    job = job_of(foreman, [rails(900)])
    cut_board(joined("tom"), job, 1)
    set_scrapped(foreman, 1, true)
    tab = ask_to_undo(foreman, 1)
    expect tab.has_text(css("dialog"), "B1 stays scrap")
      and not tab.has_text(css("dialog"), "goes back on the rack")
    tab.click("Undo the cut")
    expect tab.is_visible("4000 mm of scrap") and plan_in_words(foreman, job).is_empty()
    tab.click("Put back on the rack")
    expect plan_in_words(foreman, job) == ["B1: 900+3, keep 3097"]
  })
}

test "a short leftover comes back with its undo, unless a foreman was the last to scrap it" {
  play(() => {
    foreman = signed_in("admin")
    _ = list_boards(foreman, "1000")
    cut_board(joined("tom"), job_of(foreman, [rails(900)]), 1)

    // The cut has scrapped 97 mm. The foreman puts that back, scraps it, and puts it back again.
    moves = each(0..=3)
    for move in 0..moves { set_scrapped(foreman, 1, move % 2 == 1) }
    undo_latest(foreman, 1)
    board = board_now(foreman, 1)
    expect (board.length, board.is_on_rack) == (1000, moves != 2)
  })
}
