import calls { CallError, Edit, Seen }
import tasks
import test_tabs { BrowserTab, css, role }
import server/scenarios { TestClient, wait }
import ../share/timber { Length }
import ./account { joined, signed_in }
import ./boards { board_now }
import ./jobs { job_now, whole_job_now }
import ./main { play }
import ./parts { first_part, job_of, rails, seats }
import ./rack { list_boards }
import ./sawing { cut_board, take_to_saw }
import ./state { Quantity }
import ./plans

with scenarios

// Sends a change as a foreman who goes on when they're warned. Returns the warning, if any.
pub fn going_on(send: fn(Text?) fails CallError) -> Text? {
  send(none) catch e {
    if e.code != cuts.at_saw_code { fail e }
    send(e.message)
    return e.message
  }

  none
}

pub fn set_rails(foreman: TestClient, job: Int, length: Length, quantity: Quantity) -> Text? {
  part = first_part(foreman, job)
  change = Edit.of(part.order, rails(length, quantity))
  going_on(accepted => {
    _ = foreman.send(Server.parts.update(part.id, change, accepted))
  })
}

test "the warning names everyone whose cut would be refused, and nobody else" {
  play(() => {
    foreman = signed_in("admin")
    _ = list_boards(foreman, "3x1000, 500")
    job = job_of(foreman, [rails(900, 3), rails(400)])
    for i, name in ["tom", "ann", "bo", "cy"] { _ = take_to_saw(joined(name), job, i + 1) }
    boards.reserve(foreman, 3)
    expect set_rails(foreman, job, 950, 3)
      == "tom has B1 at the saw, and won't be able to confirm that cut. ann has B2 at the saw, and won't be able to confirm that cut."
  })
}

test "lowering a count asks only if the job would no longer need all that are at the saw" {
  play(() => {
    foreman = signed_in("admin")
    _ = list_boards(foreman, "2x1000")
    job = job_of(foreman, [rails(900, 3)])
    _ = (take_to_saw(joined("tom"), job, 1), take_to_saw(joined("ann"), job, 2))
    expect set_rails(foreman, job, 900, 2) is none
    warning = set_rails(foreman, job, 900, 1) else ""
    expect warning.contains("tom has B1 at the saw, and may not")
      and warning.contains("ann has B2 at the saw, and may not")
  })
}

test "if a job is closed just as its board is taken, either the taking or the closing is stopped" {
  play(() => {
    (foreman, tom) = (signed_in("admin"), joined("tom"))
    _ = list_boards(foreman, "4000")
    job = job_of(foreman, [rails(900)])
    taking = Server.sawing.take_board(Seen.of(sawing.shown_cut(tom, job, 1)))
    closing = Server.jobs.set_closed(job_now(foreman, job), true)
    replies = simulate(only: [], () => {
      tasks.map_index(2, i => if i == 0 {
        tom.post_call(taking)
      } else {
        foreman.post_call(closing)
      })
    })

    expect replies.count(reply => reply.status() < 300) == 1
    expect tom.send(Server.sawing.mine())?.objection is none
  })
}

// ## Through the page

type Change =
  | close_job
  | delete_job
  | remove_rail
  | lengthen_rail
  | reserve_board
  | scrap_board
  | remove_board
  | correct_board

fn click_all(tab: BrowserTab, labels: [Str]) {
  for label in labels { tab.click(label) }
}

fn begin(foreman: TestClient, change: Change) -> BrowserTab {
  is_to_job = change is :close_job | :delete_job | :remove_rail | :lengthen_rail
  tab = foreman.open_tab(if is_to_job { "/jobs/1?tab=pieces" } else { "/boards/1" })
  match change {
    :close_job => click_all(tab, ["More", "Close the job"])
    :delete_job => click_all(tab, ["More", "Delete the job", "Delete"])
    :remove_rail => click_all(tab, ["Remove Rail", "Remove"])
    :lengthen_rail => {
      tab.click("Edit Rail")
      tab.type(role(:field, "Length"), "950")
      tab.click("Save")
    }
    :reserve_board => tab.click("Reserve for seats")
    :scrap_board => click_all(tab, ["More", "Scrap it"])
    :remove_board => click_all(tab, ["More", "Remove from the list", "Remove"])
    :correct_board => {
      click_all(tab, ["More", "Edit"])
      tab.type("Length in mm", "3900")
      tab.click("Save")
    }
  }

  tab
}

fn warning_on(tab: BrowserTab) -> Text { tab.texts(css("dialog")).join(" ") }

test "the foreman is told who is at the saw before a change that stops them, and can cancel"
    with test_tabs {
  set_time_limit(2m)
  (change, goes_on) = (each(Change.all), each(true, false))
  play(() => {
    (foreman, tom) = (signed_in("admin"), joined("tom"))
    _ = list_boards(foreman, "4000")
    ticket = take_to_saw(tom, job_of(foreman, [rails(900)]), 1)
    (job, board) = (whole_job_now(foreman, 1).value, board_now(foreman, 1))
    tab = begin(foreman, change)
    expect warning_on(tab).contains("tom has B1 at the saw, and won't be able to confirm that cut.")
    if goes_on {
      tab.click("Go on anyway")
      wait(2s)
      expect tab.count(css("dialog, #notices *")) == 0
      expect tom.send(Server.sawing.confirm(ticket)) fails e and e.kind is :invalid
    } else {
      tab.click("Cancel")
      expect not warning_on(tab).contains("at the saw")
        and tab.address() != "/"
        and tab.address() != "/jobs"
      expect (whole_job_now(foreman, 1).value, board_now(foreman, 1)) == (job, board)
      tom.send(Server.sawing.confirm(ticket))
    }
  })
}

test "renaming a job, or changing where a board is kept, asks nothing" with test_tabs {
  play(() => {
    (foreman, tom) = (signed_in("admin"), joined("tom"))
    _ = list_boards(foreman, "4000")
    ticket = take_to_saw(tom, job_of(foreman, [rails(900)]), 1)
    tab = foreman.open_tab("/jobs/1")
    click_all(tab, ["More", "Edit name and date"])
    tab.type("Name", "Nave")
    tab.click("Save")
    expect tab.texts(css("h1")) == ["Nave"]
    tab.visit("/boards/1")
    click_all(tab, ["More", "Edit"])
    tab.type("Where it's kept", "Loft")
    tab.click("Save")
    expect tab.is_visible("4000 mm on the rack · Loft") and tab.count(css("dialog")) == 0
    tom.send(Server.sawing.confirm(ticket))
  })
}

test "an edit that's typed back to what's harmless is saved with no warning left" with test_tabs {
  play(() => {
    (foreman, tom) = (signed_in("admin"), joined("tom"))
    _ = list_boards(foreman, "4000")
    ticket = take_to_saw(tom, job_of(foreman, [rails(900)]), 1)
    tab = begin(foreman, :correct_board)
    tab.type("Length in mm", "4000")
    expect not warning_on(tab).contains("at the saw")
    tab.click("Save")
    tom.send(Server.sawing.confirm(ticket))
  })
}

test "an undo names whoever has the leftover at the saw" with test_tabs {
  play(() => {
    foreman = signed_in("admin")
    _ = list_boards(foreman, "4000")
    cut_board(foreman, job_of(foreman, [seats(2000)]), 1)
    _ = take_to_saw(joined("tom"), job_of(foreman, [rails(900)]), 1)
    tab = foreman.open_tab("/boards/1")
    click_all(tab, ["Undo", "Undo the cut"])
    expect warning_on(tab).contains("tom has B1 at the saw")
      and board_now(foreman, 1).length == 1997
    tab.click("Go on anyway")
    expect board_now(foreman, 1).length == 4000
  })
}

test "going on doesn't cover a joiner who went to the saw while the foreman was being asked"
    with test_tabs {
  play(() => {
    foreman = signed_in("admin")
    _ = list_boards(foreman, "2x1000")
    job = job_of(foreman, [rails(900, 2)])
    _ = take_to_saw(joined("tom"), job, 1)
    tab = begin(foreman, each(:close_job, :lengthen_rail))
    _ = take_to_saw(joined("ann"), job, 2)
    tab.click("Go on anyway")
    expect warning_on(tab).contains("ann has B2 at the saw")
    expect foreman.send(Server.plans.of_job(job)).at_saw.size == 2
    tab.click("Go on anyway")
    expect foreman.send(Server.plans.of_job(job)).at_saw.is_empty()
  })
}

test "going on is stopped if the joiner has confirmed meanwhile, since the board is then another"
    with test_tabs {
  play(() => {
    (foreman, tom) = (signed_in("admin"), joined("tom"))
    _ = list_boards(foreman, "4000")
    ticket = take_to_saw(tom, job_of(foreman, [rails(900)]), 1)
    tab = begin(foreman, each(:scrap_board, :correct_board))
    tom.send(Server.sawing.confirm(ticket))
    wait(5s)
    tab.click("Go on anyway")
    board = board_now(foreman, 1)
    expect (board.length, board.is_on_rack) == (3097, true)
  })
}

test "a double click on Delete doesn't also accept the warning" with test_tabs {
  play(() => {
    foreman = signed_in("admin")
    _ = list_boards(foreman, "4000")
    _ = take_to_saw(joined("tom"), job_of(foreman, [rails(900)]), 1)
    tab = foreman.open_tab("/jobs/1")
    click_all(tab, ["More", "Delete the job"])
    tab.double_click("Delete")
    expect warning_on(tab).contains("tom has B1 at the saw")
  })
}
