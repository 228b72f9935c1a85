import test_tabs { BrowserTab, css }
import server/scenarios { TestClient, wait }
import ./account { joined, signed_in }
import ./boards { Listing }
import ./interruptions { going_on }
import ./main { play }
import ./parts { first_part, job_of, rails, seats }
import ./people { invited }
import ./rack { list_boards }
import ./sawing { cut_board }

with scenarios

pub fn add_job(foreman: TestClient, name: Title = "St Mary's", due: Str = "") -> Int {
  foreman.send(Server.jobs.add(Details { name, due: time.Date.parse(due) }))
}

pub fn job_now(client: TestClient, number: Int) -> Seen<JobHeading> {
  Seen.of(client.send(Server.jobs.one(number)))
}

pub fn whole_job_now(client: TestClient, number: Int) -> Seen<WholeJob> {
  heading = client.send(Server.jobs.one(number))
  Seen.of(WholeJob { heading, listed: client.send(Server.parts.of_job(number)) })
}

// The foreman goes on if that would stop a cut at the saw.
pub fn close_job(foreman: TestClient, job: Int) {
  seen = job_now(foreman, job)
  _ = going_on(accepted => foreman.send(Server.jobs.set_closed(seen, true, accepted)))
}

pub fn reopen_job(foreman: TestClient, job: Int) {
  foreman.send(Server.jobs.set_closed(job_now(foreman, job), false))
}

test "the foreman enters a job, renames it, closes it and deletes it" with test_tabs {
  play(() => {
    tab = signed_in("admin").open_tab("/jobs")
    tab.click("New job")
    tab.click("Create")
    expect tab.is_visible("Enter a name of up to 80 characters.")
    tab.type("Name", "St Mary")
    tab.click("Create")
    tab.click("More")
    tab.click("Edit name and date")
    tab.type("Name", "St Mary's")
    tab.click("Save")
    expect tab.texts(css("h1")) == ["St Mary's"]

    tab.click("More")
    tab.click("Close the job")
    tab.click("Jobs")
    expect tab.is_visible("There are no open jobs.")
    tab.click("Closed jobs (1)")
    tab.click("St Mary's")
    tab.click("More")
    tab.click("Delete the job")
    tab.click("Delete")
    expect tab.address() == "/jobs" and tab.count(css("summary")) == 0
  })
}

test "deleting an empty job doesn't take the pieces that another foreman has just entered"
    with test_tabs {
  play(() => {
    (foreman, (other, _)) = (signed_in("admin"), invited("bo", :foreman))
    job = add_job(foreman)
    tab = foreman.open_tab("/jobs/{job}")
    tab.click("More")
    tab.click("Delete the job")
    other.send(Server.parts.add(job, seats(3600, 40)))
    wait(5s)
    tab.click("Delete")
    expect other.send(Server.jobs.list()).map(it => it.ordered) == [40]
  })
}

type Deletion = job | piece | board
type Change = rename_job | add_piece | edit_piece | correct_board

fn ask_to_delete(foreman: TestClient, deletion: Deletion) -> BrowserTab {
  tab = foreman.open_tab(if deletion is :board { "/boards/1" } else { "/jobs/1?tab=pieces" })
  if deletion is not :piece { tab.click("More") }
  tab.click(match deletion {
    :job => "Delete the job"
    :piece => "Remove Rail"
    :board => "Remove from the list"
  })

  tab
}

fn make_change(foreman: TestClient, change: Change) {
  (details, part) = (job_now(foreman, 1).value.details, first_part(foreman, 1))
  listing = foreman.send(Server.boards.one(1)).listing
  match change {
    :rename_job =>
      _ = foreman.send(Server.jobs.update(1, Edit.of(details, Details { ..details, name: "Nave" })))
    :add_piece => foreman.send(Server.parts.add(1, seats(3600)))
    :edit_piece => _ = foreman.send(Server.parts.update(part.id, Edit.of(part.order, rails(950))))
    :correct_board => _ =
      foreman.send(Server.boards.correct(1, Edit.of(listing, Listing { ..listing, length: 4200 })))
  }
}

// Whether the deletion would take away what the change had saved.
table would_lose(deletion: Deletion, change: Change) -> Bool {
  :job   | :rename_job or :add_piece or :edit_piece => true
  :piece | :edit_piece                              => true
  :board | :correct_board                           => true
  _      | _                                        => false
}

test "a deletion is stopped just when it would lose a change that the foreman hasn't seen"
    with test_tabs {
  set_time_limit(2m)
  (deletion, change, has_page_heard) = (each(Deletion.all), each(Change.all), each(true, false))
  play(() => {
    foreman = signed_in("admin")
    _ = (list_boards(foreman, "4000"), job_of(foreman, [rails(900)]))
    tab = ask_to_delete(foreman, deletion)
    accept = if deletion is :job { "Delete" } else { "Remove" }
    if has_page_heard {
      make_change(foreman, change)
      wait(5s)
      tab.click(accept)
    } else {
      tab.set_network(:late_request(2s))
      tab.click(accept)
      make_change(foreman, change)
      tab.set_network(:ok)
    }

    wait(10s)
    is_kept = match deletion {
      :job => not foreman.send(Server.jobs.list()).is_empty()
      :piece => foreman.send(Server.parts.of_job(1)).any(part => part.order.name == "Rail")
      :board => not foreman.send(Server.rack.boards()).is_empty()
    }

    expect is_kept == would_lose(deletion, change)
  })
}

test "jobs are listed by when they're due, and a date that has passed stands out" with test_tabs {
  play(() => {
    foreman = signed_in("admin")
    _ = add_job(foreman, "Some day")
    _ = add_job(foreman, "Today", due: "2027-03-01")
    _ = add_job(foreman, "Late", due: "2027-02-28")
    tab = joined("tom").open_tab("/jobs")
    expect tab.texts(css("li h2")) == ["Late", "Today", "Some day"]
    expect tab.texts(css("li hgroup p"))
      == ["Was due Feb 28, 2027", "Due Mar 1, 2027", "No due date"]
    expect not tab.is_visible("New job")
  })
}

test "each job's card says how far it has got, and whether the rack can finish it" with test_tabs {
  play(() => {
    foreman = signed_in("admin")
    _ = list_boards(foreman, "2000, 1000, 500, 3000")
    cut_board(foreman, job_of(foreman, [rails(450)]), 3)
    cut_board(foreman, job_of(foreman, [rails(900, 3)]), 2)
    _ = (job_of(foreman, [rails(1500, 3)]), add_job(foreman))
    tab = foreman.open_tab("/jobs")
    expect tab.texts(css(".progress"))
      == ["1 of 1 piece cut", "1 of 3 pieces cut", "0 of 3 pieces cut", "0 of 0 pieces cut"]
    expect tab.texts(css("li .badge")) == ["All cut", "Ready to cut", "No board for 2"]
  })
}

test "a joiner can't enter, rename, close or delete a job" {
  play(() => {
    (tom, job) = (joined("tom"), add_job(signed_in("admin")))
    seen = job_now(tom, job)
    renaming = Edit.of(seen.value.details, Details { name: "Mine", due: none })
    expect add_job(tom) fails e and e.kind is :forbidden
    expect tom.send(Server.jobs.update(job, renaming)) fails e and e.kind is :forbidden
    expect tom.send(Server.jobs.set_closed(seen, true)) fails e and e.kind is :forbidden
    expect tom.send(Server.jobs.remove(whole_job_now(tom, job))) fails e and e.kind is :forbidden
  })
}
