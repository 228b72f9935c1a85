import test_tabs { css, role }
import server/scenarios { TestClient }
import ./account { joined, signed_in }
import ./jobs { add_job, job_now }
import ./main { play }
import ./rack { oak, type_stock }
import ./sawing { cut_board }

with scenarios

pub fn rails(length: Length, quantity: Quantity = 1) -> Order {
  Order { name: "Rail", stock: oak, length, quantity, is_seat: false }
}

pub fn seats(length: Length, quantity: Quantity = 1) -> Order {
  Order { name: "Seat", stock: oak, length, quantity, is_seat: true }
}

pub fn pew_ends(quantity: Quantity) -> Order { Order { ..rails(900, quantity), name: "Pew end" } }

pub fn job_of(foreman: TestClient, orders: [Order], name: Title = "St Mary's") -> Int {
  job = add_job(foreman, name)
  for order in orders { foreman.send(Server.parts.add(job, order)) }
  job
}

pub fn first_part(client: TestClient, job: Int) -> ListedPart {
  copy client.send(Server.parts.of_job(job))[0]
}

test "the foreman enters pieces, and each starts with the stock of the last" with test_tabs {
  play(() => {
    foreman = signed_in("admin")
    tab = foreman.open_tab("/jobs/{add_job(foreman)}?tab=pieces")
    tab.type(role(:field, "Piece"), "Bench")
    tab.type(role(:field, "Length"), "3")
    tab.type("How many", "6")
    type_stock(tab, "oak", 32, 280)
    tab.click("It's a seat, so it may come from a reserved board")
    tab.click("Add piece")
    expect tab.is_visible("Enter a length from 20 to 15000 mm.")
    tab.type(role(:field, "Length"), "3600")
    tab.click("Add piece")

    expect tab.is_focused(role(:field, "Piece"))
    tab.type(role(:field, "Piece"), "End")
    tab.type(role(:field, "Length"), "900")
    tab.click("Add piece")
    expect tab.texts(css("tbody strong")) == ["Bench", "End"]
    expect tab.texts(css("tbody tr:has(.badge) strong")) == ["Bench"]
    expect tab.texts(css("tbody td:nth-child(2)")) == ["Oak 32 × 280", "Oak 32 × 280"]
    expect tab.texts(css("tbody td:nth-child(3)")) == ["3600 mm", "900 mm"]
    expect tab.texts(css("tbody td:nth-child(4)")) == ["6", "1"]
  })
}

test "the foreman edits one piece and removes another" with test_tabs {
  play(() => {
    foreman = signed_in("admin")
    job = job_of(foreman, [seats(3600), rails(900)])
    tab = foreman.open_tab("/jobs/{job}?tab=pieces")
    tab.click("Edit Rail")
    tab.type(role(:field, "Length"), "950")
    tab.click("Save")
    tab.click("Remove Seat")
    tab.click("Remove")
    expect foreman.send(Server.parts.of_job(job)).map(it => it.order) == [rails(950)]
  })
}

test "an edit that's refused says why at its field" with test_tabs {
  play(() => {
    foreman = signed_in("admin")
    _ = rack.list_boards(foreman, "4000")
    job = job_of(foreman, [rails(900, 2)])
    cut_board(foreman, job, 1)
    tab = foreman.open_tab("/jobs/{job}?tab=pieces")
    tab.click("Edit Rail")
    tab.type("How many", "1")
    tab.click("Save")
    expect tab.texts(css("dialog .field-error")) == ["2 have been cut already."]
  })
}

test "a joiner can't change a job's pieces, and nor can the foreman once it's closed" {
  play(() => {
    (foreman, tom) = (signed_in("admin"), joined("tom"))
    job = job_of(foreman, [rails(900)])
    (part, is_closed) = (first_part(tom, job), each(false, true))
    foreman.send(Server.jobs.set_closed(job_now(foreman, job), is_closed))

    caller = if is_closed { foreman } else { tom }
    kind: calls.CallErrorKind = if is_closed { :invalid } else { :forbidden }
    making_a_seat = Edit.of(part.order, seats(900))
    expect caller.send(Server.parts.add(job, rails(400))) fails e and e.kind == kind
    expect caller.send(Server.parts.update(part.id, making_a_seat)) fails e and e.kind == kind
    expect caller.send(Server.parts.remove(Seen.of(part))) fails e and e.kind == kind
  })
}

test "a job can't grow past its limit" {
  play(() => {
    foreman = signed_in("admin")
    job = job_of(foreman, [
      rails(900), rails(400, 499), rails(400, 500), rails(400, 500), rails(400, 500),
    ])
    part = first_part(foreman, job)
    expect foreman.send(Server.parts.add(job, rails(400))) fails e
      and e.message.contains("up to 2000")
    expect foreman.send(Server.parts.update(part.id, Edit.of(part.order, rails(900, 2)))) fails e
      and e.message.contains("up to 2000")
  })
}
