import test_tabs { css }
import server/scenarios { TestClient, becomes_true, wait }
import ./account { joined, signed_in }
import ./interruptions { going_on }
import ./main { play }
import ./parts { job_of, rails }
import ./rack { list_boards, oak, type_stock }
import ./sawing { cut_board }

with scenarios

pub fn board_now(client: TestClient, number: Int) -> RackBoard {
  client.send(Server.boards.one(number)).board
}

pub fn reserve(client: TestClient, number: Int, is_reserved: Bool = true) {
  seen = Seen.of(board_now(client, number))
  _ = going_on(accepted => client.send(Server.boards.set_reserved(seen, is_reserved, accepted)))
}

pub fn set_scrapped(foreman: TestClient, number: Int, is_scrap: Bool) {
  foreman.send(Server.boards.set_on_rack(Seen.of(board_now(foreman, number)), not is_scrap))
}

test "the foreman reserves a board and releases it, while a joiner only watches" with test_tabs {
  play(() => {
    foreman = signed_in("admin")
    _ = list_boards(foreman, "4200")
    (office, bench) = (foreman.open_tab("/"), joined("tom").open_tab("/boards/1"))
    office.click("B1")
    office.click("Reserve for seats")
    expect becomes_true(5s, () => bench.is_visible("Reserved for seats"))
    expect bench.count(css("main button")) == 0
    office.click("Release")
    expect becomes_true(5s, () => not bench.is_visible("Reserved for seats"))
  })
}

test "a joiner can't release, scrap, correct or remove a board by calling the server" {
  play(() => {
    (foreman, tom) = (signed_in("admin"), joined("tom"))
    _ = list_boards(foreman, "4200", is_reserved: true)
    record = tom.send(Server.boards.one(1))
    seen = Seen.of(record.board)
    shortening = Edit.of(record.listing, Listing { stock: oak, length: 900, place: "" })
    expect reserve(tom, 1, false) fails e and e.kind is :forbidden
    expect tom.send(Server.boards.set_on_rack(seen, false)) fails e and e.kind is :forbidden
    expect tom.send(Server.boards.correct(1, shortening)) fails e and e.kind is :forbidden
    expect tom.send(Server.boards.remove(seen)) fails e and e.kind is :forbidden
    expect tom.send(Server.boards.one(1)) == record
  })
}

test "a scrapped board leaves the rack until it's put back" with test_tabs {
  play(() => {
    foreman = signed_in("admin")
    _ = list_boards(foreman, "4200, 900")
    tab = foreman.open_tab("/boards/2")
    tab.click("More")
    tab.click("Scrap it")
    tab.click("Rack")
    expect tab.texts(css(".mark")) == ["B1"]
    tab.click("Scrap and used up")
    expect tab.texts(css(".mark")) == ["B2"]
    tab.click("B2")
    tab.click("Put back on the rack")
    expect tab.is_visible("900 mm on the rack")
  })
}

test "the foreman corrects one mistake and removes another, whose number isn't used again"
    with test_tabs {
  play(() => {
    foreman = signed_in("admin")
    _ = list_boards(foreman, "420, 900")
    tab = foreman.open_tab("/boards/1")
    tab.click("More")
    tab.click("Edit")
    type_stock(tab, "elm", 200, 25)
    tab.type("Length in mm", "4200")
    tab.type("Where it's kept", "Loft")
    tab.click("Save")
    expect tab.is_visible("B1 · Elm 25 × 200") and tab.is_visible("4200 mm on the rack · Loft")

    tab.visit("/boards/2")
    tab.click("More")
    tab.click("Remove from the list")
    tab.click("Remove")
    expect tab.texts(css(".mark")) == ["B1"]
    expect list_boards(foreman, "900") == [3]
  })
}

test "if a board is cut while it's being edited, where it's kept can still be saved"
    with test_tabs {
  play(() => {
    foreman = signed_in("admin")
    _ = list_boards(foreman, "4000")
    tab = foreman.open_tab("/boards/1")
    tab.click("More")
    tab.click("Edit")
    tab.type("Where it's kept", "Loft")
    tab.type(each("Wood", "Thickness", "Width", "Length in mm"), each("410", ""))
    cut_board(joined("tom"), job_of(foreman, [rails(900)]), 1)
    wait(5s)
    expect tab.is_visible("It has been cut, so its wood, section and length can't be changed.")
    tab.click("Save")
    expect foreman.send(Server.boards.one(1)).listing
      == Listing { stock: oak, length: 4000, place: "Loft" }
  })
}

test "a board isn't scrapped from a screen that's out of date" {
  play(() => {
    foreman = signed_in("admin")
    _ = list_boards(foreman, "4200")
    seen = Seen.of(board_now(foreman, 1))
    reserve(foreman, 1)
    expect foreman.send(Server.boards.set_on_rack(seen, false)) fails e
      and e.code == "changed_elsewhere"
  })
}
