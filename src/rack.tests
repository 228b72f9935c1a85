import test_tabs { BrowserTab, css }
import server/scenarios { TestClient, anonymous, kill, start }
import ./account { joined, signed_in }
import ./main { play }
import ./parts { job_of, seats }
import ./sawing { cut_board }

with scenarios

pub const oak = Stock { wood: "Oak", thickness: 32, width: 280 }

pub fn list_boards(
  foreman: TestClient,
  lengths: Str,
  stock: Stock = oak,
  is_reserved: Bool = false,
) -> List<Int> {
  foreman.send(Server.rack.add(Delivery { stock, lengths, place: "", is_reserved }))
}

pub const ash = Stock { wood: "Ash", thickness: 45, width: 90 }

pub fn type_stock(tab: BrowserTab, wood: Str, thickness: Int, width: Int) {
  tab.type("Wood", wood)
  tab.type("Thickness", "{thickness}")
  tab.type("Width", "{width}")
}

test "the foreman lists a delivery, and is told what to chalk on it" with test_tabs {
  play(() => {
    tab = signed_in("admin").open_tab("/")
    expect tab.has_text(css(".empty"), "The rack is empty.")
    tab.click("List boards")
    type_stock(tab, "oak ", 280, 32)
    tab.type("Lengths", "4,200")
    tab.click("Put on the rack")
    expect tab.has_text(css(".field-error"), "“4,200” isn't a length from 20 to 15000 mm.")

    tab.type("Lengths", "4200, 2x900")
    tab.type("Where they're kept", "Bay 2")
    expect tab.is_visible("3 boards, 6.0 m in all.")
    tab.click("Put on the rack")
    expect tab.is_visible("Listed. Chalk them B1 to B3, in the order you typed.")
    expect tab.texts(css("tbody tr:first-child td"))
      == ["B1", "Oak", "32 × 280", "4200 mm", "", "", "Bay 2"]
  })
}

test "picking a stock that's on the rack fills in its section" with test_tabs {
  play(() => {
    foreman = signed_in("admin")
    _ = (list_boards(foreman, "2x900"), list_boards(foreman, "900", ash))
    tab = foreman.open_tab("/")
    tab.click("List boards")
    tab.type("Wood", "a")
    expect tab.texts(css("[role=option]")) == ["Ash 45 × 90", "Oak 32 × 280"]
    tab.click("Oak 32 × 280")
    expect (tab.value("Wood"), tab.value("Thickness"), tab.value("Width")) == ("Oak", "32", "280")
  })
}

test "a joiner sees the boards by stock and length, to scale, with their totals" with test_tabs {
  play(() => {
    foreman = signed_in("admin")
    _ = list_boards(foreman, "1000, 2000")
    _ = list_boards(foreman, "4000", is_reserved: true)
    _ = list_boards(foreman, "1500", ash)
    tab = joined("tom").open_tab("/")
    expect tab.texts(css(".mark")) == ["B4", "B3", "B2", "B1"]
    expect tab.texts(css(".stats dd")) == ["4", "8.5 m", "1", "4000 mm"]
    expect tab.texts(css("tr:has(.painted):has(.reserved) .mark")) == ["B3"]
    expect (tab.attribute(css("tbody tr:first-child .plank"), "style") else "").contains("37.5%")
    expect not tab.is_visible("List boards")

    tab.type("At least this long", "2000")
    expect tab.texts(css(".mark")) == ["B3", "B2"]
  })
}

test "a seat's leftover stays reserved, and the foreman is reminded if it's too short for another"
    with test_tabs {
  play(() => {
    (foreman, tom) = (signed_in("admin"), joined("tom"))
    _ = list_boards(foreman, "2500, 4003, 900", is_reserved: true)
    for board in [1, 2] { cut_board(tom, job_of(foreman, [seats(2000)]), board) }
    expect tom.send(Server.rack.boards()).all(board => board.is_reserved)
    expect tom.open_tab("/").count(css(".idle-reserves")) == 0

    tab = foreman.open_tab("/")
    expect tab.texts(css(".idle-reserves p")) == ["B1, 497 mm of Oak 32 × 280"]
    tab.click("Release B1")
    expect tom.send(Server.rack.boards()).map(board => board.is_reserved) == [false, true, true]
  })
}

test "a delivery is listed once, even if it's sent again after the server is killed" {
  play(() => {
    foreman = signed_in("admin")
    same_call = foreman.with_header("idempotency-key", "k1")
    _ = list_boards(same_call, "4200")
    kill()
    start([])
    expect list_boards(same_call, "4200") == [1]
    expect foreman.send(Server.rack.boards()).size == 1
  })
}

test "a joiner can't list a board, and a stranger can't see the rack" {
  play(() => {
    expect list_boards(joined("tom"), "4200") fails e and e.kind is :forbidden
    expect anonymous().send(Server.rack.boards()) fails e and e.kind is :signed_out
  })
}
