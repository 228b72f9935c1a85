// The worked example in README.md, and the surprises that it warns of.
import test_tabs { BrowserTab, css, role }
import server/scenarios
import ./account { joined, signed_in }
import ./buying { offers }
import ./helpers { leg }
import ./history { ask_to_undo }
import ./main { play }
import ./parts { Order, job_of, pew_ends, rails, seats }
import ./people { invited }
import ./plans { NamedJob, plan_in_words }
import ./rack { list_boards, type_stock }
import ./sawing { cut_board, take_to_saw }
import ./turns { lacking, waits_in }

with scenarios

fn list_by_form(tab: BrowserTab, lengths: Str, is_reserved: Bool) {
  tab.click("List boards")
  type_stock(tab, "Oak", 32, 280)
  tab.type("Lengths", lengths)
  if is_reserved { tab.click("Reserve them for seats") }
  tab.click("Put on the rack")
}

fn type_piece(tab: BrowserTab, name: Str, length: Int, quantity: Int) {
  tab.type(role(:field, "Piece"), name)
  tab.type(role(:field, "Length"), "{length}")
  tab.type("How many", "{quantity}")
}

test "a first job goes just as README.md shows" with test_tabs {
  play(() => {
    tab = signed_in("admin").open_tab("/")
    list_by_form(tab, "4200", is_reserved: true)
    expect tab.is_visible("Listed. Chalk it B1.")
    list_by_form(tab, "2400, 1000", is_reserved: false)
    expect tab.is_visible("Listed. Chalk them B2 to B3, in the order you typed.")

    for label in ["Jobs", "New job"] { tab.click(label) }
    tab.type("Name", "Nave")
    for label in ["Create", "Pieces"] { tab.click(label) }
    type_piece(tab, "Seat", 3600, 1)
    type_stock(tab, "Oak", 32, 280)
    for label in ["It's a seat, so it may come from a reserved board", "Add piece"] {
      tab.click(label)
    }

    type_piece(tab, "Pew end", 900, 3)
    for label in ["Add piece", "Cutting plan"] { tab.click(label) }
    expect tab.texts(css(".cut h2")) == ["B1", "B3", "B2"]
    expect tab.texts(css(".yield")) == [
      "1 × Seat 3600. 597 mm goes back on the rack.",
      "1 × Pew end 900. 97 mm is scrap.",
      "2 × Pew end 900. 594 mm goes back on the rack.",
    ]

    for mark in ["B1", "B3", "B2"] {
      tab.click("Take {mark} to the saw")
      expect tab.address() == "/saw" and tab.count(css("dialog")) == 0
      tab.click("Confirm the cut")
    }

    expect tab.texts(css(".stats dd"))[0] == "4 of 4"
    tab.click("Rack")
    expect tab.texts(css("tbody td:is(:nth-child(1), :nth-child(4), :nth-child(6))"))
      == ["B1", "597 mm", "Seats", "B2", "594 mm", ""]
    expect tab.texts(css(".idle-reserves p")) == ["B1, 597 mm of Oak 32 × 280"]
    expect tab.is_visible("Release B1")
  })
}

test "someone who has left keeps their board at the saw, until a foreman puts it back"
    with test_tabs {
  play(() => {
    (foreman, (tom, tom_id)) = (signed_in("admin"), invited("Tom"))
    _ = list_boards(foreman, "2400")
    first = job_of(foreman, [pew_ends(2)], "Nave")
    second = job_of(foreman, [leg], "Chapel")
    _ = take_to_saw(tom, first, 1)
    foreman.send(Server.people.set_disabled(tom_id, true))
    expect waits_in(foreman, second) == [some(:for_joiner("Tom"))]

    tab = foreman.open_tab("/jobs/{first}")
    for label in ["Put B1 back", "Put it back"] { tab.click(label) }
    expect waits_in(foreman, second) == [some(:for_job(NamedJob { number: first, name: "Nave" }))]
    expect plan_in_words(foreman, second) == ["B1: 400+3, scrap 191"]
  })
}

test "a special order is needless if an ordinary board would free a long one" {
  play(() => {
    foreman = signed_in("admin")
    _ = list_boards(foreman, "6000")
    _ = (job_of(foreman, [rails(900)], "Nave"), job_of(foreman, [seats(5500)], "Chapel"))
    expect foreman.send(Server.buying.list())[0].parts.map(it => (it.length, it.is_special_order))
      == [(5500, true)]
    expect offers(foreman) == [""]
    _ = list_boards(foreman, "2400")
    expect offers(foreman).is_empty()
  })
}

test "the least timber of one length can be nearly twice a mixed order" {
  play(() => {
    foreman = signed_in("admin")
    _ = job_of(foreman, [seats(4500), Order { ..rails(2400, 20), name: "Back" }], "Nave")
    expect offers(foreman) == ["21x4800*"]
    _ = list_boards(foreman, "4800")
    expect offers(foreman) == ["20x2400* 20x3000 20x3600 20x4200 20x4800"]
  })
}

test "an undo can leave a piece without a board, and doesn't ask about that" with test_tabs {
  play(() => {
    (foreman, tom) = (signed_in("admin"), joined("tom"))
    _ = list_boards(foreman, "2400, 3600")
    _ = job_of(foreman, [rails(900)], "Nave")
    cut_board(tom, job_of(foreman, [Order { ..rails(2100, 2), name: "Back" }], "Chapel"), 2)
    expect offers(tom).is_empty()

    tab = ask_to_undo(tom, 2)
    expect tab.texts(css("dialog p")) == [
      "Do this only if the board wasn't really sawn. It goes back on the rack, and the pieces go back in the job's plan.",
    ]
    tab.click("Undo the cut")
    expect tab.count(css("dialog")) == 0 and tab.is_visible("This board hasn't been cut.")
    expect lacking(tom) == [("Nave", 0), ("Chapel", 1)]
    expect offers(tom)[0].starts_with("1x2400* ")
  })
}
