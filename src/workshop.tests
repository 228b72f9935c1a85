import test_tabs { css }
import server/scenarios { TestClient, kill, start }
import ./account { joined, signed_in }
import ./main { play }

with scenarios

pub fn sell(foreman: TestClient, lengths: Str) {
  was = foreman.send(Server.workshop.sold())
  _ = foreman.send(Server.workshop.set_sold(Edit.of(was, Sold { lengths })))
}

const at_first = Sold { lengths: "2400, 3000, 3600, 4200, 4800" }

test "the lengths sold are one to ten different ones, each within a board's limits" {
  play(() => {
    foreman = signed_in("admin")
    ten = "20, 30, 40, 50, 60, 70, 80, 90, 100, 15000"
    for lengths in ["", "{ten}, 110", "4800, 3000, 4800", "2x4800", "19", "15001", "4,800"] {
      expect sell(foreman, lengths) fails e and e.message.starts_with("Enter one to ten different")
    }

    expect foreman.send(Server.workshop.sold()) == at_first
    for lengths in ["4800", copy ten] {
      sell(foreman, lengths)
      expect foreman.send(Server.workshop.sold()).lengths == lengths
    }
  })
}

test "a joiner can't set the lengths sold, and a foreman can't overwrite lengths they haven't seen" {
  play(() => {
    foreman = signed_in("admin")
    setting = Server.workshop.set_sold(Edit.of(at_first, Sold { lengths: "5100" }))
    expect joined("tom").send(setting) fails e and e.kind is :forbidden
    sell(foreman, "3300")
    expect foreman.send(setting) fails e and e.kind is :invalid
    expect foreman.send(Server.workshop.sold()).lengths == "3300"
  })
}

test "the foreman sets the lengths sold on the settings screen" with test_tabs {
  play(() => {
    foreman = signed_in("admin")
    tab = foreman.open_tab("/settings")
    expect tab.value("Lengths sold, in mm") == at_first.lengths
    tab.type("Lengths sold, in mm", "4800, 4800")
    tab.click("Save the lengths")
    expect tab.has_text(css(".field-error"), "Enter one to ten different lengths")
    tab.type("Lengths sold, in mm", "5100 4800")
    tab.click("Save the lengths")
    expect tab.value("Lengths sold, in mm") == "4800, 5100"
    kill()
    start([])
    expect foreman.send(Server.workshop.sold()).lengths == "4800, 5100"
  })
}
