// A list that's in pages on the screen is whole on paper.
import test_tabs { BrowserTab, css }
import server/scenarios { TestClient, wait }
import ./account { signed_in }
import ./boards { set_scrapped }
import ./main { play }
import ./parts { Order, job_of, rails, seats }
import ./rack { ash, list_boards, oak }

with scenarios, test_tabs

const piece_headings: List<Text> = ["Piece", "Wood and section", "Length", "Needed", "Cut"]

const rack_headings: List<Text> = [
  "Board", "Wood", "Section", "Length", "To scale", "Kept for", "Where",
]

fn marks(tab: BrowserTab) -> List<Text> { tab.texts(css("tbody .mark")) }

test "a job's pieces are all printed under their headings, and the screen stays on its page" {
  play(() => {
    foreman = signed_in("admin")
    job = job_of(foreman, [seats(3600, 3)] + List.filled_by(129, i => rails(500 + i)))
    tab = foreman.open_tab("/jobs/{job}?tab=pieces")
    tab.click("Next page")
    second_page = tab.screen()
    expect second_page.contains("26–50 of 130")

    tab.set_printing(true)
    expect tab.texts(css("thead th")) == piece_headings
    rows = tab.texts(css("tbody tr"))
    expect rows[0] == "Seat Seat Oak 32 × 280 3600 mm 3 0"
    expect rows[1..] == List.filled_by(129, i => "Rail Oak 32 × 280 {500 + i} mm 1 0")
    expect not tab.screen().contains("26–50") and not tab.is_visible(css("form, select, button"))

    tab.set_printing(false)
    expect tab.screen() == second_page
  })
}

test "the rack prints every board that its filter lets through" {
  play(() => {
    foreman = signed_in("admin")
    _ = (list_boards(foreman, "5x2400", ash), list_boards(foreman, "60x2400"))
    tab = foreman.open_tab("/")
    tab.set_printing(true)
    expect tab.texts(css("thead th")) == rack_headings
    expect marks(tab) == List.filled_by(65, i => "B{i + 1}")
    tab.set_printing(false)

    tab.click(css("button:not(th *)", text: "Wood"))
    tab.click(css("label", showing: "Oak"))
    tab.set_printing(true)
    expect marks(tab) == List.filled_by(60, i => "B{i + 6}")
    expect not tab.is_visible(css("input, select, button"))
  })
}

table PagedList | address: Str {
  pieces        | "/jobs/1?tab=pieces"
  rack          | "/"
  scrap         | "/scrap"
}

type RowCount = Int where 24 <= it <= 52

// A third of the rows are ash, and their lengths are all different and in no order.
fn fill(foreman: TestClient, list: PagedList, count: RowCount) {
  job = job_of(foreman, [])
  for i in 0..count {
    (stock, length) = (if i % 3 == 0 { ash } else { oak }, 1000 + i * 37 % 101)
    if list is :pieces {
      foreman.send(Server.parts.add(job, Order { ..rails(length), stock }))
      continue
    }

    number = list_boards(foreman, "{length}", stock)[0]
    if list is :scrap { set_scrapped(foreman, number, true) }
  }
}

test "any list prints what the screen has on all of its pages" (
  list: PagedList,
  count: RowCount,
  is_searched: Bool,
  is_sorted: Bool,
  is_on_phone: Bool,
) {
  set_time_limit(2m)
  play(() => {
    foreman = signed_in("admin")
    fill(foreman, list, count)
    tab = foreman.open_tab(list.address)
    if is_searched and list is not :pieces { tab.type(css("[type=search]"), "oak") }
    if is_sorted { tab.click(css("th button", showing: "Length")) }
    wait(1s)
    var rows = tab.texts(css("tbody tr"))
    while tab.is_visible("Next page") and tab.is_enabled("Next page") {
      tab.click("Next page")
      rows.append(tab.texts(css("tbody tr")))
    }

    if is_on_phone { tab.resize(390, 800) }
    tab.set_printing(true)
    expect tab.texts(css("tbody tr")) == rows
    expect tab.texts(css("thead th"))
      == if list is :pieces { piece_headings } else { rack_headings }
  })
}
