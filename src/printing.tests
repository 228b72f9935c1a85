// A list that's in pages on the screen is whole on paper.
import test_tabs { BrowserTab, css }
import server/scenarios
import ./account { signed_in }
import ./main { play }
import ./parts { job_of, rails, seats }
import ./rack { ash, list_boards }

with scenarios, test_tabs

const rack_headings: List<Text> = [
  "Board", "Wood", "Section", "Length", "To scale", "Kept for", "Where",
]

fn marks(tab: BrowserTab) -> List<Text> { tab.texts(css("tbody .mark")) }

test "a job's pieces are all printed under their headings, and the screen stays on its page" {
  play(() => {
    foreman = signed_in("admin")
    job = job_of(foreman, [seats(3600, 3)] + List.filled_by(129, i => rails(500 + i)))
    tab = foreman.open_tab("/jobs/{job}?tab=pieces")
    tab.click("Next page")
    second_page = tab.screen()
    expect second_page.contains("26–50 of 130")

    tab.set_printing(true)
    expect tab.texts(css("thead th")) == ["Piece", "Wood and section", "Length", "Needed", "Cut"]
    rows = tab.texts(css("tbody tr"))
    expect rows[0] == "Seat Seat Oak 32 × 280 3600 mm 3 0"
    expect rows[1..] == List.filled_by(129, i => "Rail Oak 32 × 280 {500 + i} mm 1 0")
    expect not tab.screen().contains("26–50") and not tab.is_visible(css("form, select, button"))

    tab.set_printing(false)
    expect tab.screen() == second_page
  })
}

test "the rack prints every board that its filter lets through" {
  play(() => {
    foreman = signed_in("admin")
    _ = (list_boards(foreman, "5x2400", ash), list_boards(foreman, "60x2400"))
    tab = foreman.open_tab("/")
    tab.set_printing(true)
    expect tab.texts(css("thead th")) == rack_headings
    expect marks(tab) == List.filled_by(65, i => "B{i + 1}")
    tab.set_printing(false)

    tab.click(css("button:not(th *)", text: "Wood"))
    tab.click(css("label", showing: "Oak"))
    tab.set_printing(true)
    expect marks(tab) == List.filled_by(60, i => "B{i + 6}")
    expect not tab.is_visible(css("input, select, button"))
  })
}
