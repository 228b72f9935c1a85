// Gives every piece, job, wood, place and person a name that reads from right to left, and checks
// that no screen or message lets one reorder the text around it.
import calls { Edit }
import test_tabs { BrowserTab, css }
import server/scenarios { TestClient, wait }
import ../share/names { isolated }
import ../share/timber { Stock }
import ./account { joined, signed_in }
import ./history
import ./jobs { close_job }
import ./main { play }
import ./parts { Order, job_of }
import ./rack { Delivery, oak }
import ./sawing { cut_board, take_to_saw }
import ./tickets { Meddling, meddle }

with scenarios

// By Unicode's rules (UAX #9), text can't reorder what's outside the isolate that it's in. So this
// wants each isolate ended within its paragraph, and all that can change direction to be in one.
pub fn keeps_order(text: Str) -> Bool {
  var depth = 0
  for letter in text.chars {
    match Int(letter) {
      0x2066..=0x2068 => depth += 1
      0x2069 => depth = max(0, depth - 1)
      0x0a | 0x0d | 0x1c..=0x1e | 0x85 | 0x2029 => if depth > 0 { return false }
      0x590..=0x6ff | 0x200f | 0x202a..=0x202e | 0xfb1d..=0xfdff | 0x1e900..=0x1e95f => if depth
          == 0 {
        return false
      }
      else => {}
    }
  }

  depth == 0
}

const hebrew = "רגל"

// The second tries to end any isolate that it's put in, and leaves one of its own open.
fn each_name() -> Text { each(hebrew, "\u{2069}{hebrew}\u{2067}") }

fn expect_order_kept(texts: [Text]) {
  expect texts.any(text => text.contains(hebrew))
  expect texts.filter(text => not keeps_order(text)) == []
}

fn check(tab: BrowserTab, selector: Str = "main") { expect_order_kept(tab.texts(css(selector))) }

fn renamed(take client: TestClient, name: Str) -> TestClient {
  _ = client.send(Server.account.rename(Edit.of(client.send(Server.account.me()).name, name)))
  client
}

data Crew { name: Text, foreman: TestClient, ann: TestClient }

fn Crew.new(name: Text) -> Crew {
  Crew { name, foreman: renamed(signed_in("admin"), name), ann: renamed(joined("ann"), "{name} 2") }
}

fn Crew.list(self, lengths: Str, is_reserved: Bool = false) {
  stock = Stock { ..oak, wood: @name }
  _ = @foreman.send(Server.rack.add(Delivery { stock, lengths, place: @name, is_reserved }))
}

fn Crew.order(self, length: Int, quantity: Int = 1, is_seat: Bool = false) -> Order {
  Order { name: @name, stock: Stock { ..oak, wood: @name }, length, quantity, is_seat }
}

fn Crew.add_job(self, orders: [Order]) -> Int { job_of(@foreman, orders, @name) }

test "no name reorders a screen or its printout" with test_tabs {
  set_time_limit(2m)
  play(() => {
    crew = Crew(each_name())
    crew.list("4000", is_reserved: true)
    job = crew.add_job([crew.order(3600, is_seat: true), crew.order(900, 2), crew.order(4500)])
    cut_board(crew.ann, job, 1)
    crew.list("1000, 1500, 1500")
    cut_board(crew.ann, job, 2)
    _ = take_to_saw(crew.ann, job, 3)
    other_section = Order { ..crew.order(500), stock: Stock { ..oak, wood: crew.name, width: 90 } }
    _ = crew.add_job([crew.order(1000), crew.order(550), other_section])
    _ = crew.add_job([crew.order(1400), crew.order(450)])
    close_job(crew.foreman, crew.add_job([]))
    check(crew.ann.open_tab("/saw"))

    tab = crew.foreman.open_tab("/")
    for address in [
      "/", "/scrap", "/boards/1", "/jobs", "/jobs/1", "/jobs/1?tab=pieces", "/jobs/1?tab=done",
      "/jobs/2", "/jobs/3", "/buy",
    ] {
      tab.visit(address)
      check(tab)
      expect keeps_order(tab.title())
      tab.set_printing(true)
      check(tab)
      tab.set_printing(false)
    }

    tab.visit("/boards/1")
    expect_order_kept([tab.attribute(css(".piece"), "data-tip") else ""])
    tab.visit("/jobs")
    tab.click("Closed jobs (1)")
    check(tab, "details")
    tab.visit("/people")
    check(tab, "main li > div, header .wide-only")
    tab.visit("/")
    tab.click(css("button:not(th *)", text: "Wood"))
    check(tab, "label")
  })
}

test "no name reorders a question, or the woods that a form offers" with test_tabs {
  play(() => {
    crew = Crew(each_name())
    crew.list("3600, 2700")
    first = crew.add_job([crew.order(1500), crew.order(1200)])
    _ = crew.add_job([crew.order(1800), crew.order(900)])
    tab = crew.foreman.open_tab("/jobs/{first}")
    tab.click("Take B1 to the saw")
    check(tab, "dialog")
    tab.click("Cancel")

    _ = take_to_saw(crew.ann, first, 2)
    wait(5s)
    presses: List<List<Text>> = [
      ["Put B2 back"],
      ["More", "Close the job"],
      ["More", "Delete the job"],
      ["Pieces", css("tr:first-child [aria-label^=Remove]")],
    ]

    for targets in presses {
      for target in targets { tab.click(target) }
      check(tab, "dialog")
      tab.click("Cancel")
    }

    tab.type("Wood", hebrew)
    check(tab, "[role=option]")
  })
}

test "no name reorders the warnings at the saw" with test_tabs {
  play(() => {
    crew = Crew(each_name())
    crew.list("4000")
    job = crew.add_job([crew.order(900, 2)])
    _ = take_to_saw(crew.ann, job, 1)
    _ = meddle(crew.foreman, job, :lower_count)
    _ = take_to_saw(crew.foreman, job, 1)
    part = parts.first_part(crew.foreman, job)
    _ = crew.foreman.send(Server.parts.update(part.id, Edit.of(part.order, crew.order(900, 2))))
    tab = crew.ann.open_tab("/saw")
    expect tab.count(css(".alert")) == 2
    check(tab, ".alert")
  })
}

test "no name reorders what a form says of someone else's edit" with test_tabs {
  play(() => {
    foreman = signed_in("admin")
    job = job_of(foreman, [])
    tab = foreman.open_tab("/jobs/{job}")
    for target in ["More", "Edit name and date"] { tab.click(target) }
    tab.type("Name", "Nave")
    was = jobs.job_now(foreman, job).value.details
    _ = foreman.send(Server.jobs.update(job, Edit.of(was, jobs.Details {
      ..was,
      name: "\u{202e}{hebrew}",
    })))

    wait(5s)
    tab.click("Save")
    check(tab, "dialog")
  })
}

fn refusal(send: fn() fails calls.CallError) -> Text {
  send() catch e { return e.message }
  panic("it wasn't refused")
}

test "no name reorders the reason why a foreman's change stops a cut" {
  play(() => {
    crew = Crew(each_name())
    crew.list("4000")
    job = crew.add_job([crew.order(900, 2)])
    ticket = take_to_saw(crew.ann, job, 1)
    warning = meddle(crew.foreman, job, each(Meddling.all)) else ""
    expect_order_kept([warning, refusal(() => crew.ann.send(Server.sawing.confirm(ticket)))])
  })
}

test "no name reorders any other refusal" {
  play(() => {
    crew = Crew(each_name())
    crew.list("4000")
    job = crew.add_job([crew.order(900)])
    taking = Server.sawing.take_board(calls.Seen.of(sawing.shown_cut(crew.ann, job, 1)))
    cut_board(crew.ann, job, 1)
    close_job(crew.foreman, job)
    undoing = Server.history.undo(1, crew.ann.send(Server.history.of_board(1))[0].id)
    expect_order_kept([refusal(() => { _ = crew.foreman.send(taking) })])
    expect_order_kept([refusal(() => crew.ann.send(undoing))])
    expect_order_kept([refusal(() => crew.foreman.send(Server.parts.add(job, crew.order(500))))])
  })
}

// Letters and digits of both directions, brackets, each direction control and each kind of break.
const awkward = "a1 (.)\u{5d0}\u{645}\u{663}\u{fb4f}\u{1e900}\u{200e}\u{200f}\u{61c}\u{202a}\u{202b}\u{202c}\u{202d}\u{202e}\u{2066}\u{2067}\u{2068}\u{2069}\n\r\u{1c}\u{85}\u{2029}"

test "no name gets out of its isolate" (choices: List<u8>) {
  var letters = List<Char>()
  for letter in awkward.chars { letters.push(letter) }
  name = choices.map(choice => "{letters[Int(choice) % letters.size]}").join("")
  expect keeps_order(isolated(name))
  expect isolated(name).contains("\u{5d0}") == name.contains("\u{5d0}")
}

expect isolated("Bird’s eye érable") == "Bird’s eye érable"
expect isolated("רגל 2") == "\u{2068}רגל 2\u{2069}"
