// Gives every piece, job, wood, place and person a name that reads from right to left, and checks
// that no screen or message lets one reorder the text around it.
import calls { Edit }
import test_tabs { BrowserTab, css }
import server/scenarios { TestClient, wait }
import ../share/names { isolated }
import ../share/timber { Stock }
import ./account { signed_in }
import ./helpers { Crew, refusal }
import ./history
import ./jobs { close_job }
import ./main { play }
import ./parts { Order, job_of }
import ./rack { Delivery, oak }
import ./sawing { cut_board, take_to_saw }
import ./tickets { Meddling, meddle }

with scenarios

// By Unicode's rules (UAX #9), text can't reorder what's outside the isolate that it's in. So this
// wants each isolate ended within its paragraph, and all that can change direction to be in one.
pub fn keeps_order(text: Str) -> Bool {
  var depth = 0
  for letter in text.chars {
    match Int(letter) {
      0x2066..=0x2068 => depth += 1
      0x2069 => depth = max(0, depth - 1)
      0x0a | 0x0d | 0x1c..=0x1e | 0x85 | 0x2029 => if depth > 0 { return false }
      0x590..=0x6ff | 0x200f | 0x202a..=0x202e | 0xfb1d..=0xfdff | 0x1e900..=0x1e95f => if depth
          == 0 {
        return false
      }
      else => {}
    }
  }

  depth == 0
}

const hebrew = "רגל"

// The second tries to end any isolate that it's put in, and leaves one of its own open.
fn each_name() -> Text { each(hebrew, "\u{2069}{hebrew}\u{2067}") }

fn expect_order_kept(texts: [Text]) {
  expect texts.any(text => text.contains(hebrew))
  expect texts.filter(text => not keeps_order(text)) == []
}

fn check(tab: BrowserTab, selector: Str = "main") { expect_order_kept(tab.texts(css(selector))) }

// The foreman has this name, and Ann has it too, with a number after it.
fn crew_called(name: Str) -> Crew {
  crew = Crew()
  _ = crew.foreman.send(Server.account.rename(Edit.of("Foreman", name)))
  _ = crew.ann.send(Server.account.rename(Edit.of("ann", "{name} 2")))
  crew
}

// These two give the name to the wood, and to the place or the piece.
fn list_named(foreman: TestClient, name: Str, lengths: Str, is_reserved: Bool = false) {
  stock = Stock { ..oak, wood: name }
  _ = foreman.send(Server.rack.add(Delivery { stock, lengths, place: name, is_reserved }))
}

fn order(name: Str, length: Int, quantity: Int = 1, is_seat: Bool = false) -> Order {
  Order { name, stock: Stock { ..oak, wood: name }, length, quantity, is_seat }
}

test "no name reorders a screen or its printout" with test_tabs {
  set_time_limit(2m)
  play(() => {
    name = each_name()
    Crew { foreman, ann, .. } = crew_called(name)
    list_named(foreman, name, "4000", is_reserved: true)
    job = job_of(
      foreman,
      [order(name, 3600, is_seat: true), order(name, 900, 2), order(name, 4500)],
      name,
    )
    cut_board(ann, job, 1)
    list_named(foreman, name, "1000, 1500, 1500")
    cut_board(ann, job, 2)
    _ = take_to_saw(ann, job, 3)
    other_section = Order { ..order(name, 500), stock: Stock { ..oak, wood: name, width: 90 } }
    _ = job_of(foreman, [order(name, 1000), order(name, 550), other_section], name)
    _ = job_of(foreman, [order(name, 1400), order(name, 450)], name)
    close_job(foreman, job_of(foreman, [], name))
    check(ann.open_tab("/saw"))

    tab = foreman.open_tab("/")
    for address in [
      "/", "/scrap", "/boards/1", "/jobs", "/jobs/1", "/jobs/1?tab=pieces", "/jobs/1?tab=done",
      "/jobs/2", "/jobs/3", "/buy",
    ] {
      tab.visit(address)
      check(tab)
      expect keeps_order(tab.title())
      tab.set_printing(true)
      check(tab)
      tab.set_printing(false)
    }

    tab.visit("/boards/1")
    expect_order_kept([tab.attribute(css(".piece"), "data-tip") else ""])
    tab.visit("/jobs")
    tab.click("Closed jobs (1)")
    check(tab, "details")
    tab.visit("/people")
    check(tab, "main li > div, header .wide-only")
    tab.visit("/")
    tab.click(css("button:not(th *)", text: "Wood"))
    check(tab, "label")
  })
}

test "no name reorders a question, or the woods that a form offers" with test_tabs {
  play(() => {
    name = each_name()
    Crew { foreman, ann, .. } = crew_called(name)
    list_named(foreman, name, "3600, 2700")
    first = job_of(foreman, [order(name, 1500), order(name, 1200)], name)
    _ = job_of(foreman, [order(name, 1800), order(name, 900)], name)
    tab = foreman.open_tab("/jobs/{first}")
    tab.click("Take B1 to the saw")
    check(tab, "dialog")
    tab.click("Cancel")

    _ = take_to_saw(ann, first, 2)
    wait(5s)
    presses: List<List<Text>> = [
      ["Put B2 back"],
      ["More", "Close the job"],
      ["More", "Delete the job"],
      ["Pieces", css("tr:first-child [aria-label^=Remove]")],
    ]

    for targets in presses {
      for target in targets { tab.click(target) }
      check(tab, "dialog")
      tab.click("Cancel")
    }

    tab.type("Wood", hebrew)
    check(tab, "[role=option]")
  })
}

test "no name reorders the warnings at the saw" with test_tabs {
  play(() => {
    name = each_name()
    Crew { foreman, ann, .. } = crew_called(name)
    list_named(foreman, name, "4000")
    job = job_of(foreman, [order(name, 900, 2)], name)
    _ = take_to_saw(ann, job, 1)
    _ = meddle(foreman, job, :lower_count)
    _ = take_to_saw(foreman, job, 1)
    part = parts.first_part(foreman, job)
    _ = foreman.send(Server.parts.update(part.id, Edit.of(part.order, order(name, 900, 2))))
    tab = ann.open_tab("/saw")
    expect tab.count(css(".alert")) == 2
    check(tab, ".alert")
  })
}

test "no name reorders what a form says of someone else's edit" with test_tabs {
  play(() => {
    foreman = signed_in("admin")
    job = job_of(foreman, [])
    tab = foreman.open_tab("/jobs/{job}")
    for target in ["More", "Edit name and date"] { tab.click(target) }
    tab.type("Name", "Nave")
    was = jobs.job_now(foreman, job).value.details
    _ = foreman.send(Server.jobs.update(job, Edit.of(was, jobs.Details {
      ..was,
      name: "\u{202e}{hebrew}",
    })))

    wait(5s)
    tab.click("Save")
    check(tab, "dialog")
  })
}

test "no name reorders the reason why a foreman's change stops a cut" {
  play(() => {
    name = each_name()
    Crew { foreman, ann, .. } = crew_called(name)
    list_named(foreman, name, "4000")
    job = job_of(foreman, [order(name, 900, 2)], name)
    ticket = take_to_saw(ann, job, 1)
    warning = meddle(foreman, job, each(Meddling.all)) else ""
    expect_order_kept([warning, refusal(() => ann.send(Server.sawing.confirm(ticket))).message])
  })
}

test "no name reorders any other refusal" {
  play(() => {
    name = each_name()
    Crew { foreman, ann, .. } = crew_called(name)
    list_named(foreman, name, "4000")
    job = job_of(foreman, [order(name, 900)], name)
    taking = Server.sawing.take_board(calls.Seen.of(sawing.shown_cut(ann, job, 1)))
    cut_board(ann, job, 1)
    close_job(foreman, job)
    undoing = Server.history.undo(1, ann.send(Server.history.of_board(1))[0].id)
    for error in [
      refusal(() => { _ = foreman.send(taking) }),
      refusal(() => ann.send(undoing)),
      refusal(() => foreman.send(Server.parts.add(job, order(name, 500)))),
    ] {
      expect_order_kept([error.message])
    }
  })
}

// Letters and digits of both directions, brackets, each direction control and each kind of break.
const awkward = "a1 (.)\u{5d0}\u{645}\u{663}\u{fb4f}\u{1e900}\u{200e}\u{200f}\u{61c}\u{202a}\u{202b}\u{202c}\u{202d}\u{202e}\u{2066}\u{2067}\u{2068}\u{2069}\n\r\u{1c}\u{85}\u{2029}"

test "no name gets out of its isolate" (choices: List<u8>) {
  var letters = List<Char>()
  for letter in awkward.chars { letters.push(letter) }
  name = choices.map(choice => "{letters[Int(choice) % letters.size]}").join("")
  expect keeps_order(isolated(name))
  expect isolated(name).contains("\u{5d0}") == name.contains("\u{5d0}")
}

expect isolated("Bird’s eye érable") == "Bird’s eye érable"
expect isolated("רגל 2") == "\u{2068}רגל 2\u{2069}"
