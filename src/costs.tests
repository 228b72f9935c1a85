import calls { Edit, Seen }
import random
import tasks
import test_tabs { BrowserTab, css }
import server/saved_state
import server/scenarios { TestClient, wait }
import ../share/timber { Length }
import ./account { joined, signed_in }
import ./buying
import ./helpers { chapel, enter_jobs, long_name, nave }
import ./main { play }
import ./parts { ListedPart, Order, job_of, pew_ends, rails, seats }
import ./planning { Count, SomeBoard, SomeJob, SomePart, Steps }
import ./plans { plan_in_words }
import ./rack { ash, list_boards, oak }
import ./sawing { shown_cut, take_to_saw }
import ./state { Board, Job, Part, Title }
import ./turns { lacking, waits_in }

with scenarios

const back = Order { ..rails(1500), name: "Back" }
const pew_end = pew_ends(1)
const book_rest = Order { ..rails(1000), name: "Book rest" }

// Nave's rail is drawn in B1, and its back in B2. Chapel's pieces need both of their leftovers.
fn enter_pews(foreman: TestClient, for_chapel: [Order] = [seats(1800), pew_end]) {
  _ = list_boards(foreman, "3600, 2700")
  enter_jobs(foreman, for_chapel, [back, rails(1200)])
}

fn listed_pew_end(client: TestClient) -> ListedPart {
  copy client.send(Server.parts.of_job(chapel))[1]
}

fn ask_for(joiner: TestClient, job: Int, board: Int, accepted: Cost = Cost()) -> Question? {
  joiner.send(Server.sawing.take_board(Seen.of(shown_cut(joiner, job, board)), accepted))
}

// Writes a question as "Chapel: 1 Pew end 900; B2 for Nave first".
fn in_words(question: Question?) -> Text {
  Question { cost, cut_first } = question else return "no question"
  losses = cost.values().map(it => "{it.job.name}: {it.count} {it.name} {it.length}").join(", ")
  "{losses}; {cut_first.map(it => "B{it.board} for {it.job.name}") else "nothing"} first"
}

const usual_question = "Chapel: 1 Pew end 900; B2 for Nave first"

fn board_at_saw(joiner: TestClient) -> Int? { joiner.send(Server.sawing.mine())?.cut.board }

test "a take that only moves other pieces asks nothing" {
  play(() => {
    (foreman, tom) = (signed_in("admin"), joined("tom"))
    enter_pews(foreman, [seats(1800)])
    _ = take_to_saw(tom, nave, 1)
    expect plan_in_words(tom, nave) == ["B1: 1500+3, keep 894"]
    expect plan_in_words(tom, chapel) == ["B2: 1800+3, keep 897"]
  })
}

test "a piece that was added after the plan was drawn counts, and nothing is saved until he goes on" {
  play(() => {
    (foreman, tom) = (signed_in("admin"), joined("tom"))
    enter_pews(foreman, [seats(1800)])
    drawn = Seen.of(shown_cut(tom, nave, 1))
    foreman.send(Server.parts.add(chapel, pew_end))
    asked = tom.send(Server.sawing.take_board(drawn))
    expect in_words(asked) == usual_question and board_at_saw(tom) is none
    expect tom.send(Server.sawing.take_board(drawn, asked?.cost else Cost())) is none
      and board_at_saw(tom) == 1
  })
}

test "a piece that has no board already isn't part of the cost" {
  play(() => {
    (foreman, tom) = (signed_in("admin"), joined("tom"))
    enter_pews(foreman)
    foreman.send(Server.parts.add(nave, seats(5000)))
    expect in_words(ask_for(tom, nave, 1)) == usual_question
    _ = take_to_saw(tom, nave, 2)
  })
}

test "a line that's short already is told how many more, and one that gains makes up for nothing" {
  play(() => {
    (foreman, tom) = (signed_in("admin"), joined("tom"))
    enter_pews(foreman, [seats(1800), pew_ends(3), rails(800, 2)])
    expect lacking(foreman) == [("Nave", 0), ("Chapel", 4)]
    asked = ask_for(tom, nave, 1)
    expect in_words(asked) == usual_question
    expect ask_for(tom, nave, 1, asked?.cost else Cost()) is none
    expect lacking(foreman) == [("Nave", 0), ("Chapel", 3)]
  })
}

test "going on covers only the very cost that was told" {
  play(() => {
    (foreman, tom) = (signed_in("admin"), joined("tom"))
    enter_pews(foreman)
    asked = ask_for(tom, nave, 1) else panic("it costs the pew end")
    (id, loss) = (listed_pew_end(tom).id, asked.cost.values()[0])
    others: List<List<(Text, Loss)>> = [
      [],
      [(id, Loss { ..loss, count: 2 })],
      [(id, Loss { ..loss, length: 901 })],
      [("another", loss)],
      [(id, loss), ("another", loss)],
    ]

    for other in others {
      expect ask_for(tom, nave, 1, Map.of(other, it => it)) == asked
    }

    expect board_at_saw(tom) is none
  })
}

test "a take that would be refused asks nothing, whatever it would cost" {
  play(() => {
    (foreman, tom) = (signed_in("admin"), joined("tom"))
    enter_pews(foreman)
    _ = list_boards(foreman, "500")
    _ = take_to_saw(tom, job_of(foreman, [rails(400)]), 3)
    expect in_words(ask_for(foreman, nave, 1)) == usual_question
    expect ask_for(tom, nave, 1) fails e and e.message.starts_with("You have B3 at the saw.")
  })
}

test "he isn't asked again if only the cut to take first has changed" {
  play(() => {
    (foreman, tom) = (signed_in("admin"), joined("tom"))
    _ = list_boards(foreman, "500", ash)
    enter_pews(foreman)
    asked = ask_for(tom, nave, 2)
    expect in_words(asked) == "Chapel: 1 Pew end 900; B3 for Nave first"
    foreman.send(Server.parts.add(nave, Order { ..rails(400), stock: ash }))
    expect in_words(ask_for(tom, nave, 2)) == "Chapel: 1 Pew end 900; B1 for Nave first"
    expect ask_for(tom, nave, 2, asked?.cost else Cost()) is none
  })
}

test "if two cuts are each free but not both, and are taken at once, the later joiner is asked" {
  play(() => {
    (foreman, joiners) = (signed_in("admin"), [joined("ann"), joined("bo")])
    _ = list_boards(foreman, "3600, 3300, 2800")
    jobs: List<List<Length>> = [[1700, 900], [1400, 1900], [1100, 1000, 700]]
    for lengths in jobs { _ = job_of(foreman, lengths.map(length => rails(length))) }
    shown = [1, 2].map(board => Seen.of(shown_cut(foreman, 2, board)))
    replies = simulate(only: [], () => {
      tasks.map_index(2, i => joiners[i].post_call(Server.sawing.take_board(shown[i])))
    })

    expect replies.all(reply => reply.status() < 300)
    expect joiners.count(joiner => board_at_saw(joiner) is not none) == 1
    expect foreman.send(Server.buying.list()).is_empty()
  })
}

// ## Through the page

fn asking_for_b1(joiner: TestClient) -> BrowserTab {
  tab = joiner.open_tab("/jobs/{nave}")
  tab.click("Take B1 to the saw")
  tab
}

fn losses_on(tab: BrowserTab) -> List<Text> { tab.texts(css("dialog li :is(span, small, b)")) }

test "pressing Take doesn't leave another job's piece without a board" with test_tabs {
  play(() => {
    (foreman, tom, ann) = (signed_in("admin"), joined("tom"), joined("ann"))
    enter_pews(foreman)
    plans_before = [nave, chapel].map(job => tom.send(Server.plans.of_job(job)))
    expect lacking(foreman) == [("Nave", 0), ("Chapel", 0)]
    tab = asking_for_b1(tom)
    expect lacking(foreman) == [("Nave", 0), ("Chapel", 0)]
    expect tab.texts(css("dialog h2")) == ["Taking B1 would leave more pieces with no board"]
    expect losses_on(tab) == ["Pew end, 900 mm", "For Chapel", "1 more"]
    expect tab.texts(css(".cut-first")) == ["Cut B2 for Nave first. That costs no job a piece."]
    tab.click("Cancel")
    expect tab.count(css("dialog")) == 0 and board_at_saw(tom) is none
    expect [nave, chapel].map(job => tom.send(Server.plans.of_job(job))) == plans_before

    tab.click("Take B2 to the saw")
    expect foreman.send(Server.buying.list()).is_empty()
    anns = asking_for_b1(ann)
    expect foreman.send(Server.buying.list()).is_empty()
    for at_saw in [tab, anns] { at_saw.click("Confirm the cut") }
    expect plan_in_words(tom, chapel) == ["B1: 1800+3, keep 594", "B2: 900+3, scrap 294"]
    for board in [1, 2] { sawing.cut_board(tom, chapel, board) }
    expect foreman.send(Server.buying.list()).is_empty()
  })
}

test "a joiner who goes on has the board, and is asked nothing when he puts it back"
    with test_tabs {
  play(() => {
    (foreman, tom) = (signed_in("admin"), joined("tom"))
    enter_pews(foreman)
    tab = asking_for_b1(tom)
    tab.click("Take B1 anyway")
    expect tab.texts(css("h1")) == ["B1 · Oak 32 × 280 · 3600 mm"]
    expect tab.texts(css(".steps span")) == ["Rail"]
    expect plan_in_words(tom, nave) == ["B1: 1500+3, keep 894"]
    expect waits_in(tom, nave) == [some(:for_joiner("tom"))]
    expect plan_in_words(tom, chapel) == ["B2: 1800+3, keep 897"]
    expect lacking(foreman) == [("Nave", 0), ("Chapel", 1)]
    tab.click("Put it back uncut")
    expect tab.count(css("dialog")) == 0 and lacking(foreman) == [("Nave", 0), ("Chapel", 0)]
  })
}

test "he's asked again if the pew end becomes a book rest while he reads" with test_tabs {
  play(() => {
    (foreman, tom) = (signed_in("admin"), joined("tom"))
    enter_pews(foreman)
    (tab, part) = (asking_for_b1(tom), listed_pew_end(foreman))
    if each(true, false) {
      _ = foreman.send(Server.parts.update(part.id, Edit.of(part.order, book_rest)))
    } else {
      foreman.send(Server.parts.remove(Seen.of(part)))
      foreman.send(Server.parts.add(chapel, book_rest))
    }

    wait(5s)
    expect not tab.is_visible("This has changed since you were asked.")
    tab.double_click("Take B1 anyway")
    expect losses_on(tab) == ["Book rest, 1000 mm", "For Chapel", "1 more"]
    expect tab.is_visible("This has changed since you were asked.") and board_at_saw(tom) is none
    tab.click("Take B1 anyway")
    expect board_at_saw(tom) == 1
  })
}

test "he isn't asked again if the cost has become nothing" with test_tabs {
  play(() => {
    (foreman, tom) = (signed_in("admin"), joined("tom"))
    enter_pews(foreman)
    tab = asking_for_b1(tom)
    _ = list_boards(foreman, "1000")
    wait(5s)
    tab.click("Take B1 anyway")
    expect tab.texts(css("h1")) == ["B1 · Oak 32 × 280 · 3600 mm"]
  })
}

test "he's refused if Ann takes the board while he reads, unless she has put it back"
    with test_tabs {
  play(() => {
    (foreman, tom) = (signed_in("admin"), joined("tom"))
    enter_pews(foreman)
    (toms, anns) = (asking_for_b1(tom), asking_for_b1(joined("ann")))
    anns.click("Take B1 anyway")
    wait(5s)
    is_put_back = each(false, true)
    if is_put_back { anns.click("Put it back uncut") }
    wait(5s)
    toms.click("Take B1 anyway")
    expect toms.count(css("dialog")) == 0 and (board_at_saw(tom) == 1) == is_put_back
    expect toms.screen().contains("The plan for B1 has changed") == not is_put_back
  })
}

test "he's asked, and takes the board once, whatever the network does" with test_tabs {
  play(() => {
    (foreman, tom) = (signed_in("admin"), joined("tom"))
    enter_pews(foreman)
    tab = tom.open_tab("/jobs/{nave}")
    for (label, board) in [("Take B1 to the saw", none), ("Take B1 anyway", some(1))] {
      tab.set_network(each(:lost_request(1), :lost_reply(1), :repeat(5s)))
      tab.click(label)
      wait(45s)
      expect board_at_saw(tom) == board
    }

    expect tab.address() == "/saw"
  })
}

test "the cut to take first may be another job's, and the question links to it" with test_tabs {
  play(() => {
    foreman = signed_in("admin")
    _ = list_boards(foreman, "3600, 2700")
    enter_jobs(foreman, [rails(1200)], [back])
    _ = job_of(foreman, [seats(1800), pew_end], "Vestry")
    tab = joined("tom").open_tab("/jobs/{chapel}")
    tab.click("Take B1 to the saw")
    expect losses_on(tab) == ["Pew end, 900 mm", "For Vestry", "1 more"]
    expect tab.texts(css(".cut-first strong")) == ["Cut B2 for Nave first."]
    tab.click(css(".cut-first a"))
    tab.click("Take B2 to the saw")
    expect tab.texts(css("h1")) == ["B2 · Oak 32 × 280 · 2700 mm"]
  })
}

test "a cut that waits isn't named until it can be taken" with test_tabs {
  play(() => {
    (foreman, tom, ann) = (signed_in("admin"), joined("tom"), joined("ann"))
    _ = list_boards(foreman, "4800")
    enter_jobs(foreman, [], [seats(2100)])
    ticket = take_to_saw(ann, nave, 1)
    _ = list_boards(foreman, "3600")
    for (job, order) in [
      (nave, back),
      (nave, rails(1200)),
      (chapel, seats(1800)),
      (chapel, pew_end),
    ] {
      foreman.send(Server.parts.add(job, order))
    }

    tab = tom.open_tab("/jobs/{nave}")
    expect tab.is_visible("Waits for ann, at the saw, whose cut will leave B1 at 2697 mm.")
    tab.click("Take B2 to the saw")
    expect losses_on(tab) == ["Pew end, 900 mm", "For Chapel", "1 more"]
    expect tab.texts(css(".cut-first")) == ["No other cut was found to take first."]
    tab.click("Cancel")
    ann.send(Server.sawing.confirm(ticket))
    wait(5s)
    tab.click("Take B2 to the saw")
    expect tab.texts(css(".cut-first strong")) == ["Cut B1 for Nave first."]
    tab.click(css(".cut-first a"))
    expect tab.count(css("dialog")) == 0
  })
}

test "the question can all be read on a phone, even with the longest names" with test_tabs {
  play(() => {
    foreman = signed_in("admin")
    name: Title = each(long_name, Title("W".repeat(80)))
    _ = list_boards(foreman, "3600, 2700")
    _ = job_of(foreman, [back, rails(1200)], name)
    _ = job_of(foreman, [seats(1800), Order { ..pew_end, name }], name)
    tab = foreman.open_tab("/jobs/1")
    tab.resize(390, 800)
    tab.click("Take B1 to the saw")
    expect losses_on(tab) == ["{name}, 900 mm", "For {name}", "1 more"]
    for part in ["dialog", "dialog li span", "dialog li small", ".cut-first"] {
      expect not tab.overflows_horizontally(css(part))
    }
  })
}

// Taking B1 gives Vestry's second 800 a board, at the cost of 21 of its small blocks.
fn asking_at_length(foreman: TestClient) -> BrowserTab {
  enter_pews(foreman, [seats(1800)])
  _ = job_of(foreman, [rails(800, 2)] + List.filled_by(25, i => rails(Length(20 + i))), "Vestry")
  tab = foreman.open_tab("/jobs/{nave}")
  tab.resize(390, 800)
  tab.click("Take B1 to the saw")
  tab
}

test "a question that's longer than a phone's screen names every line, and opens at its top"
    with test_tabs {
  play(() => {
    tab = asking_at_length(signed_in("admin"))
    expect tab.count(css("dialog li")) == 21
    expect tab.bounding_boxes(css("dialog h2"))[0].y >= 0.0
    tab.click("Take B1 anyway")
    expect tab.address() == "/saw"
  })
}

// ## On drawn workshops

// Three jobs, in any order, for which the marked choice has been bought. That leaves little spare.
fn just_supplied(edit chance: random.Rng) -> State {
  boards = List.filled_by(chance.below(6), _ => SomeBoard {
    steps: Steps(chance.below(23) + 8),
    is_ash: false,
    is_reserved: chance.below(6) == 0,
    is_on_rack: true,
  })

  parts = List.filled_by(chance.below(6) + 4, _ => SomePart {
    steps: Steps(chance.below(24) + 7),
    is_ash: false,
    is_seat: chance.below(3) == 0,
    quantity: Count(chance.below(3) + 1),
    job: SomeJob(chance.below(3) + 1),
  })

  var db = planning.workshop(boards, parts, 3)
  planning.draw_due_dates(edit db, edit chance)
  buying.buy_marked_choices(edit db)
  db
}

fn all_unplaced(db: State) -> List<Text> {
  planning.all_layouts(db).flat_map(it => it.unplaced).map(it => it.part_id)
}

test "a workshop that buys the marked choice, and cancels when it's asked, is never left short" (
  seed: u32,
) {
  var chance = random.new(seed), tx = saved_state.fake_tx("tom", Moment.epoch())
  for _ in 0..20 {
    var db = just_supplied(edit chance)
    loop {
      expect all_unplaced(db).is_empty()
      var ready = planning.ready_cuts(db)
      chance.shuffle(edit ready)
      for cut in ready {
        if sawing.take_board(edit db, edit tx, Seen.of(cut)) is none { break }
      }

      ticket = db.tickets.get("tom") else break
      sawing.confirm(edit db, edit tx, ticket.id)
    }
  }
}

// Gives Tom the cut with no question, and sees which lines have more pieces without a board.
fn plain_cost(db: State, cut: Cut) -> Cost {
  var taken = copy db, cost = Cost()
  taken.tickets.put("tom", planning.ticket_for(cut))
  (before, after) = (all_unplaced(db), all_unplaced(taken))
  for (id, part) in db.parts.all().to_list() {
    count = after.count(it => it == id) - before.count(it => it == id)
    job = NamedJob { number: part.job, name: "Job {part.job}" }
    if count > 0 {
      cost[id] = Loss { job, name: part.name, length: part.length, count }
    }
  }

  cost
}

// The best of all the planned cuts that Tom is in fact given when he asks, and that cost nothing.
fn plain_cut_first(db: State, asked: Cut) -> FreeCut? {
  var free = List<(Bool, Int, Int, Int)>(), tx = saved_state.fake_tx("tom", Moment.epoch())
  for turn, layout in planning.all_layouts(db) {
    for cut in layout.cuts {
      var taken = copy db
      _ = sawing.take_board(edit taken, edit tx, Seen.of(cut)) catch _ { continue }
      if taken.tickets.has("tom") and plain_cost(db, cut).is_empty() {
        free.push((cut.job != asked.job, turn, cut.board, cut.job))
      }
    }
  }

  (_, _, board, number) = try free.min()
  FreeCut { board, job: NamedJob { number, name: "Job {number}" } }
}

fn expect_right_questions(db: State) {
  var tx = saved_state.fake_tx("tom", Moment.epoch())
  for cut in planning.ready_cuts(db) {
    var taken = copy db
    (asked, cost) = (sawing.take_board(edit taken, edit tx, Seen.of(cut)), plain_cost(db, cut))
    if not cost.is_empty() {
      expect asked == Question { cost, cut_first: plain_cut_first(db, cut) }
      expect not taken.tickets.has("tom")
      expect sawing.take_board(edit taken, edit tx, Seen.of(cut), cost) is none
    } else {
      expect asked is none
    }

    expect taken.tickets.get("tom")?.cut == cut
  }
}

test "a take asks just when it costs, and gives that cost and the best cut to take first" (
  seed: u32,
) {
  var chance = random.new(seed)
  for _ in 0..10 {
    expect_right_questions(planning.drawn_workshop(edit chance))

    // Other joiners go to the saw, so more of the cuts wait. Counts rise, so some lines are short.
    var db = just_supplied(edit chance)
    for joiner in ["ann", "bo", "cy"] {
      expect_right_questions(db)
      ready = planning.ready_cuts(db)
      if ready.is_empty() { break }
      db.tickets.put(joiner, planning.ticket_for(ready[chance.below(ready.size)]))
      _ = db.parts.update("{chance.below(db.parts.size())}", part => { part.quantity += 1 })
    }
  }
}

test "only so many other cuts are tried, not counting the one that was asked for" {
  // Each wood has the two boards and four pieces of enter_pews. B1 and B2 cost a pew end each.
  var db = State {}
  for number in 1..=2 { db.jobs.insert(number, Job { name: "Job", due: none }) }
  for (stock, long, short) in [(oak, 1, 3), (ash, 2, 4)] {
    for (number, length) in [(long, Length(3600)), (short, Length(2700))] {
      board = Board { stock, length, remainder: length, place: "", is_reserved: false }
      db.boards.insert(number, board)
    }

    for (job, length) in [(1, 1500), (1, 1200), (2, 1800), (2, 900)] {
      part = Part { job, name: "Part", stock, length: Length(length), quantity: 1, is_seat: false }
      db.parts.insert("{stock.wood} {length}", part)
    }
  }

  layouts = planning.all_layouts(db)
  asked = layouts[0].cuts.first_where(it => it.board == 1) else panic("the oak rail is in B1")
  ticket = planning.ticket_for(asked)
  expect [0, 1, 2, 3].map(limit => free_cut(db, layouts, "tom", ticket, limit)?.board)
    == [none, none, some(3), some(3)]
}
