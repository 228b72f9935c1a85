import calls { Edit, Seen }
import random
import test_tabs { css }
import server/saved_state
import server/scenarios { TestClient, becomes_true }
import ../share/timber { Wood }
import ./account { joined, signed_in }
import ./boards { board_now, reserve, set_scrapped }
import ./interruptions { going_on }
import ./main { play }
import ./parts { Order, first_part, job_of, pew_ends, rails, seats }
import ./pieces
import ./planning { SomeBoard, SomePart, Steps, ticket_for }
import ./rack { ash, list_boards, oak }
import ./sawing { take_to_saw }
import ./workshop { Settings }

with scenarios

// Writes each cut as "B1: 900+3 400+3, keep 694".
pub fn plan_in_words(client: TestClient, job: Int) -> List<Text> {
  client.send(Server.plans.of_job(job)).cuts.map(planned => {
    cut = planned.cut
    pieces = cut.pieces.map(piece => "{piece.length}+{piece.kerf}").join(" ")
    "B{cut.board}: {pieces}, {if cut.keeps_leftover { "keep" } else { "scrap" }} {cut.leftover}"
  })
}

pub fn obstacles(client: TestClient, job: Int) -> List<Obstacle> {
  client.send(Server.plans.of_job(job)).shortages.map(it => it.obstacle)
}

pub fn release_of(board: Int, count: Int) -> Obstacle { :reserved(Release { board, count }) }

test "a plan follows the rack, and leaves out a board that's scrapped or reserved" {
  play(() => {
    foreman = signed_in("admin")
    _ = list_boards(foreman, "4000, 2000, 1000")
    job = job_of(foreman, [rails(400), rails(900, 2)])
    expect plan_in_words(foreman, job) == ["B3: 900+3, scrap 97", "B2: 900+3 400+3, keep 694"]
    set_scrapped(foreman, 3, true)
    expect plan_in_words(foreman, job) == ["B2: 900+3 900+3, scrap 194", "B1: 400+3, keep 3597"]
    reserve(foreman, 1)
    expect plan_in_words(foreman, job) == ["B2: 900+3 900+3, scrap 194"]
  })
}

test "a plan follows the saw's settings, which only a foreman can change" {
  play(() => {
    foreman = signed_in("admin")
    _ = list_boards(foreman, "1203, 1202")
    job = job_of(foreman, [rails(900, 2)])
    expect plan_in_words(foreman, job) == ["B2: 900+3, scrap 299", "B1: 900+3, keep 300"]
    usual = foreman.send(Server.workshop.settings())
    setting = Server.workshop.update(Edit.of(usual, Settings { kerf: 5, shortest_offcut: 100 }))
    expect joined("tom").send(setting) fails e and e.kind is :forbidden
    _ = foreman.send(setting)
    expect plan_in_words(foreman, job) == ["B2: 900+5, keep 297", "B1: 900+5, keep 298"]
  })
}

test "a piece finds its shortest board, however the wood was typed" {
  play(() => {
    foreman = signed_in("admin")
    (usual, other): (Wood, Wood) = each(
      ("Weißeiche", "WEISSEICHE"),
      ("Chêne", "Che\u{302}ne"),
      ("Oak", "Oak\u{200b}"),
      ("Bird's-eye maple", "Bird’s-eye maple"),
    )
    _ = list_boards(foreman, "4000", Stock { ..oak, wood: usual })
    _ = list_boards(foreman, "1000", Stock { ..oak, wood: other })
    job = job_of(foreman, [Order { ..rails(900), stock: Stock { ..oak, wood: usual } }])
    expect plan_in_words(foreman, job) == ["B2: 900+3, scrap 97"]
  })
}

test "a piece that has no board is listed with what's in its way" {
  play(() => {
    foreman = signed_in("admin")
    _ = list_boards(foreman, "4000, 4500, 4200", is_reserved: true)
    job = job_of(foreman, [
      seats(5000),
      seats(3900),
      rails(900, 2),
      Order { ..rails(400), stock: ash },
    ])
    shortages = foreman.send(Server.plans.of_job(job)).shortages
    expect shortages.map(it => (it.length, it.count, it.obstacle))
      == [(5000, 1, :too_short), (900, 2, release_of(3, 2)), (400, 1, :no_stock)]
  })
}

test "a seat takes a shorter free board, and stays there when the reserved one is released" {
  play(() => {
    foreman = signed_in("admin")
    _ = (list_boards(foreman, "3600"), list_boards(foreman, "4200", is_reserved: true))
    job = job_of(foreman, [seats(3500), rails(3000)], "Nave")
    expect plan_in_words(foreman, job) == ["B1: 3500+3, scrap 97"]
    expect obstacles(foreman, job) == [release_of(2, 1)]
    reserve(foreman, 2, false)
    expect plan_in_words(foreman, job) == ["B1: 3500+3, scrap 97", "B2: 3000+3, keep 1197"]
  })
}

test "a reserved board isn't suggested for a piece if the seat on it at the saw leaves no room" {
  play(() => {
    foreman = signed_in("admin")
    _ = list_boards(foreman, "4000", is_reserved: true)
    job = job_of(foreman, [seats(3900), rails(900)])
    _ = take_to_saw(foreman, job, 1)
    expect foreman.send(Server.plans.of_job(job)).shortages.map(it => it.obstacle) == [:too_short]
  })
}

test "a reserved board isn't suggested if releasing it would cost the job its seat" {
  play(() => {
    foreman = signed_in("admin")
    _ = list_boards(foreman, "4000", is_reserved: true)
    job = job_of(foreman, [rails(1800, 2), seats(1500)])
    expect obstacles(foreman, job) == [:only_reserved]
    ticket = take_to_saw(foreman, job, 1)
    expect obstacles(foreman, job) == [release_of(1, 1)]
    foreman.send(Server.sawing.confirm(ticket))
    expect board_now(foreman, 1).length == 2497 and obstacles(foreman, job) == [release_of(1, 1)]
  })
}

test "a reserved board isn't suggested for a piece if a longer one would take it" {
  play(() => {
    foreman = signed_in("admin")
    _ = list_boards(foreman, "2500, 3600", is_reserved: true)
    job = job_of(foreman, [Order { ..rails(2400), name: "Back" }, pew_ends(1)])
    expect obstacles(foreman, job) == [release_of(1, 1), release_of(2, 1)]
  })
}

test "a release that allows a refused cut again is suggested, unless another joiner has its board" {
  play(() => {
    foreman = signed_in("admin")
    _ = list_boards(foreman, "4000")
    job = job_of(foreman, [rails(1800, 2)])
    _ = take_to_saw(joined("tom"), job, 1)
    reserve(foreman, 1)
    expect obstacles(foreman, job) == [release_of(1, 2)]
    foreman.send(Server.parts.add(job, seats(1500)))
    _ = take_to_saw(joined("ann"), job, 1)
    expect obstacles(foreman, job) == [:only_reserved]
  })
}

test "nor is it suggested if a joiner has since taken that board for another job" {
  play(() => {
    foreman = signed_in("admin")
    _ = list_boards(foreman, "4000")
    job = job_of(foreman, [rails(1800)])
    _ = take_to_saw(joined("tom"), job, 1)
    reserve(foreman, 1)
    _ = take_to_saw(joined("ann"), job_of(foreman, [seats(1500)]), 1)
    expect obstacles(foreman, job) == [:only_reserved]
  })
}

test "a board that's at the saw for a seat is suggested, even if the job needs fewer seats now" {
  play(() => {
    foreman = signed_in("admin")
    _ = list_boards(foreman, "2x4000", is_reserved: true)
    job = job_of(foreman, [seats(3000, 2), rails(900)])
    _ = (take_to_saw(joined("tom"), job, 1), take_to_saw(joined("ann"), job, 2))
    part = first_part(foreman, job)
    lowering = Edit.of(part.order, seats(3000))
    _ = going_on(accepted => {
      _ = foreman.send(Server.parts.update(part.id, lowering, accepted))
    })

    expect obstacles(foreman, job) == [release_of(1, 1)]
  })
}

test "a piece goes in the shortest leftover at the saw that isn't scrap" {
  play(() => {
    foreman = signed_in("admin")
    _ = (
      list_boards(foreman, "3000, 2500, 2500, 2250"),
      list_boards(foreman, "900", is_reserved: true),
    )
    job = job_of(foreman, [rails(2000, 4)])
    for i, name in ["di", "cy", "bo", "ann"] { _ = take_to_saw(joined(name), job, 4 - i) }
    foreman.send(Server.parts.add(job, rails(200)))
    expect plan_in_words(foreman, job) == ["B2: 200+3, scrap 294"]  // B4's 247 mm will be scrap.
    expect obstacles(foreman, job).is_empty()
  })
}

// ## On drawn workshops

fn shortages_in(db: State, job: Int) -> List<Shortage> {
  layouts = planning.all_layouts(db)
  shortages(db, layouts, layouts.find_where(it => it.job == job) else panic("it's open"))
}

fn all_shortages(db: State) -> List<Shortage> { [1, 2, 3].flat_map(job => shortages_in(db, job)) }

fn missing(lines: [Shortage], part_id: Str) -> Int {
  lines.filter(it => it.part_id == part_id).sum(it => it.count)
}

fn can_all_be_confirmed(db: State) -> Bool {
  var after = copy db, tx = saved_state.fake_tx("tom", Moment.epoch())
  for (_, ticket) in tickets.confirmable(db) {
    if tickets.objection(after, ticket.cut) is not none { return false }
    pieces.record_cut(edit after, edit tx, ticket)
  }

  true
}

// Releases the board, and returns how many of the line that supplies. It's 0 if any job's line
// loses, or if the cuts at the saw are then at odds.
fn supplied_by_release(db: State, number: Int, line: Shortage) -> Int {
  var released = copy db
  _ = released.boards.update(number, board => { board.is_reserved = false })
  if not can_all_be_confirmed(released) { return 0 }
  (before, after) = (all_shortages(db), all_shortages(released))
  if after.any(it => it.count > missing(before, it.part_id)) { return 0 }
  line.count - missing(after, line.part_id)
}

// What NOTES.md says that a line should give as its reason.
fn plain_reason(db: State, job: Int, line: Shortage) -> Obstacle {
  layouts = planning.all_layouts(db)
  turn = layouts.find_where(it => it.job == job) else panic("it's open")
  ahead = layouts.flat_map(it => it.at_saw) + layouts[..turn].flat_map(it => it.cuts)
  at_its_turn = planning.after_cuts(db, ahead)
  is_seat = db.parts.get(line.part_id)?.is_seat == true
  of_its_stock =
    db.boards.all().to_list().filter(((_, it)) => it.is_on_rack and it.stock == line.stock)
  var with_room = List<(Int, Int)>()
  for (number, _) in of_its_stock {
    board = at_its_turn.boards.get(number) else panic("no cut removes a board")
    room = layouts[turn].cuts.first_where(it => it.board == number)?.leftover else board.remainder
    if board.is_on_rack and board.is_reserved and not is_seat and room >= line.length {
      with_room.push((room, number))
    }
  }

  for (_, number) in with_room.sorted() {
    count = supplied_by_release(db, number, line)
    if count > 0 { return release_of(number, count) }
  }

  if not with_room.is_empty() { return :only_reserved }
  usable = of_its_stock
    .filter(((_, it)) => it.remainder >= line.length and (is_seat or not it.is_reserved))
    .map(((number, _)) => number)
  rivals = layouts
    .map(it => it.job)
    .filter(other => other != job and ahead.any(cut => cut.job == other and usable.has(cut.board)))
  if not rivals.is_empty() {
    return :behind(rivals.map(number => NamedJob { number, name: "Job {number}" }))
  }

  if of_its_stock.is_empty() { :no_stock } else { :too_short }
}

test "each line gives the right reason, and advice that does what it says" (seed: u32) {
  var chance = random.new(seed)
  for _ in 0..50 {
    db = planning.drawn_workshop(edit chance)
    for job in 1..=3 {
      for line in shortages_in(db, job) { expect line.obstacle == plain_reason(db, job, line) }
    }
  }
}

test "only so many boards are tried, those with the least room first" {
  boards = [30, 8, 7, 1].map(steps => SomeBoard {
    steps: Steps(steps),
    is_ash: false,
    is_reserved: true,
    is_on_rack: true,
  })

  // The last board is too short to be tried, and the longer piece would take the two before it.
  parts = [14, 10].map(steps => SomePart {
    steps: Steps(steps),
    is_ash: false,
    is_seat: false,
    quantity: 1,
  })

  db = planning.workshop(boards, parts, 3)
  layouts = planning.all_layouts(db)
  rooms = releases.reserved_rooms(db, [], layouts[0])
  advised = [0, 1, 2, 3].map(limit => {
    releases.advice(db, layouts, layouts[0].unplaced, rooms, limit).values().map(it => it.board)
  })

  expect advised == [[], [2], [2], [2, 0]]
}

// ## Through the page

test "a joiner reads the plan: its boards, sums, shortages and totals" with test_tabs {
  play(() => {
    foreman = signed_in("admin")
    _ = (list_boards(foreman, "2000, 1000"), list_boards(foreman, "4000", is_reserved: true))
    job = job_of(foreman, [rails(400), rails(900, 2), seats(3000), rails(950, 2)])
    tab = joined("tom").open_tab("/jobs/{job}")
    expect tab.texts(css(".cut h2")) == ["B3", "B2", "B1"]
    expect tab.texts(css(".yield")) == [
      "1 × Seat 3000. 997 mm goes back on the rack.",
      "1 × Rail 950. 47 mm is scrap.",
      "1 × Rail 950, 1 × Rail 900. 144 mm is scrap.",
    ]
    expect tab.texts(css(".sum"))[2] == "1850 in pieces + 6 in saw cuts + 144 left = 2000 mm"
    expect tab.texts(css(".piece b")) == ["3000", "950", "950", "900"]
    expect tab.texts(css(".leftover b")) == ["997", "144"]  // 47 mm is too narrow for a label.
    expect tab.attribute(css("[aria-label='Board B2'] .scrap"), "data-tip") == "Scrap, 47 mm"
    expect tab.texts(css(".shortages small")) == [
      "B3 would supply this one, but it's reserved for seats. Only the foreman can release it.",
      "Only reserved boards have room.",
    ]
    expect tab.texts(css(".stats dd")) == ["0 of 6", "3", "191 mm", "2"]

    reserve(foreman, 3, false)
    expect becomes_true(5s, () => tab.texts(css(".stats dd")) == ["0 of 6", "3", "285 mm", "1"])
    expect tab.has_text(css(".shortages li"), "1 × Rail, 400 mm")
  })
}

test "the reason that a piece has no board can all be read on a phone" with test_tabs {
  play(() => {
    foreman = signed_in("admin")
    _ = list_boards(foreman, "4800", is_reserved: true)
    tab = foreman.open_tab("/jobs/{job_of(foreman, [seats(3600), pew_ends(6)])}")
    tab.resize(390, 800)
    expect tab.texts(css(".shortages small")) == [
      "B1 would supply 1 of the 6, but it's reserved for seats. Only the foreman can release it.",
    ]
    expect not tab.overflows_horizontally(css(".shortages small"))

    reserve(foreman, 1, false)
    expect becomes_true(5s, () => tab.has_text(css(".shortages li"), "5 × Pew end, 900 mm"))
    expect plan_in_words(foreman, 1) == ["B1: 3600+3 900+3, scrap 294"]
  })
}

test "a piece that fits the leftover of a board at the saw is drawn in it" with test_tabs {
  play(() => {
    (foreman, tom) = (signed_in("admin"), joined("tom"))
    _ = list_boards(foreman, "4000")
    job = job_of(foreman, [rails(900)])
    ticket = take_to_saw(tom, job, 1)
    foreman.send(Server.parts.add(job, Order { ..rails(500), name: "Block" }))
    foreman.send(Server.parts.add(job, Order { ..rails(3200), name: "Back" }))
    tab = foreman.open_tab("/jobs/{job}")
    expect tab.texts(css(".shortages small")) == ["No Oak 32 × 280 that's left is long enough."]
    expect tab.texts(css(".sum")) == ["500 in pieces + 3 in saw cuts + 2594 left = 3097 mm"]
    expect tab.is_visible("Waits for tom, at the saw, whose cut will leave B1 at 3097 mm.")
    expect tab.texts(css(".stats dd")) == ["0 of 3", "1", "0 mm", "1"]
    tom.send(Server.sawing.confirm(ticket))
    expect plan_in_words(foreman, job) == ["B1: 500+3, keep 2594"]
  })
}

test "with an empty rack, every piece is short, and a joiner can't edit the list" with test_tabs {
  play(() => {
    tab = joined("tom").open_tab("/jobs/{job_of(signed_in("admin"), [rails(900, 3)])}")
    expect tab.texts(css(".stats dd")) == ["0 of 3", "0", "0 mm", "3"]
    expect tab.has_text(css(".shortages li"), "3 × Rail, 900 mm")
    expect tab.is_visible("There's no Oak 32 × 280 on the rack.")
    tab.click("Pieces")
    expect tab.texts(css("tbody strong")) == ["Rail"]
    expect not tab.is_visible("Add piece") and not tab.is_visible("Edit Rail")
  })
}

test "the boards and their pieces are drawn to one scale" with test_tabs {
  play(() => {
    foreman = signed_in("admin")
    _ = list_boards(foreman, "4000, 2000")
    tab = foreman.open_tab("/jobs/{job_of(foreman, [seats(3000), rails(1500)])}")
    millimetre = tab.bounding_boxes(css(".plank"))[0].width / 4000.0
    drawn = tab.bounding_boxes(css(".plank, .segment")).map(box => box.width / millimetre)
    for i, length in [4000, 3000, 997, 2000, 1500, 497] {
      expect (drawn[i] - F64(length)).abs() < 6.0
    }
  })
}

test "the foreman sets a wider saw cut on the settings screen" with test_tabs {
  play(() => {
    foreman = signed_in("admin")
    _ = list_boards(foreman, "1000")
    job = job_of(foreman, [rails(800)])
    tab = foreman.open_tab("/settings")
    tab.type("Width of a saw cut, in mm", "4")
    tab.type("Shortest offcut to keep, in mm", "150")
    tab.click("Save")
    expect plan_in_words(foreman, job) == ["B1: 800+4, keep 196"]
  })
}
