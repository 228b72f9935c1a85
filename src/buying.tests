import random
import test_tabs { css }
import server/scenarios { TestClient, becomes_true }
import ./account { joined, signed_in }
import ./boards { reserve }
import ./helpers { chapel, enter_jobs, long_name, nave }
import ./jobs { job_now }
import ./main { play }
import ./parts { Order, job_of, rails, seats }
import ./planning { SomeBoard, SomePart }
import ./rack { ash, list_boards, oak }
import ./state { Board, LengthsSold, Part, Quantity }
import ./turns { bring_chapel_forward, enter_seats, lacking }
import ./workshop { sell }
import ./plans

with scenarios

// Writes each stock's choices as "2x2400 1x4800*", where the star is the mark.
pub fn offers(client: TestClient) -> List<Text> {
  client.send(Server.buying.list()).map(purchase => {
    choices = purchase.choices else panic("there's too much to work out")
    choices.map(it => "{it.count}x{it.length}{if it.is_best { "*" } else { "" }}").join(" ")
  })
}

test "each length is offered for the job that's left short, until the other is closed" {
  play(() => {
    foreman = signed_in("admin")
    enter_seats(foreman)
    expect offers(foreman) == ["6x2400 6x3000 3x3600* 3x4200 3x4800"]
    foreman.send(Server.jobs.set_closed(job_now(foreman, nave), true))
    expect offers(foreman).is_empty()
  })
}

test "a count allows for the new boards that an earlier job would take" {
  play(() => {
    foreman = signed_in("admin")
    enter_seats(foreman)
    bring_chapel_forward(foreman)
    expect offers(foreman) == ["6x2400 6x3000 6x3600 3x4200* 3x4800"]
    _ = list_boards(foreman, "3x4200")
    expect lacking(foreman) == [("Chapel", 0), ("Nave", 0)] and offers(foreman).is_empty()
    expect foreman.send(Server.jobs.list()).all(it => it.waiting == 0)
  })
}

test "a choice counts on no release, and a piece that only waits needs nothing bought" {
  play(() => {
    foreman = signed_in("admin")
    _ = list_boards(foreman, "4800", is_reserved: true)
    enter_jobs(foreman, [rails(900)], [seats(3600)])
    expect offers(foreman) == ["1x2400* 1x3000 2x3600 2x4200 1x4800"]
    expect plans.obstacles(foreman, chapel) == [plans.release_of(1, 1)]
    reserve(foreman, 1, false)
    expect offers(foreman).is_empty()
  })
}

test "a piece that's longer than every length sold is a special order" {
  play(() => {
    (foreman, tom) = (signed_in("admin"), joined("tom"))
    enter_jobs(foreman, [rails(900, 2)], [seats(5000), seats(3600, 2)])
    expect tom.send(Server.buying.list())[0].parts.map(it => (it.length, it.is_special_order))
      == [(5000, true), (3600, false), (900, false)]
    expect offers(tom) == ["3x3600 3x4200 2x4800*"]
    sell(foreman, "4800, 5100")
    expect not tom.send(Server.buying.list())[0].parts.any(it => it.is_special_order)
    expect offers(tom) == ["3x5100*"]
    sell(foreman, "800")
    expect offers(tom) == [""]
  })
}

test "in a tie of metres the fewest boards are marked, and the wood that's due first comes first" {
  play(() => {
    foreman = signed_in("admin")
    enter_jobs(foreman, [Order { ..rails(2500), stock: ash }], [rails(2100, 2)])
    expect foreman.send(Server.buying.list()).map(it => it.stock) == [oak, ash]
    expect offers(foreman)
      == ["2x2400 2x3000 2x3600 2x4200 1x4800*", "1x3000* 1x3600 1x4200 1x4800"]
  })
}

test "a length is offered if one board would do, even though more wouldn't" {
  play(() => {
    foreman = signed_in("admin")
    _ = list_boards(foreman, "8900, 6800, 6300")
    jobs: List<List<Length>> = [[700, 2100], [2700, 2900], [3800, 3600, 4400], [700, 2600]]
    for lengths in jobs { _ = job_of(foreman, lengths.map(length => rails(length))) }
    sell(foreman, "2400, 4800")
    expect offers(foreman) == ["1x2400* 2x4800"]
    _ = list_boards(foreman, "2400")
    expect offers(foreman).is_empty()
    _ = list_boards(foreman, "20x2400")
    expect not offers(foreman).is_empty()
  })
}

test "a choice may move a long board from one piece that's longer than any sold to another" {
  play(() => {
    foreman = signed_in("admin")
    _ = list_boards(foreman, "6000")
    for orders in [[rails(500), rails(400)], [seats(5800), rails(20)], [seats(5000), rails(3000)]] {
      _ = job_of(foreman, orders)
    }

    sell(foreman, "4800")
    expect offers(foreman) == ["1x4800*"]
    _ = list_boards(foreman, "4800")
    expect foreman.send(Server.buying.list())[0].parts.map(it => (it.length, it.is_special_order))
      == [(5000, true)]
  })
}

// ## On drawn workshops

fn list_more(edit db: State, stock: Stock, length: Length, count: Int) {
  for _ in 0..count {
    db.boards.insert(1000 + db.boards.size(), Board {
      stock,
      length,
      remainder: length,
      place: "",
      is_reserved: false,
    })
  }
}

pub fn buy_marked_choices(edit db: State) {
  for Purchase { stock, choices, .. } in purchases(db, max_work) {
    best = choices?.first_where(it => it.is_best) else continue
    list_more(edit db, stock, Length(best.length), best.count)
  }
}

// Lists the boards, plans the jobs, and sees whether only special orders of that stock go without.
fn is_enough(db: State, stock: Stock, length: Length, count: Int) -> Bool {
  var listed = copy db
  list_more(edit listed, stock, length, count)
  unplaced = planning.all_layouts(listed).flat_map(it => it.unplaced)
  unplaced.all(need => need.stock != stock or db.lengths_sold.all(sold => need.length > sold))
}

fn expect_right_purchases(db: State) {
  found = purchases(db, max_work)
  unplaced = planning.all_layouts(db).flat_map(it => it.unplaced)
  for id in db.parts.all().keys() {
    listed = found.flat_map(it => it.parts).filter(it => it.part_id == id)
    expect listed.sum(it => it.count) == unplaced.count(it => it.part_id == id)
  }

  for Purchase { stock, choices, .. } in found {
    offered = choices else panic("there's too much to work out")
    expect offered.count(it => it.is_best) == min(1, offered.size)
    for length in db.lengths_sold {
      if offered.first_where(it => it.length == length) is some(choice) {
        expect is_enough(db, stock, length, choice.count)
        expect choice.count > 0 and not is_enough(db, stock, length, choice.count - 1)
      } else if not is_enough(db, stock, length, 0) {
        pieces =
          db.parts.all().values().sum(it => if it.stock == stock { Int(it.quantity) } else { 0 })
        for count in 1..=pieces { expect not is_enough(db, stock, length, count) }
      }
    }
  }
}

test "each choice is enough where one fewer isn't, and no number would do for a length left out" (
  seed: u32,
) {
  var chance = random.new(seed)
  for _ in 0..10 {
    var db = planning.drawn_workshop(edit chance)
    db.saw.kerf = [0, 1, 3][chance.below(3)]
    db.saw.shortest_offcut = [20, 300, 604][chance.below(3)]
    lengths = Set.of([0, 1, 2].map(_ => Length((chance.below(20) + 1) * 151)))
    db.lengths_sold = LengthsSold(lengths.into_list().sorted())
    expect_right_purchases(db)
  }
}

fn tiny_length(edit chance: random.Rng, steps: Int) -> Length {
  Length(20 + chance.below(steps) * 10)
}

// Every figure is a few steps of 10 mm, so ties, exact fits and leftovers that are only just kept
// are common, and so are boards on the rack that are as short as scrap.
fn workshop_of_ties(edit chance: random.Rng) -> State {
  var db = planning.workshop([], [], [0, 10][chance.below(2)])
  db.saw.shortest_offcut = tiny_length(edit chance, 5)
  lengths = Set.of([0, 1, 2].map(_ => tiny_length(edit chance, 10)))
  db.lengths_sold = LengthsSold(lengths.into_list().sorted())
  for number in 0..chance.below(9) {
    (length, is_reserved) = (tiny_length(edit chance, 12), chance.below(3) == 0)
    db.boards.insert(number, Board {
      stock: oak,
      length,
      remainder: length,
      place: "",
      is_reserved,
    })
  }

  for id in 0..chance.below(9) {
    db.parts.insert("{id}", Part {
      job: chance.below(3) + 1,
      name: "Part",
      stock: oak,
      length: tiny_length(edit chance, 7),
      quantity: Quantity(chance.below(3) + 1),
      is_seat: chance.below(2) == 0,
    })
  }

  db
}

test "the same holds when ties are common" (seed: u32) {
  var chance = random.new(seed)
  for _ in 0..50 { expect_right_purchases(workshop_of_ties(edit chance)) }
}

test "a stock that's too much to work out still lists its pieces, and the others get their choices" {
  oak_part = SomePart { steps: 10, is_ash: false, is_seat: false, quantity: 4 }
  db = planning.workshop([], [oak_part, SomePart { ..oak_part, is_ash: true, quantity: 1 }], 3)
  for (most_work, has_choices) in [
    (1000, [false, false]),
    (4015, [false, true]),
    (5016, [true, false]),
    (5017, [true, true]),
  ] {
    found = purchases(db, most_work)
    expect found.map(it => it.choices is not none) == has_choices
    expect found.map(it => it.parts[0].count) == [4, 1]
  }
}

// ## Through the page

test "a joiner reads what to buy, and sees it go when the boards are listed" with test_tabs {
  play(() => {
    foreman = signed_in("admin")
    enter_seats(foreman)
    tab = joined("tom").open_tab("/")
    tab.click("To buy")
    expect tab.texts(css(".purchase h2")) == ["Oak 32 × 280"]
    expect tab.texts(css(".short-parts div > span")) == ["6 × Seat, 1800 mm"]
    expect tab.texts(css(".short-parts small")) == ["Chapel · Due Jun 1, 2027"]
    expect tab.texts(css(".choices li > :first-child"))
      == ["6 × 2400 mm", "6 × 3000 mm", "3 × 3600 mm", "3 × 4200 mm", "3 × 4800 mm"]
    expect tab.texts(css(".choices .number")) == ["14.4 m", "18 m", "10.8 m", "12.6 m", "14.4 m"]
    expect tab.texts(css(".choices li:has(.badge) > *"))
      == ["3 × 3600 mm", "Least timber", "10.8 m"]

    _ = list_boards(foreman, "3x3600")
    expect becomes_true(5s, () => tab.has_text(css("main"), "There's nothing to buy."))
    expect tab.count(css(".purchase")) == 0
  })
}

test "special orders are marked, and a wood that has only those has no choices" with test_tabs {
  play(() => {
    foreman = signed_in("admin")
    enter_jobs(foreman, [rails(900, 2)], [seats(5000), seats(3600, 2)])
    _ = job_of(foreman, [Order { ..rails(4801), stock: ash }])
    tab = joined("tom").open_tab("/buy")
    expect tab.texts(css(".purchase h2")) == ["Oak 32 × 280", "Ash 45 × 90"]
    expect tab.texts(css(".short-parts li:has(.badge) div > span"))
      == ["1 × Seat, 5000 mm", "1 × Rail, 4801 mm"]
    expect tab.texts(css(".short-parts small")) == [
      "Nave · Due Mar 1, 2027",
      "Nave · Due Mar 1, 2027",
      "Chapel · Due Jun 1, 2027",
      "St Mary's · No due date",
    ]
    expect tab.texts(css(".choices .number")) == ["10.8 m", "12.6 m", "9.6 m"]
    expect tab.texts(css(".choices p"))
      == ["The special orders aren't included.", "These are all longer than any length sold."]

    tab.set_printing(true)
    expect tab.is_visible("Least timber") and tab.is_visible("Ash 45 × 90")
    expect not tab.is_visible("Print") and not tab.is_visible("Rack")
  })
}

test "the screen says when there's too much to work out" with test_tabs {
  play(() => {
    foreman = signed_in("admin")
    for _ in 0..3 { _ = job_of(foreman, List.filled(3, rails(900, 500))) }
    tab = foreman.open_tab("/buy")
    expect tab.count(css(".short-parts li")) == 9 and tab.count(css(".choices li")) == 0
    expect tab.has_text(css(".choices"), "There's too much to work out")
  })
}

test "what to buy can all be read on a phone, even with the longest names" with test_tabs {
  play(() => {
    foreman = signed_in("admin")
    name = long_name
    stock = Stock { wood: "Quartersawnamericanwhiteoakfromkentucky", thickness: 2000, width: 2000 }
    orders = [Order { ..seats(15000), name, stock }, Order { ..rails(4001, 500), name, stock }]
    _ = job_of(foreman, orders, name)
    tab = foreman.open_tab("/buy")
    tab.resize(390, 800)
    for part in [
      "html",
      "nav",
      ".purchase h2",
      ".choices .best",
      ".short-parts li:has(.badge) small",
    ] {
      expect not tab.overflows_horizontally(css(part))
    }
  })
}
