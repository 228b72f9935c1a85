const oak = Stock { wood: "Oak", thickness: 32, width: 280 }

fn rail(length: Length, stock: Stock = oak) -> Need {
  Need { part_id: "rail", stock, length, is_seat: false }
}

fn seat(length: Length) -> Need { Need { part_id: "seat", stock: oak, length, is_seat: true } }
fn free(length: Size) -> Supply { Supply { number: 0, stock: oak, length, is_reserved: false } }
fn reserved(length: Size) -> Supply { Supply { ..free(length), is_reserved: true } }

// Writes each placement as "length+kerf in position", for a blade of 3 mm.
fn planned(needs: [Need], boards: [Supply]) -> List<Text> {
  place(needs, boards, 3).map(placed => match placed.board {
    some(at) => "{placed.need.length}+{placed.kerf} in {at}"
    none => "{placed.need.length} nowhere"
  })
}

test "the longest piece has first pick, and a long board is left alone" {
  expect planned([rail(400), rail(900)], [free(4000), free(1000), free(1200)])
    == ["900+3 in 1", "400+3 in 2"]
}

test "a board that the plan has shortened is measured by what's left of it" {
  expect planned([rail(2000), rail(400)], [free(600), free(2500)]) == ["2000+3 in 1", "400+3 in 1"]
}

test "two halves don't fit in a board, since the saw takes some" {
  expect planned([rail(500), rail(500)], [free(1000)]) == ["500+3 in 0", "500 nowhere"]
  expect planned([rail(500), rail(500)], [free(1003)]) == ["500+3 in 0", "500+0 in 0"]
  expect planned([rail(500), rail(500)], [free(1005)]) == ["500+3 in 0", "500+2 in 0"]
}

test "a reserved board only takes seats, even in what a seat leaves over" {
  expect planned([seat(3000), rail(400)], [reserved(4000)]) == ["3000+3 in 0", "400 nowhere"]
}

test "a seat takes a shorter free board, but in a tie the reserved one" {
  expect planned([seat(3000)], [reserved(4000), free(3500)]) == ["3000+3 in 1"]
  expect planned([seat(3000)], [free(4000), reserved(4000), reserved(4000)]) == ["3000+3 in 1"]
}

test "wood and section have to match" {
  other =
    each(Stock { ..oak, wood: "Ash" }, Stock { ..oak, thickness: 22 }, Stock { ..oak, width: 90 })
  expect planned([rail(400, other)], [free(4000)]) == ["400 nowhere"]
}

expect planned([], [free(900)]).is_empty()
expect planned([rail(400)], []) == ["400 nowhere"]
