expect read("4200") == [4200]
expect read(" 4200, 3600  900,") == [4200, 3600, 900]
expect read("2x2400 2 × 900, 1X20") == [2400, 2400, 900, 900, 20]
expect read("100x15000").size == 100

test "what could be misread is refused" {
  tally =
    each("", " , ", "4,200", "4 200", "4.2", "-900", "15001", "0x900", "2x", "x900", "2x3x900")
  expect read(tally) fails Unreadable { .. }
}

expect read("100x900 900") fails Unreadable { reason: "List up to 100 boards at a time." }
expect read("99999999999999999x900") fails Unreadable { .. }

test "lengths read back as they were written" (first: Length, rest: List<Length>) {
  lengths = [first] + rest[..min(rest.size, 99)]
  expect read(lengths.map(length => "{length}").join(", ")) == lengths
}
