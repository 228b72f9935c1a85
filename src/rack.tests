import test_tabs { css }
import server/scenarios { TestClient, anonymous, kill, start }
import ./account { joined, signed_in }
import ./main { play }

with scenarios

pub const oak = Stock { wood: "Oak", thickness: 32, width: 280 }

pub fn list_boards(
  foreman: TestClient,
  lengths: Str,
  stock: Stock = oak,
  is_reserved: Bool = false,
) -> List<Int> {
  foreman.send(Server.rack.add(stock, lengths, "", is_reserved))
}

test "each board of a delivery gets the next number, and a joiner sees them" with test_tabs {
  play(() => {
    foreman = signed_in("admin")
    expect list_boards(foreman, "4200, 2x900") == [1, 2, 3]
    expect list_boards(foreman, "1500", Stock { wood: "ash ", thickness: 90, width: 45 }) == [4]
    expect joined("tom").open_tab("/").texts(css("main li")) == [
      "B1: Oak 32 × 280, 4200 mm",
      "B2: Oak 32 × 280, 900 mm",
      "B3: Oak 32 × 280, 900 mm",
      "B4: Ash 45 × 90, 1500 mm",
    ]
  })
}

test "a delivery is listed once, even if it's sent again after the server is killed" {
  play(() => {
    foreman = signed_in("admin")
    same_call = foreman.with_header("idempotency-key", "k1")
    _ = list_boards(same_call, "4200")
    kill()
    start([])
    expect list_boards(same_call, "4200") == [1]
    expect foreman.send(Server.rack.boards()).size == 1
  })
}

test "a joiner can't list a board, and a stranger can't see the rack" {
  play(() => {
    expect list_boards(joined("tom"), "4200") fails e and e.kind is :forbidden
    expect anonymous().send(Server.rack.boards()) fails e and e.kind is :signed_out
  })
}
