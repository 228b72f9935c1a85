import calls { Edit }
import server/scenarios { TestClient }
import ../share/cuts { CutPiece }
import ./account { joined, signed_in }
import ./boards { reserve }
import ./main { play }
import ./parts { first_part, job_of, rails, seats }
import ./people { invited }
import ./plans { plan_in_words }
import ./rack { list_boards }

with scenarios

pub fn shown_cut(client: TestClient, job: Int, board: Int) -> Cut {
  planned = client.send(Server.plans.of_job(job)).cuts
  copy (planned.first_where(it => it.cut.board == board) else panic("it isn't in the plan")).cut
}

// Returns the ticket's id.
pub fn take_to_saw(joiner: TestClient, job: Int, board: Int) -> Text {
  joiner.send(Server.sawing.take_board(Seen.of(shown_cut(joiner, job, board))))
  joiner.send(Server.sawing.mine())?.id else panic("they've just taken it")
}

test "a board at the saw leaves the job's plan with its pieces, until it's put back" {
  play(() => {
    (foreman, tom, ann) = (signed_in("admin"), joined("tom"), joined("ann"))
    _ = list_boards(foreman, "4000, 1500, 1000")
    job = job_of(foreman, [rails(900, 2)])
    seen_by_ann = Seen.of(shown_cut(ann, job, 3))
    ticket = take_to_saw(tom, job, 3)
    expect plan_in_words(ann, job) == ["B2: 900+3, keep 597"]
    expect ann.send(Server.sawing.take_board(seen_by_ann)) fails e
      and e.message == "The plan for B3 has changed since it was shown. Look at it again."
    expect take_to_saw(tom, job, 2) fails e and e.message.starts_with("You have B3 at the saw.")

    tom.send(Server.sawing.put_back(none, ticket))
    expect plan_in_words(ann, job) == ["B3: 900+3, scrap 97", "B2: 900+3, keep 597"]
  })
}

test "a joiner can't make up a cut that isn't the plan's" {
  play(() => {
    (foreman, tom) = (signed_in("admin"), joined("tom"))
    _ = (list_boards(foreman, "1500, 4000"), list_boards(foreman, "4000", is_reserved: true))
    cut = shown_cut(tom, job_of(foreman, [rails(900)]), 1)
    from_long_board = Cut { ..cut, board: 2, board_length: 4000, leftover: 3097 }
    as_a_seat = cut.pieces.map(piece => CutPiece { ..piece, is_seat: true })
    for (made_up, reason) in [
      (copy from_long_board, "The plan for B2 has changed"),
      (Cut { ..cut, keeps_leftover: false }, "The plan for B1 has changed"),
      (Cut { ..from_long_board, board: 3, pieces: as_a_seat }, "B3 is reserved for seats"),
    ] {
      expect tom.send(Server.sawing.take_board(Seen.of(made_up))) fails e
        and e.message.starts_with(reason)
    }
  })
}

test "a foreman can put back a joiner's board, and another joiner can't" {
  play(() => {
    (foreman, (tom, tom_id)) = (signed_in("admin"), invited("tom"))
    _ = list_boards(foreman, "1500")
    putting_back =
      Server.sawing.put_back(tom_id, take_to_saw(tom, job_of(foreman, [rails(900)]), 1))
    expect joined("ann").send(putting_back) fails e and e.kind is :forbidden
    foreman.send(putting_back)
    expect tom.send(Server.sawing.mine()) is none
  })
}

test "a ticket that no longer holds gives its pieces back to the plan" {
  play(() => {
    (foreman, tom) = (signed_in("admin"), joined("tom"))
    _ = list_boards(foreman, "1500, 2000")
    job = job_of(foreman, [rails(900)])
    _ = take_to_saw(tom, job, 1)
    reserve(foreman, 1)
    expect plan_in_words(foreman, job) == ["B2: 900+3, keep 1097"]
    expect tom.send(Server.sawing.mine())?.objection is not none
  })
}
