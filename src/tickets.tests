// Each thing that a foreman can change under a joiner's ticket, or under a cut that's been made.
import calls { Edit, Seen }
import server/scenarios { TestClient }
import ./account { joined, signed_in }
import ./boards { Listing }
import ./interruptions { going_on }
import ./jobs { job_now, whole_job_now }
import ./main { play }
import ./parts { Order, first_part, job_of, rails }
import ./rack { list_boards }
import ./sawing { cut_board, take_to_saw }

with scenarios

pub table Meddling | refusal: Str {
  reserve_board    | "B1 is reserved for seats, and Rail isn't one. Only the foreman can release it."
  scrap_board      | "B1 has been scrapped."
  correct_board    | "B1 is now 3900 mm of Oak 32 × 280, which isn't what this cut was planned for."
  remove_board     | "B1 has been removed from the list."
  close_job        | "St Mary's has been closed."
  remove_job       | "The job has been deleted."
  lengthen_part    | "The foreman has changed Rail to 950 mm of Oak 32 × 280."
  lower_count      | "The job no longer needs that many of Rail."
  remove_part      | "Rail has been taken off the job."
}

pub fn meddle(foreman: TestClient, job: Int, meddling: Meddling) -> Text? {
  (record, part) = (foreman.send(Server.boards.one(1)), first_part(foreman, job))
  board = Seen.of(record.board)
  shortening = Edit.of(record.listing, Listing { ..record.listing, length: 3900 })
  going_on(accepted => match meddling {
    :reserve_board => foreman.send(Server.boards.set_reserved(board, true, accepted))
    :scrap_board => foreman.send(Server.boards.set_on_rack(board, false, accepted))
    :correct_board => _ = foreman.send(Server.boards.correct(1, shortening, accepted))
    :remove_board => foreman.send(Server.boards.remove(board, accepted))
    :close_job => foreman.send(Server.jobs.set_closed(job_now(foreman, job), true, accepted))
    :remove_job => foreman.send(Server.jobs.remove(whole_job_now(foreman, job), accepted))
    :lengthen_part => _ = foreman.send(
      Server.parts.update(
        part.id,
        Edit.of(part.order, Order { ..part.order, length: 950 }),
        accepted,
      )
    )
    :lower_count => _ = foreman.send(
      Server.parts.update(
        part.id,
        Edit.of(part.order, Order { ..part.order, quantity: 1 }),
        accepted,
      )
    )
    :remove_part => foreman.send(Server.parts.remove(Seen.of(part), accepted))
  })
}

test "a joiner is told what the foreman has changed while they were at the saw" {
  play(() => {
    (foreman, tom) = (signed_in("admin"), joined("tom"))
    _ = list_boards(foreman, "4000")
    job = job_of(foreman, [rails(900, 2)])
    (ticket, meddling) = (take_to_saw(tom, job, 1), each(Meddling.all))
    expect meddle(foreman, job, meddling)
      == "tom has B1 at the saw, and won't be able to confirm that cut."
    expect tom.send(Server.sawing.confirm(ticket)) fails e and e.message == meddling.refusal
  })
}

test "what has been cut can't be edited or deleted out of the record" {
  play(() => {
    foreman = signed_in("admin")
    _ = list_boards(foreman, "4000")
    job = job_of(foreman, [rails(900, 2)])
    cut_board(foreman, job, 1)
    meddling: Meddling =
      each(:correct_board, :remove_board, :remove_job, :lengthen_part, :lower_count, :remove_part)
    expect meddle(foreman, job, meddling) fails e and e.message.contains("been cut")
  })
}
