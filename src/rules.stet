// The rules that run after every change, whichever mutation made it. A change that breaks one saves
// nothing. Each `proved require` has `stet prove` show that no mutation ever does.
part of state

pub State is saved_state.Stored {
  keeps_members = true
  keeps_jobs = true
  staff_role = Role.foreman.rank()

  fn rules(before: State, after: State, edit tx: saved_state.Tx) {
    // A new table won't compile until it's listed here.
    State { names, boards, jobs, parts, tickets, saw, last_board_number: _, last_job_number: _ } =
      after
    is_foreman = tx.role >= Role.foreman.rank()

    only_own_name = names.all_changes(before.names, (member_id, _, _) => member_id == tx.user_id)
    tx.guard_rule("only a foreman can set someone else's name", is_foreman or only_own_name)

    same_reserved = boards.all_changes(before.boards, (_, was, now) => {
      (was?.is_reserved == true) == (now?.is_reserved == true)
    })

    kept_reserved =
      tx.keeps_rule("only a foreman can reserve or release a board", is_foreman or same_reserved)
    proved require kept_reserved

    same_boards = boards.all_changes(before.boards, (_, _, _) => false)
    kept_boards =
      tx.keeps_rule("only a foreman can list, correct or remove a board", is_foreman or same_boards)
    proved require kept_boards

    same_jobs = jobs.all_changes(before.jobs, (_, _, _) => false)
      and parts.all_changes(before.parts, (_, _, _) => false)
    kept_jobs = tx.keeps_rule("only a foreman can change a job", is_foreman or same_jobs)
    proved require kept_jobs

    own_tickets = tickets.all_changes(before.tickets, (joiner_id, _, now) => {
      joiner_id == tx.user_id or (is_foreman and now is none)
    })

    kept_tickets = tx.keeps_rule("only a foreman can put back someone else's board", own_tickets)
    proved require kept_tickets

    kept_saw = tx.keeps_rule("only a foreman can set the saw", is_foreman or saw == before.saw)
    proved require kept_saw
  }
}
