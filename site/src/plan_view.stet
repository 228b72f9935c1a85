// A job's cutting plan: each board drawn with its cuts, after any pieces that have no board.
import calls
import icons { Icon }
import locale
import router
import widgets/dialog
import widgets/relative_time { RelativeTime }
import ../../share/cuts { Cut }
import ../../share/names { isolated }
import ../../share/timber
import ../../src/costs { Cost, Question }
import ../../src/plans { AtSaw, Plan, PlannedCut, Shortage, Wait }
import ../../src/sawing
import ./cost_question { CostQuestion }
import ./cut_drawing { CutDrawing, LengthSum, leftover_words, pieces_words }
import ./layout { ReservedBadge }

data Asking { cut: Cut, question: Question, is_repeat: Bool }

pub view PlanView(plan: Plan, is_foreman: Bool) {
  live scale = plan.cuts.map(planned => planned.cut.board_length).max() else 1

  // This is the plan's, since the cut's own card may go while the joiner reads the question.
  var asking: Asking? = none

  action take_board(seen: calls.Seen<Cut>, accepted: Cost) {
    skip if running

    @asking = none
    if await Server.sawing.take_board(seen, accepted) is some(question) {
      @asking = Asking { cut: seen.value, question, is_repeat: not accepted.is_empty() }
    } else {
      router.push("/saw")
    }
  }

  fn go_on(asked: Asking) {
    // allow(unchecked-edit): It's the cut that they were asked about, whatever its card shows now.
    take_board(calls.Seen.of(asked.cut), asked.question.cost)
  }

  if @asking is some(asking) {
    <CostQuestion
      board={asking.cut.board}
      question={asking.question}
      is_repeat={asking.is_repeat}
      on.go_on={go_on(asking)}
      on.cancel={@asking = none}
    />
  }
  if not plan.shortages.is_empty() {
    <div class="card shortages">
      <h2><Icon name={icons.triangle_alert}/>"No board for these"</h2>
      <ul class="list">
        for shortage in plan.shortages { <ShortageRow shortage={shortage}/> }
      </ul>
    </div>
  }
  if not plan.at_saw.is_empty() {
    <ul class="card list at-saw">
      for taken in plan.at_saw { <AtSawRow taken={taken} is_foreman={is_foreman}/> }
    </ul>
  }
  for planned in plan.cuts key planned.cut.board {
    <CutCard planned={planned} scale={@scale} on.take={take_board(value, Cost())}/>
  }
}

view ShortageRow(shortage: Shortage) {
  live stock = shortage.stock.label()

  <li>
    <div>
      "{shortage.count} × {isolated(shortage.name)}, {shortage.length} mm"
      <small>
        match shortage.obstacle {
          :no_stock => "There's no {@stock} on the rack."
          :too_short => "No {@stock} that's left is long enough."
          :behind(jobs) => {
            verb = if jobs.size == 1 { "is" } else { "are" }
            "{locale.list(jobs.map(job => isolated(job.name)))} {verb} ahead of this job for the {@stock} that would do."
          }
          :only_reserved => "Only reserved boards have room."
          :reserved(release) => {
            share = if shortage.count == 1 {
              "this one"
            } else {
              "{release.count} of the {shortage.count}"
            }

            <a href="/boards/{release.board}">{timber.mark(release.board)}</a>
            " would supply {share}, but it's reserved for seats. Only the foreman can release it."
          }
        }
      </small>
    </div>
  </li>
}

view AtSawRow(taken: AtSaw, is_foreman: Bool) {
  live mark = timber.mark(taken.board)

  action put_back(joiner_id: Text, ticket_id: Text) {
    skip if running

    detail = "Do this only if it hasn't been sawn. Its pieces go back in the plan."
    if await dialog.confirm(
      "Put {@mark} back for {isolated(taken.joiner)}?",
      detail,
      accept: "Put it back",
    ) {
      await Server.sawing.put_back(joiner_id, ticket_id)
    }
  }

  <li>
    <div>
      <span>
        "{if taken.is_mine { "You have" } else { "{isolated(taken.joiner)} has" }} {@mark} at the saw"
      </span>
      <small>
        "{taken.piece_count.with_noun("piece", "pieces")} · "
        <RelativeTime at={taken.since} is_past={true}/>
      </small>
    </div>
    if is_foreman and not taken.is_mine {
      <button aria-label="Put {@mark} back" on.click={put_back(taken.joiner_id, taken.ticket_id)}>
        "Put it back"
      </button>
    }
  </li>
}

view CutCard(planned: PlannedCut, scale: Int, on.take: calls.Seen<Cut>) {
  live cut = planned.cut
  live mark = timber.mark(@cut.board)
  live decision = calls.deciding_on(@cut)

  <article class="card cut" aria-label="Board {@mark}">
    <header>
      <h2><a href="/boards/{@cut.board}">{@mark}</a></h2>
      <p>
        "{@cut.stock.label()} · {@cut.board_length} mm"
        if not planned.place.is_blank() { " · {isolated(planned.place)}" }
      </p>
      if planned.is_reserved { <ReservedBadge/> }
      if planned.wait is none {
        <button class="end" aria-label="Take {@mark} to the saw" on.click={on.take(@decision.seen)}>
          "Take to the saw"
          <Icon name={icons.arrow_right}/>
        </button>
      }
    </header>
    if planned.wait is some(wait) { <WaitNote wait={wait} cut={@cut}/> }
    <CutDrawing cut={@cut} scale={scale} is_reserved={planned.is_reserved}/>
    <footer>
      <p class="yield">"{pieces_words(@cut.pieces)}. {leftover_words(@cut)}"</p>
      <LengthSum pieces={@cut.pieces} leftover={@cut.leftover} length={@cut.board_length}/>
    </footer>
  </article>
}

view WaitNote(wait: Wait, cut: Cut) {
  <p class="status warning">
    <span>
      "Waits for "
      match wait {
        :for_job(job) => <a href="/jobs/{job.number}">{isolated(job.name)}</a>
        :for_joiner(name) => "{isolated(name)}, at the saw"
      }
      ", whose cut will leave {timber.mark(cut.board)} at {cut.board_length} mm."
    </span>
  </p>
}
