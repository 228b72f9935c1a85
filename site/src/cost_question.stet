// Asks a joiner before they take a cut that would leave more pieces with no board.
import widgets/dialog
import ../../share/names { isolated }
import ../../share/timber
import ../../src/costs { Question }

pub view CostQuestion(board: Int, question: Question, is_repeat: Bool, on.go_on, on.cancel) {
  live mark = timber.mark(board)
  live title = "Taking {@mark} would leave more pieces with no board"

  <dialog.AlertDialog class="cost" aria-label={@title} on.close={on.cancel()}>
    // The focus would otherwise start below the list, and scroll a long one out of sight.
    <h2 tabindex="-1" autofocus>{@title}</h2>
    if is_repeat {
      <p class="alert warning">"This has changed since you were asked."</p>
    }
    <ul class="list">
      for id, loss in question.cost key id {
        <li>
          <div>
            <span>"{isolated(loss.name)}, {loss.length} mm"</span>
            <small>"For {isolated(loss.job.name)}"</small>
          </div>
          <b>"{loss.count} more"</b>
        </li>
      }
    </ul>
    <p class="cut-first">
      if question.cut_first is some(free) {
        <strong>
          "Cut {timber.mark(free.board)} for "
          <a href="/jobs/{free.job.number}" on.click={on.cancel()}>{isolated(free.job.name)}</a>
          " first."
        </strong>
        " That costs no job a piece."
      } else {
        "No other cut was found to take first."
      }
    </p>
    <footer>
      <button on.click={on.cancel()}>"Cancel"</button>
      <button class="danger" on.click={on.go_on()}>"Take {@mark} anyway"</button>
    </footer>
  </dialog.AlertDialog>
}
