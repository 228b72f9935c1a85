// The message that follows a confirmed cut. It links to the board's Undo, so it lasts as long as a
// joiner has that. A toast would cover a phone's lowest buttons for all that time.
import icons { Icon }
import ../../share/cuts { Cut }
import ../../share/timber
import ./cut_drawing { leftover_words }

var latest: Cut? = none

pub action show(cut: Cut) {
  restart if running

  @latest = cut
  await sleep(cuts.undo_time)
  hide()
}

pub fn hide() { @latest = none }

pub view CutMessage() {
  if @latest is some(cut) {
    mark = timber.mark(cut.board)
    <div class="alert success cut-message" role="status">
      <p>
        <span>"{mark} is cut. {leftover_words(cut)}"</span>
        <a href="/boards/{cut.board}">"Not sawn? Open {mark} to undo it"</a>
      </p>
      <button class="ghost icon" aria-label="Dismiss the message" on.click={hide()}>
        <Icon name={icons.x}/>
      </button>
    </div>
  }
}
