// One cut that has been made, as a row of a board's history or a job's.
import locale
import ../../share/names { isolated }
import ../../src/history { MadeCut }
import ./cut_drawing { pieces_words }

// `source` links to the job or the board, whichever the screen isn't about.
pub view MadeCutRow(cut: MadeCut, source: view(), children: view()) {
  <li class="made">
    <div>
      <span>{pieces_words(cut.pieces)}</span>
      <small>source() " · {isolated(cut.joiner)} · {locale.date_time(cut.at)}"</small>
    </div>
    children()
  </li>
}
