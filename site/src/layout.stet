// What the screens share.
import avatar { Avatar }
import icons { Icon }
import router
import widgets/dialog
import widgets/toasts
import widgets/tooltips
import ../../share/names { isolated }
import ../../share/timber
import ../../src/account
import ../../src/sawing
import ./cut_message { CutMessage }
import ./sign_in { SignInAgain }

// Goes around every screen.
pub view Layout(children: view()) {
  <title>"The Offcut Rack"</title>
  if Server.session_ended { <SignInAgain/> }

  // An invisible screen keeps its typing and its scroll position.
  <div class.signed-out={Server.session_ended}>children()</div>
  <dialog.ConfirmDialog/>
  <toasts.ToastList/>
  <tooltips.Tooltips/>

  // The last title wins, and the screen's may be private.
  if Server.session_ended { <title>"Sign in again"</title> }
}

// Goes around the screens that need an account.
pub view Workshop(children: view()) in Layout {
  live me = await Server.account.me()
  live held = await Server.sawing.mine()
  live section = Text(router.segments().first() else "")

  task live { await Server.follow_changes() }

  <div class="shell">
    <header>
      <a class="brand" href="/"><Icon name={icons.church}/>"The Offcut Rack"</a>
      <nav>
        <a href="/" aria-current={if @section is "" | "boards" | "scrap" { "page" }}>
          <Icon name={icons.rows_3}/>
          "Rack"
        </a>
        <a href="/jobs" aria-current={if @section == "jobs" { "page" }}>
          <Icon name={icons.clipboard_list}/>
          "Jobs"
        </a>
        <a href="/buy" aria-current={if @section == "buy" { "page" }}>
          <Icon name={icons.shopping_cart}/>
          "To buy"
        </a>
        if @me.is_foreman {
          <a href="/people" aria-current={if @section == "people" { "page" }}>
            <Icon name={icons.users}/>
            "People"
          </a>
          <a href="/settings" aria-current={if @section == "settings" { "page" }}>
            <Icon name={icons.settings}/>
            "Settings"
          </a>
        }
      </nav>
      <div class="row">
        <a class="button ghost" href="/account" aria-label="Your account">
          <Avatar name={@me.name}/>
          <span class="wide-only">{isolated(@me.name)}</span>
        </a>
        <button class="ghost wide-only" on.click={Server.sign_out("/")}>"Sign out"</button>
      </div>
    </header>
    <main class="flow">
      if @held is some(ticket) and @section != "saw" {
        <a class="saw-reminder" href="/saw">
          "Back to {timber.mark(ticket.cut.board)}, which you have at the saw"
          <Icon name={icons.arrow_right}/>
        </a>
      }
      if @section != "saw" and @section != "boards" { <CutMessage/> }
      children()
    </main>
  </div>
}

// An input and its label. If what's typed is refused, Stet puts the reason after the label, inside
// the div.
pub view Field(label: Str, ...input) {<div><label>{label} <input .../></label></div>}

// One figure in a `<dl class="stats">`.
pub view Stat(label: Str, children: view()) { <div><dt>{label}</dt><dd>children()</dd></div> }

pub view ReservedBadge(label: Str = "Reserved for seats") {
  <span class="badge reserved"><Icon name={icons.lock}/>{label}</span>
}

pub view SeatBadge() { <span class="badge seat">"Seat"</span> }
