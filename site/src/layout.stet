// What the screens share.
import avatar { Avatar }
import icons { Icon }
import router
import widgets/dialog
import widgets/menus
import widgets/toasts
import widgets/tooltips
import ../../src/account
import ../../src/review
import ./sign_in { SignInAgain }

// Goes around every screen, including the sign-in form.
pub view Layout(children: view()) {
  <title>"Fair Totals"</title>
  if Server.session_ended { <SignInAgain/> }

  // An invisible screen keeps its typing and its scroll position.
  <div class.signed-out={Server.session_ended}>children()</div>

  // The last title wins, and the screen's may be private.
  if Server.session_ended { <title>"Sign in again"</title> }
}

// Goes around the screens that need no account.
pub view Doorway(children: view()) in Layout { <main class="flow narrow doorway">children()</main> }

// Goes around the screens that need an account.
pub view Shell(children: view()) in Layout {
  live me = await Server.account.me()

  // Shows what other people have handed in or decided meanwhile.
  task live { await Server.follow_changes() }

  <div class="shell">
    <header>
      <a class="brand" href="/"><Icon name={icons.scale}/>"Fair Totals"</a>
      if @me.is_area_manager { <Sections/> }
      <div class="row end"><AccountMenu me={@me}/></div>
    </header>
    <main class="flow">children()</main>
  </div>
  <dialog.ConfirmDialog/>
  <toasts.ToastList/>
  <tooltips.Tooltips/>
}

view Sections() {
  live waiting_count = Server.review.waiting_count()

  <nav>
    <a href="/compare" aria-current={current_if("compare")}>
      <Icon name={icons.chart_no_axes_gantt}/>"Compare"
    </a>
    <a href="/review" aria-current={current_if("review")}>
      <Icon name={icons.inbox}/>"Review"
      if @waiting_count is some(count) and count > 0 {
        <span class="badge primary">"{count}"</span>
      }
    </a>
    <a href="/chase" aria-current={current_if("chase")}><Icon name={icons.bell_ring}/>"Chase"</a>
    <a href="/branches" aria-current={current_if("branches")}>
      <Icon name={icons.store}/>"Branches"
    </a>
    <a href="/people" aria-current={current_if("people")}><Icon name={icons.users}/>"People"</a>
  </nav>
}

fn current_if(section: Str) -> Literal? {
  if router.segments().first() == section { "page" } else { none }
}

view AccountMenu(me: account.Me) {
  <menus.Menu class="ghost" aria-label="Account menu">
    view label() {
      <Avatar name={me.name}/><span class="wide-only">{me.name}</span>
    }
    <menus.MenuLink href="/account">"Your account"</menus.MenuLink>
    if me.is_area_manager {
      <menus.MenuLink href="/settings">"Area settings"</menus.MenuLink>
    }
    <menus.MenuItem on.click={Server.sign_out("/")}>"Sign out"</menus.MenuItem>
  </menus.Menu>
}

// An input and its label. If what's typed is refused, Stet puts the reason after the label, inside
// the div.
pub view Field(label: Str, hint: Str = "", ...input) {
  <div>
    <label>{label} <input .../></label>
    if not hint.is_empty() { <small class="muted">{hint}</small> }
  </div>
}
