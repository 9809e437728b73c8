// The frames that go around the screens.
import avatar { Avatar }
import drafts
import icons { Icon }
import router
import widgets/dialog
import widgets/menus
import widgets/toasts
import widgets/tooltips
import ../../src/account
import ./sign_in { SignInAgain }
import ./sky { Sky }

// Goes around every screen.
pub view Layout(children: view()) {
  <title>"Treats Until First Flight"</title>
  if Server.session_ended { <SignInAgain/> }

  // An invisible screen keeps its typing and its scroll position.
  <div class.signed-out={Server.session_ended}>
    children()
    <dialog.ConfirmDialog/>
    <toasts.ToastList class.at-counter={current("counter") is not none}/>
    <tooltips.Tooltips/>
  </div>

  // The last title wins, and the screen's may be private.
  if Server.session_ended { <title>"Sign in again"</title> }
}

// Goes around the screens that need no account.
pub view Porch(children: view()) {
  <div class="porch night dark">
    <Sky/>
    <main class="stack">
      <hgroup>
        <h1>"Treats Until First Flight"</h1>
        <p>"One cupboard, one long night, and a fair share for everyone."</p>
      </hgroup>
      children()
    </main>
  </div>
}

// Goes around the crew's screens.
pub view Shell(children: view()) in Layout {
  live me = await Server.account.me()

  task live { await Server.follow_changes() }

  <div class="shell side">
    <header class="dark">
      <a class="brand" href="/"><Icon name={icons.plane_landing}/>"Treats Until First Flight"</a>
      <nav>
        <a href="/" aria-current={current("")}><Icon name={icons.shopping_basket}/>"This week"</a>
        <a href="/cupboard" aria-current={current("cupboard")}>
          <Icon name={icons.chart_no_axes_gantt}/>"Cupboard"
        </a>
        <a href="/orders" aria-current={current("orders")}>
          <Icon name={icons.receipt_text}/>"Orders"
        </a>
        if @me.keeps_store {
          <a href="/counter" aria-current={current("counter")}>
            <Icon name={icons.hand_platter}/>"Counter"
          </a>
          <a href="/weeks" aria-current={current("weeks")}>
            <Icon name={icons.calendar_range}/>"Weeks"
          </a>
          <a href="/crew" class="wide-only" aria-current={current("crew")}>
            <Icon name={icons.users}/>"Crew"
          </a>
        }
      </nav>
      <div class="row"><AccountMenu me={@me}/></div>
    </header>
    <main class="flow">
      children()
      <drafts.UnsavedDrafts/>
    </main>
  </div>
}

fn current(section: Str) -> Literal? {
  if (router.segments().first() else "") == section { "page" } else { none }
}

view AccountMenu(me: account.Me) {
  <menus.Menu class="ghost account" aria-label="Account menu">
    view label() {
      <Avatar name={me.name}/>
      <span class="wide-only">{me.name}</span>
    }
    <menus.MenuLink href="/account">"Your account"</menus.MenuLink>
    if me.keeps_store { <menus.MenuLink href="/crew">"Crew list"</menus.MenuLink> }
    <menus.MenuItem on.click={Server.sign_out("/")}>"Sign out"</menus.MenuItem>
  </menus.Menu>
}

// An input and its label. If what's typed is refused, Stet puts the reason after the label, inside
// the div.
pub view Field(label: Str, ...input) {<div><label>{label} <input .../></label></div>}
