// What the screens share.
import avatar { Avatar }
import icons { Icon }
import router
import widgets/dialog
import widgets/menus
import widgets/toasts
import ../../src/account
import ../../src/roles { Role }
import ../../src/team
import ./sign_in { SignInAgain }

// Goes around every screen.
pub view Layout(children: view()) {
  if Server.session_ended { <SignInAgain/> }

  // An invisible screen keeps its typing and its scroll position.
  <div class.signed-out={Server.session_ended}>
    children()
    <dialog.ConfirmDialog/>
    <toasts.ToastList/>
  </div>

  // The last title wins, and the screen's may be private.
  if Server.session_ended { <title>"Sign in again"</title> }
}

// Adds the bar with each person's links.
pub view Shell(children: view()) in Layout {
  live me = await Server.account.me()
  live team_name = await Server.team.name()

  task live { await Server.follow_changes() }

  <div class="shell">
    <header>
      <a class="brand" href="/"><Icon name={icons.calendar_clock}/><span>{@team_name}</span></a>
      <Links role={@me?.role else :customer}/>
      <div class="row">
        if @me is some(me) {
          <AccountMenu name={me.name}/>
        } else if router.segments().is_empty() {
          <a class="button" href="/calls">"Sign in"</a>
        }
      </div>
    </header>
    children()
  </div>
}

view Links(role: Role) {
  <nav>
    if role is :customer {
      <a href="/" aria-current={current("")}><Icon name={icons.calendar_plus}/>"Book"</a>
    }
    <a href="/calls" aria-current={current("calls")}><Icon name={icons.phone}/>"My calls"</a>
    if role is not :customer {
      <a href="/hours" aria-current={current("hours")}><Icon name={icons.clock}/>"My hours"</a>
    }
    if role is :manager {
      <a href="/team-calls" aria-current={current("team-calls")}>
        <Icon name={icons.list}/>"Team calls"
      </a>
      <a href="/time-off" aria-current={current("time-off")}>
        <Icon name={icons.calendar_off}/>"Time off"
      </a>
      <a href="/shares" aria-current={current("shares")}><Icon name={icons.chart_bar}/>"Shares"</a>
      <a href="/people" aria-current={current("people")}><Icon name={icons.users}/>"People"</a>
      <a href="/settings" aria-current={current("settings")}>
        <Icon name={icons.settings}/>"Settings"
      </a>
    }
  </nav>
}

fn current(screen: Str) -> Literal? {
  if (router.segments().first() else "") == screen { "page" } else { none }
}

view AccountMenu(name: Str) {
  <menus.Menu class="ghost" aria-label="Account menu">
    view label() {
      <Avatar name={name}/>
      <span class="user-name">{name}</span>
    }
    <menus.MenuLink href="/account">"Your account"</menus.MenuLink>
    <menus.MenuItem on.click={Server.sign_out("/")}>"Sign out"</menus.MenuItem>
  </menus.Menu>
}

// An input and its label. If what's typed is refused, Stet puts the reason after the label, inside
// the div.
pub view Field(label: Str, hint: Str = "", ...input) {
  <div>
    <label>{label} <input .../></label>
    if not hint.is_empty() { <small class="hint">{hint}</small> }
  </div>
}
