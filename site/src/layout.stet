// The frames that go around the screens.
import avatar { Avatar }
import drafts
import icons { Icon }
import router
import widgets/dialog
import widgets/toasts
import ../../src/account
import ../../src/deals
import ./sign_in { SignInAgain }

// Goes around every screen.
pub view Layout(children: view()) {
  <title>"Freight for the Way Home"</title>
  if Server.session_ended { <SignInAgain/> }

  // An invisible screen keeps its typing and its scroll position.
  <div class.signed-out={Server.session_ended}>children()</div>
  <dialog.ConfirmDialog/>
  <toasts.ToastList/>

  // The last title wins, and the screen's may be private.
  if Server.session_ended { <title>"Sign in again"</title> }
}

// Goes around the screens for someone who isn't signed in.
pub view Doorway(children: view()) in Layout { <Welcome>children()</Welcome> }

pub view Welcome(children: view()) {
  <div class="doorway">
    <aside>
      <Icon name={icons.truck}/>
      <p class="name">"Freight for the Way Home"</p>
      <p>"Find the shippers whose loads would fill the trucks that come home empty."</p>
    </aside>
    <main class="stack">children()</main>
  </div>
}

// Goes around the screens that need an account.
pub view Shell(children: view()) in Layout {
  live me = await Server.account.me()
  live deals_waiting = await Server.deals.waiting_count()

  // Keeps every screen up to date with what the others are doing.
  task live { await Server.follow_changes() }

  <div class="shell">
    <header>
      <a class="brand" href="/"><Icon name={icons.truck}/>"Way Home"</a>
      <nav>
        <a href="/" aria-current={current("")}><Icon name={icons.list_ordered}/>"Prospects"</a>
        <a href="/trips" aria-current={current("trips")}><Icon name={icons.route}/>"Trips"</a>
        <a href="/shippers" aria-current={current("shippers")}>
          <Icon name={icons.factory}/>"Shippers"
        </a>
        <a href="/deals" aria-current={current("deals")}>
          <Icon name={icons.handshake}/>"Deals"
          if @deals_waiting > 0 {
            <span class="badge danger waiting" title="Waiting for you">"{@deals_waiting}"</span>
          }
        </a>
        <a href="/nearby" aria-current={current("nearby")}>
          <Icon name={icons.map_pin}/>"Nearby"
        </a>
        if @me.allowed.has(:manage) {
          <a href="/people" aria-current={current("people")}><Icon name={icons.users}/>"People"</a>
        }
      </nav>
      <div class="row">
        <a class="row me" href="/account" aria-label="Your account">
          <Avatar name={@me.name}/>
          <span class="wide-only">{@me.name} <small>{@me.role.name}</small></span>
        </a>
        <button class="ghost small" on.click={Server.sign_out("/")}>"Sign out"</button>
      </div>
    </header>
    <main class="flow"><drafts.UnsavedDrafts/>children()</main>
  </div>
}

fn current(section: Str) -> Literal? {
  if (router.segments().first() else "") == section { "page" } else { none }
}

// An input and its label. If what's typed is refused, Stet puts the reason after the label, inside
// the div.
pub view Field(label: Str, ...input) {<div><label>{label} <input .../></label></div>}

// The buttons at the end of a form that's in a dialog.
pub view FormButtons(label: Str, on.cancel) {
  <footer>
    <button type="button" on.click={on.cancel()}>"Cancel"</button>
    <button class="primary">{label}</button>
  </footer>
}
